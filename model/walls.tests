import ./fixtures { LowStorey, no_limit }
import ./geometry { Storey, point }

fn wall(from: Point, to: Point, loss_db: Decibels) -> Wall { Wall { from, to, loss_db } }

// A small grid makes paths through joints and along walls common.
type Step = Int where 0 <= it <= 8
data Spot { x: Step, y: Step }

fn Spot.point(self) -> Point { point(@x, @y) }

fn walls_of(pieces: [(Spot, Spot, Decibels)]) -> List<Wall> {
  pieces.map(((from, to, loss_db)) => wall(from.point(), to.point(), loss_db))
}

test "each wall that's crossed adds its loss" {
  walls = Walls([wall(point(10, -5), point(10, 5), 3), wall(point(20, -5), point(20, 5), 12)])
  expect walls.loss(point(0, 0), point(9, 0), no_limit) == 0
  expect walls.loss(point(0, 0), point(15, 0), no_limit) == 3
  expect walls.loss(point(0, 0), point(25, 0), no_limit) == 15
  expect walls.loss(point(0, 6), point(25, 6), no_limit) == 0
}

test "a loss over the limit is none" {
  walls = Walls([wall(point(10, -5), point(10, 5), 3)])
  expect walls.loss(point(0, 0), point(15, 0), 3) == 3
  expect walls.loss(point(0, 0), point(15, 0), 2) is none
  expect Walls([]).loss(point(0, 0), point(15, 0), -1) is none
}

test "a radio that's mounted on a wall is only on one side of it" {
  walls = Walls([wall(point(0, -5), point(0, 5), 10)])
  expect walls.loss(point(0, 0), point(-9, 1), no_limit) == 0
  expect walls.loss(point(0, 0), point(9, 1), no_limit) == 10
}

test "every way out of a closed room crosses exactly one wall" {
  corners = [point(2, 2), point(4, 2), point(6, 2), point(6, 6), point(2, 6), point(2, 2)]
  walls = Walls(List.filled_by(5, i => wall(corners[i], corners[i + 1], 7)))
  for x in 0..=8 {
    for y in 0..=8 {
      if 2 <= x <= 6 and 2 <= y <= 6 { continue }
      for inside in [point(4, 4), point(3, 3), point(5, 3)] {
        expect walls.loss(inside, point(x, y), no_limit) == 7
      }
    }
  }
}

test "the farthest coordinates don't overflow" {
  far = 1_000_000_000
  walls = Walls([wall(point(-far, far), point(far, -far), 5)])
  expect walls.loss(point(-far, -far), point(far, far), no_limit) == 5
}

test "the tree finds the same walls as trying each one, from either end" (
  pieces: List<(Spot, Spot, Decibels)>,
  a: Spot,
  b: Spot,
) {
  plain = walls_of(pieces)
  (from, to) = if (a.x, a.y) <= (b.x, b.y) {
    (a.point(), b.point())
  } else {
    (b.point(), a.point())
  }

  expected = plain.filter(piece => piece.blocks(from, to)).sum(piece => piece.loss_db)
  expect Walls(plain).loss(from, to, no_limit) == expected
  expect Walls(plain).loss(to, from, no_limit) == expected
}

// The tests below work out crossings for themselves, by solving for where two lines meet.
type Pair = (Int, Int)

fn Spot.scaled(self) -> Pair { (@x * 10_000, @y * 10_000) }

fn minus(a: Pair, b: Pair) -> Pair { (a.0 - b.0, a.1 - b.1) }

fn determinant(a: Pair, b: Pair) -> Int { a.0 * b.1 - a.1 * b.0 }

// Whether the segments from a to b and from c to d meet somewhere between the ends of both.
fn segments_cross(a: Pair, b: Pair, c: Pair, d: Pair) -> Bool {
  whole = determinant(minus(b, a), minus(d, c))
  [minus(d, c), minus(b, a)].all(direction => {
    0 < determinant(minus(c, a), direction) * whole.sign() < whole.abs()
  })
}

// Moves a spot a hair to the north, and a far smaller hair to the west. On this grid it's then on
// no wall, and a path between two such spots passes through no joint and runs along no wall.
fn Spot.nudged(self) -> Pair { minus(@scaled(), (1, -100)) }

test "a path loses what it would if both radios stood a hair north, and far less west" (
  pieces: List<(Spot, Spot, Decibels)>,
  a: Spot,
) {
  walls = Walls(walls_of(pieces))
  for b in every_spot() {
    crossed = pieces.filter(((from, to, _)) => {
      segments_cross(a.nudged(), b.nudged(), from.scaled(), to.scaled())
    })

    expect walls.loss(a.point(), b.point(), no_limit) == crossed.sum(piece => piece.2)
  }
}

fn every_spot() -> List<Spot> { List.filled_by(81, at => Spot { x: at % 9, y: at / 9 }) }

// An outline may cross or retrace itself. A point is inside if a ray from it crosses the outline an
// odd number of times, and this ray misses every point of the grid.
fn Spot.is_inside(self, outline: [(Spot, Spot, Decibels)]) -> Bool {
  outline.count(((from, to, _)) => {
    segments_cross(@nudged(), minus(@nudged(), (100_000, 0)), from.scaled(), to.scaled())
  }) % 2 == 1
}

test "no signal gets into or out of a room of any shape without crossing a wall" (
  corners: List<Spot>,
  a: Spot,
) {
  outline = List.filled_by(corners.size, at => {
    (corners[at], corners[(at + 1) % corners.size], Decibels(1))
  })

  walls = Walls(walls_of(outline))
  for b in every_spot() {
    crossings = walls.loss(a.point(), b.point(), no_limit) else panic("there's no limit")
    expect (crossings % 2 == 1) == (a.is_inside(outline) != b.is_inside(outline))
  }
}

test "a path that only grazes a corner loses both walls or neither" {
  path = (point(0, 0), point(8, 0))
  for (y_cm, loss_db) in [(3, 5 + 7), (-3, 0)] {
    walls = Walls([wall(point(2, y_cm), point(4, 0), 5), wall(point(4, 0), point(6, y_cm), 7)])
    expect walls.loss(path.0, path.1, no_limit) == loss_db
  }
}

fn Spot.on(self, storey: Storey) -> Point { point(@x, @y, storey) }

// Whether a nudged path meets a wall strictly between the bottom and the top of the wall's storey.
fn meets(
  a: Spot,
  a_storey: LowStorey,
  b: Spot,
  b_storey: LowStorey,
  piece: (Spot, Spot, LowStorey),
) -> Bool {
  (from, to, storey) = (piece.0.scaled(), piece.1.scaled(), piece.2)
  if not segments_cross(a.nudged(), b.nudged(), from, to) { return false }

  // They meet `part / whole` of the way along, and heights are in half storeys times `whole`.
  whole = determinant(minus(b.nudged(), a.nudged()), minus(to, from)).abs()
  part = determinant(minus(from, a.nudged()), minus(to, from)).abs()
  height = (2 * a_storey + 1) * whole + 2 * (b_storey - a_storey) * part
  2 * storey * whole < height < 2 * (storey + 1) * whole
}

test "a path loses just the walls that it meets on their own storeys, going up or down" (
  pieces: List<(Spot, Spot, LowStorey)>,
  a: Spot,
  a_storey: LowStorey,
  b_storey: LowStorey,
) {
  walls = Walls(pieces.map(((from, to, storey)) => wall(from.on(storey), to.on(storey), 1)))
  for b in every_spot() {
    expected = pieces.count(piece => meets(a, a_storey, b, b_storey, piece))
    expect walls.loss(a.on(a_storey), b.on(b_storey), no_limit) == expected
    expect walls.loss(b.on(b_storey), a.on(a_storey), no_limit) == expected
  }
}

test "a wall that rises through every storey costs a slanting path what it costs a level one" (
  from: Spot,
  to: Spot,
  a: Spot,
  a_storey: Storey,
  b_storey: Storey,
) {
  walls = Walls(List.filled_by(211, at => wall(from.on(at - 10), to.on(at - 10), 7)))
  for b in every_spot() {
    expect walls.loss(a.on(a_storey), b.on(b_storey), no_limit)
      == walls.loss(a.point(), b.point(), no_limit)
  }
}

test "the farthest slanting path doesn't overflow" {
  far = 1_000_000_000
  (storey, loss_db) = each((94, 0), (95, 5), (96, 0))
  walls = Walls([wall(point(-far, far, storey), point(far, -far, storey), 5)])
  expect walls.loss(point(-far, -far, -10), point(far, far, 200), no_limit) == loss_db
}
