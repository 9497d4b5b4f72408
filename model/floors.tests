import ./fixtures { LowStorey, no_limit, reversed, walls_around }
import ./geometry { point, span }
import ./walls { Walls }

// A small grid makes paths through edges and corners common.
type Step = Int where 0 <= it <= 6
data Spot { x: Step, y: Step }

fn Spot.on(self, storey: Storey) -> Point { point(@x, @y, storey) }

fn every_point() -> List<Point> {
  List.filled_by(7 * 7 * 6, at => point(at % 7, at / 7 % 7, at / 49 - 2))
}

fn floor(a: Spot, b: Spot, storey: Storey, loss_db: Decibels = 1) -> Floor {
  Floor { area: span(a.on(storey), b.on(storey)), loss_db }
}

// Works out where a path reaches a floor's height, and nudges that place off the grid. A path of up
// to five storeys gets there after a whole number of 120ths of its length.
fn passes_through(piece: Floor, a: Point, b: Point) -> Bool {
  Area { low, high } = piece.area
  if not (min(a.storey, b.storey) < low.storey <= max(a.storey, b.storey)) { return false }

  part = 120 * (2 * (low.storey - a.storey) - 1) / (2 * (b.storey - a.storey))
  x = (120 * a.x_cm + part * (b.x_cm - a.x_cm)) * 100 - 1
  y = (120 * a.y_cm + part * (b.y_cm - a.y_cm)) * 100 + 10
  12_000 * low.x_cm < x < 12_000 * high.x_cm and 12_000 * low.y_cm < y < 12_000 * high.y_cm
}

test "a path loses each floor that it would pass through a hair northwest, going up or down" (
  pieces: List<(Spot, Spot, LowStorey, Decibels)>,
  start: Spot,
  storey: LowStorey,
) {
  plain = pieces.map(((a, b, its_storey, loss_db)) => floor(a, b, its_storey, loss_db))
  (floors, from) = (Floors(plain), start.on(storey))
  for to in every_point() {
    expected = plain.filter(piece => passes_through(piece, from, to)).sum(piece => piece.loss_db)
    expect floors.loss(from, to, no_limit) == expected
    expect floors.loss(to, from, no_limit) == expected
  }
}

test "a floor with no area costs nothing" (corner: Spot, far: Step, start: Spot) {
  ends = [Spot { ..corner, x: far }, Spot { ..corner, y: far }]
  floors = Floors(ends.map(end => floor(corner, end, 1)))
  for to in every_point() { expect floors.loss(start.on(0), to, no_limit) == 0 }
}

test "a floor that's laid in tiles costs what it would in one piece" (
  start: Spot,
  storey: LowStorey,
) {
  whole = Floors([floor(Spot { x: 1, y: 1 }, Spot { x: 5, y: 5 }, 1)])
  tiles = Floors(List.filled_by(16, at => {
    (x, y) = (1 + at % 4, 1 + at / 4)
    floor(Spot { x, y }, Spot { x: x + 1, y: y + 1 }, 1)
  }))

  for to in every_point() {
    expect tiles.loss(start.on(storey), to, no_limit) == whole.loss(start.on(storey), to, no_limit)
  }
}

test "a signal that leaves a closed room pays for exactly one face, however tall the room is" (
  one: Spot,
  other: Spot,
  is_reversed: [Bool; 4],
  seat: Spot,
) {
  Area { low, high } = span(one.on(0), other.on(0))
  top = each(0, 1)
  walls = Walls(List.filled_by(top + 1, storey => storey).flat_map(storey => {
    sides = walls_around(span(one.on(storey), other.on(storey)), 1)
    List.filled_by(4, at => if is_reversed[at] { reversed(sides[at]) } else { sides[at] })
  }))

  floors = Floors([floor(one, other, 0), floor(one, other, top + 1)])
  inside = every_point().filter(at => {
    low.x_cm < at.x_cm <= high.x_cm and low.y_cm <= at.y_cm < high.y_cm and 0 <= at.storey <= top
  })

  if inside.is_empty() { return }
  from = inside[(seat.x * 7 + seat.y) % inside.size]
  for to in every_point() {
    faces = (walls.loss(from, to, no_limit), floors.loss(from, to, no_limit))
    expect faces is (some(sides), some(slabs))
      and sides + slabs == if inside.has(to) { 0 } else { 1 }
  }
}

test "the farthest coordinates don't overflow" {
  far = 1_000_000_000
  floors = Floors(List.filled_by(211, at => {
    Floor { area: span(point(-far, -far, at - 10), point(far, far, at - 10)), loss_db: 200 }
  }))

  expect floors.loss(point(-far, -far, -10), point(far, far, 200), no_limit) == 210 * 200
}
