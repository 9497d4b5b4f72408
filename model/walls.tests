import ./plane { point }

const no_limit = 1_000_000

fn wall(from: Point, to: Point, loss_db: Decibels) -> Wall { Wall { from, to, loss_db } }

// A small grid makes paths through joints and along walls common.
type Step = Int where 0 <= it <= 8
data Spot { x: Step, y: Step }

fn Spot.point(self) -> Point { point(@x, @y) }

fn walls_of(pieces: [(Spot, Spot, Decibels)]) -> List<Wall> {
  pieces.map(((from, to, loss_db)) => wall(from.point(), to.point(), loss_db))
}

test "each wall that's crossed adds its loss" {
  walls = Walls([wall(point(10, -5), point(10, 5), 3), wall(point(20, -5), point(20, 5), 12)])
  expect walls.loss(point(0, 0), point(9, 0), no_limit) == 0
  expect walls.loss(point(0, 0), point(15, 0), no_limit) == 3
  expect walls.loss(point(0, 0), point(25, 0), no_limit) == 15
  expect walls.loss(point(0, 6), point(25, 6), no_limit) == 0
}

test "a loss over the limit is none" {
  walls = Walls([wall(point(10, -5), point(10, 5), 3)])
  expect walls.loss(point(0, 0), point(15, 0), 3) == 3
  expect walls.loss(point(0, 0), point(15, 0), 2) is none
  expect Walls([]).loss(point(0, 0), point(15, 0), -1) is none
}

test "a radio that's mounted on a wall is heard on both sides" {
  walls = Walls([wall(point(0, -5), point(0, 5), 10)])
  expect walls.loss(point(0, 0), point(each(-9, 9), 1), no_limit) == 0
}

test "every way out of a closed room crosses exactly one wall" {
  corners = [point(2, 2), point(4, 2), point(6, 2), point(6, 6), point(2, 6), point(2, 2)]
  walls = Walls(List.filled_by(5, i => wall(corners[i], corners[i + 1], 7)))
  for x in 0..=8 {
    for y in 0..=8 {
      if 2 <= x <= 6 and 2 <= y <= 6 { continue }
      for inside in [point(4, 4), point(3, 3), point(5, 3)] {
        expect walls.loss(inside, point(x, y), no_limit) == 7
      }
    }
  }
}

test "the farthest coordinates don't overflow" {
  far = 1_000_000_000
  walls = Walls([wall(point(-far, far), point(far, -far), 5)])
  expect walls.loss(point(-far, -far), point(far, far), no_limit) == 5
}

test "the tree finds the same walls as trying each one, from either end" (
  pieces: List<(Spot, Spot, Decibels)>,
  a: Spot,
  b: Spot,
) {
  plain = walls_of(pieces)
  (from, to) = if (a.x, a.y) <= (b.x, b.y) {
    (a.point(), b.point())
  } else {
    (b.point(), a.point())
  }

  expected = plain.filter(piece => piece.blocks(from, to)).sum(piece => piece.loss_db)
  expect Walls(plain).loss(from, to, no_limit) == expected
  expect Walls(plain).loss(to, from, no_limit) == expected
}
