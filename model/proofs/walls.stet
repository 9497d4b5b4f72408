// Why a wall's tests agree with the geometry of a nudged path.

part of walls

proof fn blocking_wall_is_near(wall: Wall, from: Point, to: Point) {
  require wall.blocks(from, to)
  claim span(wall.from, wall.to).touches(span(from, to))

  crossing_wall_is_near(wall, from, to)
  if from.storey != to.storey {
    met_storey_is_on_path(
      wall,
      from,
      side(wall.from, wall.to, from),
      to,
      side(wall.from, wall.to, to),
    )
  }
}

proof fn crossing_wall_is_near(wall: Wall, from: Point, to: Point) {
  require (side(from, to, wall.from) > 0) != (side(from, to, wall.to) > 0)
  require wall.has_on_left(from) != wall.has_on_left(to)

  spec own = span(wall.from, wall.to)
  spec path = span(from, to)
  claim own.low.x_cm <= path.high.x_cm and path.low.x_cm <= own.high.x_cm
  claim own.low.y_cm <= path.high.y_cm and path.low.y_cm <= own.high.y_cm
}

proof fn met_storey_is_on_path(wall: Wall, a: Point, at_a: Int, b: Point, at_b: Int) {
  require a.storey != b.storey, wall.is_left(at_a) != wall.is_left(at_b)
  require wall.is_left(sign_at_level(wall.from.storey, a, at_a, b, at_b))
    != wall.is_left(sign_at_level(wall.from.storey + 1, a, at_a, b, at_b))
  claim min(a.storey, b.storey) <= wall.from.storey <= max(a.storey, b.storey)
}

// Returns how far a nudge moves a point to the left of a line, in the units of `side` times hairs
// squared.
spec fn lean(from: Point, to: Point) -> Int {
  (to.x_cm - from.x_cm) * hairs + (to.y_cm - from.y_cm)
}

proof fn nudged_radio_leans(from: Point, to: Point, at: Point) {
  claim turn(magnified(from), magnified(to), nudged(at))
    == hairs * hairs * (hairs * hairs * side(from, to, at) + lean(from, to))
}

proof fn nudged_path_leans(a: Point, b: Point, at: Point) {
  claim turn(nudged(a), nudged(b), magnified(at))
    == hairs * hairs * (hairs * hairs * side(a, b, at) - lean(a, b))
}

proof fn plans_agree(wall: Wall, from: Point, to: Point) {
  require (from.x_cm, from.y_cm) <= (to.x_cm, to.y_cm)
  claim cross_outright(nudged(from), nudged(to), magnified(wall.from), magnified(wall.to))
    == ((side(from, to, wall.from) > 0) != (side(from, to, wall.to) > 0)
      and wall.has_on_left(from) != wall.has_on_left(to))
  claim cross_outright(nudged(from), nudged(to), magnified(wall.from), magnified(wall.to))
    == cross_outright(nudged(to), nudged(from), magnified(wall.from), magnified(wall.to))

  nudged_radio_leans(wall.from, wall.to, from)
  nudged_radio_leans(wall.from, wall.to, to)
  nudged_path_leans(from, to, wall.from)
  nudged_path_leans(from, to, wall.to)
  nudged_path_leans(to, from, wall.from)
  nudged_path_leans(to, from, wall.to)
}

// A nudged path is on the side of a wall that the code says, where it's level with a floor.
proof fn levels_agree(
  wall: Wall,
  level: Level,
  a: Point,
  at_a: Int,
  b: Point,
  at_b: Int,
  fine_a: Int,
  fine_b: Int,
) {
  require a.storey != b.storey, wall.from != wall.to
  require fine_a == hairs * hairs * (hairs * hairs * at_a + lean(wall.from, wall.to))
  require fine_b == hairs * hairs * (hairs * hairs * at_b + lean(wall.from, wall.to))

  spec offset = fine_a * (nudged(b).z - 2 * level) + fine_b * (2 * level - nudged(a).z)
  claim offset != 0
  claim wall.is_left(sign_at_level(level, a, at_a, b, at_b))
    == ((offset > 0) == (a.storey < b.storey))

  spec coarse = at_a * (nudged(b).z - 2 * level) + at_b * (2 * level - nudged(a).z)
  spec nudge = lean(wall.from, wall.to) * (nudged(b).z - nudged(a).z)
  prove offset == hairs * hairs * (hairs * hairs * coarse + nudge)
  prove nudge.abs() < hairs * hairs
}

proof fn heights_agree(wall: Wall, a: Point, b: Point) {
  spec fine_a = turn(magnified(wall.from), magnified(wall.to), nudged(a))
  spec fine_b = turn(magnified(wall.from), magnified(wall.to), nudged(b))

  require are_opposite(fine_a, fine_b)

  spec bottom = magnified(wall.from).z
  claim wall.is_met_on_its_storey(a, b)
    == meets_within(bottom, bottom + 2, nudged(a).z, fine_a, nudged(b).z, fine_b)

  nudged_radio_leans(wall.from, wall.to, a)
  nudged_radio_leans(wall.from, wall.to, b)
  if a.storey != b.storey {
    spec at_a = side(wall.from, wall.to, a)
    spec at_b = side(wall.from, wall.to, b)
    levels_agree(wall, wall.from.storey, a, at_a, b, at_b, fine_a, fine_b)
    levels_agree(wall, wall.from.storey + 1, a, at_a, b, at_b, fine_a, fine_b)
  }
}
