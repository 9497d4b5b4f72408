// Why a wall's tests agree with the geometry of a nudged path.

part of walls

proof fn blocking_wall_is_near(wall: Wall, from: Point, to: Point) {
  require wall.blocks(from, to)
  claim span(wall.from, wall.to).touches(span(from, to))

  crossing_wall_is_near(wall, from, to)
  if from.storey != to.storey {
    met_storey_is_on_path(
      wall,
      from,
      side(wall.from, wall.to, from),
      to,
      side(wall.from, wall.to, to),
    )
  }
}

proof fn crossing_wall_is_near(wall: Wall, from: Point, to: Point) {
  require (side(from, to, wall.from) > 0) != (side(from, to, wall.to) > 0)
  require wall.has_on_left(from) != wall.has_on_left(to)

  spec own = span(wall.from, wall.to)
  spec path = span(from, to)
  claim own.low.x_cm <= path.high.x_cm and path.low.x_cm <= own.high.x_cm
  claim own.low.y_cm <= path.high.y_cm and path.low.y_cm <= own.high.y_cm
}

proof fn met_storey_is_on_path(wall: Wall, a: Point, at_a: Int, b: Point, at_b: Int) {
  require a.storey != b.storey, wall.is_left(at_a) != wall.is_left(at_b)
  require wall.is_left(sign_at_boundary(wall.from.storey, a, at_a, b, at_b))
    != wall.is_left(sign_at_boundary(wall.from.storey + 1, a, at_a, b, at_b))
  claim min(a.storey, b.storey) <= wall.from.storey <= max(a.storey, b.storey)
}

spec fn Wall.is_left_at(self, boundary: StoreyBoundary, a: Point, b: Point) -> Bool {
  @is_left(sign_at_boundary(boundary, a, side(@from, @to, a), b, side(@from, @to, b)))
}

// Going up, a slanting path's line changes sides once, from its lower end's to its upper end's.
proof fn sides_change_once(
  wall: Wall,
  lower: StoreyBoundary,
  upper: StoreyBoundary,
  a: Point,
  at_a: Int,
  b: Point,
  at_b: Int,
) {
  require a.storey != b.storey, wall.is_left(at_a) != wall.is_left(at_b), lower <= upper

  spec top = wall.is_left(if a.storey < b.storey { at_b } else { at_a })
  claim if wall.is_left(sign_at_boundary(lower, a, at_a, b, at_b)) == top {
    wall.is_left(sign_at_boundary(upper, a, at_a, b, at_b)) == top
  }

  claim wall.is_left(sign_at_boundary(-10, a, at_a, b, at_b)) != top
  claim wall.is_left(sign_at_boundary(201, a, at_a, b, at_b)) == top
}

proof fn some_storey_is_met(wall: Wall, a: Point, b: Point) {
  require wall.has_on_left(a) != wall.has_on_left(b)
  claim any storey: Storey { wall.on(storey).is_met_on_its_storey(a, b) }

  if a.storey == b.storey {
    prove wall.on(a.storey).is_met_on_its_storey(a, b)
  } else {
    // The path's line is on one side at the very bottom and the other at the very top.
    sides_change_once(
      wall,
      -10,
      201,
      a,
      side(wall.from, wall.to, a),
      b,
      side(wall.from, wall.to, b),
    )
    some_storey_below_is_met(wall, 201, a, b)
  }
}

proof fn some_storey_below_is_met(wall: Wall, boundary: StoreyBoundary, a: Point, b: Point) {
  require a.storey != b.storey, wall.is_left_at(-10, a, b) != wall.is_left_at(boundary, a, b)
  claim any storey: Storey { wall.on(storey).is_met_on_its_storey(a, b) }
  decreases boundary + 10

  if wall.is_left_at(boundary - 1, a, b) == wall.is_left_at(boundary, a, b) {
    some_storey_below_is_met(wall, boundary - 1, a, b)
  } else {
    prove wall.on(boundary - 1).is_met_on_its_storey(a, b)
  }
}

proof fn one_storey_is_met(wall: Wall, storey: Storey, a: Point, b: Point) {
  require wall.has_on_left(a) != wall.has_on_left(b)
  claim if wall.is_met_on_its_storey(a, b) and wall.on(storey).is_met_on_its_storey(a, b) {
    storey == wall.from.storey
  }

  spec at_a = side(wall.from, wall.to, a)
  spec at_b = side(wall.from, wall.to, b)
  spec lower = min(storey, wall.from.storey)
  spec upper = max(storey, wall.from.storey)
  if a.storey != b.storey and lower < upper {
    sides_change_once(wall, lower, lower + 1, a, at_a, b, at_b)
    sides_change_once(wall, lower + 1, upper, a, at_a, b, at_b)
    sides_change_once(wall, upper, upper + 1, a, at_a, b, at_b)
  }
}

// Returns how far a nudge moves a point to the left of a line, in the units of `side` times hairs
// squared.
spec fn lean(from: Point, to: Point) -> Int {
  (to.x_cm - from.x_cm) * hairs + (to.y_cm - from.y_cm)
}

proof fn nudged_radio_leans(from: Point, to: Point, at: Point) {
  claim turn(magnified(from), magnified(to), nudged(at))
    == hairs * hairs * (hairs * hairs * side(from, to, at) + lean(from, to))
}

proof fn nudged_path_leans(a: Point, b: Point, at: Point) {
  claim turn(nudged(a), nudged(b), magnified(at))
    == hairs * hairs * (hairs * hairs * side(a, b, at) - lean(a, b))
}

proof fn plans_agree(wall: Wall, from: Point, to: Point) {
  require (from.x_cm, from.y_cm) <= (to.x_cm, to.y_cm)
  claim cross_outright(nudged(from), nudged(to), magnified(wall.from), magnified(wall.to))
    == ((side(from, to, wall.from) > 0) != (side(from, to, wall.to) > 0)
      and wall.has_on_left(from) != wall.has_on_left(to))
  claim cross_outright(nudged(from), nudged(to), magnified(wall.from), magnified(wall.to))
    == cross_outright(nudged(to), nudged(from), magnified(wall.from), magnified(wall.to))

  // Each turn is the code's own cross product, plus a lean that only matters when that's 0. The
  // prover can do without some of these steps, but they're kept since the argument has four turns.
  nudged_radio_leans(wall.from, wall.to, from)  // The path's start, seen from the wall.
  nudged_radio_leans(wall.from, wall.to, to)    // The path's end.
  nudged_path_leans(from, to, wall.from)        // The wall's start, seen from the path.
  nudged_path_leans(from, to, wall.to)          // The wall's end.
}

// A nudged path is on the side of a wall that the code says, where it's level with a floor.
proof fn boundaries_agree(
  wall: Wall,
  boundary: StoreyBoundary,
  a: Point,
  at_a: Int,
  b: Point,
  at_b: Int,
  fine_a: Int,
  fine_b: Int,
) {
  require a.storey != b.storey, wall.from != wall.to
  require fine_a == hairs * hairs * (hairs * hairs * at_a + lean(wall.from, wall.to))
  require fine_b == hairs * hairs * (hairs * hairs * at_b + lean(wall.from, wall.to))

  spec offset = fine_a * (nudged(b).z - 2 * boundary) + fine_b * (2 * boundary - nudged(a).z)
  claim offset != 0
  claim wall.is_left(sign_at_boundary(boundary, a, at_a, b, at_b))
    == ((offset > 0) == (a.storey < b.storey))

  spec coarse = at_a * (nudged(b).z - 2 * boundary) + at_b * (2 * boundary - nudged(a).z)
  spec nudge = lean(wall.from, wall.to) * (nudged(b).z - nudged(a).z)
  prove offset == hairs * hairs * (hairs * hairs * coarse + nudge)
  prove nudge.abs() < hairs * hairs
}

proof fn heights_agree(wall: Wall, a: Point, b: Point) {
  spec fine_a = turn(magnified(wall.from), magnified(wall.to), nudged(a))
  spec fine_b = turn(magnified(wall.from), magnified(wall.to), nudged(b))

  require are_opposite(fine_a, fine_b)

  spec bottom = magnified(wall.from).z
  claim wall.is_met_on_its_storey(a, b)
    == meets_within(bottom, bottom + 2, nudged(a).z, fine_a, nudged(b).z, fine_b)

  if a.storey != b.storey {
    spec at_a = side(wall.from, wall.to, a)
    spec at_b = side(wall.from, wall.to, b)
    boundaries_agree(wall, wall.from.storey, a, at_a, b, at_b, fine_a, fine_b)
    boundaries_agree(wall, wall.from.storey + 1, a, at_a, b, at_b, fine_a, fine_b)
  }
}

// The next two say, without cross products, when a path from a wall's storey passes through it, for
// walls that run along an axis. `gap` is how far the path starts from the wall's line.
pub proof fn wall_runs_north(wall: Wall, a: Point, b: Point) {
  require wall.from.x_cm == wall.to.x_cm,
    wall.from.y_cm != wall.to.y_cm,
    a.storey == wall.from.storey

  spec line = wall.from.x_cm
  spec gap = (line - a.x_cm).abs()
  spec across = (b.x_cm - a.x_cm).abs()
  spec drift = gap * (b.y_cm - a.y_cm)
  spec climb = gap * 2 * (b.storey - a.storey).abs()
  claim wall.is_crossed(a, b)
    == ((a.x_cm > line) != (b.x_cm > line)
      and ((wall.from.y_cm - a.y_cm) * across > drift) != ((wall.to.y_cm - a.y_cm) * across > drift)
      and (climb < across or (climb == across and a.x_cm > line)))

  spec length = wall.to.y_cm - wall.from.y_cm
  if (a.x_cm > line) != (b.x_cm > line) {
    met_by_climb(wall, a, line - a.x_cm, b, line - b.x_cm, length)
    prove wall.has_on_left(a) != wall.has_on_left(b)
  }
}

pub proof fn wall_runs_east(wall: Wall, a: Point, b: Point) {
  require wall.from.y_cm == wall.to.y_cm,
    wall.from.x_cm != wall.to.x_cm,
    a.storey == wall.from.storey

  spec line = wall.from.y_cm
  spec gap = (line - a.y_cm).abs()
  spec across = (b.y_cm - a.y_cm).abs()
  spec drift = gap * (b.x_cm - a.x_cm)
  spec climb = gap * 2 * (b.storey - a.storey).abs()

  // On a line from northwest to southeast, a hair to the north carries the crossing east.
  spec tie = if a.x_cm != b.x_cm and (a.x_cm < b.x_cm) != (a.y_cm < b.y_cm) { 1 } else { 0 }
  claim wall.is_crossed(a, b)
    == ((a.y_cm < line) != (b.y_cm < line)
      and ((wall.from.x_cm - a.x_cm) * across < drift + tie)
        != ((wall.to.x_cm - a.x_cm) * across < drift + tie)
      and (climb < across or (climb == across and a.y_cm < line)))

  spec length = wall.to.x_cm - wall.from.x_cm
  if (a.y_cm < line) != (b.y_cm < line) {
    met_by_climb(wall, a, a.y_cm - line, b, b.y_cm - line, length)
    prove wall.has_on_left(a) != wall.has_on_left(b)
  }
}

// A path from a wall's storey meets the wall if it gets there before it has climbed half a storey.
proof fn met_by_climb(wall: Wall, a: Point, at_a: Int, b: Point, at_b: Int, length: Int) {
  require a.storey == wall.from.storey, (at_a < 0) != (at_b < 0)
  require length != 0, wall.is_left(0) == (length > 0)
  require side(wall.from, wall.to, a) == length * at_a, side(wall.from, wall.to, b) == length * at_b

  spec climb = at_a.abs() * 2 * (b.storey - a.storey).abs()
  spec across = (at_b - at_a).abs()
  claim wall.is_met_on_its_storey(a, b) == (climb < across or (climb == across and at_a < 0))
  claim wall.is_met_on_its_storey(b, a) == wall.is_met_on_its_storey(a, b)

  sign_scales(a.storey, a, at_a, b, at_b, length)
  sign_scales(a.storey + 1, a, at_a, b, at_b, length)
}

proof fn sign_scales(
  boundary: StoreyBoundary,
  a: Point,
  at_a: Int,
  b: Point,
  at_b: Int,
  length: Int,
) {
  require length != 0,
    (length * at_a).abs() <= Int.max_value(),
    (length * at_b).abs() <= Int.max_value()

  spec sign = sign_at_boundary(boundary, a, at_a, b, at_b)
  claim sign_at_boundary(boundary, a, length * at_a, b, length * at_b)
    == if length > 0 { sign } else { -sign }
  claim sign_at_boundary(boundary, b, length * at_b, a, length * at_a)
    == if length > 0 { sign } else { -sign }
}
