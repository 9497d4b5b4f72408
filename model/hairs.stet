// Geometry for claims about exact hits. The plan is magnified until a path that's nudged a hair to
// the north, and a far smaller hair to the west, hits nothing exactly. None of this is run.

import ./geometry { Point }

// A centimeter is this many hairs, and a hair is this many of the smaller ones. That's more than
// the longest wall's centimeters times the campus's half storeys, so a nudge never carries a path
// over a line that it wasn't on.
pub const hairs = 1_000_000_000_000

// A position that's measured in the smaller hairs, and in half storeys for `z`.
pub spec data FinePoint { x: Int, y: Int, z: Int }

// Returns the place at the bottom of a point's storey.
pub spec fn magnified(at: Point) -> FinePoint {
  FinePoint { x: at.x_cm * hairs * hairs, y: at.y_cm * hairs * hairs, z: 2 * at.storey }
}

// Returns the place of a radio, which is halfway up its storey.
pub spec fn nudged(at: Point) -> FinePoint {
  FinePoint { x: magnified(at).x - 1, y: magnified(at).y + hairs, z: magnified(at).z + 1 }
}

// Whether the lines from a to b and from c to d each have their ends on opposite sides of the
// other, on the plan.
pub spec fn cross_outright(a: FinePoint, b: FinePoint, c: FinePoint, d: FinePoint) -> Bool {
  are_opposite(turn(a, b, c), turn(a, b, d)) and are_opposite(turn(c, d, a), turn(c, d, b))
}

pub spec fn turn(from: FinePoint, to: FinePoint, at: FinePoint) -> Int {
  (to.x - from.x) * (at.y - from.y) - (to.y - from.y) * (at.x - from.x)
}

pub spec fn are_opposite(one: Int, other: Int) -> Bool { one < 0 < other or other < 0 < one }

// A path's ends are `a_away` and `b_away` from a plane, on opposite sides. This says whether a
// coordinate that runs from `at_a` to `at_b` is strictly inside a range where it meets that plane.
pub spec fn meets_within(
  low: Int,
  high: Int,
  at_a: Int,
  a_away: Int,
  at_b: Int,
  b_away: Int,
) -> Bool {
  whole = a_away.abs() + b_away.abs()
  low * whole < at_a * b_away.abs() + at_b * a_away.abs() < high * whole
}
