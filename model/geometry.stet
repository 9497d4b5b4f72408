// Points and boxes on the campus, which is a stack of storeys that share one plan in centimeters.

// This is wide enough for map coordinates, and narrow enough that a cross product fits in an Int.
pub type Coordinate = Int where -1_000_000_000 <= it <= 1_000_000_000

pub type Storey = Int where -10 <= it <= 200

// A height at which a floor can lie, in storeys: the bottom of the storey with that number, or the
// top of the highest.
pub type StoreyBoundary = Int where -10 <= it <= 201

// In centimeters. All of a campus's storeys have the same height.
pub type StoreyHeight = Int where 200 <= it <= 2_000

// A place on one storey. A radio that's there is halfway up the storey.
pub data Point { x_cm: Coordinate, y_cm: Coordinate, storey: Storey }

// A box that includes its edges. It may be as small as one point.
pub data Area { low: Point, high: Point }
  where low.x_cm <= high.x_cm and low.y_cm <= high.y_cm and low.storey <= high.storey

// An area that's all on one storey.
pub type Rectangle = Area where it.low.storey == it.high.storey

pub fn point(x_cm: Coordinate, y_cm: Coordinate, storey: Storey = 0) -> Point {
  Point { x_cm, y_cm, storey }
}

// Returns the smallest area that holds both points.
pub fn span(a: Point, b: Point) -> Area {
  Area {
    low: point(min(a.x_cm, b.x_cm), min(a.y_cm, b.y_cm), min(a.storey, b.storey)),
    high: point(max(a.x_cm, b.x_cm), max(a.y_cm, b.y_cm), max(a.storey, b.storey)),
  }
}

pub spec fn Area.holds(self, at: Point) -> Bool {
  @low.x_cm <= at.x_cm <= @high.x_cm
    and @low.y_cm <= at.y_cm <= @high.y_cm
    and @low.storey <= at.storey <= @high.storey
}

pub spec fn Area.encloses(self, other: Area) -> Bool { @holds(other.low) and @holds(other.high) }

// Returns the smallest area that holds both areas.
pub fn Area.union(self, other: Area) -> Area {
  Area { low: span(@low, other.low).low, high: span(@high, other.high).high }
}

pub fn Area.touches(self, other: Area) -> Bool {
  @low.x_cm <= other.high.x_cm
    and other.low.x_cm <= @high.x_cm
    and @low.y_cm <= other.high.y_cm
    and other.low.y_cm <= @high.y_cm
    and @low.storey <= other.high.storey
    and other.low.storey <= @high.storey
}

// Whether some point of this area is within `reach_cm` of some point of the other.
pub fn Area.is_within(self, reach_cm: u32, other: Area, storey_height_cm: StoreyHeight) -> Bool {
  across = max(max(@low.x_cm - other.high.x_cm, other.low.x_cm - @high.x_cm), 0)
  along = max(max(@low.y_cm - other.high.y_cm, other.low.y_cm - @high.y_cm), 0)

  // Most areas are too far apart on the plan alone, and it's quicker to stop there.
  if u64(across * across + along * along) > u64(reach_cm) * reach_cm { return false }

  storeys = max(max(@low.storey - other.high.storey, other.low.storey - @high.storey), 0)
  up = storeys * storey_height_cm
  u64(across * across + along * along + up * up) <= u64(reach_cm) * reach_cm
}

// This is positive if `at` is left of the line from `from` to `to`, and zero if it's on that line.
// It goes by the plan, as seen from above.
pub fn side(from: Point, to: Point, at: Point) -> Int {
  (to.x_cm - from.x_cm) * (at.y_cm - from.y_cm) - (to.y_cm - from.y_cm) * (at.x_cm - from.x_cm)
}

// Whether a point is on the straight line from `a` to `b`, and isn't at either end.
pub spec fn Point.is_between(self, a: Point, b: Point) -> Bool {
  side(a, b, self) == 0 and span(a, b).holds(self) and self != a and self != b
}

// Takes a quantity that changes evenly along a path from one storey to another, such as x, and
// returns its sign where the path's line reaches the height of `boundary`. That's exact, though
// the place may be between two centimeters.
pub fn sign_at_boundary(boundary: StoreyBoundary, a: Point, at_a: Int, b: Point, at_b: Int) -> Int {
  // These are in half storeys, since a radio is halfway up its own.
  (from_a, to_b) = (2 * (boundary - a.storey) - 1, 2 * (b.storey - boundary) + 1)
  Int((i128(at_a) * to_b + i128(at_b) * from_a).sign()) * (b.storey - a.storey).sign()
}

pub fn distance_cm(a: Point, b: Point, storey_height_cm: StoreyHeight) -> F64 {
  F64(distance_squared(a, b, storey_height_cm)).sqrt()
}

pub fn distance_squared(a: Point, b: Point, storey_height_cm: StoreyHeight) -> Int {
  (across, along) = (b.x_cm - a.x_cm, b.y_cm - a.y_cm)
  up = (b.storey - a.storey) * storey_height_cm
  across * across + along * along + up * up
}
