// Points and rectangles on the campus, which is one flat plane measured in centimeters.

// This is wide enough for map coordinates, and narrow enough that a cross product fits in an Int.
pub type Coordinate = Int where -1_000_000_000 <= it <= 1_000_000_000

pub data Point { x_cm: Coordinate, y_cm: Coordinate }

// A rectangle that includes its edges. It may be as small as one point.
pub data Area { low: Point, high: Point } where low.x_cm <= high.x_cm and low.y_cm <= high.y_cm

pub fn point(x_cm: Coordinate, y_cm: Coordinate) -> Point { Point { x_cm, y_cm } }

// Returns the smallest area that holds both points.
pub fn span(a: Point, b: Point) -> Area {
  Area {
    low: point(min(a.x_cm, b.x_cm), min(a.y_cm, b.y_cm)),
    high: point(max(a.x_cm, b.x_cm), max(a.y_cm, b.y_cm)),
  }
}

pub spec fn Area.holds(self, at: Point) -> Bool {
  @low.x_cm <= at.x_cm <= @high.x_cm and @low.y_cm <= at.y_cm <= @high.y_cm
}

// Returns the smallest area that holds both areas.
pub fn Area.union(self, other: Area) -> Area {
  Area { low: span(@low, other.low).low, high: span(@high, other.high).high }
}

pub fn Area.touches(self, other: Area) -> Bool {
  @low.x_cm <= other.high.x_cm
    and other.low.x_cm <= @high.x_cm
    and @low.y_cm <= other.high.y_cm
    and other.low.y_cm <= @high.y_cm
}

// Whether some point of this area is within `reach_cm` of some point of the other.
pub fn Area.is_within(self, reach_cm: u32, other: Area) -> Bool {
  across = max(max(@low.x_cm - other.high.x_cm, other.low.x_cm - @high.x_cm), 0)
  up = max(max(@low.y_cm - other.high.y_cm, other.low.y_cm - @high.y_cm), 0)
  u64(across * across + up * up) <= u64(reach_cm) * reach_cm
}

// This is positive if `at` is left of the line from `from` to `to`, and zero if it's on that line.
pub fn side(from: Point, to: Point, at: Point) -> Int {
  (to.x_cm - from.x_cm) * (at.y_cm - from.y_cm) - (to.y_cm - from.y_cm) * (at.x_cm - from.x_cm)
}

// Whether a point is on the straight line from `a` to `b`, and isn't at either end.
pub spec fn Point.is_between(self, a: Point, b: Point) -> Bool {
  side(a, b, self) == 0 and span(a, b).holds(self) and self != a and self != b
}

pub fn distance_cm(a: Point, b: Point) -> F64 {
  (across, up) = (b.x_cm - a.x_cm, b.y_cm - a.y_cm)
  F64(across * across + up * up).sqrt()
}
