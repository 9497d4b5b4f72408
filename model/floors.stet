// Decides which floors a signal passes through.

part proofs/floors

import ./barriers { Barrier, Barriers, Decibels }
import ./geometry { Area, Coordinate, Point, Rectangle, Storey, sign_at_boundary, span }
import ./hairs { FinePoint, are_opposite, magnified, meets_within, nudged }

// A piece of floor, which takes `loss_db` from each signal that passes through it. It lies at the
// bottom of its area's storey, so it's also the ceiling of the one below.
pub data Floor { area: Rectangle, loss_db: Decibels }

pub type Floors = Barriers<Floor>

pub Floor is Barrier {
  fn bounds(self) -> Area { @area }

  fn loss(self, a: Point, b: Point) -> Decibels {
    proof if @is_crossed(a, b) { crossed_floor_is_near(self, a, b) }
    if @is_crossed(a, b) { @loss_db } else { 0 }
  }
}

// Whether a signal between two points passes through the floor. Its path counts as lying a hair to
// the northwest, so a floor has its south and east edges, and not the other two.
pub fn Floor.is_crossed(self, a: Point, b: Point) -> Bool {
  Area { low, high } = @area
  storey = low.storey
  (a.storey < storey) != (b.storey < storey)
    and is_east_of(low.x_cm, storey, a, b)
    and not is_east_of(high.x_cm, storey, a, b)
    and not is_south_of(low.y_cm, storey, a, b)
    and is_south_of(high.y_cm, storey, a, b)
}

// These two are about the place where a path is level with the bottom of a storey.
fn is_east_of(x_cm: Coordinate, storey: Storey, a: Point, b: Point) -> Bool {
  sign_at_boundary(storey, a, a.x_cm - x_cm, b, b.x_cm - x_cm) > 0
}

fn is_south_of(y_cm: Coordinate, storey: Storey, a: Point, b: Point) -> Bool {
  sign_at_boundary(storey, a, a.y_cm - y_cm, b, b.y_cm - y_cm) < 0
}

pub proof fn floors_cost_the_same_both_ways(floors: Floors, a: Point, b: Point, limit_db: Int) {
  claim floors.loss(a, b, limit_db) == floors.loss(b, a, limit_db)
}

// A signal passes through just the floors that it would cross outright if both radios stood a hair
// to the north, and a far smaller hair to the west.
pub proof fn paths_lie_a_hair_northwest(floor: Floor, a: Point, b: Point) {
  claim floor.is_crossed(a, b)
    == pierces(nudged(a), nudged(b), magnified(floor.area.low), magnified(floor.area.high))
  claim floor.loss(a, b) == if floor.is_crossed(a, b) { floor.loss_db } else { 0 }

  if (a.storey < floor.area.low.storey) != (b.storey < floor.area.low.storey) {
    edges_part_nudged_paths(floor.area.low, a, b)
    edges_part_nudged_paths(floor.area.high, a, b)
  }
}

spec fn pierces(a: FinePoint, b: FinePoint, low: FinePoint, high: FinePoint) -> Bool {
  (a_away, b_away) = (a.z - low.z, b.z - low.z)
  are_opposite(a_away, b_away)
    and meets_within(low.x, high.x, a.x, a_away, b.x, b_away)
    and meets_within(low.y, high.y, a.y, a_away, b.y, b_away)
}

// If a floor is cut in two, either way, a path that passed through it passes through exactly one of
// the pieces, and any other passes through neither.
pub proof fn seams_are_tight(whole: Floor, one: Floor, other: Floor, a: Point, b: Point) {
  require one.area.low == whole.area.low, other.area.high == whole.area.high
  require (one.area.high == Point { ..whole.area.high, x_cm: other.area.low.x_cm }
      and other.area.low.y_cm == whole.area.low.y_cm)
    or (one.area.high == Point { ..whole.area.high, y_cm: other.area.low.y_cm }
      and other.area.low.x_cm == whole.area.low.x_cm)
  claim [one, other].count(piece => piece.is_crossed(a, b))
    == if whole.is_crossed(a, b) { 1 } else { 0 }

  spec low = whole.area.low
  spec cut = other.area.low
  spec high = whole.area.high
  edges_are_in_order(low.x_cm, cut.x_cm, low.storey, a, b)
  edges_are_in_order(cut.x_cm, high.x_cm, low.storey, a, b)
  edges_are_in_order(low.y_cm, cut.y_cm, low.storey, a, b)
  edges_are_in_order(cut.y_cm, high.y_cm, low.storey, a, b)
}
