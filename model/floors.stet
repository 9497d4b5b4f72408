// Decides which floors a signal passes through.

import ./barriers { Barrier, Barriers, Decibels }
import ./plane { Area, Coordinate, Point, Rectangle, Storey, sign_at_level }

// A piece of floor, which takes `loss_db` from each signal that passes through it. It lies at the
// bottom of its area's storey, so it's also the ceiling of the one below.
pub data Floor { area: Rectangle, loss_db: Decibels }

pub type Floors = Barriers<Floor>

pub Floor is Barrier {
  fn bounds(self) -> Area { @area }

  fn loss(self, a: Point, b: Point) -> Decibels {
    if @is_between(a, b) { @loss_db } else { 0 }
  }
}

// Whether a signal between two points passes through the floor. Its path counts as lying a hair to
// the northwest, so a floor has its south and east edges, and not the other two.
pub fn Floor.is_between(self, a: Point, b: Point) -> Bool {
  Area { low, high } = @area
  storey = low.storey
  (a.storey < storey) != (b.storey < storey)
    and is_east_of(low.x_cm, storey, a, b)
    and not is_east_of(high.x_cm, storey, a, b)
    and not is_south_of(low.y_cm, storey, a, b)
    and is_south_of(high.y_cm, storey, a, b)
}

// These two are about the place where a path is level with the bottom of a storey.
fn is_east_of(x_cm: Coordinate, storey: Storey, a: Point, b: Point) -> Bool {
  sign_at_level(storey, a, a.x_cm - x_cm, b, b.x_cm - x_cm) > 0
}

fn is_south_of(y_cm: Coordinate, storey: Storey, a: Point, b: Point) -> Bool {
  sign_at_level(storey, a, a.y_cm - y_cm, b, b.y_cm - y_cm) < 0
}
