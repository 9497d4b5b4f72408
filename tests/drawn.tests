// Small campuses for tests that draw their inputs. Everything is on a coarse grid, so that radios
// often meet.

import ../model/fixtures { Few, nimble, second, stroll }
import ../model/geometry { Point, Storey, point, span }
import ../model/radio { AccessPoint, HandOnLevel }
import ../model/roaming { Habits }
import ../model/walking { Move }
import ../roam { Campus, Class }
import ./campuses { class_of, new_campus }

pub type Step = Int where 0 <= it <= 10
pub data Place { x: Step, y: Step, storey: Few }

pub fn Place.point(self) -> Point { point(@x * 2_500, @y * 2_500, @storey) }

pub fn Place.on(self, storey: Storey) -> Point { Point { ..@point(), storey } }

// People who run from one place to another.
pub data Runners { headcount: Few, from: Place, to: Place, appetite: Few, patience: Few }

pub fn Runners.class(self) -> Class {
  habits = Habits {
    ..nimble,
    wanted_kbps: u32(@appetite * 9_000),
    scan_below_dbm: -60 - @patience * 10,
    scan_us: @patience * 400_000,
    join_us: @appetite * 400_000,
  }

  run = Move {
    ..stroll(second, span(@to.point(), @from.on(@to.storey))),
    via: [@to.point()],
    slowest_cm_per_s: 2_000,
    fastest_cm_per_s: 6_000,
  }

  class_of(u32(@headcount), span(@from.point(), @from.point()), [run], habits)
}

pub data Base { place: Place, level_dbm: HandOnLevel? }

pub fn campus_of(bases: [Base], classes: [Runners], seed: u64) -> Campus {
  access_points = bases.map(base => AccessPoint {
    position: base.place.point(),
    channel: 1,
    power_dbm: 20,
    hand_on_below_dbm: base.level_dbm,
  })

  var campus = new_campus([], access_points, second, seed)
  for runners in classes { _ = campus.add_class(runners.class()) }
  campus
}
