// Helpers for the tests in this folder, which only use the calls that C has.

import ../model/airtime { TickLength }
import ../model/fixtures {
  access_point_at, nimble, second, spot, stroll, stubborn, usual_height_cm, with_level,
}
import ../model/floors { Floor }
import ../model/geometry { Rectangle }
import ../model/radio { AccessPoint, HandOnLevel }
import ../model/roaming { Habits }
import ../model/walking { Move }
import ../model/walls { Wall }
import ../roam { Campus, Class, DeviceReport }

pub fn new_campus(
  walls: [Wall],
  access_points: [AccessPoint],
  tick_us: TickLength,
  seed: u64,
  floors: [Floor] = [],
) -> Campus {
  Campus(walls, floors, usual_height_cm, access_points, tick_us, seed)
}

pub fn class_of(
  headcount: u32,
  room: Rectangle,
  moves: List<Move> = [],
  habits: Habits = nimble,
) -> Class {
  Class { headcount, habits, room, moves }
}

pub fn run_until(edit campus: Campus, until_us: Int) {
  while campus.elapsed_us() < until_us { campus.tick() }
}

pub fn speeds(campus: Campus) -> List<Int> { campus.devices().map(device => device.speed_kbps) }

// Devices walk between two access points that are 60 m apart, and have these levels.
pub fn two_halls(
  levels: (HandOnLevel?, HandOnLevel?),
  from_cm: Int = 100,
  to_cm: Int = 5_900,
  habits: Habits = stubborn,
  headcount: u32 = 1,
) -> Campus {
  access_points = [
    with_level(access_point_at(0), levels.0),
    with_level(access_point_at(6_000, 6), levels.1),
  ]
  var campus = new_campus([], access_points, second / 10, 1)
  _ = campus.add_class(class_of(headcount, spot(from_cm), [stroll(0, spot(to_cm))], habits))
  campus
}

// Returns the only device's access point, signal and speed.
pub fn outcome(campus: Campus) -> (Int, Int, Int) {
  [DeviceReport { link: some(link), speed_kbps, .. }] = campus.devices() else panic("it's attached")
  (link.access_point, link.signal_dbm, speed_kbps)
}
