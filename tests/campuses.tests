// Helpers for the tests in this folder, which only use the calls that C has.

import ../model/airtime { TickLength }
import ../model/fixtures { nimble, usual_height_cm }
import ../model/floors { Floor }
import ../model/plane { Rectangle }
import ../model/radio { AccessPoint }
import ../model/roaming { Habits }
import ../model/walking { Move }
import ../model/walls { Wall }
import ../roam { Campus, Class }

pub fn new_campus(
  walls: [Wall],
  access_points: [AccessPoint],
  tick_us: TickLength,
  seed: u64,
  floors: [Floor] = [],
) -> Campus {
  Campus(walls, floors, usual_height_cm, access_points, tick_us, seed)
}

pub fn class_of(
  headcount: u32,
  room: Rectangle,
  moves: List<Move> = [],
  habits: Habits = nimble,
) -> Class {
  Class { headcount, habits, room, moves }
}

pub fn run_until(edit campus: Campus, until_us: Int) {
  while campus.elapsed_us() < until_us { campus.tick() }
}

pub fn speeds(campus: Campus) -> List<Int> { campus.devices().map(device => device.speed_kbps) }
