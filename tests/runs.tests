// What holds for a whole run, whatever is on the campus.

import ../model/airtime { TickLength }
import ../model/fixtures { second }
import ../model/floors { Floor }
import ../model/geometry { Point, StoreyHeight, point, span }
import ../model/radio { AccessPoint }
import ../model/roaming { Habits }
import ../model/walking { Move }
import ../model/walls { Wall }
import ../roam { Campus }
import ./campuses { class_of, new_campus, run_until }
import ./drawn { Base, Runners, campus_of }

test "the clock counts whole ticks" {
  var campus = new_campus([], [], 7, 1)
  for elapsed_us in [0, 7, 14] {
    expect campus.elapsed_us() == elapsed_us
    campus.tick()
  }
}

test "the same campus and seed give the same results, whatever else runs meanwhile" (
  bases: [Base; 3],
  classes: [Runners; 4],
  seed: u64,
) {
  var alone = campus_of(bases, classes, seed)
  run_until(edit alone, 8 * second)

  var again = campus_of(bases, classes, seed), other = campus_of(bases, classes, seed +% 1)
  for _ in 0..8 {
    other.tick()
    again.tick()
  }

  expect again.devices() == alone.devices() and again.grants() == alone.grants()
  expect again.hogs(-70) == alone.hogs(-70) and again.access_points() == alone.access_points()
  for number in 0..alone.devices().size {
    expect again.gaps(number) == alone.gaps(number)
      and again.last_scan(number) == alone.last_scan(number)
  }
}

// Returns a point within about 80 m each way of `origin` and on its storey, but never off the plan.
fn shifted(origin: Point, offset: (i16, i16)) -> Point {
  edge = 1_000_000_000
  point(
    (origin.x_cm + offset.0 / 4).clamp(-edge, edge),
    (origin.y_cm + offset.1 / 4).clamp(-edge, edge),
    origin.storey,
  )
}

test "a campus with any values that C may pass runs, and its reports agree" (
  origin: Point,
  walls: [Wall; 6],
  floors: [Floor; 6],
  storey_height_cm: StoreyHeight,
  bases: [((i16, i16), AccessPoint); 4],
  classes: [((i16, i16), Habits, Move); 4],
  tick_us: TickLength,
  weak_dbm: Int,
  seed: u64,
) {
  access_points = bases.map(((offset, base)) => {
    storey = (origin.storey + base.position.storey % 3).clamp(-10, 200)
    AccessPoint { ..base, position: Point { ..shifted(origin, offset), storey } }
  })

  var campus = Campus(walls, floors, storey_height_cm, access_points, tick_us, seed)
  for number, (offset, habits, move) in classes {
    room = span(origin, shifted(origin, offset))
    expect campus.add_class(class_of(2, room, [move], habits)) == 4 * number

    // Most drawn scans and joins outlast the run, so these two have ones that end.
    hasty = Habits {
      ..habits,
      scan_us: habits.scan_us % tick_us,
      join_us: habits.join_us % tick_us,
    }

    _ = campus.add_class(
      class_of(2, room, [Move { ..move, leaves_at_us: 0, straggle_us: 0 }], hasty)
    )
  }

  for _ in 0..5 {
    campus.tick()
    (grants, loads) = (campus.grants(), campus.access_points())
    expect loads.sum(load => load.airtime_us) == grants.sum(grant => grant.airtime_us)
    expect campus.hogs(weak_dbm).all(hog => tick_us / 2 < hog.together_us <= tick_us)
    for device in campus.devices() {
      if device.link is some(link) { expect campus.survey(device.position).has(link) }
    }
  }
}
