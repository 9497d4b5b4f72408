// Access points that ask their weak devices to move on.

import ../model/fixtures {
  access_point_at, big_floor, closed, first_join, laptop, second, spot, stroll, stubborn,
  with_level,
}
import ../model/geometry { point }
import ../model/radio { HandOnLevel }
import ../model/roaming { GapCause, Habits }
import ./campuses { class_of, new_campus, outcome, run_until, speeds, two_halls }
import ./drawn { Base, Place, Runners, campus_of }

test "a laptop clings to an access point that has no level, whatever level another has" {
  var campus = two_halls((none, each(none, some(HandOnLevel(-70)))))
  run_until(edit campus, 70 * second)
  expect outcome(campus) == (0, -73, 17_333)
  expect campus.gaps(0) is some(gaps) and gaps == [first_join]
}

test "an access point hands on a laptop as soon as it's weaker than the level" {
  var campus = two_halls((-70, none))
  run_until(edit campus, 47_300_000)
  expect campus.last_scan(0) is some(scan) and scan == campus.survey(point(100, 0))
  campus.tick()
  expect campus.last_scan(0) is some(heard) and heard.map(it => Int(it.signal_dbm)) == [-71, -52]

  run_until(edit campus, 70 * second)
  expect campus.gaps(0) is some(gaps)
    and gaps == [first_join, closed(:handed_on, 47_400_000, 47_700_000)]
  expect outcome(campus) == (1, -20, 52_000)
}

test "a laptop that's exactly at the level is left alone" {
  var campus = two_halls((-70, none), to_cm: 4_700)
  run_until(edit campus, 70 * second)
  expect outcome(campus) == (0, -70, 26_000)
  expect campus.last_scan(0) is some(scan) and scan == campus.survey(point(100, 0))
}

test "a move isn't put down to the level if the laptop would have scanned then anyway" {
  (every_s, cause) = each((10, GapCause.switched), (60, GapCause.handed_on))
  habits = Habits { ..laptop, scan_below_dbm: -70, scan_every_us: every_s * second }
  var campus = two_halls((-70, none), habits: habits)
  run_until(edit campus, 70 * second)
  expect campus.gaps(0) is some(gaps)
    and gaps == [first_join, closed(cause, 47_400_000, 47_700_000)]
}

test "a laptop with nowhere better to go joins, stays, and loses a scan's data every 5 s" {
  var campus = two_halls((-60, -60), 3_000, 3_000)
  for tenth in 0..120 {
    campus.tick()
    expect speeds(campus) == [if tenth is 0..=3 | 50 | 100 { 0 } else { 43_333 }]
  }

  expect outcome(campus) == (0, -64, 43_333)
  expect campus.gaps(0) is some(gaps) and gaps == [first_join]
}

test "a laptop that went upstairs is handed on 5 s after its last scan began" {
  access_points = [with_level(access_point_at(0), -70), access_point_at(0, 6, storey: 1)]
  var campus = new_campus([], access_points, second / 10, 1, [big_floor(35)])
  _ = campus.add_class(class_of(1, spot(0), [stroll(0, spot(300, 0, 1))], stubborn))
  run_until(edit campus, 2_600_000)
  expect campus.devices()[0].position.storey == 1

  run_until(edit campus, 10 * second)
  expect campus.gaps(0) is some(gaps)
    and gaps == [first_join, closed(:handed_on, 5_100_000, 5_400_000)]
  expect outcome(campus) == (1, -34, 52_000)
}

test "levels change no survey, and nothing at all before a device can first be asked" (
  bases: [Base; 3],
  classes: [Runners; 4],
  surveyed: Place,
  seed: u64,
) {
  var campus = campus_of(bases, classes, seed)
  var plain = campus_of(bases.map(base => Base { ..base, level_dbm: none }), classes, seed)
  expect campus.survey(surveyed.point()) == plain.survey(surveyed.point())
  for _ in 0..5 {
    campus.tick()
    plain.tick()
    expect campus.devices() == plain.devices() and campus.grants() == plain.grants()
  }
}
