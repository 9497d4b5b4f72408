// Devices that move between access points, and the gaps and counts that they report.

import ../model/fixtures {
  access_point_at, clingy, closed, first_join, laptop, nimble, second, spot, stroll, stubborn,
}
import ../model/geometry { point }
import ../model/radio { Reading }
import ../model/roaming { Gap, Habits }
import ../model/walking { Move }
import ../roam { Campus }
import ./campuses { class_of, new_campus, outcome, run_until, two_halls }
import ./drawn { Base, Runners, campus_of }

test "a clingy device walks right under a better access point, and a nimble one moves to it" {
  var campus = new_campus([], [access_point_at(0), access_point_at(10_000, 6)], second, 1)
  for habits in [clingy, nimble] {
    _ = campus.add_class(class_of(1, spot(0), [stroll(0, spot(10_000))], habits))
  }

  run_until(edit campus, 120 * second)
  (far, near) =
    (Reading { access_point: 0, signal_dbm: -80 }, Reading { access_point: 1, signal_dbm: -20 })
  expect campus.devices()[0].link == far and campus.devices()[1].link == near
  expect campus.last_scan(1) is some(scan) and scan == [far, near]
  expect campus.last_scan(each(-1, 2)) is none
}

test "a device that's added late has no gap from before it existed" {
  var campus = new_campus([], [], second, 1)
  run_until(edit campus, 5 * second)
  _ = campus.add_class(class_of(1, spot(0)))
  campus.tick()
  expect campus.gaps(0) is some(gaps)
    and gaps
      == [Gap { cause: :first_join, start_us: 5 * second, end_us: 6 * second, is_open: true }]
  expect campus.gaps(1) is none
}

// Lists each device's switches and handed-on moves.
fn Campus.move_counts(self) -> List<(Int, Int)> {
  @devices().map(device => (device.switches, device.handed_on_moves))
}

test "a handed-on move is counted as its scan ends, though a join that takes no time leaves no gap" {
  join_us = each(0, 300_000)
  var campus = two_halls((-70, none), habits: Habits { ..stubborn, join_us }, headcount: 40)
  run_until(edit campus, 47_400_000)
  expect campus.move_counts() == List.filled(40, (0, 0))
  for until_us in [47_500_000, 70 * second] {
    run_until(edit campus, until_us)
    expect campus.move_counts() == List.filled(40, (0, 1))
  }

  var expected: List<Gap> = [Gap { ..first_join, end_us: 100_000 + join_us }]
  if join_us > 0 { expected.push(closed(:handed_on, 47_400_000, 47_700_000)) }
  for number in 0..40 { expect campus.gaps(number) == expected }
}

test "a switch is counted, whether or not its join takes time" {
  habits = Habits {
    ..laptop,
    scan_below_dbm: -70,
    scan_every_us: 10 * second,
    join_us: each(0, 300_000),
  }

  var campus = two_halls((none, none), habits: habits, headcount: 40)
  run_until(edit campus, 70 * second)
  expect campus.move_counts() == List.filled(40, (1, 0))
}

test "a first join, or one after a lost signal, isn't counted as a move" {
  var campus = new_campus([], [access_point_at(0), access_point_at(20_000, 6)], second / 10, 1)
  _ = campus.add_class(class_of(1, spot(100), [stroll(0, spot(15_000))], stubborn))
  run_until(edit campus, 150 * second)
  lost = closed(:lost_signal, 120_200_000, 120_600_000)
  expect campus.gaps(0) is some(gaps) and gaps == [first_join, lost]
  expect outcome(campus).0 == 1 and campus.move_counts() == [(0, 0)]
}

test "a switch whose join is cut short counts once" {
  // The laptop moves to the second access point, and loses that one's signal while it's joining.
  habits = Habits { ..laptop, scan_below_dbm: -70, scan_every_us: 0, join_us: 5 * second }
  dash = Move {
    ..stroll(10 * second, spot(-5_000)),
    via: [point(8_000, 0)],
    slowest_cm_per_s: 5_000,
    fastest_cm_per_s: 5_000,
  }

  var campus = new_campus([], [access_point_at(0), access_point_at(12_000, 6)], second / 10, 1)
  _ = campus.add_class(class_of(1, spot(100), [dash], habits))
  run_until(edit campus, 25 * second)
  expect outcome(campus).0 == 0 and campus.move_counts() == [(1, 0)]
  expect campus.gaps(0) is some(gaps)
    and gaps == [closed(:first_join, 0, 5_100_000), closed(:switched, 11_700_000, 18_400_000)]
}

// This watches each device's access point from outside, so it sees a move that leaves no gap.
test "each move from a working connection is counted once, and as its gap is if it has one" (
  bases: [Base; 3],
  classes: [Runners; 6],
  seed: u64,
) {
  var campus = campus_of(bases, classes, seed)
  habits = classes.flat_map(runners => List.filled(runners.headcount, runners.class().habits))
  var moves = List.filled(campus.devices().size, 0)
  for _ in 0..16 {
    before = campus.devices()
    campus.tick()
    for number, device in campus.devices() {
      own = before[number].link?.access_point
      still_works = campus.survey(device.position).any(reading => reading.access_point == own)
      if still_works and device.link?.access_point != own { moves[number] += 1 }
      expect device.switches + device.handed_on_moves == moves[number]

      if habits[number].join_us == 0 { continue }
      gaps = campus.gaps(number) else panic("each device has a list of gaps")
      expect device.switches == gaps.count(gap => gap.cause == :switched)
      expect device.handed_on_moves == gaps.count(gap => gap.cause == :handed_on)
    }
  }
}
