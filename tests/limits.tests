// The limits of the model that README.md warns of, with the numbers that it gives.

import ../model/fixtures {
  access_point_at, closed, first_join, laptop, second, spot, stubborn, with_level,
}
import ../model/geometry { point, span }
import ../model/radio { HandOnLevel }
import ../model/roaming { Gap, Habits }
import ./campuses { class_of, new_campus, outcome, run_until, speeds, two_halls }

test "a headcount reseats the classes that are added after it" {
  (headcount, seat, speed_kbps) =
    each((20, point(5_875, 2_382), 4_642), (21, point(2_109, 1_453), 4_262))
  var campus = new_campus([], [access_point_at(0)], second / 10, 1)
  _ = campus.add_class(class_of(u32(headcount), spot(100_000), habits: stubborn))
  _ = campus.add_class(class_of(5, span(point(0, 0), point(9_000, 3_000)), habits: stubborn))
  run_until(edit campus, second)
  expect campus.devices()[headcount].position == seat
  expect speeds(campus)[headcount..] == List.filled(5, speed_kbps)
}

test "a second radio in the same place goes unused" {
  var campus = new_campus([], [access_point_at(0), access_point_at(0, 6)], second / 10, 1)
  _ = campus.add_class(class_of(80, spot(500), habits: Habits { ..stubborn, wanted_kbps: 1_000 }))
  run_until(edit campus, second)
  expect speeds(campus) == List.filled(80, 650)
  expect campus.access_points().map(it => (it.attached_devices, it.airtime_us))
    == [(80, second / 10), (0, 0)]
}

test "a device's own power never limits its connection" {
  var campus = new_campus([], [access_point_at(0)], second / 10, 1)
  habits = Habits { ..stubborn, power_dbm: each(15, -30) }
  _ = campus.add_class(class_of(1, spot(5_000), habits: habits))
  run_until(edit campus, second)
  expect outcome(campus) == (0, -71, 17_333)
}

test "one tick's report can hide every hog" {
  var campus = new_campus([], [with_level(access_point_at(0), -70)], second / 10, 1)
  _ = campus.add_class(class_of(40, spot(9_000), habits: Habits { ..stubborn, wanted_kbps: 1_000 }))
  _ = campus.add_class(class_of(1, spot(100), habits: stubborn))
  run_until(edit campus, 4_900_000)
  for (hog_count, near_kbps) in [(40, 215), (0, 52_000), (40, 215)] {
    campus.tick()
    expect campus.hogs(-75).size == hog_count and speeds(campus)[40] == near_kbps
  }
}

test "a level can delay a laptop that roams well" {
  (level_dbm, counts, gap) = each<(HandOnLevel?, (Int, Int), Gap)>(
    (none, (1, 0), closed(:switched, 37_500_000, 37_800_000)),
    (-60, (0, 1), closed(:handed_on, 41_500_000, 41_800_000)),
  )

  habits = Habits { ..laptop, scan_below_dbm: -67, scan_every_us: 10 * second }
  var campus = two_halls((level_dbm, none), habits: habits)
  run_until(edit campus, 70 * second)
  expect campus.devices() is [device] and (device.switches, device.handed_on_moves) == counts
  expect campus.gaps(0) is some(gaps) and gaps == [first_join, gap]
}

test "scans that find nothing cost data, and show no gap" {
  (scan_us, received_bits) = each((100_000, 1_291_323_400), (90_000, 258_698_010))
  var campus = new_campus([], [access_point_at(0)], second / 10, 1)
  habits = Habits { ..laptop, scan_below_dbm: -60, scan_every_us: 0, scan_us }
  _ = campus.add_class(class_of(1, spot(3_000), habits: habits))
  run_until(edit campus, 60 * second)
  expect campus.devices()[0].received_bits == received_bits
  expect campus.gaps(0) is some([gap]) and gap.cause == :first_join
}

test "a nearly idle access point halves the speeds of two neighbors that it links" {
  (middle_kbps, outer_kbps) = each((0, 52_000), (1, 25_999))
  access_points = [access_point_at(0), access_point_at(10_000), access_point_at(20_000)]
  var campus = new_campus([], access_points, second / 10, 1)
  for (x_cm, kbps) in [(0, 100_000), (10_000, middle_kbps), (20_000, 100_000)] {
    habits = Habits { ..stubborn, wanted_kbps: u32(kbps) }
    _ = campus.add_class(class_of(1, spot(x_cm), habits: habits))
  }

  run_until(edit campus, second)
  expect speeds(campus) == [outer_kbps, middle_kbps, outer_kbps]
}
