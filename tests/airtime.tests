// Who competes for airtime, and what speed each device gets.

import ../model/fixtures {
  Few, access_point_at, clingy, first_join, laptop, nimble, second, spot, stroll, usual_height_cm,
}
import ../model/geometry { distance_cm, point, span }
import ../model/radio { rate_kbps }
import ../model/roaming { Habits }
import ../model/walking { Move }
import ../model/walls { Wall }
import ../roam { AccessPointReport, Campus }
import ./campuses { class_of, new_campus, run_until, speeds }
import ./drawn { Base, Runners, Step, campus_of }

test "one distant device drags a nearby one down to its own speed" {
  var campus = new_campus([], [access_point_at(0)], second, 1)
  _ = campus.add_class(class_of(1, spot(100)))
  campus.tick()
  expect speeds(campus) == [52_000]

  _ = campus.add_class(class_of(1, spot(10_000)))
  campus.tick()
  expect speeds(campus) == [3_999, 3_999]
  expect campus.grants().map(grant => grant.airtime_us) == [76_918, 923_082]
  expect campus.devices()[0].received_bits == 52_000_000 + 76_918 * 52
}

test "a device gets just what it wants when there's room, however short the tick" {
  var campus = new_campus([], [access_point_at(0)], each(10, 1_000, 10_000), 1)
  for wanted_kbps in [0, 333] {
    _ = campus.add_class(class_of(1, spot(0), habits: Habits {
      ..nimble,
      wanted_kbps: u32(wanted_kbps),
    }))
  }

  run_until(edit campus, 10_000)
  expect speeds(campus) == [0, 333] and campus.devices()[1].received_bits == 3_330
  expect campus.grants().map(grant => grant.device) == [1]
}

test "a device gets no data while it scans, joins or is out of range" {
  var campus = new_campus([], [access_point_at(0)], second, 1)
  habits = Habits { ..clingy, scan_us: second, join_us: second / 4 }
  dash = Move {
    ..stroll(2 * second, spot(20_000)),
    slowest_cm_per_s: 10_000,
    fastest_cm_per_s: 10_000,
  }

  _ = campus.add_class(class_of(1, spot(0), [dash], habits))
  for speed_kbps in [0, 39_000, 52_000, 4_333, 0] {
    campus.tick()
    expect speeds(campus) == [speed_kbps]
  }
}

test "a scan pauses a working connection's data, but isn't a gap" {
  var campus = new_campus([], [access_point_at(0)], second, 1)
  habits = Habits { ..nimble, scan_us: 3 * second / 2, scan_every_us: 3 * second }
  _ = campus.add_class(class_of(1, spot(0), habits: habits))
  for speed_kbps in [0, 26_000, 52_000, 0, 26_000, 52_000] {
    campus.tick()
    expect speeds(campus) == [speed_kbps]
  }

  expect campus.gaps(0) is some([gap]) and gap.cause == :first_join
}

test "a device that's idle or still joining counts as attached" {
  var campus = new_campus([], [access_point_at(0)], second, 1)
  for habits in [Habits { ..nimble, wanted_kbps: 0 }, Habits { ..nimble, join_us: 2 * second }] {
    _ = campus.add_class(class_of(1, spot(0), habits: habits))
  }

  campus.tick()
  expect campus.access_points() == [AccessPointReport { attached_devices: 2 }]
}

test "the greediest device and the longest tick don't overflow" {
  var campus = new_campus([], [access_point_at(0)], 3_600 * second, 1)
  _ = campus.add_class(class_of(1, spot(0), habits: Habits {
    ..nimble,
    wanted_kbps: 4_294_967_295,
  }))

  campus.tick()
  expect speeds(campus) == [52_000]
}

test "access points on one channel share it, and one on another channel doesn't" {
  access_points = [access_point_at(0), access_point_at(2_000), access_point_at(4_000, 6)]
  var campus = new_campus([], access_points + [access_point_at(6_000)], second, 1)
  for (headcount, x_cm) in [(3, 0), (1, 2_000), (1, 4_000)] {
    _ = campus.add_class(class_of(u32(headcount), spot(x_cm)))
  }

  campus.tick()
  expect speeds(campus) == [13_000, 13_000, 13_000, 13_000, 52_000]
  expect campus.access_points().map(it => (it.attached_devices, it.airtime_us, it.group_airtime_us))
    == [(3, 750_000, second), (1, 250_000, second), (1, second, second), (0, 0, 0)]
}

test "a device's own power decides how far away it competes" {
  // The devices are 80 m apart, which takes 15 dBm, and neither reaches the other's access point.
  (first_dbm, second_dbm, speed_kbps) = each((14, 14, 4_333), (15, 0, 2_166), (0, 15, 2_166))
  var campus = new_campus([], [access_point_at(0), access_point_at(28_000)], second, 1)
  _ = campus.add_class(class_of(1, spot(10_000), habits: Habits { ..nimble, power_dbm: first_dbm }))
  _ = campus.add_class(class_of(1, spot(18_000), habits: Habits {
    ..nimble,
    power_dbm: second_dbm,
  }))

  campus.tick()
  expect speeds(campus) == [speed_kbps, speed_kbps]
}

// Two access points share a channel, with a thick wall between them.
fn divided_campus(seed: u64) -> Campus {
  wall = Wall { from: point(0, -2_000), to: point(0, 2_000), loss_db: 60 }
  new_campus([wall], [access_point_at(-500), access_point_at(500)], second / 10, seed)
}

test "a device on a wall only competes on its own side" {
  var campus = divided_campus(1)
  habits = Habits { ..laptop, scan_us: 0, join_us: 0 }
  for x_cm in [-600, 600, 0] {
    _ = campus.add_class(class_of(1, spot(x_cm), habits: habits))
  }

  campus.tick()
  expect speeds(campus) == [26_000, 52_000, 26_000]
}

test "two crowded rooms that a thick wall separates never share a tick, wherever people sit" {
  var campus = divided_campus(u64(each(0..200)))
  for x_cm in [-1_000, 1_000] {
    _ = campus.add_class(class_of(100, span(point(0, -500), point(x_cm, 500))))
  }

  campus.tick()
  expect campus.access_points().map(it => it.airtime_us) == [100_000, 100_000]
}

// This doesn't look at the groups that the library found, so it also catches one that's too small.
test "devices that all hear one another share one tick, and none is given data it couldn't get" (
  bases: [Base; 3],
  classes: [Runners; 4],
  seed: u64,
) {
  var campus = campus_of(bases, classes, seed)
  for _ in 0..12 {
    campus.tick()
    (devices, grants) = (campus.devices(), campus.grants())
    for center in devices {
      // Devices hear each other for 82 m, so those within 40 m of one point all do.
      near = grants.filter(
        grant => distance_cm(devices[grant.device].position, center.position, usual_height_cm)
          <= 4_000.0
      )
      expect near.sum(grant => grant.airtime_us) <= second
    }

    for number, device in devices {
      gaps = campus.gaps(number) else panic("each device has a list of gaps")
      if device.link is some(link) {
        start_us = campus.elapsed_us() - second
        connected_us = second - gaps.sum(gap => max(gap.end_us - max(gap.start_us, start_us), 0))
        expect device.speed_kbps * second <= rate_kbps(link.signal_dbm) * connected_us
      } else {
        expect device.speed_kbps == 0 and gaps.last() is some(gap) and gap.is_open
      }
    }
  }
}

test "a full hall shares its channel equally, even if a share is under a microsecond a tick" {
  var campus = new_campus([], [access_point_at(0)], each(250, 1_000, 10_000), 1)
  _ = campus.add_class(class_of(200, spot(100)))
  _ = campus.add_class(class_of(100, spot(10_000)))
  run_until(edit campus, 100_000)

  // Each is due 3,714 bits, which take 71.4 us at 52,000 kbps and 857.2 us at 4,333.
  bits = campus.devices().map(device => device.received_bits)
  for near in bits[..200] { expect 71 * 52 <= near <= 72 * 52 }
  for far in bits[200..] { expect 3_713 <= far <= 3_717 }
}

type ShortTick = Int where 1 <= it <= 2_000

test "rounding doesn't add up: a crowd's shares stay fair over a run, however short the tick" (
  seats: List<(Step, Few)>,
  tick_us: ShortTick,
) {
  var campus = new_campus([], [access_point_at(0)], tick_us, 1)
  for (step, headcount) in seats.first_items(20) {
    _ = campus.add_class(class_of(u32(headcount), spot(step * 1_000)))
  }

  run_until(edit campus, 100 * tick_us)
  devices = campus.devices()
  rates = devices.map(it => F64(rate_kbps(it.link?.signal_dbm else panic("each seat is in range"))))

  // Equal data for everyone fills the whole run, and each device is within 2 us of that.
  due_bits = F64(campus.elapsed_us()) / rates.sum(rate => 1_000.0 / rate)
  for number, device in devices {
    expect (F64(device.received_bits) - due_bits).abs() <= 2.0 * rates[number] / 1_000.0
  }
}
