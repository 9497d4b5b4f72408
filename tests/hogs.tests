// Which devices are named as hogs, and what is said of them.

import ../model/airtime { Grant, TickLength }
import ../model/fixtures { Few, access_point_at, clingy, nimble, second, spot, stroll, stubborn }
import ../model/geometry { point }
import ../model/radio { AccessPoint, Channel, Reading, rate_kbps }
import ../model/roaming { Habits }
import ../roam { Campus, DeviceReport, Hog }
import ./campuses { class_of, new_campus, run_until, speeds }
import ./drawn { Runners, Step }

test "a device that clings to a distant access point is named, with the better one that's idle" {
  var campus = new_campus([], [access_point_at(0), access_point_at(10_000, 6)], second, 1)
  _ = campus.add_class(class_of(1, spot(100)))
  _ = campus.add_class(class_of(1, spot(0), [stroll(0, spot(10_000))], clingy))
  campus.tick()
  expect campus.hogs(-75).is_empty()

  run_until(edit campus, 120 * second)
  hog = Hog {
    device: 1,
    link: Reading { access_point: 0, signal_dbm: -80 },
    channel: 1,
    distance_cm: 10_000,
    rate_kbps: 4_333,
    airtime_us: 923_083,
    together_us: 923_083,
    better: Reading { access_point: 1, signal_dbm: -20 },
  }

  expect campus.hogs(-80) == [hog] and campus.hogs(-81).is_empty()
  expect campus.access_points()[1].airtime_us == 0
}

test "a hog is told of a stronger access point, even one that its margin rules out" {
  // Both access points give -71 dBm at 51 m, and the second is a decibel stronger at 52 m.
  (x_cm, better) = each((5_100, none), (5_200, some(Reading { access_point: 1, signal_dbm: -70 })))
  var campus = new_campus([], [access_point_at(0), access_point_at(10_000, 6)], second, 1)
  _ = campus.add_class(class_of(1, spot(0), [stroll(0, spot(x_cm))]))
  run_until(edit campus, 60 * second)
  expect campus.hogs(-71) is [hog] and hog.link.access_point == 0 and hog.better == better
}

test "exactly half of a tick isn't most of it" {
  var campus = new_campus([], [access_point_at(0)], second, 1)
  _ = campus.add_class(class_of(1, spot(0), habits: Habits { ..nimble, wanted_kbps: 26_000 }))
  campus.tick()
  expect campus.grants()[0].airtime_us == second / 2 and campus.hogs(0).is_empty()
}

test "a weak device whose share rounds down to nothing isn't a hog" {
  // Of a tick of 5 us, the slow device is due 4.6 and the fast one 0.4.
  var campus = new_campus([], [access_point_at(0)], 5, 1)
  for x_cm in [100, 10_000] { _ = campus.add_class(class_of(1, spot(x_cm))) }
  campus.tick()
  expect campus.grants().map(grant => grant.airtime_us) == [0, 5]
  expect campus.hogs(0).map(hog => hog.device) == [1]
}

// Seats laptops along the x axis, and runs for a second, or for one tick if that's longer. Each
// class is a headcount, an x and a want.
fn crowd(
  classes: [(Int, Int, Int)],
  access_points: [AccessPoint] = [access_point_at(0)],
  tick_us: TickLength = second / 10,
) -> Campus {
  var campus = new_campus([], access_points, tick_us, 1)
  for (headcount, x_cm, kbps) in classes {
    habits = Habits { ..stubborn, wanted_kbps: u32(kbps) }
    _ = campus.add_class(class_of(u32(headcount), spot(x_cm), habits: habits))
  }

  run_until(edit campus, second)
  campus
}

// Lists each hog's number, airtime and total.
fn Campus.blamed(self) -> List<(Int, Int, Int)> {
  @hogs(-75).map(hog => (Int(hog.device), Int(hog.airtime_us), hog.together_us))
}

// A device that's 100 m from its access point has 4,333 kbps. So in a tick this long, it needs a
// millisecond for each kbps that it wants.
const long_tick_us = 4_333_000

fn pair_of_access_points(apart_cm: Int, second_channel: Channel) -> List<AccessPoint> {
  [access_point_at(0), access_point_at(apart_cm, second_channel)]
}

test "weak devices are named when together they pass half, the greediest first" {
  expect crowd([(1, 10_000, 1_000), (1, 10_000, 1_166)], tick_us: long_tick_us).hogs(-75).is_empty()
  classes = [(1, 10_000, 1_000), (1, 10_000, 0), (1, 10_000, 1_167)]
  hogs = crowd(classes, tick_us: long_tick_us).hogs(-75)
  expect hogs.map(hog => (hog.device, hog.together_us)) == [(2, 2_167_000), (0, 2_167_000)]
  expect hogs.all(hog => hog.better is none)
}

test "weak devices of different access points add up only if they compete" {
  classes = [(1, 10_000, 1_500), (1, 11_000, 1_500)]
  sharing = crowd(classes, pair_of_access_points(21_000, 1), long_tick_us)
  expect sharing.hogs(-75).map(hog => hog.link.access_point) == [0, 1]
  expect crowd(classes, pair_of_access_points(21_000, 6), long_tick_us).hogs(-75).is_empty()
}

test "a weak device that's in several groups is judged by the fullest" {
  // The two in the middle are in both groups, and the third is in just one.
  classes = [(1, 10_000, 1_000), (1, 18_000, 1_000), (1, each(-10_000, 38_000), 1_000)]
  campus = crowd(classes, pair_of_access_points(28_000, 1), long_tick_us)
  expect campus.hogs(-75).map(hog => hog.together_us) == List.filled(3, 3_000_000)
}

test "a hog's total is that of a group where it's a hog, though it's also in a fuller one" {
  // The two in the middle are in both groups, and the first of them is dwarfed in the western one.
  classes = [(1, -10_000, 3_000), (1, 10_000, 200), (1, 18_000, 1_000), (1, 38_000, 1_100)]
  campus = crowd(classes, pair_of_access_points(28_000, 1), long_tick_us)
  expect campus.hogs(-75).map(hog => (hog.device, hog.together_us))
    == [(0, 4_000_000), (3, 2_300_000), (2, 4_000_000), (1, 2_300_000)]
}

test "a hog's channel and distance are those of its own access point" {
  campus = crowd([(1, 11_000, 3_000)], pair_of_access_points(21_000, 6), long_tick_us)
  expect campus.hogs(-75) is [hog]
    and (hog.link.access_point, hog.channel, hog.distance_cm) == (1, 6, 10_000)
}

test "nearly silent devices aren't named along with a busy one" {
  campus = crowd([(1, 9_000, 100_000), (30, 9_000, 1)])
  expect campus.grants().map(grant => Int(grant.airtime_us)) == [99_640] + List.filled(30, 12)
  expect speeds(campus) == [8_635] + List.filled(30, 1)
  expect campus.blamed() == [(0, 99_640, 99_640)]
}

test "a device needs a tenth of the airtime of the last one that it takes to pass half" {
  expect crowd([(1, 7_000, 7_800), (1, 7_000, 780)]).blamed()
    == [(0, 60_000, 66_000), (1, 6_000, 66_000)]
  expect crowd([(1, 7_000, 7_800), (1, 7_000, 779)]).blamed() == [(0, 60_000, 60_000)]
}

test "a crowd of light users are all hogs, if it takes them to pass half" {
  expect crowd([(1, 7_000, 1_300), (100, 7_000, 65)]).blamed()
    == List.filled_by(101, number => (Int(number), if number == 0 { 10_000 } else { 500 }, 60_000))
}

// Works out one group's hogs from the grants of its weak devices.
fn plain_group_hogs(weak: [Grant]) -> List<Grant> {
  var taken = List<Grant>()
  for grant in weak.sorted_by(it => -it.airtime_us) {
    taken.push(grant)
    if taken.sum(it => it.airtime_us) > second / 2 {
      return weak.filter(it => 10 * it.airtime_us >= grant.airtime_us)
    }
  }

  []
}

// Works out the hogs from the campus's other reports.
fn plain_hogs(campus: Campus, access_points: [AccessPoint], weak_dbm: Int) -> List<Hog> {
  devices = campus.devices()
  weak = campus.grants()
    .filter(grant => devices[grant.device].link is some(link) and link.signal_dbm <= weak_dbm)
  by_group = List.filled_by(
    access_points.size,
    group => plain_group_hogs(weak.filter(it => it.groups.has(group))),
  )
  var hogs = List<Hog>()
  for grant in weak {
    totals_us =
      by_group.filter(group => group.has(grant)).map(group => group.sum(it => it.airtime_us))
    together_us = totals_us.max() else continue
    DeviceReport { position, link: some(link), .. } = devices[grant.device] else panic("it's weak")
    var best = link
    for reading in campus.survey(position) {
      if reading.signal_dbm > best.signal_dbm { best = reading }
    }

    own = access_points[link.access_point]
    square = (own.position.x_cm - position.x_cm).pow(2)
      + (own.position.y_cm - position.y_cm).pow(2)
      + ((own.position.storey - position.storey) * 400).pow(2)
    hogs.push(Hog {
      device: grant.device,
      link,
      channel: own.channel,
      distance_cm: ((4 * square).isqrt() + 1) / 2,
      rate_kbps: rate_kbps(link.signal_dbm),
      airtime_us: grant.airtime_us,
      together_us,
      better: if best == link { none } else { best },
    })
  }

  hogs.sorted_by(hog => (-hog.airtime_us, hog.device))
}

test "the hogs are what the other reports show" (classes: [Runners; 6], weakness: Few, seed: u64) {
  // The first three make a chain of groups across the campus.
  access_points = [(0, 1), (12_500, 1), (25_000, 3), (12_000, 36)].map(((at_cm, channel)) => {
    AccessPoint { position: point(at_cm, at_cm), channel, power_dbm: 23 }
  })

  var campus = new_campus([], access_points, second, seed)
  for runners in classes { _ = campus.add_class(runners.class()) }
  for _ in 0..8 {
    campus.tick()
    weak_dbm = -60 - weakness * 5
    expect campus.hogs(weak_dbm) == plain_hogs(campus, access_points, weak_dbm)
  }
}

type Doublings = Int where 0 <= it <= 12

test "the hogs are right among devices whose wants differ a thousandfold, in groups that overlap" (
  sitters: [(Step, Doublings, Few); 8],
  weakness: Few,
) {
  access_points = [0, 28_000, 56_000].map(x_cm => access_point_at(x_cm))
  var campus = new_campus([], access_points, second, 1)
  for (step, doublings, headcount) in sitters {
    x_cm =
      [-10_000, -7_000, 100, 7_000, 10_000, 18_000, 21_000, 35_000, 38_000, 46_000, 66_000][step]
    habits = Habits { ..nimble, wanted_kbps: u32(1) << doublings }
    _ = campus.add_class(class_of(u32(headcount), spot(x_cm), habits: habits))
  }

  campus.tick()
  weak_dbm = [-80, -75, -70, 0][weakness]
  expect campus.hogs(weak_dbm) == plain_hogs(campus, access_points, weak_dbm)
}
