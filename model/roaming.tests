import ./fixtures { access_point_at, clingy, nimble, second }
import ./plane { point }

fn corridor() -> Site { Site([], [access_point_at(0), access_point_at(10_000, 6)]) }

// Puts a device at each position for a second, and lists the access points that it's attached to,
// with -1 for none.
fn Device.visit(edit self, positions_cm: [Int]) -> List<Int> {
  var attached = List<Int>()
  for at, x_cm in positions_cm {
    @roam(corridor(), point(x_cm, 0), Tick { start_us: at * second, end_us: (at + 1) * second })
    attached.push(@link?.access_point else -1)
  }

  attached
}

fn attachments(habits: Habits, positions_cm: [Int]) -> List<Int> {
  var device = Device(habits)
  device.visit(positions_cm)
}

test "a device joins the strongest access point, or the lowest number in a tie" {
  expect attachments(nimble, [5_200]) == [1]
  expect attachments(nimble, [5_000]) == [0]
  expect attachments(nimble, [50_000]) == [-1]
}

test "a lead of exactly the margin is enough, and one less isn't" {
  // The readings are -73 and -68 at 60 m, and -74 and -68 at 61 m.
  expect attachments(nimble, [0, 6_000, 6_100, 5_000]) == [0, 0, 1, 1]
}

test "with no margin, an equal signal still isn't better" {
  expect attachments(Habits { ..nimble, margin_db: 0 }, [10_000, 5_000, 4_800]) == [1, 1, 0]
}

test "a clingy device stays until its connection fails, and then scans at once" {
  habits = Habits { ..clingy, scan_every_us: 60 * second }
  expect attachments(habits, [0, 10_000, 12_000, 12_200]) == [0, 0, 0, 1]
}

test "a device only scans when its signal is under its threshold" {
  // The first access point gives -75 at 70 m, and -76 at 75 m.
  expect attachments(Habits { ..nimble, scan_below_dbm: -75 }, [0, 7_000, 7_500]) == [0, 0, 1]
}

test "a device waits between scans, whether or not it's connected" {
  habits = Habits { ..nimble, scan_every_us: 3 * second }
  expect attachments(habits, [0, 10_000, 10_000, 10_000]) == [0, 0, 0, 1]
  expect attachments(habits, [50_000, 0, 0, 0]) == [-1, -1, -1, 0]
}

test "a slow scan acts on what it heard when it began" {
  habits = Habits { ..nimble, scan_us: 3 * second / 2 }
  expect attachments(habits, [0, 0, 10_000, 0]) == [-1, 0, 0, 1]
}

test "a device doesn't leave for an access point that has gone out of range since the scan" {
  habits = Habits { ..nimble, scan_us: 3 * second / 2 }
  expect attachments(habits, [0, 0, 10_000, -5_000]) == [-1, 0, 0, 0]
}

test "a join holds off the next scan, unless its access point is lost" {
  habits = Habits { ..nimble, join_us: 3 * second }
  expect attachments(habits, [0, 10_000, 10_000, 10_000]) == [0, 0, 0, 1]
  expect attachments(habits, [0, 15_000]) == [0, 1]
}
