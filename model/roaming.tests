import random
import ./fixtures {
  access_point_at, clingy, closed, first_join, laptop, nimble, second, site_of, spot, stroll,
  stubborn, usual_height_cm, with_level,
}
import ./geometry { point }
import ./radio { HandOnLevel }
import ./walking { Move, Walker }

fn corridor() -> Site {
  site_of([], [access_point_at(0), access_point_at(10_000, 6)])
}

// Puts a device at each position for a second, and lists the access points that it's attached to,
// with -1 for none.
fn Device.visit(edit self, positions_cm: [Int]) -> List<Int> {
  var attached = List<Int>()
  for at, x_cm in positions_cm {
    @roam(corridor(), point(x_cm, 0), Tick { start_us: at * second, end_us: (at + 1) * second })
    attached.push(@link?.access_point else -1)
  }

  attached
}

fn attachments(habits: Habits, positions_cm: [Int]) -> List<Int> {
  var device = Device(habits)
  device.visit(positions_cm)
}

test "a device joins the strongest access point, or the lowest number in a tie" {
  expect attachments(nimble, [5_200]) == [1]
  expect attachments(nimble, [5_000]) == [0]
  expect attachments(nimble, [50_000]) == [-1]
}

test "a lead of exactly the margin is enough, and one less isn't" {
  // The readings are -73 and -68 at 60 m, and -74 and -68 at 61 m.
  expect attachments(nimble, [0, 6_000, 6_100, 5_000]) == [0, 0, 1, 1]
}

test "with no margin, an equal signal still isn't better" {
  expect attachments(Habits { ..nimble, margin_db: 0 }, [10_000, 5_000, 4_800]) == [1, 1, 0]
}

test "a clingy device stays until its connection fails, and then scans at once" {
  habits = Habits { ..clingy, scan_every_us: 60 * second, search_every_us: 60 * second }
  expect attachments(habits, [0, 10_000, 12_000, 12_200]) == [0, 0, 0, 1]
}

test "a device only scans when its signal is under its threshold" {
  // The first access point gives -75 at 70 m, and -76 at 75 m.
  expect attachments(Habits { ..nimble, scan_below_dbm: -75 }, [0, 7_000, 7_500]) == [0, 0, 1]
}

test "a device waits between scans, whether or not it's connected" {
  habits = Habits { ..nimble, scan_every_us: 3 * second, search_every_us: 3 * second }
  expect attachments(habits, [0, 10_000, 10_000, 10_000]) == [0, 0, 0, 1]
  expect attachments(habits, [50_000, 0, 0, 0]) == [-1, -1, -1, 0]
}

test "a slow scan acts on what it heard when it began" {
  habits = Habits { ..nimble, scan_us: 3 * second / 2 }
  expect attachments(habits, [0, 0, 10_000, 0]) == [-1, 0, 0, 1]
}

test "a device doesn't leave for an access point that has gone out of range since the scan" {
  habits = Habits { ..nimble, scan_us: 3 * second / 2 }
  expect attachments(habits, [0, 0, 10_000, -5_000]) == [-1, 0, 0, 0]
}

test "a join holds off the next scan, unless its access point is lost" {
  habits = Habits { ..nimble, join_us: 3 * second }
  expect attachments(habits, [0, 10_000, 10_000, 10_000]) == [0, 0, 0, 1]
  expect attachments(habits, [0, 15_000]) == [0, 1]
}

const unhurried = Habits { ..nimble, scan_us: 100_000, join_us: 250_000 }

fn gaps_after(habits: Habits, positions_cm: [Int]) -> List<Gap> {
  var device = Device(habits)
  _ = device.visit(positions_cm)
  device.gaps()
}

test "a switch makes a gap as long as its join, and a scan alone makes none" {
  expect gaps_after(unhurried, [0, 0, 10_000, 10_000])
    == [closed(:first_join, 0, 350_000), closed(:switched, 2_100_000, 2_350_000)]
}

test "a dead zone is one gap, which is open until the device has joined again" {
  expect gaps_after(unhurried, [0, 50_000, 50_000])[1]
    == Gap { cause: :lost_signal, start_us: second, end_us: 3 * second, is_open: true }
  expect gaps_after(unhurried, [0, 50_000, 50_000, 0])[1..]
    == [closed(:lost_signal, second, 3_350_000)]
}

test "a join that's cut short adds to the same gap" {
  habits = Habits { ..nimble, join_us: 2 * second }
  expect gaps_after(habits, [0, 15_000, 15_000]) == [closed(:first_join, 0, 3 * second)]
}

test "a scan that's under way carries on when the connection is lost" {
  // The second scan runs from 3 s to 5.5 s, and the first access point fades out at 4 s.
  habits = Habits { ..nimble, scan_us: 5 * second / 2 }
  route = [0, 0, 0, 10_000, 15_000, 15_000]
  expect attachments(habits, route) == [-1, -1, 0, 0, -1, 1]
  expect gaps_after(habits, route)[1..] == [closed(:lost_signal, 4 * second, 5_500_000)]
}

test "a device whose first choice has gone out of range joins the next that it heard" {
  // The scan at 40 m hears both access points, and only the second reaches 150 m.
  habits = Habits {
    ..nimble,
    scan_us: 3 * second / 2,
    scan_every_us: 60 * second,
    search_every_us: 60 * second,
  }

  route = [4_000, 15_000, 15_000]
  expect attachments(habits, route) == [-1, 1, 1]
  expect gaps_after(habits, route) == [closed(:first_join, 0, 1_500_000)]
}

test "a second choice has to beat a working connection by the margin too" {
  // The scan at 90 m hears -79, -71 and -68 dBm, and the last of those doesn't reach back to 0.
  (margin_db, access_point) = each((8, 1), (9, 0))
  site = site_of([], [0, 4_000, 13_000].map(x_cm => access_point_at(x_cm)))
  var device = Device(Habits { ..nimble, scan_us: 3 * second / 2, margin_db })
  for at, x_cm in [0, 0, 9_000, 0] {
    device.roam(site, point(x_cm, 0), Tick { start_us: at * second, end_us: (at + 1) * second })
  }

  expect device.link?.access_point == access_point
}

test "a switch that takes no time isn't a gap" { expect gaps_after(nimble, [0, 10_000]).is_empty() }

type Tenths = Int where 0 <= it <= 25
type Stop = Int where -3 <= it <= 6

test "gaps are in order, and each moment is either usable, in a gap or in a scan" (
  stops: List<Stop>,
  scan: Tenths,
  join: Tenths,
  every_tenths: Tenths,
  search_tenths: Tenths,
) {
  (scan_us, join_us) = (scan * 100_000, join * 100_000)
  (scan_every_us, search_every_us) = (every_tenths * 200_000, search_tenths * 200_000)
  var device = Device(Habits { ..nimble, scan_us, join_us, scan_every_us, search_every_us })
  for at, stop in stops {
    tick = Tick { start_us: at * second, end_us: (at + 1) * second }
    device.roam(corridor(), point(stop * 4_900, 0), tick)

    gaps = device.gaps()
    in_gaps_us = gaps.sum(gap => max(gap.end_us - max(gap.start_us, tick.start_us), 0))
    expect 0 <= second - device.usable_us(tick) - in_gaps_us <= scan_us
    expect gaps.all(gap => gap.start_us < gap.end_us <= tick.end_us)
    for i in 1..gaps.size { expect gaps[i - 1].end_us <= gaps[i].start_us }
  }
}

// Takes a device through a tick, and returns whether it began a scan. That shows in its readings,
// since a new scan replaces one that's planted there.
fn Device.begins_scan(edit self, site: Site, position: Point, tick: Tick) -> Bool {
  (was_scanning, planted) = (@is_scanning, Reading { access_point: 99, signal_dbm: 0 })
  if not was_scanning { @last_scan = [planted] }
  @roam(site, position, tick)
  not was_scanning and not @last_scan.has(planted)
}

// Walks a device at 140 cm/s in ticks of 0.1 s, and lists the milliseconds at which it began scans.
fn Device.walk(edit self, site: Site, from_cm: Int, to_cm: Int, seconds: Int) -> List<Int> {
  move = Move { ..stroll(0, spot(to_cm)), slowest_cm_per_s: 140, fastest_cm_per_s: 140 }
  var rng = random.new(1), scans_ms = List<Int>()
  var walker = Walker(spot(from_cm), [move], usual_height_cm, edit rng)
  for start_us in 0..seconds * second by 100_000 {
    tick = Tick { start_us, end_us: start_us + 100_000 }
    if @begins_scan(site, walker.walk_until(start_us), tick) { scans_ms.push(start_us / 1_000) }
  }

  scans_ms
}

// Neither access point is heard for about 3 m in the middle.
fn dead_zone() -> Site {
  site_of([], [access_point_at(0), access_point_at(24_600, 6)])
}

test "a short dead zone makes a short gap, for a device that searches often" {
  var device = Device(laptop)
  scans_ms = device.walk(dead_zone(), 11_000, 20_000, seconds: 90)
  expect device.gaps() == [first_join, closed(:lost_signal, 8 * second, 11_400_000)]
  expect scans_ms == [0, 8_000, 9_000, 10_000, 11_000] and device.link?.access_point == 1
}

test "a search interval of 0 is as often as the other rules allow" {
  var device = Device(Habits { ..laptop, search_every_us: 0 })
  expect device.walk(dead_zone(), 11_000, 20_000, seconds: 90)[1..]
    == List.filled_by(15, at => 8_000 + at * 200)
  expect device.gaps()[1..] == [closed(:lost_signal, 8 * second, 11_200_000)]
}

test "a device that searches once a minute does have a minute's gap" {
  var device = Device(Habits { ..laptop, search_every_us: 60 * second })
  _ = device.walk(dead_zone(), 11_000, 20_000, seconds: 90)
  expect device.gaps()[1..] == [closed(:lost_signal, 8 * second, 68_400_000)]
}

test "a device that's weak but connected doesn't search" {
  var device = Device(laptop)
  expect device.walk(site_of([], [access_point_at(0)]), 11_000, 11_000, seconds: 130)
    == [0, 60_000, 120_000]
}

test "once a device has joined, its other interval counts from the start of its last search" {
  var device = Device(Habits { ..laptop, scan_every_us: second, search_every_us: 5 * second })
  expect device.walk(site_of([], [access_point_at(0)]), 12_500, 100, seconds: 90)[..4]
    == [0, 5_000, 6_000, 7_000]
  expect device.gaps() == [closed(:first_join, 0, 5_400_000)]
}

test "a connection that's lost during a scan makes the next scan due, whatever the intervals" {
  // The second scan runs from 7.8 to 8.3 s, and the access point fades out at 8 s.
  habits = Habits { ..laptop, scan_every_us: 7_800_000, scan_us: 500_000 }
  var device = Device(Habits { ..habits, search_every_us: each(7_800_000, 60 * second) })
  expect device.walk(dead_zone(), 11_000, 20_000, seconds: 10) == [0, 7_800, 8_400]
}

type Seconds = Int where 1 <= it <= 8

// This keeps its own record of scans, joins and lost connections, and doesn't use the device's.
test "a device scans just when its habits or a level make it due, and each gap and move has its cause" (
  stays: [(Stop, Seconds); 30],
  is_hurried: Bool,
  levels: [HandOnLevel?; 2],
  scan: Tenths,
  join: Tenths,
  every_tenths: Tenths,
  search_tenths: Tenths,
) {
  stops =
    stays.flat_map(((stop, seconds)) => List.filled(if is_hurried { 1 } else { seconds }, stop))
  site = site_of([], List.filled_by(2, at => with_level(corridor().access_points[at], levels[at])))
  (scan_us, join_us) = (scan * 100_000, join * 100_000)
  (scan_every_us, search_every_us) = (every_tenths * 250_000, search_tenths * 250_000)
  var device = Device(Habits { ..laptop, scan_us, join_us, scan_every_us, search_every_us })
  var is_scan_owed = true, scan_start_us = 0, scan_end_us = -1, join_end_us = 0
  var move_cause = GapCause.switched, moves = List<GapCause>()
  for at, stop in stops {
    (position, now_us) = (point(stop * 4_900, 0), at * second)
    own = corridor().scan(position).first_where(it => it.access_point == device.link?.access_point)
    is_lost = device.link is not none and own is none
    if is_lost { is_scan_owed = true }

    interval_us = if own is none { search_every_us } else { scan_every_us }
    is_held = own is some(link) and (link.signal_dbm >= -75 or now_us < join_end_us)
    is_wanted = not is_held and (is_scan_owed or scan_start_us + interval_us <= now_us)
    is_asked = own is some(link)
      and levels[link.access_point] is some(level_dbm)
      and link.signal_dbm < level_dbm
      and join_end_us <= now_us
      and scan_start_us + 5 * second <= now_us
    is_due = scan_end_us < now_us and (is_wanted or is_asked)
    (tick, causes) =
      (Tick { start_us: now_us, end_us: now_us + second }, device.gaps().map(gap => gap.cause))
    expect device.begins_scan(site, position, tick) == is_due

    if is_due {
      (is_scan_owed, scan_start_us, scan_end_us) = (false, now_us, now_us + scan_us)
      move_cause = if is_wanted { :switched } else { :handed_on }
    }

    if device.link != own {
      join_end_us = scan_end_us + join_us
      if own is not none { moves.push(move_cause) }
    }

    expect device.switches == moves.count(it => it == :switched)
    expect device.handed_on_moves == moves.count(it => it == :handed_on)

    cause: GapCause = if at == 0 {
      :first_join
    } else if is_lost {
      :lost_signal
    } else {
      move_cause
    }

    expect device.gaps().map(gap => gap.cause) == causes
      or device.gaps().map(gap => gap.cause) == causes + [cause]
  }
}

// Both access points of the corridor have this level.
fn corridor_with(level_dbm: HandOnLevel) -> Site {
  site_of([], corridor().access_points.map(it => with_level(it, level_dbm)))
}

test "a device is asked every 5 s while it's weaker than the level, and not if it's just at it" {
  // Both access points give -71 dBm at 50 m.
  (level_dbm, scans_ms) = each((-70, List.filled_by(4, at => at * 5_000)), (-71, [0]))
  var device = Device(stubborn)
  expect device.walk(corridor_with(level_dbm), 5_000, 5_000, seconds: 16) == scans_ms
  expect device.gaps() == [first_join] and device.link?.access_point == 0
}

test "a device's own habits still start scans, and both intervals count from the last of any kind" {
  (every_s, scans_s) = each((3, [0, 3, 6, 9]), (7, [0, 5, 10]))
  var device = Device(Habits { ..laptop, scan_below_dbm: -70, scan_every_us: every_s * second })
  expect device.walk(corridor_with(-70), 5_000, 5_000, seconds: 11) == scans_s.map(at => at * 1_000)
}

test "a device isn't asked while it's scanning or joining" {
  (scan_us, join_us, next_ms) = each((6 * second, 0, 6_100), (0, 7 * second, 7_000))
  var device = Device(Habits { ..stubborn, scan_us, join_us })
  expect device.walk(corridor_with(-70), 5_000, 5_000, seconds: 8) == [0, next_ms]
}

test "a device that's asked only moves for a lead of its margin" {
  // The readings are -74 and -68 dBm at 61 m.
  (margin_db, access_point) = each((6, 1), (7, 0))
  var device = Device(Habits { ..stubborn, margin_db })
  _ = device.walk(corridor_with(-70), 4_000, 6_100, seconds: 30)
  expect device.link?.access_point == access_point and device.gaps().size == 1 + access_point
}

test "a connection that's lost during a scan doesn't let the next access point ask any sooner" {
  // The second scan runs from 5 to 6.5 s, and the first access point fades out at 6 s.
  var device = Device(Habits { ..stubborn, scan_us: 3 * second / 2 }), scans_s = List<Int>()
  for at, x_cm in [0, 0, 0, 0, 0, 10_000, 16_000, 16_000, 16_000, 16_000, 16_000] {
    tick = Tick { start_us: at * second, end_us: (at + 1) * second }
    if device.begins_scan(corridor_with(-70), point(x_cm, 0), tick) { scans_s.push(at) }
  }

  expect scans_s == [0, 5, 10]
  expect device.gaps()[1..] == [closed(:lost_signal, 6 * second, 6_800_000)]
}

test "a gap's cause is settled when its scan begins" {
  // The scan that's asked for runs from 5 to 6.5 s, and the device's own interval is up at 6 s.
  (every_s, cause) = each((5, GapCause.switched), (6, GapCause.handed_on))
  var device = Device(Habits { ..laptop, scan_us: 3 * second / 2, scan_every_us: every_s * second })
  for at, x_cm in [0, 0, 0, 0, 0, 10_000, 10_000] {
    tick = Tick { start_us: at * second, end_us: (at + 1) * second }
    device.roam(corridor_with(-70), point(x_cm, 0), tick)
  }

  expect device.gaps()[1..] == [closed(cause, 6_500_000, 6_800_000)]
}

test "levels don't change when a device with no access point searches" {
  site = site_of([], dead_zone().access_points.map(it => with_level(it, -30)))
  var device = Device(Habits { ..laptop, search_every_us: 20 * second })
  expect device.walk(site, 11_000, 20_000, seconds: 30) == [0, 5_000, 8_000, 28_000]
}
