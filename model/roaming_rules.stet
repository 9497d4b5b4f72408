// The rules that each tick of a device is proved to follow. None of this is run.

part of roaming

// Whether a scan heard `challenger` more strongly than `holder`, and by the margin or more.
pub spec fn beat(scan: [Reading], challenger: Int, holder: Int, margin_db: Int) -> Bool {
  any new in scan {
    new.access_point == challenger and any own in scan {
      own.access_point == holder
        and new.signal_dbm > own.signal_dbm
        and new.signal_dbm - own.signal_dbm >= margin_db
    }
  }
}

// Whether a tick obeyed the rule about margins: if the device's connection still worked where it
// now is, then it has either kept it, or has one that beat it in its last scan.
pub spec fn keeps_margin(before: Device, after: Device, site: Site, position: Point) -> Bool {
  own = before.link else return true
  if site.signal(own.access_point, position) is none { return true }
  new = after.link else return false
  new.access_point == own.access_point
    or beat(after.last_scan, new.access_point, own.access_point, before.habits.margin_db)
}

// Whether a tick obeyed the rules below about scans, moves, joins, gaps, counts and free time.
pub spec fn follows_rules(
  before: Device,
  after: Device,
  site: Site,
  position: Point,
  tick: Tick,
) -> Bool {
  opaque

  scans_when_due(before, after, site, position, tick)
    and is_not_stranded(before, after, site, position, tick)
    and moves_when_beaten(before, after, site, position, tick)
    and joins_on_time(before, after, site, position, tick)
    and reports_every_gap(before, after, site, position, tick)
    and names_every_cause(before, after, site, position, tick)
    and counts_every_move(before, after, site, position, tick)
    and is_unharmed_if_unbeaten(before, after, site, position)
    and is_free_when_done(after, tick)
}

// What's true of a device between two ticks.
pub spec fn Device.is_at(self, now_us: Int) -> Bool {
  is_in_order(@last_scan)
    and every gap in @past_gaps { not gap.is_open and gap.start_us < gap.end_us <= now_us }
    and if @open_gap is some(gap) {
      gap.is_open and gap.start_us < gap.end_us and gap.end_us == now_us
    }
    and if @is_scanning {
      @busy_until_us >= now_us and not @is_joining()
    } else {
      (@busy_until_us > now_us) == @is_joining()
    }
}

spec fn Device.is_joining(self) -> Bool { @link is not none and @open_gap is not none }

// Whether the device is attached to an access point that it can hear from a position.
spec fn Device.hears_own(self, site: Site, position: Point) -> Bool {
  @link is some(own) and site.is_in_range(own.access_point, position)
}

spec fn Device.is_due_to_scan(self, site: Site, position: Point, now_us: Int) -> Bool {
  @is_due_by_habit(site, position, now_us) or @is_due_by_level(site, position, now_us)
}

spec fn Device.is_due_by_habit(self, site: Site, position: Point, now_us: Int) -> Bool {
  if @is_scanning { return false }
  own = @link else return not @is_too_soon(@habits.search_every_us, now_us)
  signal_dbm = site.signal(own.access_point, position) else return true
  not @is_joining()
    and signal_dbm < @habits.scan_below_dbm
    and not @is_too_soon(@habits.scan_every_us, now_us)
}

// Whether it hears its access point more weakly than that one's level, is neither scanning nor
// joining, and began its last scan 5 s ago or more.
spec fn Device.is_due_by_level(self, site: Site, position: Point, now_us: Int) -> Bool {
  @link is some(own)
    and site.access_points.get(own.access_point) is some(holder)
    and holder.hand_on_below_dbm is some(level_dbm)
    and site.signal(own.access_point, position) is some(signal_dbm)
    and signal_dbm < level_dbm
    and not @is_scanning
    and not @is_joining()
    and @scan_start_us + 5_000_000 <= now_us
}

// Whether its last scan began less than an interval ago, and it hasn't lost a connection since.
spec fn Device.is_too_soon(self, interval_us: Int, now_us: Int) -> Bool {
  not @is_scan_owed and now_us < @scan_start_us + interval_us
}

// Returns the end of the scan that's under way at `now_us`, or that begins then, if there is one.
spec fn Device.scan_end_us(self, site: Site, position: Point, now_us: Int) -> Int? {
  if @is_scanning { return @busy_until_us }
  if @is_due_to_scan(site, position, now_us) { now_us + @habits.scan_us } else { none }
}

// Whether a device scanned just if it was due to. A scan's readings are what's in the air where it
// begins, and nothing else changes them. It lasts for its whole time, whatever happens meanwhile.
spec fn scans_when_due(
  before: Device,
  after: Device,
  site: Site,
  position: Point,
  tick: Tick,
) -> Bool {
  has_true_readings = if before.is_due_to_scan(site, position, tick.start_us) {
    site.is_survey(after.last_scan, position)
      and after.scan_start_us == tick.start_us
      and not after.is_scan_owed
      and after.is_own_scan == before.is_due_by_habit(site, position, tick.start_us)
  } else {
    has_lost_link = before.link is not none and not before.hears_own(site, position)
    after.last_scan == before.last_scan
      and after.scan_start_us == before.scan_start_us
      and after.is_own_scan == before.is_own_scan
      and after.is_scan_owed == (before.is_scan_owed or has_lost_link)
  }

  if not has_true_readings { return false }
  end_us = before.scan_end_us(site, position, tick.start_us) else return not after.is_scanning
  if end_us < tick.end_us { return not after.is_scanning }
  after.is_scanning and after.busy_until_us == end_us
}

// Whether a device that's left unattached in coverage has a reason: either its scan spans more than
// this tick, or it's still within its search interval of the last one.
spec fn is_not_stranded(
  before: Device,
  after: Device,
  site: Site,
  position: Point,
  tick: Tick,
) -> Bool {
  after.link is not none
    or before.is_scanning
    or after.is_scanning
    or (before.link is none
      and not before.is_scan_owed
      and tick.start_us - before.scan_start_us < before.habits.search_every_us)
    or every access_point: Size { not site.is_in_range(access_point, position) }
}

// The stronger of two readings is the better, and in a tie, the one with the lower number.
spec fn is_no_worse(reading: Reading, other: Reading) -> Bool {
  other.signal_dbm < reading.signal_dbm
    or (other.signal_dbm == reading.signal_dbm and other.access_point >= reading.access_point)
}

spec fn is_best(reading: Reading, scan: [Reading]) -> Bool {
  every other in scan { is_no_worse(reading, other) }
}

// Whether a reading is the best of those in a scan that are still in range at a position.
spec fn is_best_in_range(reading: Reading, scan: [Reading], site: Site, position: Point) -> Bool {
  site.is_in_range(reading.access_point, position) and every other in scan {
    if site.is_in_range(other.access_point, position) { is_no_worse(reading, other) }
  }
}

// Whether a device whose scan ended in this tick moved to the best access point in it that's still
// in range, provided that this beat the device's own by the margin or the device had none.
spec fn moves_when_beaten(
  before: Device,
  after: Device,
  site: Site,
  position: Point,
  tick: Tick,
) -> Bool {
  end_us = before.scan_end_us(site, position, tick.start_us) else return true
  end_us >= tick.end_us or every best in after.last_scan {
    if is_best_in_range(best, after.last_scan, site, position) {
      is_held = before.link is some(own)
        and before.hears_own(site, position)
        and not beat(after.last_scan, best.access_point, own.access_point, before.habits.margin_db)
      is_held or (after.link is some(new) and new.access_point == best.access_point)
    }
  }
}

// All of a device's gaps, oldest first.
pub spec fn Device.all_gaps(self) -> [Gap] {
  if @open_gap is some(gap) { @past_gaps + [gap] } else { @past_gaps }
}

spec fn Device.reports_gap_at(self, at_us: Int) -> Bool {
  (@open_gap is some(open) and open.start_us <= at_us < open.end_us)
    or any gap in @past_gaps { gap.start_us <= at_us < gap.end_us }
}

// Whether the device ends a tick with the same working connection that it began it with.
spec fn has_stayed(before: Device, after: Device, site: Site, position: Point) -> Bool {
  before.hears_own(site, position) and after.link?.access_point == before.link?.access_point
}

// Whether a device has no working connection at a moment in a tick. This goes by its signal, its
// scan and its join, and not by the gaps that it reports.
spec fn is_cut_off(
  before: Device,
  after: Device,
  site: Site,
  position: Point,
  tick: Tick,
  at_us: Int,
) -> Bool {
  if after.link is none { return true }
  if has_stayed(before, after, site, position) {
    return not before.is_scanning and at_us < before.busy_until_us
  }

  joins_at_us = before.scan_end_us(site, position, tick.start_us) else return true
  (at_us >= joins_at_us or not before.hears_own(site, position))
    and at_us < joins_at_us + before.habits.join_us
}

// Whether the device's gaps have grown by just the microseconds of the tick when it was cut off.
spec fn reports_every_gap(
  before: Device,
  after: Device,
  site: Site,
  position: Point,
  tick: Tick,
) -> Bool {
  before.past_gaps.is_prefix_of(after.past_gaps) and every at_us: Int {
    after.reports_gap_at(at_us)
      == if at_us < tick.start_us {
        before.reports_gap_at(at_us)
      } else {
        at_us < tick.end_us and is_cut_off(before, after, site, position, tick, at_us)
      }
  }
}

// Returns the cause of any gap that the device has in the tick that begins at `now_us`.
spec fn Device.cause_of_gap(self, site: Site, position: Point, now_us: Int) -> GapCause {
  if @open_gap is some(gap) { return gap.cause }
  if @link is none { return :first_join }
  if not @hears_own(site, position) { return :lost_signal }
  is_by_habit = if @is_scanning { @is_own_scan } else { @is_due_by_habit(site, position, now_us) }
  if is_by_habit { :switched } else { :handed_on }
}

// Whether each gap that was open during the tick has the right cause.
spec fn names_every_cause(
  before: Device,
  after: Device,
  site: Site,
  position: Point,
  tick: Tick,
) -> Bool {
  cause = before.cause_of_gap(site, position, tick.start_us)
  (after.open_gap is none or after.open_gap?.cause == cause)
    and every at in before.past_gaps.size..after.past_gaps.size {
      after.past_gaps[at].cause == cause
    }
}

// Whether a count went up by one if the device left a working connection, and otherwise neither
// changed. The cause that its gap has, or would have if it took time, says which.
spec fn counts_every_move(
  before: Device,
  after: Device,
  site: Site,
  position: Point,
  tick: Tick,
) -> Bool {
  has_moved = before.hears_own(site, position) and not has_stayed(before, after, site, position)
  cause = before.cause_of_gap(site, position, tick.start_us)
  (switches, handed_on) =
    (after.switches - before.switches, after.handed_on_moves - before.handed_on_moves)
  if not has_moved { return switches == 0 and handed_on == 0 }
  (cause == :switched and switches == 1 and handed_on == 0)
    or (cause == :handed_on and switches == 0 and handed_on == 1)
}

// Whether a device whose joins take time has as many moves of each kind as it has gaps.
pub spec fn Device.counts_match_gaps(self) -> Bool {
  @habits.join_us == 0
    or (@switches == @gap_count(:switched) and @handed_on_moves == @gap_count(:handed_on))
}

spec fn Device.gap_count(self, cause: GapCause) -> Int {
  @past_gaps.count(gap => gap.cause == cause) + if @open_gap?.cause == cause { 1 } else { 0 }
}

// Whether a device whose connection works, and whose last scan found nothing better, still has that
// connection and no new gap. It makes no difference why it scanned.
spec fn is_unharmed_if_unbeaten(
  before: Device,
  after: Device,
  site: Site,
  position: Point,
) -> Bool {
  own = before.link else return true
  if before.is_joining() or not before.hears_own(site, position) { return true }
  has_found_better = any other in after.last_scan {
    beat(after.last_scan, other.access_point, own.access_point, before.habits.margin_db)
  }

  has_found_better
    or (after.link?.access_point == own.access_point
      and after.open_gap is none
      and after.past_gaps == before.past_gaps)
}

// Whether a device only joined an access point as a scan that heard it ended, and takes its whole
// time to join.
spec fn joins_on_time(
  before: Device,
  after: Device,
  site: Site,
  position: Point,
  tick: Tick,
) -> Bool {
  new = after.link else return true
  scan_end_us = before.scan_end_us(site, position, tick.start_us)
  if has_stayed(before, after, site, position) {
    after.busy_until_us == (scan_end_us else before.busy_until_us)
  } else {
    scan_end_us is some(end_us)
      and end_us < tick.end_us
      and any heard in after.last_scan { heard.access_point == new.access_point }
      and after.busy_until_us == end_us + before.habits.join_us
  }
}

// Whether the time that an attached device has for data is all of the tick after its scan or join.
spec fn is_free_when_done(device: Device, tick: Tick) -> Bool {
  device.link is none
    or device.usable_us(tick)
      == (tick.end_us - device.busy_until_us).clamp(0, tick.end_us - tick.start_us)
}
