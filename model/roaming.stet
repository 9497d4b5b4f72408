// Decides when one device scans and which access point it's attached to, and records its gaps.

part roaming_rules

import ./barriers { Decibels }
import ./geometry { Point }
import ./radio { Power, Reading, Site, is_in_order }
import ./walking { Microseconds }

// How a kind of device behaves. A clingy one has a low `scan_below_dbm` or a wide `margin_db`.
pub data Habits {
  // How fast it would like its data, in kilobits a second. An idle device wants 0.
  wanted_kbps: u32,
  // How strongly it transmits, which decides how far away it competes for airtime.
  power_dbm: Power,
  // While it's connected, it only scans unasked if its signal is weaker than this.
  scan_below_dbm: Int,
  // While it's attached, the least time from the start of its last scan to an unasked one.
  scan_every_us: Microseconds,
  // How long a scan takes. It gets no data meanwhile.
  scan_us: Microseconds,
  // How much stronger another access point has to be before it will leave a working connection.
  margin_db: Decibels,
  // How long it takes to join an access point. It gets no data meanwhile.
  join_us: Microseconds,
  // While it has no access point, the least time from the start of its last scan to the next. It
  // doesn't wait in its first tick, or when it has just lost its connection.
  search_every_us: Microseconds,
}

// An access point doesn't ask a device to scan until this long after its last scan began.
const hand_on_every_us = 5_000_000

// One step of simulated time, which includes its start and not its end.
pub data Tick { start_us: Int, end_us: Int }

// Why a gap began: the device had never connected, its signal faded out, it chose to move, or it
// moved after a scan that only its access point's hand-on level began.
pub type GapCause = first_join | lost_signal | switched | handed_on

// A time when a device had no connection. An open gap is still going on, and `end_us` is now.
pub data Gap { cause: GapCause, start_us: Int, end_us: Int, is_open: Bool }

pub type Device {
  pub readonly habits: Habits,
  // The one access point that it's attached to, and how strong that is now.
  pub readonly link: Reading? = none,
  pub readonly last_scan: List<Reading> = [],
  pub readonly past_gaps: List<Gap> = [],
  pub readonly open_gap: Gap? = none,
  // Its moves from a working connection. They're counted apart from its gaps, since a join that
  // takes no time leaves none.
  pub readonly switches: Int = 0,
  pub readonly handed_on_moves: Int = 0,
  is_scanning: Bool = false,
  // When its scan or its join will be over.
  busy_until_us: Int = 0,
  // When its last scan began.
  scan_start_us: Int = 0,
  // Whether its next scan waits for neither of its intervals: it's new, or has lost a connection
  // since its last one began.
  is_scan_owed: Bool = true,
  // Whether its own habits began its last scan, and not just its access point.
  is_own_scan: Bool = true,
}

pub fn Device.new(habits: Habits) -> Device { Device { habits } }

// Takes the device through one tick, all of which it spends at `position`.
pub fn Device.roam(edit self, site: Site, position: Point, tick: Tick) {
  proved require @is_at(tick.start_us) and tick.start_us < tick.end_us
  claim @is_at(tick.end_us)
  claim keeps_margin(old self, self, site, position)
  claim follows_rules(old self, self, site, position, tick)
  claim @habits == old @habits
  claim if (old self).counts_match_gaps() { @counts_match_gaps() }

  // It's never attached to an access point that it can't hear.
  claim if @link is some(link) { site.signal(link.access_point, position) == link.signal_dbm }

  // Being without a connection always counts as a gap, and a gap leaves no time for data.
  claim if @link is none { @open_gap is not none }
  claim if @open_gap is some(gap) { gap.end_us == tick.end_us and @usable_us(tick) == 0 }
  claim every gap in @all_gaps() { @usable_us(tick) <= tick.end_us - gap.end_us }

  if @link is some(link) {
    @link = listen(site, link.access_point, position)
    if @link is none { @lose_connection(tick.start_us) }
  } else {
    @begin_gap(:first_join, tick.start_us)
  }

  is_own_scan = @wants_scan(tick.start_us)
  if is_own_scan or @is_asked_to_scan(site, tick.start_us) {
    @start_scan(site.scan(position), tick.start_us, is_own_scan)
  }

  if @is_scanning and @busy_until_us < tick.end_us { @finish_scan(site, position) }
  @extend_gap(tick.end_us)

  // With these proved apart, `follows_rules` doesn't need the prover's longer search.
  prove reports_every_gap(old self, self, site, position, tick)
  prove moves_when_beaten(old self, self, site, position, tick)
  prove counts_every_move(old self, self, site, position, tick)
}

// Returns how much of the tick that it has just been through was free for data.
pub fn Device.usable_us(self, tick: Tick) -> Int {
  if @link is none { 0 } else { max(tick.end_us - max(@busy_until_us, tick.start_us), 0) }
}

// Lists the device's gaps, oldest first.
pub fn Device.gaps(self) -> List<Gap> {
  claim result == @all_gaps()

  if @open_gap is some(gap) { @past_gaps + [gap] } else { @past_gaps }
}

fn listen(site: Site, access_point: Size, position: Point) -> Reading? {
  Reading { access_point, signal_dbm: try site.signal(access_point, position) }
}

// A join that was under way is abandoned, but a scan carries on.
fn Device.lose_connection(edit self, now_us: Int) {
  @begin_gap(:lost_signal, now_us)
  @is_scan_owed = true
  if not @is_scanning { @busy_until_us = now_us }
}

fn Device.is_busy(self, now_us: Int) -> Bool { @is_scanning or now_us < @busy_until_us }

// Whether its own habits begin a scan now.
fn Device.wants_scan(self, now_us: Int) -> Bool {
  if @is_busy(now_us) { return false }
  link = @link else return @has_waited(@habits.search_every_us, now_us)
  link.signal_dbm < @habits.scan_below_dbm and @has_waited(@habits.scan_every_us, now_us)
}

fn Device.has_waited(self, interval_us: Microseconds, now_us: Int) -> Bool {
  @is_scan_owed or now_us - @scan_start_us >= interval_us
}

// Whether its access point hands it on now.
fn Device.is_asked_to_scan(self, site: Site, now_us: Int) -> Bool {
  if @is_busy(now_us) { return false }
  link = @link else return false
  level_dbm = site.access_points[link.access_point].hand_on_below_dbm else return false
  link.signal_dbm < level_dbm and now_us - @scan_start_us >= hand_on_every_us
}

fn Device.start_scan(edit self, take readings: List<Reading>, now_us: Int, is_own_scan: Bool) {
  @last_scan = readings
  @is_scanning = true
  @busy_until_us = now_us + @habits.scan_us
  @scan_start_us = now_us
  @is_scan_owed = false
  @is_own_scan = is_own_scan
}

fn Device.finish_scan(edit self, site: Site, position: Point) {
  @is_scanning = false

  // The readings are from when the scan began, and the device may have walked out of range since.
  in_range = @last_scan.filter(reading => site.signal(reading.access_point, position) is not none)
  choice = choose(in_range, @link?.access_point, @habits.margin_db) else return

  // A device with no connection is already in a gap, which runs on through the join.
  if @link is not none { @leave_connection(@busy_until_us) }
  @link = listen(site, choice.access_point, position)
  @busy_until_us += @habits.join_us
}

// Counts a move from a working connection, and begins its gap.
fn Device.leave_connection(edit self, now_us: Int) {
  if @is_own_scan {
    @switches += 1
    @begin_gap(:switched, now_us)
  } else {
    @handed_on_moves += 1
    @begin_gap(:handed_on, now_us)
  }
}

// If a gap is already open, it carries on with its own cause.
fn Device.begin_gap(edit self, cause: GapCause, now_us: Int) {
  if @open_gap is none {
    @open_gap = Gap { cause, start_us: now_us, end_us: now_us, is_open: true }
  }
}

// Runs the open gap on to `until_us`, or closes it if a join is over by then.
fn Device.extend_gap(edit self, until_us: Int) {
  gap = @open_gap else return
  if @link is none or @busy_until_us > until_us {
    @open_gap = Gap { ..gap, end_us: until_us }
    return
  }

  @open_gap = none
  if @busy_until_us > gap.start_us {
    @past_gaps.push(Gap { ..gap, end_us: @busy_until_us, is_open: false })
  }
}

// Returns the access point that a device should move to after a scan, if there is one.
pub fn choose(scan: [Reading], current: Size?, margin_db: Decibels) -> Reading? {
  claim if result is some(choice) {
    scan.has(choice) and every other in scan { other.signal_dbm <= choice.signal_dbm }
  }

  claim if result is some(choice) and current is some(holder) {
    beat(scan, choice.access_point, holder, margin_db)
  }

  // It passes up no lead of the margin, and picks the lowest number in a tie.
  claim if is_in_order(scan) {
    every best in scan {
      if is_best(best, scan) {
        is_held = current is some(holder) and not beat(scan, best.access_point, holder, margin_db)
        is_held or result == best
      }
    }
  }

  // A device with no connection takes whatever it can get.
  claim if current is none { (result is none) == scan.is_empty() }

  best = try scan.min_by(reading => -reading.signal_dbm)
  holder = current else return best
  own = try scan.first_where(reading => reading.access_point == holder)
  lead_db = best.signal_dbm - own.signal_dbm
  if lead_db > 0 and lead_db >= margin_db { best } else { none }
}
