// How strong a signal is where it arrives, and how fast a connection that makes.

import ./barriers { loss_through }
import ./floors { Floor, Floors }
import ./geometry { Point, StoreyHeight, distance_squared }
import ./walls { Wall, Walls }

// A 20 MHz channel, in the 2.4 GHz band (1 to 13) or the 5 GHz band (32 to 177).
pub type Channel = Int where 1 <= it <= 13 or 32 <= it <= 177

// Channel numbers are 5 MHz apart, so a channel spills onto the three on each side of it.
pub fn channels_overlap(a: Channel, b: Channel) -> Bool { (a - b).abs() < 4 }

// How strongly a radio transmits, in dBm.
pub type Power = Int where -30 <= it <= 40

// Power's range doesn't use this name, so that roam.h shows the number.
const loudest_dbm: Power = 40

claim every power_dbm: Power { power_dbm <= loudest_dbm }

// The weakest signal that a radio can hear, and so the weakest that a connection works on.
pub const faintest_dbm = -82

// The strength of a signal that can be heard, in dBm.
pub type Signal = Int where faintest_dbm <= it <= 0

// The signal, in dBm, below which an access point asks a device to move on.
pub type HandOnLevel = Int where -81 <= it <= -30

// An access point's number is its position in the list that the campus was made from.
pub data AccessPoint {
  position: Point,
  channel: Channel,
  power_dbm: Power,
  // Each of its devices that hears it more weakly than this is asked to scan, once 5 s have passed
  // since its last scan began. With no level, it hands nobody on.
  hand_on_below_dbm: HandOnLevel? = none,
}

// How strongly one access point is heard.
pub data Reading { access_point: Size, signal_dbm: Signal }

// The parts of the campus that never move.
pub type Site {
  walls: Walls,
  floors: Floors,
  pub readonly storey_height_cm: StoreyHeight,
  pub readonly access_points: List<AccessPoint>,
}

// Whether these are all of the site's walls, in any order.
pub spec fn Site.has_walls(self, walls: [Wall]) -> Bool { is_permutation(@walls.items, walls) }

pub spec fn Site.has_floors(self, floors: [Floor]) -> Bool { is_permutation(@floors.items, floors) }

pub fn Site.new(
  walls: [Wall],
  floors: [Floor],
  storey_height_cm: StoreyHeight,
  access_points: [AccessPoint],
) -> Site {
  claim result.has_walls(walls)
    and result.has_floors(floors)
    and result.access_points == access_points
  claim result.storey_height_cm == storey_height_cm

  Site { walls: Walls(walls), floors: Floors(floors), storey_height_cm, access_points }
}

// Returns the strength at `to` of a signal that's sent at `from`, or none if it can't be heard.
pub fn Site.signal_between(
  self,
  from: Point,
  to: Point,
  channel: Channel,
  power_dbm: Power,
) -> Signal? {
  // It's what would arrive in open air, less the loss of each wall and floor on the way.
  claim match in_open_air(from, to, channel, power_dbm, @storey_height_cm) {
    some(open_dbm) => {
      signal_dbm =
        open_dbm - loss_through(@walls.items, from, to) - loss_through(@floors.items, from, to)
      if signal_dbm >= faintest_dbm { result == signal_dbm } else { result is none }
    }
    none => result is none
  }

  claim never panics

  open_dbm = try in_open_air(from, to, channel, power_dbm, @storey_height_cm)
  unwalled_dbm = open_dbm - try @floors.loss(from, to, open_dbm - faintest_dbm)
  unwalled_dbm - try @walls.loss(from, to, unwalled_dbm - faintest_dbm)
}

// Returns a signal's strength if there were no walls or floors, or none if it's far out of reach.
fn in_open_air(
  from: Point,
  to: Point,
  channel: Channel,
  power_dbm: Power,
  storey_height_cm: StoreyHeight,
) -> Int? {
  square = distance_squared(from, to, storey_height_cm)
  reach = u64(reach_cm(channel, power_dbm))
  if u64(square) > reach * reach { return none }

  power_dbm - distance_loss_db(square, channel)
}

// Whatever is heard with a wall is heard at least as strongly without it.
pub proof fn a_wall_never_strengthens(
  walls: [Wall],
  removed: Size,
  site: Site,
  opened: Site,
  from: Point,
  to: Point,
  channel: Channel,
  power_dbm: Power,
) {
  require removed < walls.size
  require site.has_walls(walls), opened.has_walls(walls.without(removed))
  require opened.has_floors(site.floors.items), opened.storey_height_cm == site.storey_height_cm
  claim if site.signal_between(from, to, channel, power_dbm) is some(walled_dbm) {
    opened.signal_between(from, to, channel, power_dbm) is some(open_dbm) and open_dbm >= walled_dbm
  }
}

// And so it is with a floor.
pub proof fn a_floor_never_strengthens(
  floors: [Floor],
  removed: Size,
  site: Site,
  opened: Site,
  from: Point,
  to: Point,
  channel: Channel,
  power_dbm: Power,
) {
  require removed < floors.size
  require site.has_floors(floors), opened.has_floors(floors.without(removed))
  require opened.has_walls(site.walls.items), opened.storey_height_cm == site.storey_height_cm
  claim if site.signal_between(from, to, channel, power_dbm) is some(floored_dbm) {
    opened.signal_between(from, to, channel, power_dbm) is some(open_dbm)
      and open_dbm >= floored_dbm
  }
}

// If either of two radios hears the other, then the louder one is heard. That's so on any two
// channels that overlap.
pub proof fn the_louder_is_heard(
  site: Site,
  a: Point,
  b: Point,
  channel: Channel,
  other: Channel,
  power_dbm: Power,
  louder_dbm: Power,
) {
  require channels_overlap(channel, other), power_dbm <= louder_dbm
  claim if site.signal_between(a, b, channel, power_dbm) is not none {
    site.signal_between(a, b, other, louder_dbm) is not none
      and site.signal_between(b, a, other, louder_dbm) is not none
  }

  louder_reaches_further(channel, power_dbm, louder_dbm)
  prove loss_through(site.walls.items, a, b) == loss_through(site.walls.items, b, a)
  prove loss_through(site.floors.items, a, b) == loss_through(site.floors.items, b, a)
}

// Returns the strength of an access point at a position, or none if it can't be heard there.
pub fn Site.signal(self, access_point: Size, position: Point) -> Signal? {
  source = @access_points[access_point]
  @signal_between(source.position, position, source.channel, source.power_dbm)
}

// An access point is heard just as strongly whatever level it has, or any other has.
pub proof fn a_level_changes_no_signal(
  site: Site,
  other: Site,
  access_point: Size,
  position: Point,
) {
  require identical(other, Site { ..site, access_points: other.access_points })
  require access_point < site.access_points.size, access_point < other.access_points.size
  require AccessPoint { ..site.access_points[access_point], hand_on_below_dbm: none }
    == AccessPoint { ..other.access_points[access_point], hand_on_below_dbm: none }
  claim site.signal(access_point, position) == other.signal(access_point, position)
}

pub spec fn Site.is_in_range(self, access_point: Size, position: Point) -> Bool {
  access_point < @access_points.size and @signal(access_point, position) is not none
}

// Whether readings are in order of their access points, with none repeated.
pub spec fn is_in_order(readings: [Reading]) -> Bool {
  every j in 0..readings.size {
    every i in 0..j { readings[i].access_point < readings[j].access_point }
  }
}

// Whether an access point is heard at a position just as strongly as a reading says.
pub spec fn Site.bears_out(self, reading: Reading, position: Point) -> Bool {
  reading.access_point < @access_points.size
    and @signal(reading.access_point, position) == reading.signal_dbm
}

// Whether readings are all that's in the air at a position, and nothing else.
pub spec fn Site.is_survey(self, readings: [Reading], position: Point) -> Bool {
  is_in_order(readings)
    and every reading in readings { @bears_out(reading, position) }
    and every access_point in 0..@access_points.size {
      @signal(access_point, position) is none
        or any reading in readings { reading.access_point == access_point }
    }
}

// Lists the access points that can be heard at a position, in order of their numbers.
pub fn Site.scan(self, position: Point) -> List<Reading> {
  claim @is_survey(result, position)

  var readings = List<Reading>()
  for access_point in 0..@access_points.size {
    signal_dbm = @signal(access_point, position) else continue
    readings.push(Reading { access_point, signal_dbm })
  }

  readings
}

const loss_db_per_tenfold_distance = 30.0

fn first_meter_loss_db(channel: Channel) -> Int {
  if channel <= 13 { 40 } else { 47 }
}

// The most that a signal can lose after its first meter and still be heard. That's for the loudest
// radio, in the band that loses least, and comes to 82 dB. The two tables below have an entry for
// each decibel from 0 to this.
const most_spare_db = loudest_dbm - first_meter_loss_db(1) - faintest_dbm

// This is the log-distance model, in whole decibels. Anything nearer than a meter counts as a
// meter. It's looked up by the distance's square, which is quicker than a root and a logarithm.
fn distance_loss_db(square: Int, channel: Channel) -> Int {
  first_meter_loss_db(channel) + squares_by_db.partition_point(least => least <= square)
}

// The least square of a distance at which each further decibel is lost, when that's rounded.
// Nothing is heard at the last.
const squares_by_db: List<Int> = List.filled_by(most_spare_db + 1, db => {
  meters = F64(10.0).pow((F64(db) + 0.5) / loss_db_per_tenfold_distance)
  (meters * 100.0).powi(2).ceil().to_int()
    else panic("the loudest signal reaches under a kilometer")
})

// Returns a distance past which a signal can't be heard, even with no walls. It's a little
// generous, since it's only for ruling out far radios without working out their signals.
pub fn reach_cm(channel: Channel, power_dbm: Power) -> u32 {
  reach_cm_by_spare_db[power_dbm - first_meter_loss_db(channel) - faintest_dbm]
}

const reach_cm_by_spare_db: List<u32> = List.filled_by(most_spare_db + 1, spare_db => {
  meters = F64(10.0).pow((F64(spare_db) + 0.6) / loss_db_per_tenfold_distance)
  u32((meters * 100.0).ceil().to_int() else panic("the loudest signal reaches under a kilometer"))
})

const is_reach_rising: Bool = every j in 0..reach_cm_by_spare_db.size {
  every i in 0..j { reach_cm_by_spare_db[i] <= reach_cm_by_spare_db[j] }
}

pub proof fn louder_reaches_further(channel: Channel, power_dbm: Power, louder_dbm: Power) {
  require power_dbm <= louder_dbm
  claim reach_cm(channel, power_dbm) <= reach_cm(channel, louder_dbm)

  prove is_reach_rising
}

// A connection's speed when it has the channel to itself, in kilobits a second.
pub type Rate = Int where 4_333 <= it <= 52_000

// These are 802.11ac's rates for one stream in 20 MHz, less a third for headers and pauses.
pub table rate_kbps(signal_dbm: Signal) -> Rate {
  -82..=-80 => 4_333
  -79..=-78 => 8_667
  -77..=-75 => 13_000
  -74..=-71 => 17_333
  -70..=-67 => 26_000
  -66       => 34_667
  -65       => 39_000
  -64..=-60 => 43_333
  else      => 52_000
}

// A stronger signal is never slower.
claim every weak: Signal {
  every strong: Signal {
    if weak <= strong { rate_kbps(weak) <= rate_kbps(strong) }
  }
}
