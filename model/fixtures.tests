// Values that the tests of several modules share.

import ./barriers { Decibels }
import ./floors { Floor }
import ./geometry { Point, Rectangle, Storey, point, span }
import ./radio { AccessPoint, Channel, HandOnLevel, Site }
import ./roaming { Gap, GapCause, Habits }
import ./walking { Microseconds, Move }
import ./walls { Wall }

pub const second = 1_000_000

pub const usual_height_cm = 400

// No path in a test loses this many decibels.
pub const no_limit = 1_000_000

// These keep drawn values close together, so that they often meet.
pub type Few = Int where 0 <= it <= 3
pub type LowStorey = Int where -2 <= it <= 3

// A laptop that wants all the data that it can get, and that scans and joins in no time.
pub const nimble = Habits {
  wanted_kbps: 100_000,
  power_dbm: 15,
  scan_below_dbm: 0,
  scan_every_us: 0,
  scan_us: 0,
  margin_db: 6,
  join_us: 0,
  search_every_us: 0,
}

// This one never scans while its connection works.
pub const clingy = Habits { ..nimble, scan_below_dbm: -90 }

// This one is slow to look for a better access point, but quick to look when it has none.
pub const laptop = Habits {
  ..nimble,
  scan_below_dbm: -75,
  scan_every_us: 60 * second,
  scan_us: 100_000,
  margin_db: 8,
  join_us: 300_000,
  search_every_us: second,
}

// This laptop never scans unasked while its connection works.
pub const stubborn = Habits { ..laptop, scan_below_dbm: -85 }

pub fn closed(cause: GapCause, start_us: Int, end_us: Int) -> Gap {
  Gap { cause, start_us, end_us, is_open: false }
}

// A laptop has this gap if it starts in range of an access point.
pub const first_join = closed(:first_join, 0, 400_000)

// On channels 1 to 13 this gives -50 dBm at 10 m and -80 dBm at 100 m, and fades out past 121 m.
pub fn access_point_at(x_cm: Int, channel: Channel = 1, storey: Storey = 0) -> AccessPoint {
  AccessPoint { position: point(x_cm, 0, storey), channel, power_dbm: 20 }
}

pub fn with_level(access_point: AccessPoint, level_dbm: HandOnLevel?) -> AccessPoint {
  AccessPoint { ..access_point, hand_on_below_dbm: level_dbm }
}

// This runs 20 m each way from the origin.
pub fn big_floor(loss_db: Decibels, storey: Storey = 1) -> Floor {
  Floor { area: span(point(-2_000, -2_000, storey), point(2_000, 2_000, storey)), loss_db }
}

// Returns a room's south, east, north and west walls, each starting where the one before it ends.
pub fn walls_around(room: Rectangle, loss_db: Decibels) -> List<Wall> {
  (low, high) = (room.low, room.high)
  corners = [low, Point { ..low, x_cm: high.x_cm }, high, Point { ..low, y_cm: high.y_cm }]
  List.filled_by(4, at => Wall { from: corners[at], to: corners[(at + 1) % 4], loss_db })
}

pub fn reversed(wall: Wall) -> Wall { Wall { ..wall, from: wall.to, to: wall.from } }

pub fn site_of(walls: [Wall], access_points: [AccessPoint], floors: [Floor] = []) -> Site {
  Site(walls, floors, usual_height_cm, access_points)
}

pub fn spot(x_cm: Int, y_cm: Int = 0, storey: Storey = 0) -> Rectangle {
  span(point(x_cm, y_cm, storey), point(x_cm, y_cm, storey))
}

// Makes a straight move with no straggling, at one meter a second.
pub fn stroll(leaves_at_us: Microseconds, to: Rectangle) -> Move {
  Move { leaves_at_us, straggle_us: 0, via: [], to, slowest_cm_per_s: 100, fastest_cm_per_s: 100 }
}
