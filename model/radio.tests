import ./fixtures { access_point_at, big_floor, site_of }
import ./geometry { Storey, point }

fn signal_at(x_cm: Int, channel: Channel, walls: [Wall] = []) -> Signal? {
  site = site_of(walls, [AccessPoint { position: point(0, 0), channel, power_dbm: 20 }])
  site.signal(0, point(x_cm, 0))
}

test "a signal loses 30 dB for each tenfold of distance past the first meter" {
  expect signal_at(each(0, 50, 100), 1) == -20
  expect signal_at(1_000, 1) == -50
  expect signal_at(10_000, 1) == -80
}

test "the 5 GHz band is 7 dB weaker, on every channel" {
  for channel in 1..=13 { expect signal_at(1_000, channel) == -50 }
  for channel in 32..=177 { expect signal_at(1_000, channel) == -57 }
}

test "an access point's own position and power set its signal" {
  power_dbm = each(-30..=40)
  site = site_of([], [AccessPoint { position: point(700, 900), channel: 1, power_dbm }])
  expect site.signal(0, point(760, 980)) == power_dbm - 40
}

test "a signal's distance includes the height between storeys" {
  site = site_of([], [access_point_at(0)])
  expect site.signal(0, point(0, 0, each(-1, 1))) == -38
  expect site.signal(0, point(300, 0, 1)) == -41
  expect site.signal(0, point(0, 0, 30)) == -82 and site.signal(0, point(0, 0, 31)) is none
}

test "going up loses just what going as far across would" (
  storey: Storey,
  height_cm: StoreyHeight,
) {
  site = Site([], [], height_cm, [AccessPoint { position: point(0, 0), channel: 1, power_dbm: 40 }])
  expect site.signal(0, point(0, 0, storey)) == site.signal(0, point(storey * height_cm, 0))
}

test "a signal is rounded to the nearest decibel" {
  // The distance costs 30.49 dB at 10.38 m, and 30.51 dB at 10.40 m.
  expect signal_at(1_038, 1) == -50 and signal_at(1_040, 1) == -51
}

test "a signal under -82 dBm isn't heard" {
  expect signal_at(12_000, 1) == -82
  expect signal_at(each(12_200, 1_000_000_000), 1) is none
}

test "a wall takes its loss, and can silence an access point" {
  (from, to) = (point(500, -100), point(500, 100))
  expect signal_at(1_000, 1, [Wall { from, to, loss_db: 32 }]) == -82
  expect signal_at(1_000, 1, [Wall { from, to, loss_db: 33 }]) is none
}

test "a floor and a wall add up, and can silence an access point" {
  wall = Wall { from: point(100, -100), to: point(100, 100), loss_db: 11 }
  (loss_db, signal_dbm) = each((30, some(-82)), (31, none), (42, none))
  expect site_of([wall], [access_point_at(0)], [big_floor(loss_db)]).signal(0, point(300, 0, 1))
    == signal_dbm
}

type Near = Int where -3_000 <= it <= 3_000
data Spot { x: Near, y: Near }

fn Spot.point(self) -> Point { point(@x, @y) }

test "one more wall never strengthens a signal" (pieces: List<(Spot, Spot, u8)>, a: Spot, b: Spot) {
  walls = pieces.map(((from, to, loss)) => {
    Wall { from: from.point(), to: to.point(), loss_db: Int(loss) % 20 }
  })

  if walls.is_empty() { return }
  after = site_of(walls, []).signal_between(a.point(), b.point(), 6, 20) else return
  before = site_of(walls[1..], []).signal_between(a.point(), b.point(), 6, 20)
  expect before is some(before_dbm) and before_dbm >= after
}

test "a scan lists only what can be heard" {
  access_points = [0, 90_000, 1_000].map(x_cm => {
    AccessPoint { position: point(x_cm, 0), channel: 1, power_dbm: 20 }
  })

  expect site_of([], access_points).scan(point(0, 0))
    == [Reading { access_point: 0, signal_dbm: -20 }, Reading { access_point: 2, signal_dbm: -50 }]
}

test rate_kbps {
  -82 => 4_333
  -79 => 8_667
  -70 => 26_000
  -60 => 43_333
  -59 => 52_000
}

test "each signal gets two thirds of the fastest 802.11ac rate that it can carry" {
  // Each of the standard's rates has a weakest signal, and a number of bits in each 4 us symbol.
  modes = [
    (-82, 26),
    (-79, 52),
    (-77, 78),
    (-74, 104),
    (-70, 156),
    (-66, 208),
    (-65, 234),
    (-64, 260),
    (-59, 312),
  ]

  for signal_dbm in -82..=0 {
    (_, bits) = modes.last_where(mode => mode.0 <= signal_dbm) else panic("-82 has a rate")
    expect rate_kbps(signal_dbm) == (bits * 250).mul_div(2, 3, :half_even)
  }
}

test "nothing past a radio's reach would have been heard" {
  for channel in [1, 36] {
    for power_dbm in -30..=40 {
      loss_db = distance_loss_db(Int(reach_cm(channel, power_dbm)).pow(2), channel)
      expect loss_db == power_dbm - faintest_dbm + 1
    }
  }
}

test "each decibel is lost at just the distance that the logarithm gives" {
  for db, least in squares_by_db {
    for (square, beyond_db) in [(least - 1, db), (least, db + 1)] {
      expect (30.0 * (F64(square).sqrt() / 100.0).log10()).round() == F64(beyond_db)
      expect distance_loss_db(square, 1) == 40 + beyond_db
    }
  }
}

test "the loudest signal is right at every centimeter, until it fades out" {
  var signal_dbm = 0
  for x_cm in 0..=Int(reach_cm(1, 40)) + 1 {
    if F64(x_cm) > 100.0 * F64(10.0).pow((0.5 - F64(signal_dbm)) / 30.0) { signal_dbm -= 1 }
    heard = site_of([], []).signal_between(point(0, 0), point(x_cm, 0), 1, 40)
    expect if signal_dbm >= -82 { heard == signal_dbm } else { heard is none }
  }

  expect signal_dbm == -83
}
