import ./fixtures { Few, access_point_at, site_of }
import ./floors { Floor }
import ./geometry { point }
import ./radio { AccessPoint }
import ./walls { Wall }

// A device this loud is heard for 82 m on channels 1 to 13.
fn attached(access_point: Size, x_cm: Int, power_dbm: Power = 15) -> Connection {
  Connection { access_point, device: Radio { position: point(x_cm, 0), power_dbm } }
}

fn groups_in(access_points: [AccessPoint], connections: [Connection], walls: [Wall] = []) -> Text {
  "{find_groups(site_of(walls, access_points), connections)}"
}

test "neighbors compete only if their channels overlap" {
  pair = [attached(0, 0), attached(1, 1_000)]
  expect groups_in([access_point_at(0, 1), access_point_at(1_000, each(1, 4))], pair)
    == "[[0, 1], [0, 1]]"
  expect groups_in([access_point_at(0, 1), access_point_at(1_000, each(5, 36))], pair)
    == "[[0], [1]]"
}

test "a thick wall lets neighbors use one channel at once" {
  wall = Wall { from: point(500, -900), to: point(500, 900), loss_db: 40 }
  pair = [attached(0, 0), attached(1, 1_000)]
  expect groups_in([access_point_at(0), access_point_at(1_000)], pair, [wall]) == "[[0], [1]]"
}

test "the ends of a chain only meet in the group of its middle, and not if that's idle" {
  chain = [0, 10_000, 20_000].map(x_cm => access_point_at(x_cm))
  expect groups_in(chain, [attached(0, 0), attached(1, 10_000), attached(2, 20_000)])
    == "[[0, 1], [0, 1, 2], [1, 2]]"
  expect groups_in(chain, [attached(0, 0), attached(2, 20_000)]) == "[[0], [2]]"
}

test "two distant devices compete when they hear only each other" {
  far_apart = [access_point_at(0), access_point_at(28_000)]
  expect groups_in(far_apart, [attached(0, 0), attached(0, 10_000), attached(1, 18_000)])
    == "[[0], [0, 1], [0, 1]]"
}

test "a quiet radio competes with a loud one that can't hear it" {
  far_apart = [access_point_at(0), access_point_at(28_000)]
  expect groups_in(far_apart, [attached(0, 10_000, -30), attached(1, 18_000)]) == "[[0, 1], [0, 1]]"
}

test "cells that are far apart in height don't compete" {
  (storey, groups) = each((30, "[[0, 1], [0, 1]]"), (31, "[[0], [1]]"))
  upstairs = Connection {
    access_point: 1,
    device: Radio { position: point(0, 0, storey), power_dbm: 15 },
  }

  expect groups_in([access_point_at(0), access_point_at(0, 1, storey)], [attached(0, 0), upstairs])
    == groups
}

type Step = Int where 0 <= it <= 12
data Place { x: Step, y: Step, storey: Few, loudness: Few }

// A campus is flat if `storeys_apart` is 0.
fn Place.radio(self, storeys_apart: Few) -> Radio {
  Radio {
    position: point(@x * 3_000, @y * 3_000, @storey * storeys_apart),
    power_dbm: @loudness * 8,
  }
}

test "the groups are what trying every pair of radios gives" (
  bases: [(Place, Few); 4],
  devices: List<(Few, Place)>,
  pieces: List<(Place, Place)>,
  slabs: List<(Place, Place)>,
) {
  apart = each(0, 3)
  channels: [Channel; 4] = [1, 1, 3, 6]
  access_points = bases.map(((place, channel)) => {
    radio = place.radio(apart)
    AccessPoint { position: radio.position, channel: channels[channel], power_dbm: radio.power_dbm }
  })

  walls = pieces.map(((a, b)) => {
    to = Place { ..b, storey: a.storey }.radio(apart).position
    Wall { from: a.radio(apart).position, to, loss_db: 4 }
  })

  floors = slabs.map(((a, b)) => {
    corner = Place { ..b, storey: a.storey }.radio(apart).position
    Floor { area: span(a.radio(apart).position, corner), loss_db: 4 }
  })

  site = site_of(walls, access_points, floors)
  connections =
    devices.map(((access_point, place)) => Connection { access_point, device: place.radio(apart) })

  var expected = List.filled(connections.size, List<Size>())
  for at, one in connections {
    for group in 0..4 {
      if connections.any(other => other.access_point == group and clash(one, other, site)) {
        expected[at].push(group)
      }
    }
  }

  expect find_groups(site, connections) == expected
}

// Whether either end of one connection can hear either end of the other.
fn clash(one: Connection, other: Connection, site: Site) -> Bool {
  channel = site.access_points[one.access_point].channel
  (channel - site.access_points[other.access_point].channel).abs() < 4
    and ends(one, site).any(a => ends(other, site).any(b => {
      site.signal_between(a.position, b.position, channel, a.power_dbm) is not none
        or site.signal_between(b.position, a.position, channel, b.power_dbm) is not none
    }))
}

fn ends(connection: Connection, site: Site) -> [Radio; 2] {
  base = site.access_points[connection.access_point]
  [Radio { position: base.position, power_dbm: base.power_dbm }, connection.device]
}
