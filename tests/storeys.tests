// Halls that are one above another, and people who take the stairs between them.

import ../model/fixtures {
  access_point_at, big_floor, closed, first_join, nimble, second, spot, stroll,
}
import ../model/floors { Floor }
import ../model/geometry { Point, Storey, StoreyHeight, point, span }
import ../model/radio { AccessPoint, Reading }
import ../model/roaming { Habits }
import ../model/walking { Move }
import ../model/walls { Wall }
import ../roam { Campus, Class, DeviceReport }
import ./campuses { class_of, new_campus, run_until, speeds }
import ./drawn { Place, Runners }

const student = Habits {
  ..nimble,
  scan_below_dbm: -85,
  scan_every_us: 10 * second,
  margin_db: 8,
  search_every_us: second,
}

test "stacked halls share a channel just if they hear each other through the floor" {
  (loss_db, speed_kbps) = each((44, 26_000), (45, 52_000))
  access_points = [access_point_at(0), access_point_at(0, storey: 1)]
  var campus = new_campus([], access_points, second / 10, 1, [big_floor(loss_db)])
  for storey in 0..=1 {
    _ = campus.add_class(class_of(1, spot(300, 0, storey), habits: student))
  }

  campus.tick()
  expect speeds(campus) == [speed_kbps, speed_kbps]
}

test "laptops in stacked halls join their own hall's access point, and a thick floor doubles their speed" {
  (loss_db, speed_kbps) = each((15, 325), (45, 650))
  halls = [0, 1].map(storey => span(point(0, 0, storey), point(2_000, 1_500, storey)))
  access_points = [0, 1].map(storey => {
    AccessPoint { position: point(1_000, 750, storey), channel: 1, power_dbm: 20 }
  })

  var campus = new_campus([], access_points, second / 10, 1, [Floor { area: halls[1], loss_db }])
  for hall in halls {
    _ = campus.add_class(class_of(80, hall, habits: Habits { ..student, wanted_kbps: 1_000 }))
  }

  campus.tick()
  expect speeds(campus) == List.filled(160, speed_kbps)
  for number, device in campus.devices() {
    expect device.position.storey == number / 80 and device.link?.access_point == number / 80
  }
}

// One device walks up a flight of stairs, from under one access point to under the next.
fn climb_through(floor_db: Int) -> Campus {
  access_points = [access_point_at(0), access_point_at(0, 6, storey: 1)]
  var campus = new_campus([], access_points, second / 10, 1, [big_floor(floor_db)])
  habits = Habits { ..student, scan_us: 100_000, join_us: 300_000 }
  _ = campus.add_class(class_of(1, spot(0), [stroll(0, spot(300, 0, 1))], habits))
  run_until(edit campus, 10 * second)
  campus
}

test "a laptop that went upstairs clings to the hall below, and is a hog" {
  campus = climb_through(35)
  link = Reading { access_point: 0, signal_dbm: -76 }
  expect campus.gaps(0) is some(gaps) and gaps == [first_join]
  expect campus.devices() is [device]
    and (device.position, device.speed_kbps) == (point(300, 0, 1), 13_000)
    and device.link == link
  expect campus.hogs(-75) is [hog]
    and (hog.link, hog.distance_cm) == (link, 500)
    and hog.better == Reading { access_point: 1, signal_dbm: -34 }
}

test "a laptop that goes up through a thick floor loses its signal, and joins the hall above" {
  campus = climb_through(50)
  lost = closed(:lost_signal, 2_500_000, 2_900_000)
  expect campus.gaps(0) is some(gaps) and gaps == [first_join, lost]
  expect campus.devices() is [device]
    and device.link?.access_point == 1
    and device.speed_kbps == 52_000
}

test "a campus that's all on one storey gives the same answers on any storey, of any height" (
  bases: [Place; 3],
  pieces: List<(Place, Place)>,
  classes: [Runners; 4],
  other: (Storey, StoreyHeight),
  seed: u64,
) {
  results = [(Storey(0), StoreyHeight(400)), other].map(((storey, storey_height_cm)) => {
    walls =
      pieces.map(((from, to)) => Wall { from: from.on(storey), to: to.on(storey), loss_db: 3 })
    floors = pieces.map(((a, b)) => Floor { area: span(a.on(storey), b.on(storey)), loss_db: 20 })
    access_points =
      bases.map(place => AccessPoint { position: place.on(storey), channel: 1, power_dbm: 20 })
    var campus = Campus(walls, floors, storey_height_cm, access_points, second, seed)
    for runners in classes {
      (from, to) = (runners.from.on(storey), runners.to.on(storey))
      class = runners.class()
      run = Move { ..class.moves[0], via: [to], to: span(from, to) }
      _ = campus.add_class(Class { ..class, room: span(from, from), moves: [run] })
    }

    run_until(edit campus, 8 * second)
    expect campus.devices().all(device => device.position.storey == storey)
    devices = campus.devices()
      .map(it => DeviceReport { ..it, position: Point { ..it.position, storey: 0 } })
    (devices, campus.grants(), campus.hogs(-70))
  })

  expect results[0] == results[1]
}
