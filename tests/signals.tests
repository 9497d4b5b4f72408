// What walls and floors take from a signal, above all where a path hits one exactly.

import ../model/fixtures { big_floor, reversed, second, walls_around }
import ../model/floors { Floor }
import ../model/geometry { Point, point, span }
import ../model/radio { AccessPoint }
import ../model/walls { Wall }
import ./campuses { new_campus }

// Surveys a campus that has one access point, and lists its signal at each point.
fn signals_from(
  position: Point,
  walls: [Wall],
  points: [Point],
  floors: [Floor] = [],
) -> List<Int> {
  campus =
    new_campus(walls, [AccessPoint { position, channel: 1, power_dbm: 20 }], second / 10, 1, floors)
  points.map(at => Int(campus.survey(at)[0].signal_dbm))
}

// Runs the test twice, with the wall drawn from each of its ends.
fn either_way(wall: Wall) -> Wall { each(wall, reversed(wall)) }

test "an access point on a wall that runs due north is on its west side" {
  wall = either_way(Wall { from: point(0, -2_000), to: point(0, 2_000), loss_db: 30 })
  expect signals_from(point(0, 0), [wall], [point(-1_000, 0), point(1_000, 0), point(0, 1_000)])
    == [-50, -80, -50]
}

test "an access point on any other wall is on its north side" {
  y_cm = each(-2_000, 0, 2_000)
  wall = either_way(Wall { from: point(-2_000, y_cm), to: point(2_000, -y_cm), loss_db: 30 })
  expect signals_from(point(0, 0), [wall], [point(0, 1_000), point(0, -1_000)]) == [-50, -80]
}

test "of a square room's corners, only the southeast one is inside it" {
  corners = [point(0, 0), point(1_000, 0), point(1_000, 1_000), point(0, 1_000)]
  walls = walls_around(span(corners[0], corners[2]), 30).map(wall => either_way(wall))
  expect signals_from(point(500, 500), walls, corners) == [-75, -45, -75, -75]
}

test "a slanting path meets the lower storey's walls first, and the upper one's after" {
  // At 10 m the path is level with the floor, but it lies a hair to the west, so it
  // reaches a wall there just above the floor.
  (x_cm, signals_dbm) = each((500, [-69, -59]), (1_000, [-59, -69]), (1_500, [-59, -69]))
  for storey, signal_dbm in signals_dbm {
    wall = Wall { from: point(x_cm, -500, storey), to: point(x_cm, 500, storey), loss_db: 10 }
    expect signals_from(point(0, 0), [either_way(wall)], [point(2_000, 0, 1)]) == [signal_dbm]
  }
}

test "a signal loses each floor that it passes through, and only distance where there's none" {
  points = [point(0, 0, 1), point(0, 0, 2), point(0, 0, -1), point(300, 0, 1)]
  expect signals_from(point(0, 0), [], points, [big_floor(15), big_floor(15, storey: 2)])
    == [-53, -77, -38, -56]
}

test "a path through a seam pays for the western floor, and one through an edge goes by the north" {
  floors = [(-1_000, 10), (1_000, 20)].map(((x_cm, loss_db)) => {
    Floor { area: span(point(0, -1_000, 1), point(x_cm, 1_000, 1)), loss_db }
  })

  points = [point(0, 0, 1), point(1, 0, 1), point(0, 2_000, 1), point(0, -2_000, 1)]
  expect signals_from(point(0, 0), [], points, floors) == [-48, -58, -59, -69]
}

test "a path through the line where a wall meets the ceiling pays for just one of them" {
  walls = walls_around(span(point(0, 0), point(1_000, 1_000)), 30).map(wall => either_way(wall))
  ceiling = Floor { area: span(point(0, 0, 1), point(1_000, 1_000, 1)), loss_db: 20 }
  points = [point(1_500, 500, 1), point(500, -500, 1), point(-500, 500, 1), point(500, 1_500, 1)]
  expect signals_from(point(500, 500), walls, points, [ceiling]) == [-71, -71, -81, -81]
}
