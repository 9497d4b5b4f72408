// Adding classes, and where the seed seats their people.

import ../model/fixtures { second, spot, stroll, stubborn, walls_around }
import ../model/geometry { point, span }
import ../model/radio { AccessPoint }
import ../model/roaming { Habits }
import ../model/walking { Move }
import ../roam { Campus, MoveOutOfOrder }
import ./campuses { class_of, new_campus, run_until, speeds }

test "devices are numbered in the order that their classes were added" {
  var campus = new_campus([], [], second, 1)
  expect campus.add_class(class_of(2, spot(10))) == 0
  expect campus.add_class(class_of(0, spot(20))) == 2
  expect campus.add_class(class_of(1, spot(30))) == 2
  expect campus.devices().map(device => device.position.x_cm) == [10, 10, 30]
}

test "a class whose moves are out of order is refused whole" {
  var campus = new_campus([], [], second, 1)
  moves: List<Move> = [stroll(5, spot(0)), stroll(5, spot(1)), stroll(4, spot(2))]
  expect campus.add_class(class_of(3, spot(0), moves)) fails MoveOutOfOrder { move: 2 }
  expect campus.devices().is_empty()
}

test "each move is held to the one just before it" {
  (times, move) = each(([5, 4, 6], 1), ([1, 5, 4], 2))
  var campus = new_campus([], [], second, 1)
  class = class_of(1, spot(0), times.map(leaves_at_us => stroll(leaves_at_us, spot(0))))
  expect campus.add_class(class) fails MoveOutOfOrder { move: move }
}

test "a class that's added late catches up with its timetable" {
  var campus = new_campus([], [], second, 1)
  class = class_of(1, spot(0), [stroll(0, spot(9_000))])
  _ = campus.add_class(class)
  run_until(edit campus, 5 * second)
  _ = campus.add_class(class)
  expect campus.devices().map(device => device.position.x_cm) == [400, 500]
  campus.tick()
  expect campus.devices().map(device => device.position.x_cm) == [500, 500]
}

test "the seed decides the seats" {
  seats = [1, 1, 2].map(seed => {
    var campus = new_campus([], [], second, u64(seed))
    _ = campus.add_class(class_of(5, span(point(0, 0), point(900, 900))))
    campus.devices()
  })

  expect seats[0] == seats[1] and seats[0] != seats[2] and seats[0][0] != seats[0][1]
}

test "every bit of the seed counts" {
  class = class_of(2, span(point(0, 0), point(900, 900)))
  var first = new_campus([], [], second, 0)
  var other = new_campus([], [], second, u64(1) << each(0..64))
  _ = first.add_class(class)
  _ = other.add_class(class)
  expect first.devices() != other.devices()
}

test "two classes with the same room don't get the same seats" {
  var campus = new_campus([], [], second, 1)
  for _ in 0..2 {
    _ = campus.add_class(class_of(5, span(point(0, 0), point(900, 900))))
  }

  expect Set.of(campus.devices().map(it => (it.position.x_cm, it.position.y_cm))).size == 10
}

test "changing one class's moves doesn't disturb another's seats" {
  hall = span(point(0, 0), point(900, 900))
  seats = [0, 3].map(move_count => {
    var campus = new_campus([], [], second, 1)
    _ = campus.add_class(class_of(2, hall, List.filled(move_count, stroll(0, hall))))
    _ = campus.add_class(class_of(5, hall))
    campus.devices()
  })

  expect seats[0][2..] == seats[1][2..]
}

// Eighty laptops sit in a hall that has the same corners as its walls.
fn walled_hall(seed: u64) -> Campus {
  hall = span(point(0, 0), point(2_000, 1_500))
  access_point = AccessPoint { position: point(1_000, 750), channel: 1, power_dbm: 20 }
  var campus = new_campus(walls_around(hall, 30), [access_point], second / 10, seed)
  habits = Habits { ..stubborn, wanted_kbps: 1_000 }
  _ = campus.add_class(class_of(80, hall, habits: habits))
  run_until(edit campus, second)
  campus
}

test "a seat that's drawn on a hall's north or west wall is a centimeter inside it" {
  (seed, number, seat, signal_dbm) =
    each((14, 5, point(368, 1_499), -50), (333, 0, point(1, 60), -53))
  device = walled_hall(u64(seed)).devices()[number]
  expect device.position == seat and device.link?.signal_dbm == signal_dbm
}

test "everyone in a walled hall gets the same speed, on every seed" {
  for seed in 1..=1_000 {
    expect speeds(walled_hall(u64(seed))) == List.filled(80, 650)
  }
}
