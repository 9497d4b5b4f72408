import ./model/plane { point, span }

const second = 1_000_000

fn spot(x_cm: Int) -> Area { span(point(x_cm, 0), point(x_cm, 0)) }

// Makes a move with no straggling, at one meter a second.
fn stroll(leaves_at_us: Int, to: Area) -> Move {
  Move { leaves_at_us, straggle_us: 0, via: [], to, slowest_cm_per_s: 100, fastest_cm_per_s: 100 }
}

fn class_of(headcount: u32, room: Area, moves: List<Move> = []) -> Class {
  Class { headcount, room, moves }
}

fn Campus.run_until(edit self, until_us: Int) {
  while @elapsed_us() < until_us { @tick() }
}

test "devices are numbered in the order that their classes were added" {
  var campus = Campus([], [], second, 1)
  expect campus.add_class(class_of(2, spot(10))) == 0
  expect campus.add_class(class_of(0, spot(20))) == 2
  expect campus.add_class(class_of(1, spot(30))) == 2
  expect campus.devices().map(device => device.position.x_cm) == [10, 10, 30]
}

test "a class whose moves are out of order is refused whole" {
  var campus = Campus([], [], second, 1)
  moves: List<Move> = [stroll(5, spot(0)), stroll(5, spot(1)), stroll(4, spot(2))]
  expect campus.add_class(class_of(3, spot(0), moves)) fails MoveOutOfOrder { move: 2 }
  expect campus.devices().is_empty()
}

test "a class that's added late catches up with its timetable" {
  var campus = Campus([], [], second, 1)
  class = class_of(1, spot(0), [stroll(0, spot(9_000))])
  _ = campus.add_class(class)
  campus.run_until(5 * second)
  _ = campus.add_class(class)
  campus.tick()
  expect campus.devices().map(device => device.position.x_cm) == [500, 500]
}

test "the seed decides the seats" {
  seats = [1, 1, 2].map(seed => {
    var campus = Campus([], [], second, u64(seed))
    _ = campus.add_class(class_of(5, span(point(0, 0), point(900, 900))))
    campus.devices()
  })

  expect seats[0] == seats[1] and seats[0] != seats[2] and seats[0][0] != seats[0][1]
}
