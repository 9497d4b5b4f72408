import ./model/fixtures { access_point_at, clingy, nimble, second, spot, stroll }
import ./model/plane { point, span }

fn class_of(headcount: u32, room: Area, moves: List<Move> = [], habits: Habits = nimble) -> Class {
  Class { headcount, habits, room, moves }
}

fn Campus.run_until(edit self, until_us: Int) {
  while @elapsed_us() < until_us { @tick() }
}

test "devices are numbered in the order that their classes were added" {
  var campus = Campus([], [], second, 1)
  expect campus.add_class(class_of(2, spot(10))) == 0
  expect campus.add_class(class_of(0, spot(20))) == 2
  expect campus.add_class(class_of(1, spot(30))) == 2
  expect campus.devices().map(device => device.position.x_cm) == [10, 10, 30]
}

test "a class whose moves are out of order is refused whole" {
  var campus = Campus([], [], second, 1)
  moves: List<Move> = [stroll(5, spot(0)), stroll(5, spot(1)), stroll(4, spot(2))]
  expect campus.add_class(class_of(3, spot(0), moves)) fails MoveOutOfOrder { move: 2 }
  expect campus.devices().is_empty()
}

test "a class that's added late catches up with its timetable" {
  var campus = Campus([], [], second, 1)
  class = class_of(1, spot(0), [stroll(0, spot(9_000))])
  _ = campus.add_class(class)
  campus.run_until(5 * second)
  _ = campus.add_class(class)
  campus.tick()
  expect campus.devices().map(device => device.position.x_cm) == [500, 500]
}

test "the seed decides the seats" {
  seats = [1, 1, 2].map(seed => {
    var campus = Campus([], [], second, u64(seed))
    _ = campus.add_class(class_of(5, span(point(0, 0), point(900, 900))))
    campus.devices()
  })

  expect seats[0] == seats[1] and seats[0] != seats[2] and seats[0][0] != seats[0][1]
}

test "a clingy device walks right under a better access point, and a nimble one moves to it" {
  var campus = Campus([], [access_point_at(0), access_point_at(10_000, 6)], second, 1)
  for habits in [clingy, nimble] {
    _ = campus.add_class(class_of(1, spot(0), [stroll(0, spot(10_000))], habits))
  }

  campus.run_until(120 * second)
  (far, near) =
    (Reading { access_point: 0, signal_dbm: -80 }, Reading { access_point: 1, signal_dbm: -20 })
  expect campus.devices()[0].link == far and campus.devices()[1].link == near
  expect campus.last_scan(1) is some(scan) and scan == [far, near]
  expect campus.last_scan(each(-1, 2)) is none
}

test "a device that's added late has no gap from before it existed" {
  var campus = Campus([], [], second, 1)
  campus.run_until(5 * second)
  _ = campus.add_class(class_of(1, spot(0)))
  campus.tick()
  expect campus.gaps(0) is some(gaps)
    and gaps
      == [Gap { cause: :first_join, start_us: 5 * second, end_us: 6 * second, is_open: true }]
  expect campus.gaps(1) is none
}
