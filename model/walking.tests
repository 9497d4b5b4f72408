import ./fixtures { second, spot, stroll, usual_height_cm, walls_around }
import ./geometry { span }

fn walker_from(room: Rectangle, moves: [Move], seed: Int = 1) -> Walker {
  var rng = random.new(seed)
  Walker(room, moves, usual_height_cm, edit rng)
}

test "a person waits, follows the route, and stays at its end" {
  var walker =
    walker_from(spot(0, 0), [Move { ..stroll(10 * second, spot(300)), via: [point(300, 400)] }])
  expect [0, 10, 11, 15, 16, 19, 999].map(seconds => walker.walk_until(seconds * second))
    == [(0, 0), (0, 0), (60, 80), (300, 400), (300, 300), (300, 0), (300, 0)].map(
      ((x, y)) => point(x, y)
    )
}

test "a person passes each point of a route in order" {
  via: List<Point> = [point(0, 100), point(100, 100), point(100, 0)]
  var walker = walker_from(spot(0), [Move { ..stroll(0, spot(200)), via }])
  expect [1, 2, 3, 4].map(seconds => walker.walk_until(seconds * second)) == via + [point(200, 0)]
}

test "someone who's late for the next move finishes the last one first" {
  var walker = walker_from(spot(0, 0), [stroll(0, spot(500, 0)), stroll(second, spot(0, 0))])
  expect walker.walk_until(7 * second) == point(300, 0)
}

test "a person sits on the room's storey, and a leg's length includes its climb" {
  var walker = walker_from(spot(0, 0, 2), [stroll(0, spot(300, 0, 3))])
  expect walker.walk_until(0) == point(0, 0, 2)
  expect walker.walk_until(second) == point(60, 0, 2)
  expect walker.walk_until(5 * second) == point(300, 0, 3)
}

test "a person who's exactly at a floor's level is on the upper storey, going up or down" {
  times_us = [2_400_000, 2_500_000, 2_600_000, 5 * second]
  var climber = walker_from(spot(0), [stroll(0, spot(300, 0, 1))])
  expect times_us.map(now_us => climber.walk_until(now_us))
    == [point(144, 0, 0), point(150, 0, 1), point(156, 0, 1), point(300, 0, 1)]

  var descender = walker_from(spot(300, 0, 1), [stroll(0, spot(0))])
  expect times_us.map(now_us => descender.walk_until(now_us))
    == [point(156, 0, 1), point(150, 0, 1), point(144, 0, 0), point(0, 0, 0)]
}

test "a floor's level is reached on time, even if the leg doesn't take whole microseconds" {
  // The leg takes 2 2/3 s, and its second floor is three quarters of the way along.
  (to, storeys) = each((2, [1, 2, 2]), (-2, [-1, -1, -2]))
  move = Move { ..stroll(0, spot(0, 0, to)), slowest_cm_per_s: 300, fastest_cm_per_s: 300 }
  var walker = walker_from(spot(0), [move])
  expect [-1, 0, 1].map(late_us => Int(walker.walk_until(2 * second + late_us).storey)) == storeys
}

test "a person on a slope is on the storey that holds their height" (
  from: Storey,
  to: Storey,
  pace: Pace,
  is_sheer: Bool,
) {
  // The slope is straight up, or else it's 3 across and 4 up for each 5 along.
  (across_cm, slope_cm) = if is_sheer { (0, 400) } else { (300, 500) }
  storeys = (to - from).abs()
  move = Move {
    ..stroll(0, spot(across_cm * storeys, 0, to)),
    slowest_cm_per_s: pace,
    fastest_cm_per_s: pace,
  }

  var walker = walker_from(spot(0, 0, from), [move])

  // Look just before, at and just after each floor. Heights are in storeys times `unit`.
  unit = slope_cm * second
  for passed in 0..storeys {
    reaches_floor_us = (passed * unit + unit / 2) / pace
    for now_us in reaches_floor_us - 1..=reaches_floor_us + 1 {
      height = from * unit + unit / 2 + (to - from).sign() * now_us * pace
      expect walker.walk_until(now_us).storey == height.floor_div(unit)
    }
  }
}

test "a route goes up a stairwell and along the storey above" {
  via: List<Point> = [point(100, 0, 0), point(100, 0, 1)]
  var walker = walker_from(spot(0), [Move { ..stroll(0, spot(0, 0, 1)), via }])
  expect [1, 2, 3, 5, 6].map(seconds => walker.walk_until(seconds * second))
    == [via[0], via[0], via[1], via[1], point(0, 0, 1)]
}

test "the longest and tallest walk doesn't overflow" {
  (far, pace) = (1_000_000_000, each(1, 10_000))
  move = Move { ..stroll(0, spot(far, far, 200)), slowest_cm_per_s: pace, fastest_cm_per_s: pace }
  var rng = random.new(1)
  var walker = Walker(spot(-far, -far, -10), [move], 2_000, edit rng)
  takes_us = walker.walking_time_us(walker.legs_left[0])
  expect [1, takes_us / 2, takes_us - 1].map(now_us => Int(walker.walk_until(now_us).storey))
    == [-10, 95, 200]
}

test "the longest and slowest walk doesn't overflow" {
  far = 1_000_000_000
  move = Move { ..stroll(0, spot(far, 0)), slowest_cm_per_s: 1, fastest_cm_per_s: 1 }
  var walker = walker_from(spot(-far, 0), [move])
  expect walker.walk_until(far * second) == point(0, 0)
}

test "nobody outruns the fastest pace, and everyone ends up in the new room" (seed: Int) {
  (hall, library) = (span(point(0, 0), point(900, 900)), span(point(2_000, 0), point(2_500, 500)))
  move = Move {
    ..stroll(2 * second, library),
    via: [point(1_000, 1_000), point(1_000, 1_000)],
    straggle_us: 5 * second,
    fastest_cm_per_s: 150,
  }

  var walker = walker_from(hall, [move], seed)
  var last = walker.walk_until(0)
  expect hall.touches(span(last, last)) and walker.walk_until(2 * second) == last
  for seconds in 3..45 {
    now = walker.walk_until(seconds * second)

    // Positions are rounded to the centimeter.
    expect distance_cm(last, now, usual_height_cm) <= 151.5
    last = now
  }

  expect library.touches(span(last, last))
}

test "where a person is doesn't depend on how often that's asked" (seed: Int, stride: u8) {
  room = span(point(0, 0), point(900, 900))
  moves = [Move { ..stroll(0, room), via: [point(0, 0)] }, stroll(9 * second, room)]
  var watched = walker_from(room, moves, seed), unwatched = walker_from(room, moves, seed)
  for now_us in 0..14 * second by (Int(stride) + 1) * 50_000 { _ = watched.walk_until(now_us) }
  expect watched.walk_until(14 * second) == unwatched.walk_until(14 * second)
}

// Invents 400 people who make a move from the origin, and returns how far along each is at a time.
fn progress_cm(move: Move, now_us: Int) -> List<Int> {
  List.filled_by(400, seed => {
    var walker = walker_from(spot(0), [move], seed)
    walker.walk_until(now_us).x_cm
  })
}

// Whether 400 values are all in a range, with about 100 in each quarter of it.
fn is_spread(values: [Int], least: Int, most: Int) -> Bool {
  quarters = values.map(value => (value - least) * 4 / (most - least + 1))
  values.all(value => least <= value <= most)
    and [0, 1, 2, 3].all(quarter => 70 <= quarters.count(it => it == quarter) <= 130)
}

test "paces are spread evenly from the slowest to the fastest" {
  move = Move { ..stroll(0, spot(9_000)), slowest_cm_per_s: 100, fastest_cm_per_s: 103 }
  expect is_spread(progress_cm(move, second), 100, 103)
}

test "departures are spread evenly over the time for straggling" {
  // At 9 s, someone who left between 3 s and 7 s has been walking for 2 to 6 s.
  move = Move { ..stroll(3 * second, spot(9_000)), straggle_us: 4 * second }
  expect is_spread(progress_cm(move, 9 * second), 200, 600)
}

type Extent = Int where 1 <= it <= 4

test "nobody sits behind a wall of their first room, or of any that they move to" (
  sizes: [(Extent, Extent); 3],
  seed: Int,
) {
  rooms = List.filled_by(3, at => {
    span(point(at * 90, -at * 70, at), point(at * 90 + sizes[at].0, -at * 70 + sizes[at].1, at))
  })

  moves = [1, 2].map(at => Move { ..stroll(at * 20 * second, rooms[at]), via: [point(0, 50)] })
  var walker = walker_from(rooms[0], moves, seed)
  for at, room in rooms {
    seat = walker.walk_until((at + 1) * 20 * second)
    expect room.touches(span(seat, seat))

    // A path from inside the room to somewhere far away crosses just one of its walls.
    walls = walls_around(room, 30)
    expect walls.count(wall => wall.is_crossed(seat, point(9_000, 7_000, at))) == 1
  }
}

test "a room keeps its one x if it has no width, and its one y if it has no depth" (seed: Int) {
  (width_cm, depth_cm) = (each(0, 1), each(0, 1))
  (room, seat) = (span(point(0, 0), point(width_cm, depth_cm)), point(width_cm, 0))
  var sitter = walker_from(room, [], seed), mover = walker_from(spot(500), [stroll(0, room)], seed)
  expect sitter.walk_until(0) == seat and mover.walk_until(9 * second) == seat
}

test "seats are spread evenly over the room, with the west and north edges' a centimeter in" {
  room = span(point(10, 20), point(13, 23))
  seats = List.filled_by(400, seed => walker_from(room, [], seed).from)
  xs_cm = each(seats.map(seat => Int(seat.x_cm)), progress_cm(stroll(0, room), 9 * second))
  expect has_quarters(xs_cm, [(11, 2), (12, 1), (13, 1)])
  expect has_quarters(seats.map(seat => seat.y_cm), [(20, 1), (21, 1), (22, 2)])
  expect Set.of(seats.map(seat => (seat.x_cm, seat.y_cm))).size == 9
}

// Whether 400 values are all listed, and each comes up about 100 times for each of its quarters.
fn has_quarters(values: [Int], shares: [(Int, Int)]) -> Bool {
  values.all(value => shares.any(share => share.0 == value))
    and shares.all(
      ((value, quarters)) => (values.count(it => it == value) - quarters * 100).abs() <= 30
    )
}

test "moving a seat in changes no other seat, departure or pace that the seed gives" (seed: Int) {
  room = span(point(0, 0), point(3, 3))
  move = Move { ..stroll(0, room), straggle_us: 9 * second, fastest_cm_per_s: 200 }
  walker = walker_from(room, [move, move], seed)

  var rng = random.new(seed)
  expect walker.from == point(max(rng.between(0, 3), 1), min(rng.between(0, 3), 2))
  for leg in walker.legs_left {
    expect (leg.not_before_us, leg.pace) == (rng.between(0, 9 * second), rng.between(100, 200))
    expect leg.to == point(max(rng.between(0, 3), 1), min(rng.between(0, 3), 2))
  }
}
