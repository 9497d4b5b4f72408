// Walks one person from seat to seat.

import random
import ./geometry { Point, Rectangle, Storey, StoreyHeight, distance_cm, distance_squared, point }
import ./rooms { is_seat_in }

// A length of time, or a time since the simulation began, of up to about 30 years.
pub type Microseconds = Int where 0 <= it <= 1_000_000_000_000_000

// In centimeters a second. People walk at about 140.
pub type Pace = Int where 1 <= it <= 10_000

// A class leaving one room for another. Each person sets off between `leaves_at_us` and
// `straggle_us` later, or on finishing the move before if that's later still. They pass through
// each point of `via` in straight lines, at a pace of their own, and sit somewhere in `to`. A
// line that ends on another storey is a flight of stairs.
pub data Move {
  leaves_at_us: Microseconds,
  straggle_us: Microseconds,
  via: List<Point>,
  to: Rectangle,
  slowest_cm_per_s: Pace,
  fastest_cm_per_s: Pace,
} where slowest_cm_per_s <= fastest_cm_per_s

// A straight walk that starts where the one before it ended.
type Leg { to: Point, not_before_us: Int, pace: Pace }

// `from` is the last point that the person reached, which they did at `reached_at_us`.
pub type Walker {
  storey_height_cm: StoreyHeight,
  from: Point,
  reached_at_us: Int = 0,
  legs_left: Deque<Leg>,
}

// Invents a person's seats, departures and paces.
pub fn Walker.new(
  room: Rectangle,
  moves: [Move],
  storey_height_cm: StoreyHeight,
  edit rng: random.Rng,
) -> Walker {
  // They start on a seat in the room, and each move's last leg ends on one in the room that it's
  // to.
  claim is_seat_in(result.from, room)
  claim result.legs_left.size == leg_count(moves)
  claim every at, move in moves {
    result.legs_left.get(leg_count(moves[..at]) + move.via.size) is some(leg)
      and is_seat_in(leg.to, move.to)
  }

  var walker = Walker { storey_height_cm, from: pick_seat(room, edit rng), legs_left: Deque() }
  for move in moves {
    not_before_us = move.leaves_at_us + rng.between(0, move.straggle_us)
    pace = rng.between(move.slowest_cm_per_s, move.fastest_cm_per_s)
    for to in move.via { walker.legs_left.push_back(Leg { to, not_before_us, pace }) }
    walker.legs_left.push_back(Leg { to: pick_seat(move.to, edit rng), not_before_us, pace })
  }

  walker
}

spec fn leg_count(moves: [Move]) -> Int { moves.sum(move => move.via.size + 1) }

// A radio on a room's west or north edge would count as outside its walls, so a seat that's drawn
// there moves in by a centimeter, if the room has one. Drawing from a smaller range instead would
// change every seat that a seed gives.
fn pick_seat(room: Rectangle, edit rng: random.Rng) -> Point {
  (low, high) = (room.low, room.high)
  x_cm = rng.between(low.x_cm, high.x_cm)
  y_cm = rng.between(low.y_cm, high.y_cm)
  point(
    if x_cm == low.x_cm and x_cm < high.x_cm { x_cm + 1 } else { x_cm },
    if y_cm == high.y_cm and y_cm > low.y_cm { y_cm - 1 } else { y_cm },
    low.storey,
  )
}

// Returns where the person is at a time, which mustn't be earlier than that of the last call.
pub fn Walker.walk_until(edit self, now_us: Int) -> Point {
  while @legs_left.first() is some(leg) {
    starts_at_us = max(@reached_at_us, leg.not_before_us)
    if now_us <= starts_at_us { break }

    takes_us = @walking_time_us(leg)
    walked_us = now_us - starts_at_us
    if walked_us < takes_us {
      return point(
        part_way(@from.x_cm, leg.to.x_cm, walked_us, takes_us),
        part_way(@from.y_cm, leg.to.y_cm, walked_us, takes_us),
        @storey_after(walked_us, leg),
      )
    }

    (@from, @reached_at_us) = (leg.to, starts_at_us + takes_us)
    _ = @legs_left.pop_front()
  }

  @from
}

fn Walker.walking_time_us(self, leg: Leg) -> Int {
  (distance_cm(@from, leg.to, @storey_height_cm) * 1_000_000.0 / F64(leg.pace)).ceil().to_int()
    else panic("the longest walk at the slowest pace fits in an Int")
}

// Returns the storey that holds the person's height partway along a leg, or the upper one if
// they're exactly at a floor's height. The leg's time is rounded and its length is a square root,
// so either could miss that moment. This compares the squares of lengths, which are exact.
fn Walker.storey_after(self, walked_us: Int, leg: Leg) -> Storey {
  rise = leg.to.storey - @from.storey
  if rise == 0 { return @from.storey }

  // `part / whole` is the square of how many half storeys they've gone up or down.
  scaled = i128(walked_us) * leg.pace * 2 * rise
  part = scaled * scaled
  whole = i128(distance_squared(@from, leg.to, @storey_height_cm)) * 1_000_000 * 1_000_000

  // A floor is at each odd number. Going up it's enough to reach one, but going down it isn't.
  half_storeys = Int((if rise > 0 { part } else { part - 1 }) / whole).isqrt()
  @from.storey + rise.sign() * ((half_storeys + 1) / 2)
}

fn part_way(from: Int, to: Int, done: Int, whole: Int) -> Int {
  from + ((to - from).mul_div(done, whole, :half_even) else panic("less than the whole is done"))
}
