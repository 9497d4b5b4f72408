// Decides which walls a signal passes through.

part proofs/walls

import ./barriers { Barrier, Barriers, Decibels }
import ./geometry { Area, Point, Storey, StoreyBoundary, side, sign_at_boundary, span }
import ./hairs {
  FinePoint, are_opposite, cross_outright, hairs, magnified, meets_within, nudged, turn,
}

// A straight piece of wall, which takes `loss_db` from each signal that passes through it. Both
// ends are on one storey, and it fills that storey's height.
pub data Wall { from: Point, to: Point, loss_db: Decibels } where from.storey == to.storey

pub type Walls = Barriers<Wall>

pub Wall is Barrier {
  fn bounds(self) -> Area { span(@from, @to) }

  fn loss(self, a: Point, b: Point) -> Decibels {
    proof if @blocks(a, b) { blocking_wall_is_near(self, a, b) }
    proof if @blocks(b, a) { blocking_wall_is_near(self, b, a) }
    if @is_crossed(a, b) { @loss_db } else { 0 }
  }
}

// A wall's end that lies exactly on the path counts as being to the right of it. So a path through
// the joint of two pieces crosses one of them, and not both or neither.
fn Wall.blocks(self, from: Point, to: Point) -> Bool {
  (side(from, to, @from) > 0) != (side(from, to, @to) > 0)
    and @has_on_left(from) != @has_on_left(to)
    and @is_met_on_its_storey(from, to)
}

// Given that a path crosses the wall on the plan, whether it does so at the wall's height. A
// slanting path does if it's on one side of the wall at the bottom of that storey, and the other at
// the top.
fn Wall.is_met_on_its_storey(self, a: Point, b: Point) -> Bool {
  storey = @from.storey
  if a.storey == b.storey { return a.storey == storey }

  (a_offset, b_offset) = (side(@from, @to, a), side(@from, @to, b))
  @is_left(sign_at_boundary(storey, a, a_offset, b, b_offset))
    != @is_left(sign_at_boundary(storey + 1, a, a_offset, b, b_offset))
}

fn Wall.has_on_left(self, radio: Point) -> Bool { @is_left(side(@from, @to, radio)) }

// What's exactly on the wall's line counts as north of it, or west if it runs due north.
fn Wall.is_left(self, offset: Int) -> Bool {
  if offset == 0 { (@from.x_cm, @from.y_cm) < (@to.x_cm, @to.y_cm) } else { offset > 0 }
}

// Whether a signal between two points passes through the wall.
pub fn Wall.is_crossed(self, a: Point, b: Point) -> Bool {
  // The path is always traced in one direction, so that a joint counts the same from both ends.
  if a.x_cm < b.x_cm or (a.x_cm == b.x_cm and a.y_cm <= b.y_cm) {
    @blocks(a, b)
  } else {
    @blocks(b, a)
  }
}

// A level path through the joint of two walls that lead off to either side of it crosses exactly
// one of them, whichever way each is drawn.
pub proof fn joints_are_tight(one: Wall, other: Wall, joint: Point, a: Point, b: Point) {
  require one.from == joint or one.to == joint, other.from == joint or other.to == joint
  require joint.is_between(a, b), a.storey == b.storey
  require side(a, b, one.from) > 0 or side(a, b, one.to) > 0
  require side(a, b, other.from) < 0 or side(a, b, other.to) < 0
  claim one.is_crossed(a, b) != other.is_crossed(a, b)

  // The path crosses both walls' lines, so all that's left is which wall the joint counts for.
  prove one.has_on_left(a) != one.has_on_left(b)
  prove other.has_on_left(a) != other.has_on_left(b)
}

// A wall that rises through every storey is crossed on just one of them, and only if a level path
// would cross it. So its joints are as tight for a slanting path as for a level one.
pub proof fn a_tall_wall_counts_once(wall: Wall, a: Point, b: Point) {
  spec own_storey = wall.from.storey
  claim wall.is_crossed(Point { ..a, storey: own_storey }, Point { ..b, storey: own_storey })
    == any storey: Storey { wall.on(storey).is_crossed(a, b) }
  claim every storey: Storey {
    if wall.is_crossed(a, b) and wall.on(storey).is_crossed(a, b) { storey == own_storey }
  }

  if wall.has_on_left(a) != wall.has_on_left(b) {
    some_storey_is_met(wall, a, b)

    prove every storey: Storey {
      if wall.is_met_on_its_storey(a, b) and wall.on(storey).is_met_on_its_storey(a, b) {
        storey == own_storey
      }
    } by {
      one_storey_is_met(wall, storey, a, b)
    }
  }
}

spec fn Wall.on(self, storey: Storey) -> Wall {
  Wall { ..self, from: Point { ..@from, storey }, to: Point { ..@to, storey } }
}

// A radio is on just one side of a wall. So if a wall parts two points on its storey, a radio
// that's mounted on it hears exactly one of them through it.
pub proof fn a_radio_is_on_one_side(wall: Wall, radio: Point, a: Point, b: Point) {
  require radio.is_between(wall.from, wall.to), wall.is_crossed(a, b), a.storey == b.storey
  claim wall.is_crossed(radio, a) != wall.is_crossed(radio, b)
}

pub proof fn walls_cost_the_same_both_ways(walls: Walls, a: Point, b: Point, limit_db: Int) {
  claim walls.loss(a, b, limit_db) == walls.loss(b, a, limit_db)
}

// A signal passes through just the walls that it would cross outright, between the bottom and the
// top of their storeys, if both radios stood a hair to the north and a far smaller hair to the
// west.
pub proof fn radios_stand_a_hair_northwest(wall: Wall, a: Point, b: Point) {
  claim wall.is_crossed(a, b)
    == pierces(nudged(a), nudged(b), magnified(wall.from), magnified(wall.to))
  claim wall.loss(a, b) == if wall.is_crossed(a, b) { wall.loss_db } else { 0 }

  spec from = if (a.x_cm, a.y_cm) <= (b.x_cm, b.y_cm) { a } else { b }
  spec to = if from == a { b } else { a }
  plans_agree(wall, from, to)
  if cross_outright(nudged(from), nudged(to), magnified(wall.from), magnified(wall.to)) {
    heights_agree(wall, from, to)
  }
}

spec fn pierces(a: FinePoint, b: FinePoint, from: FinePoint, to: FinePoint) -> Bool {
  cross_outright(a, b, from, to)
    and meets_within(from.z, from.z + 2, a.z, turn(from, to, a), b.z, turn(from, to, b))
}
