// Works out how much the walls between two points weaken a signal.

part proofs/walls

import ./plane { Area, Point, side, span }

pub type Decibels = Int where 0 <= it <= 200

// A straight piece of wall, which takes `loss_db` from each signal that passes through it.
pub data Wall { from: Point, to: Point, loss_db: Decibels }

// The walls are kept in a tree of bounding boxes, so that a path only meets those that are near it.
pub type Walls { pub readonly walls: List<Wall>, nodes: List<Node> }
  claim walls_before(@nodes, @nodes.size) == @walls.size
  claim every at in 0..@nodes.size { is_sound(@nodes, at, @walls, @walls.size) }

// Nodes are stored parent first, and `after` is the first node that isn't inside this one. Only a
// leaf has walls of its own, which are `walls[first_wall..end_wall]`.
type Node { bounds: Area, after: Size = 0, first_wall: Size, end_wall: Size }

const walls_per_leaf = 4

pub fn Walls.new(walls: [Wall]) -> Walls {
  claim is_permutation(result.walls, walls)

  var arranged = copy walls, nodes = List<Node>()
  if not walls.is_empty() { add_nodes(edit nodes, edit arranged, 0, walls.size) }
  Walls { walls: arranged, nodes }
}

// Adds the tree for `walls[first..end]`, and puts those walls in the order of its leaves.
fn add_nodes(edit nodes: List<Node>, edit walls: [Wall], first: Size, end: Size) {
  proved require first < end <= walls.size and walls_before(nodes, nodes.size) == first
  claim nodes.size > old nodes.size
    and every at in 0..old nodes.size { nodes[at] == (old nodes)[at] }
  claim walls_before(nodes, nodes.size) == end
  claim every at in old nodes.size..nodes.size {
    nodes[at].first_wall >= first and is_sound(nodes, at, walls, end)
  }

  claim is_permutation(walls[first..end], (old walls)[first..end])
  claim every i, wall in walls { first <= i < end or wall == (old walls)[i] }

  bounds = bounds_of(walls[first..end])
  at = nodes.size
  if end - first <= walls_per_leaf {
    nodes.push(Node { bounds, after: at + 1, first_wall: first, end_wall: end })
    return
  }

  is_wide = bounds.high.x_cm - bounds.low.x_cm >= bounds.high.y_cm - bounds.low.y_cm
  walls[first..end].sort_by(wall => {
    if is_wide { wall.from.x_cm + wall.to.x_cm } else { wall.from.y_cm + wall.to.y_cm }
  })

  middle = (first + end) / 2
  nodes.push(Node { bounds, first_wall: first, end_wall: first })
  spec sorted = walls
  add_nodes(edit nodes, edit walls, first, middle)
  spec half_done = walls
  add_nodes(edit nodes, edit walls, middle, end)
  prove half_done[middle..end] == sorted[middle..end]
    and walls[first..middle] == half_done[first..middle]
  proof halves_permuted(walls, sorted, first, middle, end)
  nodes[at].after = nodes.size
}

fn bounds_of(walls: [Wall]) -> Area {
  claim every wall in walls { wall.is_in(result) }

  var bounds = span(walls[0].from, walls[0].to)
  for wall in walls { bounds = bounds.union(span(wall.from, wall.to)) }
  bounds
}

// Returns what a signal loses between two points, by trying every wall.
pub spec fn loss_through(walls: [Wall], a: Point, b: Point) -> Int {
  claim result >= 0

  walls.sum(wall => if wall.is_between(a, b) { wall.loss_db } else { 0 })
}

// Returns the decibels lost to walls between two points, or none if that's more than `limit_db`.
pub fn Walls.loss(self, a: Point, b: Point, limit_db: Int) -> Int? {
  claim if result is some(loss_db) { 0 <= loss_db <= limit_db }
  claim match result {
    some(loss_db) => loss_db == loss_through(@walls, a, b)
    none => loss_through(@walls, a, b) > limit_db
  }

  claim never panics
  claim terminates

  if limit_db < 0 { return none }

  // The path is always traced in one direction, so that a joint counts the same from both ends.
  (from, to) = if (a.x_cm, a.y_cm) <= (b.x_cm, b.y_cm) { (a, b) } else { (b, a) }
  path_bounds = span(from, to)
  var loss_db = 0, at = 0
  while at < @nodes.size {
    invariant loss_db == loss_through(@walls[..walls_before(@nodes, at)], a, b)
      and loss_db <= limit_db
    decreases @nodes.size - at

    node = @nodes[at]
    if not node.bounds.touches(path_bounds) {
      proof far_walls_cost_nothing(
        @walls,
        node.first_wall,
        walls_before(@nodes, node.after),
        node.bounds,
        a,
        b,
      )
      at = node.after
      continue
    }

    for i, wall in @walls[node.first_wall..node.end_wall] {
      invariant loss_db == loss_through(@walls[..node.first_wall + i], a, b)

      if wall.blocks(from, to) { loss_db += wall.loss_db }
    }

    if loss_db > limit_db { return none }
    at += 1
  }

  loss_db
}

// A wall's end that lies exactly on the path counts as being to the right of it. So a path through
// the joint of two pieces crosses one of them, and not both or neither.
fn Wall.blocks(self, from: Point, to: Point) -> Bool {
  (side(from, to, @from) > 0) != (side(from, to, @to) > 0)
    and @has_on_left(from) != @has_on_left(to)
}

// A radio that's exactly on the wall's line counts as north of it, or west if it runs due north.
fn Wall.has_on_left(self, radio: Point) -> Bool {
  offset = side(@from, @to, radio)
  if offset == 0 { (@from.x_cm, @from.y_cm) < (@to.x_cm, @to.y_cm) } else { offset > 0 }
}

// Whether a signal between two points passes through the wall.
pub spec fn Wall.is_between(self, a: Point, b: Point) -> Bool {
  opaque

  if a.x_cm < b.x_cm or (a.x_cm == b.x_cm and a.y_cm <= b.y_cm) {
    @blocks(a, b)
  } else {
    @blocks(b, a)
  }
}

// A path through the joint of two walls that lead off to either side of it crosses exactly one of
// them, whichever way each is drawn.
pub proof fn joints_are_tight(one: Wall, other: Wall, joint: Point, a: Point, b: Point) {
  require one.from == joint or one.to == joint, other.from == joint or other.to == joint
  require joint.is_between(a, b)
  require side(a, b, one.from) > 0 or side(a, b, one.to) > 0
  require side(a, b, other.from) < 0 or side(a, b, other.to) < 0
  claim one.is_between(a, b) != other.is_between(a, b)

  // The path crosses both walls' lines, so all that's left is which wall the joint counts for.
  prove one.has_on_left(a) != one.has_on_left(b)
  prove other.has_on_left(a) != other.has_on_left(b)
}

// A radio is on just one side of a wall. So if a wall parts two points, a radio that's mounted on
// it hears exactly one of them through it.
pub proof fn a_radio_is_on_one_side(wall: Wall, radio: Point, a: Point, b: Point) {
  require radio.is_between(wall.from, wall.to), wall.is_between(a, b)
  claim wall.is_between(radio, a) != wall.is_between(radio, b)
}

pub proof fn walls_cost_the_same_both_ways(walls: Walls, a: Point, b: Point, limit_db: Int) {
  claim walls.loss(a, b, limit_db) == walls.loss(b, a, limit_db)
}

// A signal passes through just the walls that it would cross outright if both radios stood a hair
// to the north, and a far smaller hair to the west.
pub proof fn radios_stand_a_hair_northwest(wall: Wall, a: Point, b: Point) {
  claim wall.is_between(a, b)
    == cross_outright(nudged(a), nudged(b), magnified(wall.from), magnified(wall.to))
}

// A centimeter is this many hairs, and a hair is this many of the smaller ones. No wall or path is
// that many centimeters long, so a nudge never carries a radio over a line that it wasn't on.
const hairs = 3_000_000_000

// A position that's measured in the smaller hairs.
spec data FinePoint { x: Int, y: Int }

spec fn magnified(at: Point) -> FinePoint {
  FinePoint { x: at.x_cm * hairs * hairs, y: at.y_cm * hairs * hairs }
}

spec fn nudged(at: Point) -> FinePoint {
  FinePoint { x: magnified(at).x - 1, y: magnified(at).y + hairs }
}

// Whether the lines from a to b and from c to d each have their ends on opposite sides of the
// other.
spec fn cross_outright(a: FinePoint, b: FinePoint, c: FinePoint, d: FinePoint) -> Bool {
  are_opposite(turn(a, b, c), turn(a, b, d)) and are_opposite(turn(c, d, a), turn(c, d, b))
}

spec fn turn(from: FinePoint, to: FinePoint, at: FinePoint) -> Int {
  (to.x - from.x) * (at.y - from.y) - (to.y - from.y) * (at.x - from.x)
}

spec fn are_opposite(one: Int, other: Int) -> Bool { one < 0 < other or other < 0 < one }
