// Works out how much the walls between two points weaken a signal.

import ./plane { Area, Point, side, span }

pub type Decibels = Int where 0 <= it <= 200

// A straight piece of wall, which takes `loss_db` from each signal that passes through it.
pub data Wall { from: Point, to: Point, loss_db: Decibels }

// The walls are kept in a tree of bounding boxes, so that a path only meets those that are near it.
pub type Walls { walls: List<Wall>, nodes: List<Node> }

// Nodes are stored parent first, and `after` is the first node that isn't inside this one. Only a
// leaf has walls of its own, which are `walls[first_wall..end_wall]`.
type Node { bounds: Area, after: Size = 0, first_wall: Size = 0, end_wall: Size = 0 }

const walls_per_leaf = 4

pub fn Walls.new(walls: [Wall]) -> Walls {
  var tree = Walls { walls, nodes: [] }
  if not walls.is_empty() { tree.add_nodes(0, walls.size) }
  tree
}

fn Walls.add_nodes(edit self, first: Size, end: Size) {
  var bounds = span(@walls[first].from, @walls[first].to)
  for wall in @walls[first..end] { bounds = bounds.union(span(wall.from, wall.to)) }

  at = @nodes.size
  if end - first <= walls_per_leaf {
    @nodes.push(Node { bounds, after: at + 1, first_wall: first, end_wall: end })
    return
  }

  is_wide = bounds.high.x_cm - bounds.low.x_cm >= bounds.high.y_cm - bounds.low.y_cm
  @walls[first..end].sort_by(wall => {
    if is_wide { wall.from.x_cm + wall.to.x_cm } else { wall.from.y_cm + wall.to.y_cm }
  })

  middle = (first + end) / 2
  @nodes.push(Node { bounds })
  @add_nodes(first, middle)
  @add_nodes(middle, end)
  @nodes[at].after = @nodes.size
}

// Returns the decibels lost to walls between two points, or none if that's more than `limit_db`.
pub fn Walls.loss(self, a: Point, b: Point, limit_db: Int) -> Int? {
  claim if result is some(loss_db) { 0 <= loss_db <= limit_db }

  if limit_db < 0 { return none }

  // The path is always traced in one direction, so that a joint counts the same from both ends.
  (from, to) = if (a.x_cm, a.y_cm) <= (b.x_cm, b.y_cm) { (a, b) } else { (b, a) }
  path_bounds = span(from, to)
  var loss_db = 0, at = 0
  while at < @nodes.size {
    node = @nodes[at]
    if not node.bounds.touches(path_bounds) {
      at = node.after
      continue
    }

    for wall in @walls[node.first_wall..node.end_wall] {
      if wall.blocks(from, to) { loss_db += wall.loss_db }
    }

    if loss_db > limit_db { return none }
    at += 1
  }

  loss_db
}

// A wall's end that lies exactly on the path counts as being to the right of it. So a path through
// the joint of two pieces crosses one of them, and not both or neither.
fn Wall.blocks(self, from: Point, to: Point) -> Bool {
  (side(from, to, @from) > 0) != (side(from, to, @to) > 0)
    and side(@from, @to, from).sign() * side(@from, @to, to).sign() < 0
}
