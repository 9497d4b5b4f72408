// Why the tree of bounding boxes misses no wall.

part of walls

spec fn Wall.is_in(self, area: Area) -> Bool { area.holds(@from) and area.holds(@to) }

// Returns how many walls belong to the nodes that come before one.
spec fn walls_before(nodes: [Node], at: Int) -> Int {
  if 0 < at <= nodes.size { nodes[at - 1].end_wall } else { 0 }
}

// Whether a node's walls follow on from those before it, and its bounds hold all the walls inside
// it. None of them is at `end` or later.
spec fn is_sound(nodes: [Node], at: Int, walls: [Wall], end: Int) -> Bool {
  node = nodes.get(at) else return false
  walls_before(nodes, at) == node.first_wall
    and node.first_wall <= node.end_wall <= end <= walls.size
    and at < node.after <= nodes.size
    and node.first_wall <= walls_before(nodes, node.after) <= end
    and every i in node.first_wall..walls_before(nodes, node.after) { walls[i].is_in(node.bounds) }
}

proof fn far_walls_cost_nothing(
  walls: [Wall],
  first: Int,
  end: Int,
  bounds: Area,
  a: Point,
  b: Point,
) {
  require 0 <= first <= end <= walls.size and every i in first..end { walls[i].is_in(bounds) }
  require not bounds.touches(span(a, b))
  claim loss_through(walls[..end], a, b) == loss_through(walls[..first], a, b)

  prove every i in first..end { not walls[i].is_between(a, b) } by {
    blocking_wall_is_near(walls[i], a, b)  // The path may be traced from a.
    blocking_wall_is_near(walls[i], b, a)  // Or it may be traced from b.
  }
}

proof fn blocking_wall_is_near(wall: Wall, from: Point, to: Point) {
  claim if wall.blocks(from, to) { span(wall.from, wall.to).touches(span(from, to)) }
}

proof fn halves_permuted(a: [Wall], b: [Wall], first: Int, middle: Int, end: Int) {
  require 0 <= first <= middle <= end <= a.size and a.size == b.size
  require is_permutation(a[first..middle], b[first..middle])
  require is_permutation(a[middle..end], b[middle..end])
  claim is_permutation(a[first..end], b[first..end])
}
