// Why the tree of bounding boxes misses no barrier.

part of barriers

// Returns how many items belong to the nodes that come before one.
spec fn items_before(nodes: [Node], at: Int) -> Int {
  if 0 < at <= nodes.size { nodes[at - 1].end_item } else { 0 }
}

// Whether a node's items follow on from those before it, and its bounds hold all the items inside
// it. None of them is at `end` or later.
spec fn is_sound<T: Barrier>(nodes: [Node], at: Int, items: [T], end: Int) -> Bool {
  node = nodes.get(at) else return false
  items_before(nodes, at) == node.first_item
    and node.first_item <= node.end_item <= end <= items.size
    and at < node.after <= nodes.size
    and node.first_item <= items_before(nodes, node.after) <= end
    and every i in node.first_item..items_before(nodes, node.after) {
      node.bounds.encloses(items[i].bounds())
    }
}

proof fn far_items_cost_nothing<T: Barrier>(
  items: [T],
  first: Int,
  end: Int,
  bounds: Area,
  a: Point,
  b: Point,
) {
  require 0 <= first <= end <= items.size
    and every i in first..end { bounds.encloses(items[i].bounds()) }
  require not bounds.touches(span(a, b))
  claim loss_through(items[..end], a, b) == loss_through(items[..first], a, b)
}

proof fn halves_permuted<T: Barrier>(a: [T], b: [T], first: Int, middle: Int, end: Int) {
  require 0 <= first <= middle <= end <= a.size and a.size == b.size
  require is_permutation(a[first..middle], b[first..middle])
  require is_permutation(a[middle..end], b[middle..end])
  claim is_permutation(a[first..end], b[first..end])
}
