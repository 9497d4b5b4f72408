// Adds up what a signal loses to the barriers of one kind that are between two points.

part proofs/barriers

import ./geometry { Area, Point, span }

pub type Decibels = Int where 0 <= it <= 200

// Something that weakens the signals that pass through it.
pub trait Barrier: Plain + Equal {
  bounds(self) -> Area uses nothing

  // What it takes from a signal between two points.
  loss(self, a: Point, b: Point) -> Decibels uses nothing
    claim result == 0 or @bounds().touches(span(a, b))
    claim never panics
    claim terminates
}

// Barriers are kept in a tree of bounding boxes, so that a path only meets those that are near it.
pub type Barriers<T: Barrier> { pub readonly items: List<T>, nodes: List<Node> }
  claim items_before(@nodes, @nodes.size) == @items.size
  claim every at in 0..@nodes.size { is_sound(@nodes, at, @items, @items.size) }

// Nodes are stored parent first, and `after` is the first node that isn't inside this one. Only a
// leaf has items of its own, which are `items[first_item..end_item]`.
type Node { bounds: Area, after: Size = 0, first_item: Size, end_item: Size }

const items_per_leaf = 4

pub fn Barriers.new(items: [T]) -> Barriers<T> {
  claim is_permutation(result.items, items)

  var arranged = copy items, nodes = List<Node>()
  if not items.is_empty() { add_nodes(edit nodes, edit arranged, 0, items.size) }
  Barriers { items: arranged, nodes }
}

// Adds the tree for `items[first..end]`, and puts those items in the order of its leaves.
fn add_nodes<T: Barrier>(edit nodes: List<Node>, edit items: [T], first: Size, end: Size) {
  proved require first < end <= items.size and items_before(nodes, nodes.size) == first
  claim nodes.size > old nodes.size
    and every at in 0..old nodes.size { nodes[at] == (old nodes)[at] }
  claim items_before(nodes, nodes.size) == end
  claim every at in old nodes.size..nodes.size {
    nodes[at].first_item >= first and is_sound(nodes, at, items, end)
  }

  claim is_permutation(items[first..end], (old items)[first..end])
  claim every i, item in items { first <= i < end or item == (old items)[i] }

  bounds = bounds_of(items[first..end])
  at = nodes.size
  if end - first <= items_per_leaf {
    nodes.push(Node { bounds, after: at + 1, first_item: first, end_item: end })
    return
  }

  // Storeys are parted first, so that a level path soon leaves the others behind.
  is_tall = bounds.low.storey < bounds.high.storey
  is_wide = bounds.high.x_cm - bounds.low.x_cm >= bounds.high.y_cm - bounds.low.y_cm
  items[first..end].sort_by(item => {
    Area { low, high } = item.bounds()
    if is_tall { low.storey } else if is_wide { low.x_cm + high.x_cm } else { low.y_cm + high.y_cm }
  })

  middle = (first + end) / 2
  nodes.push(Node { bounds, first_item: first, end_item: first })
  spec sorted = items
  add_nodes(edit nodes, edit items, first, middle)
  spec half_done = items
  add_nodes(edit nodes, edit items, middle, end)
  prove half_done[middle..end] == sorted[middle..end]
    and items[first..middle] == half_done[first..middle]
  proof halves_permuted(items, sorted, first, middle, end)
  nodes[at].after = nodes.size
}

fn bounds_of<T: Barrier>(items: [T]) -> Area {
  claim every item in items { result.encloses(item.bounds()) }

  var bounds = items[0].bounds()
  for item in items { bounds = bounds.union(item.bounds()) }
  bounds
}

// Returns what a signal loses between two points, by trying every barrier.
pub spec fn loss_through<T: Barrier>(items: [T], a: Point, b: Point) -> Int {
  claim result >= 0

  items.sum(item => item.loss(a, b))
}

// Returns the decibels lost between two points, or none if that's more than `limit_db`.
pub fn Barriers.loss(self, a: Point, b: Point, limit_db: Int) -> Int? {
  claim if result is some(loss_db) { 0 <= loss_db <= limit_db }
  claim match result {
    some(loss_db) => loss_db == loss_through(@items, a, b)
    none => loss_through(@items, a, b) > limit_db
  }

  claim never panics
  claim terminates

  if limit_db < 0 { return none }

  path_bounds = span(a, b)
  var loss_db = 0, at = 0
  while at < @nodes.size {
    invariant loss_db == loss_through(@items[..items_before(@nodes, at)], a, b)
      and loss_db <= limit_db
    decreases @nodes.size - at

    node = @nodes[at]
    if not node.bounds.touches(path_bounds) {
      proof far_items_cost_nothing(
        @items,
        node.first_item,
        items_before(@nodes, node.after),
        node.bounds,
        a,
        b,
      )
      at = node.after
      continue
    }

    for i, item in @items[node.first_item..node.end_item] {
      invariant loss_db == loss_through(@items[..node.first_item + i], a, b)

      loss_db += item.loss(a, b)
    }

    if loss_db > limit_db { return none }
    at += 1
  }

  loss_db
}
