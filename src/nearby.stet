// Finds the rectangles that overlap a given one, without looking at them all.
import ./geometry { Bounds }

// A tree that's laid out parents first. `next` is the node after this one's descendants, and only
// a leaf has an item.
data Node { bounds: Bounds, item: Size?, next: Size }

pub type Nearby { nodes: List<Node> }

pub fn Nearby.new(items: [Bounds]) -> Nearby {
  var nodes = List<Node>(), order = List.filled_by(items.size, item => item)
  if not items.is_empty() { add_tree(edit nodes, items, edit order) }
  Nearby { nodes }
}

fn add_tree(edit nodes: List<Node>, items: [Bounds], edit members: [Int]) {
  require members.size > 0
  claim terminates

  var bounds = items[members[0]]
  for member in members { bounds = bounds.joined(items[member]) }
  root = nodes.size
  nodes.push(Node {
    bounds,
    item: if members.size == 1 { members[0] } else { none },
    next: root + 1,
  })

  if members.size == 1 { return }

  if bounds.right - bounds.left >= bounds.top - bounds.bottom {
    members.sort_by_int(member => items[member].left + items[member].right)
  } else {
    members.sort_by_int(member => items[member].bottom + items[member].top)
  }

  half = members.size / 2

  // allow(deep-input): each call gets half of the members.
  add_tree(edit nodes, items, edit members[..half])
  add_tree(edit nodes, items, edit members[half..])
  nodes[root].next = nodes.size
}

// The positions that the overlapping items had in `Nearby.new`, in no particular order.
pub fn Nearby.overlapping(self, area: Bounds) -> List<Size> {
  var found = List<Size>(), at = 0
  while at < @nodes.size {
    node = @nodes[at]
    if node.bounds.overlaps(area) {
      if node.item is some(item) { found.push(item) }
      at += 1
    } else {
      at = node.next
    }
  }

  found
}
