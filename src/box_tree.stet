// Finds the boxes that touch a given one, without trying them all.
import ./shapes { Bounds }

// The boxes form a balanced tree. The root of any range is its middle item, and the items on either
// side of that are its two subtrees.
pub type BoxTree { items: List<Item> }

type Item { number: Size, bounds: Bounds, subtree: Bounds }

pub fn BoxTree.of(boxes: [Bounds]) -> BoxTree {
  var items =
    List.filled_by(boxes.size, at => Item { number: at, bounds: boxes[at], subtree: boxes[at] })
  arrange(edit items)
  BoxTree { items }
}

fn arrange(edit items: [Item]) {
  if items.is_empty() { return }

  var all = items[0].bounds
  for item in items { all = all.union(item.bounds) }

  axis = if all.size().x > all.size().y { 0 } else { 1 }
  items.sort_by(item => (item.bounds.low + item.bounds.high).component(axis))
  middle = items.size / 2
  items[middle].subtree = all
  arrange(edit items[..middle])
  arrange(edit items[middle + 1..])
}

// Returns the positions that the boxes had in the list that was given to `of`.
pub fn BoxTree.touching(self, bounds: Bounds) -> List<Size> {
  var found = List<Size>()
  search(@items, bounds, edit found)
  found
}

fn search(items: [Item], bounds: Bounds, edit found: List<Size>) {
  middle = items.size / 2
  root = items.get(middle) else return
  if not root.subtree.touches(bounds) { return }
  if root.bounds.touches(bounds) { found.push(root.number) }
  search(items[..middle], bounds, edit found)
  search(items[middle + 1..], bounds, edit found)
}
