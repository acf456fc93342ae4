// Finds the items in a region of the map without looking at them all.

import ./bounds { Extent }

const leaf_size = 8

data Item { extent: Extent, index: Size }

// A node holds a range of `items`. Unless it's a leaf, its descendants are the nodes just after it.
data Node { extent: Extent, start: Size, end: Size, descendants: Size }

pub type BoxTree { items: List<Item>, nodes: List<Node> }
  claim every item in @items { item.index < @items.size }
  claim every node in @nodes { node.start <= node.end <= @items.size }

pub fn BoxTree.size(self) -> Size { @items.size }

pub fn BoxTree.new(extents: [Extent]) -> BoxTree {
  claim result.size() == extents.size

  items = List.filled_by(extents.size, index => Item { extent: extents[index], index })
  var tree = BoxTree { items, nodes: [] }
  if extents.size > 0 { tree.add_node(0, extents.size) }
  tree
}

// allow(deep-input): each level halves the range.
fn BoxTree.add_node(edit self, start: Size, end: Size) {
  require start < end <= @items.size
  claim @items.size == old @items.size and @nodes.size > old @nodes.size
  decreases end - start

  var extent = @items[start].extent
  for item in @items[start..end] { extent = bounds.union(extent, item.extent) }

  at = @nodes.size
  @nodes.push(Node { extent, start, end, descendants: 0 })
  if end - start <= leaf_size { return }

  is_wide = extent.east - extent.west > extent.north - extent.south
  @items[start..end].sort_by_int(item => {
    if is_wide {
      item.extent.west + item.extent.east
    } else {
      item.extent.south + item.extent.north
    }
  })

  middle = (start + end) / 2
  @add_node(start, middle)
  @add_node(middle, end)
  @nodes[at].descendants = @nodes.size - at - 1
}

// Returns the indexes of the extents that pass a test, which must also pass any box around one.
pub fn BoxTree.search(self, is_near: fn(Extent) -> Bool) -> List<Size> {
  claim result.all(index => index < @size())

  var found = List<Size>(), at = 0
  while @nodes.get(at) is some(node) {
    if not is_near(node.extent) {
      at += 1 + node.descendants
      continue
    }

    if node.end - node.start <= leaf_size {
      for item in @items[node.start..node.end] {
        if is_near(item.extent) { found.push(item.index) }
      }
    }

    at += 1
  }

  found
}
