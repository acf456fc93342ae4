// Finds the strokes in a region of the map without looking at them all.

import ./bounds { Extent }
import ./strips { Strip, Stroke }

const leaf_size = 8

data Item { stroke: Stroke, index: Size }

// A node holds a range of `items`. Unless it's a leaf, its descendants are the nodes just after it.
data Node { extent: Extent, strip: Strip, start: Size, end: Size, descendants: Size }

pub type BoxTree { items: List<Item>, nodes: List<Node> }
  claim every item in @items { item.index < @items.size }
  claim every node in @nodes { node.start <= node.end <= @items.size }

pub fn BoxTree.size(self) -> Size { @items.size }

pub fn BoxTree.new(strokes: [Stroke]) -> BoxTree {
  claim result.size() == strokes.size

  items = List.filled_by(strokes.size, index => Item { stroke: strokes[index], index })
  var tree = BoxTree { items, nodes: [] }
  if strokes.size > 0 { tree.add_node(0, strokes.size) }
  tree
}

// allow(deep-input): each level halves the range.
fn BoxTree.add_node(edit self, start: Size, end: Size) {
  require start < end <= @items.size
  claim @items.size == old @items.size and @nodes.size > old @nodes.size
  decreases end - start

  longest = (@items[start..end].max_by(item => item.stroke.length()) else never).stroke
  var extent = longest.extent(), strip = Strip.along(longest)
  for item in @items[start..end] {
    extent = bounds.union(extent, item.stroke.extent())
    strip.widen_to(item.stroke)
  }

  at = @nodes.size
  @nodes.push(Node { extent, strip, start, end, descendants: 0 })
  if end - start <= leaf_size { return }

  // Long strokes are divided lengthwise, which narrows their strip when nothing would shrink a box.
  (width, height) = (extent.east - extent.west, extent.north - extent.south)
  if 2 * longest.length() > max(width, height) {
    @items[start..end].sort_by(
      item => longest.offset_of(item.stroke.from) + longest.offset_of(item.stroke.to)
    )
  } else {
    @items[start..end].sort_by_int(item => {
      Stroke { from, to } = item.stroke
      if width > height { from.x + to.x } else { from.y + to.y }
    })
  }

  middle = (start + end) / 2
  @add_node(start, middle)
  @add_node(middle, end)
  @nodes[at].descendants = @nodes.size - at - 1
}

// Returns the indexes of the strokes whose extents pass `is_near`, which must also pass any box
// around one. It may leave out those that are in a strip that fails `is_wanted`.
pub fn BoxTree.search(
  self,
  is_near: fn(Extent) -> Bool,
  is_wanted: fn(Strip) -> Bool,
) -> List<Size> {
  claim result.all(index => index < @size())

  var found = List<Size>(), at = 0
  while @nodes.get(at) is some(node) {
    if not (is_near(node.extent) and is_wanted(node.strip)) {
      at += 1 + node.descendants
      continue
    }

    if node.end - node.start <= leaf_size {
      for item in @items[node.start..node.end] {
        if is_near(item.stroke.extent()) { found.push(item.index) }
      }
    }

    at += 1
  }

  found
}
