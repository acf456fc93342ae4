// Slanting strips of the map. A box around long edges is mostly empty, but a strip that runs their
// way fits them closely.

import ./bounds { Extent }
import ./edges { side }
import ./grid { Point }

// A straight line between two points, which may be the same one.
pub data Stroke { from: Point, to: Point }

pub fn Stroke.extent(self) -> Extent { bounds.extent([@from, @to]) }

// The width or the height, whichever is more.
pub fn Stroke.length(self) -> Int { max((@to.x - @from.x).abs(), (@to.y - @from.y).abs()) }

// Rises steadily from the right of the stroke to its left.
pub fn Stroke.offset_of(self, point: Point) -> i128 { side(@from, @to, point) }

// The points whose offset from the axis is from `least` to `most`.
pub type Strip { axis: Stroke, least: i128 = 0, most: i128 = 0 }

pub fn Strip.along(axis: Stroke) -> Strip { Strip { axis } }

pub fn Strip.widen_to(edit self, stroke: Stroke) {
  for end in [stroke.from, stroke.to] {
    @least = min(@least, @axis.offset_of(end))
    @most = max(@most, @axis.offset_of(end))
  }
}

pub fn Strip.meets(self, stroke: Stroke) -> Bool {
  (from, to) = (@axis.offset_of(stroke.from), @axis.offset_of(stroke.to))
  max(from, to) >= @least and min(from, to) <= @most
}
