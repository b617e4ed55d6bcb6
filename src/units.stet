// Lengths are whole micrometers. A unit of water covers one cell to a depth of one micrometer, so a
// cell's depth is also the amount that it holds.

pub const meter = 1_000_000

// These two limits keep the height of the water's surface within 32 bits.
pub const max_height = 1000 * meter
pub const max_depth = 1000 * meter

pub type Height = i32 where -max_height <= it <= max_height
pub type Depth = i32 where 0 <= it <= max_depth

// The limit keeps a whole grid's water within 64 bits.
pub type CellCount = Int where 1 <= it <= 65_535

pub type CellSize = Int where meter / 1000 <= it <= 1000 * meter

// From the grid's first edge.
pub type Distance = Int where 0 <= it <= 65_535 * 1000 * meter

// A line between columns or rows, where 0 is the grid's first edge.
pub type GridLine = Int where 0 <= it <= 65_535

// The cells between four lines.
pub data Area { left: GridLine, top: GridLine, right: GridLine, bottom: GridLine }
  where left < right, top < bottom

pub spec fn Area.has(self, column: Int, row: Int) -> Bool {
  @left <= column < @right and @top <= row < @bottom
}

// Whether an area is another with at most a cell added at each end of one axis.
pub spec fn Area.widens(self, other: Area) -> Bool {
  (left, right) = (other.left - @left, @right - other.right)
  (top, bottom) = (other.top - @top, @bottom - other.bottom)
  (0 <= left <= 1 and 0 <= right <= 1 and top == 0 and bottom == 0)
    or (0 <= top <= 1 and 0 <= bottom <= 1 and left == 0 and right == 0)
}
