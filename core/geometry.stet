// Cells and rectangles of cells. x grows to the right, and y grows downward.

// A search keeps each coordinate in 16 bits, and numbers the cells that it reaches in 32.
pub const max_side = 65_535

// A map's width or height.
pub type Side = Int where 1 <= it <= max_side

pub data Point { x: Int, y: Int }

// A rectangle whose top left cell is (x, y). It's a single cell unless its size is given.
pub data Area { x: Int, y: Int, width: Size = 1, height: Size = 1 }

// The same cells, as the map of columns sees them.
internal fn Area.transposed(self) -> Area { Area { x: @y, y: @x, width: @height, height: @width } }

// The positions at which a unit of this size would cover some of the area, apart from negative
// ones.
internal fn Area.reached_by(self, unit_size: Side) -> Area {
  require @x >= 0, @y >= 0

  left = min(unit_size - 1, @x)
  up = min(unit_size - 1, @y)
  Area { x: @x - left, y: @y - up, width: @width + left, height: @height + up }
}
