// A value for each cell of a map, row by row. Its memory isn't touched until it's used.
import ./geometry { Place, Side }

pub type Table<T: Plain> { pub readonly width: Side, pub readonly height: Side, items: List<T> }
  where items.size == width * height

// `zero` should be all zero bits, or the whole table is touched at once.
pub fn Table.new(width: Side, height: Side, zero: T) -> Table<T> {
  Table { width, height, items: List.filled(width * height, zero) }
}

pub inline fn Table.get(self, x: Int, y: Int) -> T {
  proved require 0 <= x < @width and 0 <= y < @height

  @items[y * @width + x]
}

pub inline fn Table.set(edit self, x: Int, y: Int, value: T) {
  proved require 0 <= x < @width and 0 <= y < @height

  @items[y * @width + x] = value
}

// Sets each cell of the top left `width` by `height`.
pub fn Table.fill(edit self, width: Side, height: Side, value: T) {
  proved require width <= @width and height <= @height

  for y in 0..height {
    for x in 0..width { @set(x, y, value) }
  }
}
