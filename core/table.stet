// A value for each cell of a map, row by row. Its memory isn't touched until it's used.
import ./geometry { Place, Side }

pub type Table<T: Plain> { pub readonly width: Side, pub readonly height: Side, items: List<T> }
  where items.size == width * height

pub spec fn Table.covers(self, width: Int, height: Int) -> Bool {
  width <= @width and height <= @height
}

pub spec fn Table.is_like(self, other: Table<T>) -> Bool {
  @width == other.width and @height == other.height
}

pub spec fn Table.at(self, place: Place) -> T {
  opaque
  @items[if place.is_within(@width, @height) { place.y * @width + place.x } else { 0 }]
}

// `zero` should be all zero bits, or the whole table is touched at once.
pub fn Table.new(width: Side, height: Side, zero: T) -> Table<T> {
  claim result.width == width and result.height == height

  Table { width, height, items: List.filled(width * height, zero) }
}

pub inline fn Table.get(self, x: Int, y: Int) -> T {
  proved require 0 <= x < @width and 0 <= y < @height
  claim identical(result, @at(Place { x, y }))

  @items[y * @width + x]
}

pub inline fn Table.set(edit self, x: Int, y: Int, value: T) {
  proved require 0 <= x < @width and 0 <= y < @height
  claim @is_like(old self)
  claim every place: Place {
    if place.is_within(@width, @height) {
      identical(@at(place), if place == Place { x, y } { value } else { (old self).at(place) })
    }
  }

  @items[y * @width + x] = value
}

// Sets each cell of the top left `width` by `height`.
pub fn Table.fill(edit self, width: Side, height: Side, value: T) {
  proved require width <= @width and height <= @height
  claim @is_like(old self)
  claim every place: Place {
    if place.is_within(width, height) { identical(@at(place), value) }
  }

  for y in 0..height {
    for x in 0..width { @set(x, y, value) }
  }
}
