// Cells and rectangles of cells. x grows to the right, and y grows downward.

// A search keeps each coordinate in 16 bits, and numbers the cells that it reaches in 32.
pub const max_side = 65_535

// A map's width or height.
pub type Side = Int where 1 <= it <= max_side

pub data Point { x: Int, y: Int }

internal spec fn Point.is_in_range(self) -> Bool { 0 <= @x <= max_side and 0 <= @y <= max_side }

internal type Coordinate = Int where 0 <= it <= max_side

// Which way to go along a row or a column.
internal type Step = Int where -1 <= it <= 1, it != 0

// Where `count` steps lead from `start`. Proofs find this easier than a product.
internal spec fn moved(start: Int, step: Int, count: Int) -> Int {
  if step > 0 { start + count } else if step < 0 { start - count } else { start }
}

// Whether `place` comes after `other`, going by `step`.
internal spec fn is_past(place: Int, other: Int, step: Int) -> Bool {
  if step > 0 { place > other } else { place < other }
}

// A point on a map, with y in its high half and x in its low.
internal type Cell = u32

internal inline fn Point.cell(self) -> Cell {
  proved require @is_in_range()
  claim place_of(result) == @place()

  (u32(u16(@y)) << 16) | u16(@x)
}

internal inline fn x_of(cell: Cell) -> Coordinate { cell & 0xffff }
internal inline fn y_of(cell: Cell) -> Coordinate { cell >> 16 }
internal inline fn point_at(cell: Cell) -> Point { Point { x: x_of(cell), y: y_of(cell) } }

// 99 / 70 is within 0.01% of the square root of 2. The search's pruning relies on a diagonal step
// costing more than one straight step, and less than two.
pub const straight_cost = 70
pub const diagonal_cost = 99

// The exact cost of going from one cell to the other, if nothing is in the way.
internal inline fn cost_between(start: Cell, end: Cell) -> Int {
  claim result == open_cost(place_of(start), place_of(end))

  cost_across((x_of(end) - x_of(start)).abs(), (y_of(end) - y_of(start)).abs())
}

// What it costs to go this many columns and rows, on open ground.
internal inline fn cost_across(across: Coordinate, down: Coordinate) -> Int {
  max(across, down) * straight_cost + min(across, down) * (diagonal_cost - straight_cost)
}

// Where the diagonal steps between two cells end, and the straight ones begin.
internal fn bend_between(start: Point, end: Point) -> Point {
  proved require start.is_in_range() and end.is_in_range()
  claim result.place() == start.place().bend_to(end.place())

  steps = min((end.x - start.x).abs(), (end.y - start.y).abs())
  Point {
    x: start.x + (end.x - start.x).sign() * steps,
    y: start.y + (end.y - start.y).sign() * steps,
  }
}

// A rectangle whose top left cell is (x, y). It's a single cell unless its size is given.
pub data Area { x: Int, y: Int, width: Size = 1, height: Size = 1 }

internal const no_cells = Area { x: 0, y: 0, width: 0, height: 0 }

internal spec fn Area.has(self, x: Int, y: Int) -> Bool {
  @x <= x < @x + @width and @y <= y < @y + @height
}

// The same cells, as the map of columns sees them.
internal fn Area.transposed(self) -> Area { Area { x: @y, y: @x, width: @height, height: @width } }

// The positions at which a unit of this size would cover some of the area, apart from negative
// ones.
internal fn Area.reached_by(self, unit_size: Side) -> Area {
  require @x >= 0, @y >= 0, @width <= max_side, @height <= max_side

  left = min(unit_size - 1, @x)
  up = min(unit_size - 1, @y)
  Area { x: @x - left, y: @y - up, width: @width + left, height: @height + up }
}

// A point as proofs see it, with no limit on its numbers.
internal spec data Place { x: Int, y: Int }

internal spec fn Point.place(self) -> Place { Place { x: @x, y: @y } }
internal spec fn place_of(cell: Cell) -> Place { Place { x: cell % 65_536, y: cell / 65_536 } }

internal spec fn Place.is_within(self, width: Int, height: Int) -> Bool {
  0 <= @x < width and 0 <= @y < height
}

// Whether it comes before (x, y), in reading order.
internal spec fn Place.comes_before(self, x: Int, y: Int) -> Bool { @y < y or @y == y and @x < x }

internal spec fn Place.moved(self, dx: Int, dy: Int, count: Int) -> Place {
  Place { x: moved(@x, dx, count), y: moved(@y, dy, count) }
}

spec fn sign_of(n: Int) -> Int {
  if n > 0 { 1 } else if n < 0 { -1 } else { 0 }
}

spec fn gap(a: Int, b: Int) -> Int { max(a - b, b - a) }

internal spec fn Place.dx_to(self, end: Place) -> Int { sign_of(end.x - @x) }
internal spec fn Place.dy_to(self, end: Place) -> Int { sign_of(end.y - @y) }
internal spec fn Place.steps_to(self, end: Place) -> Int { max(gap(@x, end.x), gap(@y, end.y)) }

internal spec fn Place.bend_to(self, end: Place) -> Place {
  @moved(@dx_to(end), @dy_to(end), min(gap(@x, end.x), gap(@y, end.y)))
}

internal spec fn open_cost(start: Place, end: Place) -> Int {
  (across, down) = (gap(start.x, end.x), gap(start.y, end.y))
  max(across, down) * 70 + min(across, down) * 29
}
