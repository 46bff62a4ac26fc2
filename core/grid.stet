// The map that callers edit, with a layer for each size of unit.
import ./geometry { Area, Point, Side, max_side, no_cells }
import ./layer { Layer }

part proofs/grid

pub type Grid {
  pub readonly width: Side,
  pub readonly height: Side,
  pub readonly max_unit_size: Side,
  layers: List<Layer>,  // The first is for units of size 1, so it's the map itself.
} where layers.size == max_unit_size
  claim every method { @has_sizes(old @width, old @height, old @max_unit_size) }
  claim every layer in @layers { layer.has_size(@width, @height) }
  // No size of unit is left with a stale map.
  claim are_up_to_date(@layers)

// The map itself, which the claims are about. All that's outside it is blocked.
pub spec fn Grid.has_wall(self, x: Int, y: Int) -> Bool { @layers[0].has_wall(x, y) }

// Whether a rectangle has only open cells.
pub spec fn Grid.has_room(self, left: Int, top: Int, width: Int, height: Int) -> Bool {
  every x in left..left + width {
    every y in top..top + height { not @has_wall(x, y) }
  }
}

// An edit was refused, since some of its area isn't on the map.
pub data OutsideMap { area: Area }

OutsideMap is Shown {
  fn text(self) -> Text {
    "the {@area.width} by {@area.height} area at ({@area.x}, {@area.y}) isn't all on the map"
  }
}

// Makes a map whose cells are all open, for square units that are 1 to `max_unit_size` cells wide.
pub fn Grid.new(width: Side, height: Side, max_unit_size: Side = 1) -> Grid {
  claim result.has_sizes(width, height, max_unit_size) and result.has_room(0, 0, width, height)

  Grid.of_cells(Layer.new(width, height), max_unit_size)
}

// Makes a map from a game's own, by asking once about each cell.
pub fn Grid.filled_by(
  width: Side,
  height: Side,
  is_blocked: fn(Point) -> Bool,
  max_unit_size: Side = 1,
) -> Grid {
  claim result.has_sizes(width, height, max_unit_size)
  claim every y in 0..height {
    every x in 0..width { result.has_wall(x, y) == is_blocked(Point { x, y }) }
  }

  var cells = Layer.new(width, height)
  for y in 0..height {
    invariant cells.has_size(width, height)
    invariant every row in 0..height {
      every column in 0..width {
        cells.has_wall(column, row) == (row < y and is_blocked(Point { x: column, y: row }))
      }
    }

    for x in 0..width {
      invariant cells.has_size(width, height)
      invariant every row in 0..height {
        every column in 0..width {
          cells.has_wall(column, row)
            == ((row < y or row == y and column < x) and is_blocked(Point { x: column, y: row }))
        }
      }

      if is_blocked(Point { x, y }) { cells.fill(Area { x, y }, true) }
    }
  }

  Grid.of_cells(cells, max_unit_size)
}

fn Grid.of_cells(take cells: Layer, max_unit_size: Side) -> Grid {
  claim result.has_sizes(cells.rows.length, cells.rows.count, max_unit_size)
  claim identical(result.layers[0], cells)

  (width, height) = (cells.rows.length, cells.rows.count)
  var layers = List.filled(max_unit_size, cells)
  derive_wider_layers(edit layers, Area { x: 0, y: 0, width, height })
  Grid { width, height, max_unit_size, layers }
}

// Why a drawing of a map was refused.
pub type BadDrawing = bad_size | uneven_row(Int) | unknown_cell(Point)

BadDrawing is Shown {
  fn text(self) -> Text {
    match self {
      :bad_size => "a map needs 1 to {max_side} rows and columns"
      :uneven_row(y) => "row {y} isn't as long as row 0"
      :unknown_cell(cell) => "the cell at ({cell.x}, {cell.y}) isn't '.' or '#'"
    }
  }
}

// Reads a drawing that has a line for each row, with '#' for a blocked cell and '.' for an open
// one.
pub fn Grid.parse(drawing: Str, max_unit_size: Side = 1) -> Grid fails BadDrawing {
  claim succeeds == is_drawing(drawing.lines())
  claim if succeeds {
    result.has_sizes(drawing.lines()[0].size, drawing.lines().size, max_unit_size)
      and every y, row in drawing.lines() {
        row.size == result.width
          and every x in 0..row.size { result.has_wall(x, y) == (row[x] == '#') }
      }
  }

  rows = drawing.lines()
  height = Side.of(rows.size) else fail :bad_size
  width = Side.of(rows[0].size) else fail :bad_size
  for y, row in rows {
    if row.bytes.find_where(c => c is not '.' | '#') is some(x) {
      fail :unknown_cell(Point { x, y })
    }

    if row.size != width { fail :uneven_row(y) }
  }

  Grid.filled_by(width, height, cell => rows[cell.y][cell.x] == '#', max_unit_size)
}

spec fn is_drawing(rows: [Str]) -> Bool {
  1 <= rows.size <= max_side and 1 <= rows[0].size <= max_side and every row in rows {
    row.size == rows[0].size and every x in 0..row.size { row[x] is '.' | '#' }
  }
}

// Everything outside the map counts as blocked.
pub fn Grid.is_blocked(self, cell: Point) -> Bool {
  claim result == @has_wall(cell.x, cell.y)

  not @fits(cell, 1)
}

// Whether a unit whose top left cell is at `position` would cover only open cells.
pub fn Grid.fits(self, position: Point, unit_size: Side) -> Bool {
  require unit_size <= @max_unit_size
  claim result == @has_room(position.x, position.y, unit_size, unit_size)
  claim result != @layer(unit_size).has_wall(position.x, position.y)

  proof layer_has_room(self, unit_size, position.x, position.y)
  @contains(Area { x: position.x, y: position.y })
    and not @layer(unit_size).rows.is_blocked(position.x, position.y)
}

internal fn Grid.layer(self, unit_size: Side) -> read Layer {
  require unit_size <= @max_unit_size
  claim result.has_size(@width, @height)

  @layers[unit_size - 1]
}

// Blocks every cell of an area, as when a door shuts or a wall goes up.
pub fn Grid.block(edit self, area: Area) fails OutsideMap {
  claim never allocates
  claim never panics
  claim fails == @is_overrun_by(area)
  claim if fails { identical(self, old self) }
  claim if succeeds {
    every x: Int {
      every y: Int {
        @has_wall(x, y) == (area.has(x, y) or (old self).has_wall(x, y))
      }
    }
  }

  @fill(area, true)
}

// Opens every cell of an area, as when a door opens or a wall comes down.
pub fn Grid.open(edit self, area: Area) fails OutsideMap {
  claim never allocates
  claim never panics
  claim fails == @is_overrun_by(area)
  claim if fails { identical(self, old self) }
  claim if succeeds {
    every x: Int {
      every y: Int {
        @has_wall(x, y) == ((old self).has_wall(x, y) and not area.has(x, y))
      }
    }
  }

  @fill(area, false)
}

fn Grid.fill(edit self, area: Area, is_blocked: Bool) fails OutsideMap {
  claim fails == @is_overrun_by(area)
  claim if fails { identical(self, old self) }
  claim if succeeds {
    every x: Int {
      every y: Int {
        @has_wall(x, y) == if area.has(x, y) { is_blocked } else { (old self).has_wall(x, y) }
      }
    }
  }

  if not @contains(area) { fail OutsideMap { area } }
  @layers[0].fill(area, is_blocked)
  derive_wider_layers(edit @layers, area)
}

fn derive_wider_layers(edit layers: List<Layer>, changed: Area) {
  spec first = (old layers)[0]
  proved require 1 <= layers.size <= max_side
  proved require every layer in layers { layer.has_size(first.rows.length, first.rows.count) }
  proved require 0 <= changed.x <= first.rows.length - changed.width
  proved require 0 <= changed.y <= first.rows.count - changed.height
  proved require every i in 1..layers.size {
    layers[i].follows(layers[i - 1], changed.reached_by(i + 1))
  }

  claim layers.size == old layers.size and identical(layers[0], first)
  claim every layer in layers { layer.has_size(first.rows.length, first.rows.count) }
  claim are_up_to_date(layers)

  for i in 1..layers.size {
    invariant every layer in layers { layer.has_size(first.rows.length, first.rows.count) }
    invariant every j in 1..i { layers[j].follows(layers[j - 1], no_cells) }
    invariant every j in i..layers.size {
      layers[j].follows(layers[j - 1], changed.reached_by(j + 1))
    }

    spec was = layers[i]
    layers[i].derive(layers[i - 1], changed.reached_by(i + 1))
    proof if i + 1 < layers.size {
      change_spreads_by_a_cell(
        was,
        layers[i],
        layers[i + 1],
        changed.reached_by(i + 1),
        changed.reached_by(i + 2),
      )
    }
  }
}

internal fn Grid.contains(self, area: Area) -> Bool {
  0 <= area.x <= @width - area.width and 0 <= area.y <= @height - area.height
}

spec fn Grid.is_overrun_by(self, area: Area) -> Bool {
  area.x < 0 or area.y < 0 or area.x + area.width > @width or area.y + area.height > @height
}

spec fn Grid.has_sizes(self, width: Int, height: Int, max_unit_size: Int) -> Bool {
  @width == width and @height == height and @max_unit_size == max_unit_size
}
