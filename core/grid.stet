// The map that callers edit, with a layer for each size of unit.
import ./geometry { Area, Point, Side, max_side }
import ./layer { Layer }

pub type Grid {
  pub readonly width: Side,
  pub readonly height: Side,
  pub readonly max_unit_size: Side,
  layers: List<Layer>,  // The first is for units of size 1, so it's the map itself.
}

// An edit was refused, since some of its area isn't on the map.
pub data OutsideMap { area: Area }

OutsideMap is Shown {
  fn text(self) -> Text {
    "the {@area.width} by {@area.height} area at ({@area.x}, {@area.y}) isn't all on the map"
  }
}

// Makes a map whose cells are all open, for square units that are 1 to `max_unit_size` cells wide.
pub fn Grid.new(width: Side, height: Side, max_unit_size: Side = 1) -> Grid {
  layers = List.filled(max_unit_size, Layer.new(width, height))
  var grid = Grid { width, height, max_unit_size, layers }
  grid.derive_wider_layers(Area { x: 0, y: 0, width, height })
  grid
}

// Makes a map from a game's own, by asking once about each cell.
pub fn Grid.filled_by(
  width: Side,
  height: Side,
  is_blocked: fn(Point) -> Bool,
  max_unit_size: Side = 1,
) -> Grid {
  var grid = Grid.new(width, height, max_unit_size)
  for y in 0..height {
    for x in 0..width {
      if is_blocked(Point { x, y }) { grid.layers[0].fill(Area { x, y }, true) }
    }
  }

  grid.derive_wider_layers(Area { x: 0, y: 0, width, height })
  grid
}

// Why a drawing of a map was refused.
pub type BadDrawing = bad_size | uneven_row(Int) | unknown_cell(Point)

BadDrawing is Shown {
  fn text(self) -> Text {
    match self {
      :bad_size => "a map needs 1 to {max_side} rows and columns"
      :uneven_row(y) => "row {y} isn't as long as row 0"
      :unknown_cell(cell) => "the cell at ({cell.x}, {cell.y}) isn't '.' or '#'"
    }
  }
}

// Reads a drawing that has a line for each row, with '#' for a blocked cell and '.' for an open
// one.
pub fn Grid.parse(drawing: Str, max_unit_size: Side = 1) -> Grid fails BadDrawing {
  rows = drawing.lines()
  height = Side.of(rows.size) else fail :bad_size
  width = Side.of(rows[0].size) else fail :bad_size
  for y, row in rows {
    if row.bytes.find_where(c => c is not '.' | '#') is some(x) {
      fail :unknown_cell(Point { x, y })
    }

    if row.size != width { fail :uneven_row(y) }
  }

  Grid.filled_by(width, height, cell => rows[cell.y][cell.x] == '#', max_unit_size)
}

// Everything outside the map counts as blocked.
pub fn Grid.is_blocked(self, cell: Point) -> Bool { not @fits(cell, 1) }

// Whether a unit whose top left cell is at `position` would cover only open cells.
pub fn Grid.fits(self, position: Point, unit_size: Side) -> Bool {
  require unit_size <= @max_unit_size

  @contains(Area { x: position.x, y: position.y })
    and not @layer(unit_size).rows.is_blocked(position.x, position.y)
}

internal fn Grid.layer(self, unit_size: Side) -> read Layer { @layers[unit_size - 1] }

// Blocks every cell of an area, as when a door shuts or a wall goes up.
pub fn Grid.block(edit self, area: Area) fails OutsideMap {
  claim never allocates
  claim fails == @is_overrun_by(area)
  claim if fails { identical(self, old self) }

  @fill(area, true)
}

// Opens every cell of an area, as when a door opens or a wall comes down.
pub fn Grid.open(edit self, area: Area) fails OutsideMap {
  claim never allocates
  claim fails == @is_overrun_by(area)
  claim if fails { identical(self, old self) }

  @fill(area, false)
}

fn Grid.fill(edit self, area: Area, is_blocked: Bool) fails OutsideMap {
  tested claim if (old self).rows_and_columns_agree() { @rows_and_columns_agree() }

  if not @contains(area) { fail OutsideMap { area } }
  @layers[0].fill(area, is_blocked)
  @derive_wider_layers(area)
}

fn Grid.derive_wider_layers(edit self, changed: Area) {
  for i in 1..@layers.size { @layers[i].derive(@layers[i - 1], changed.reached_by(i + 1)) }
}

fn Grid.contains(self, area: Area) -> Bool {
  0 <= area.x <= @width - area.width and 0 <= area.y <= @height - area.height
}

spec fn Grid.is_overrun_by(self, area: Area) -> Bool {
  area.x < 0 or area.y < 0 or area.x + area.width > @width or area.y + area.height > @height
}

spec fn Grid.rows_and_columns_agree(self) -> Bool {
  every layer in @layers { layer.rows_and_columns_agree(@width, @height) }
}
