// The map that callers edit.
import ./geometry { Area, Point, Side }
import ./layer { Layer }

pub type Grid { pub readonly width: Side, pub readonly height: Side, cells: Layer }

// An edit was refused, since some of its area isn't on the map.
pub data OutsideMap { area: Area }

OutsideMap is Shown {
  fn text(self) -> Text {
    "the {@area.width} by {@area.height} area at ({@area.x}, {@area.y}) isn't all on the map"
  }
}

// Makes a map whose cells are all open.
pub fn Grid.new(width: Side, height: Side) -> Grid {
  Grid { width, height, cells: Layer.new(width, height) }
}

// Everything outside the map counts as blocked.
pub fn Grid.is_blocked(self, cell: Point) -> Bool {
  not @contains(Area { x: cell.x, y: cell.y }) or @cells.rows.is_blocked(cell.x, cell.y)
}

// Blocks every cell of an area, as when a door shuts or a wall goes up.
pub fn Grid.block(edit self, area: Area) fails OutsideMap { @fill(area, true) }

// Opens every cell of an area, as when a door opens or a wall comes down.
pub fn Grid.open(edit self, area: Area) fails OutsideMap { @fill(area, false) }

fn Grid.fill(edit self, area: Area, is_blocked: Bool) fails OutsideMap {
  claim never allocates
  claim fails
    == (area.x < 0 or area.y < 0 or area.x + area.width > @width or area.y + area.height > @height)
  claim if fails { identical(self, old self) }

  if not @contains(area) { fail OutsideMap { area } }
  @cells.fill(area, is_blocked)
}

fn Grid.contains(self, area: Area) -> Bool {
  0 <= area.x <= @width - area.width and 0 <= area.y <= @height - area.height
}
