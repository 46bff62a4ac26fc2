// The map as one size of unit sees it: a cell is blocked if the unit can't stand with its top left
// corner there. It's stored twice, so that a scan reads whole words whether it runs across or down.
import ./geometry { Area, Side }
import ./lines { Lines }

pub type Layer { pub readonly rows: Lines, pub readonly columns: Lines }

pub fn Layer.new(width: Side, height: Side) -> Layer {
  Layer { rows: Lines.new(width, height), columns: Lines.new(height, width) }
}

pub fn Layer.fill(edit self, area: Area, is_blocked: Bool) {
  @rows.fill(area, is_blocked)
  @columns.fill(area.transposed(), is_blocked)
}

// Brings an area up to date from the layer for units that are one cell narrower.
pub fn Layer.derive(edit self, narrower: Layer, area: Area) {
  @rows.derive(narrower.rows, area)
  @columns.derive(narrower.columns, area.transposed())
}

pub spec fn Layer.rows_and_columns_agree(self, width: Side, height: Side) -> Bool {
  @rows.has_shape(width, height) and @columns.has_shape(height, width) and every y in 0..height {
    every x in 0..width { @rows.is_blocked(x, y) == @columns.is_blocked(y, x) }
  }
}
