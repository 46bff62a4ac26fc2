// The map as one size of unit sees it: a cell is blocked if the unit can't stand with its top left
// corner there. It's stored twice, so that a scan reads whole words whether it runs across or down.
import ./geometry { Area, Side, no_cells }
import ./lines { Lines }

pub type Layer { pub readonly rows: Lines, pub readonly columns: Lines }
  where columns.length == rows.count, columns.count == rows.length
  // The row and column maps agree.
  claim @rows.is_transpose_of(@columns)

pub spec fn Layer.has_wall(self, x: Int, y: Int) -> Bool { @rows.has_wall(x, y) }

pub spec fn Layer.has_size(self, width: Int, height: Int) -> Bool {
  @rows.length == width and @rows.count == height
}

// Whether this is the layer for units that are one cell wider than `narrower`'s, leaving out the
// cells that are `stale`.
pub spec fn Layer.follows(self, narrower: Layer, stale: Area) -> Bool {
  every x in 0..@rows.length {
    every y in 0..@rows.count {
      stale.has(x, y) or @has_wall(x, y) == narrower.rows.has_wall_in_square(x, y)
    }
  }
}

pub proof fn columns_have_the_same_walls(layer: Layer) {
  claim every x: Int {
    every y: Int { layer.columns.has_wall(y, x) == layer.has_wall(x, y) }
  }
}

pub fn Layer.new(width: Side, height: Side) -> Layer {
  claim result.has_size(width, height)
  claim every x in 0..width {
    every y in 0..height { not result.has_wall(x, y) }
  }

  Layer { rows: Lines.new(width, height), columns: Lines.new(height, width) }
}

pub fn Layer.fill(edit self, area: Area, is_blocked: Bool) {
  require 0 <= area.x <= @rows.length - area.width, 0 <= area.y <= @rows.count - area.height
  claim @has_size(old @rows.length, old @rows.count)
  claim every x: Int {
    every y: Int {
      @has_wall(x, y) == if area.has(x, y) { is_blocked } else { (old self).has_wall(x, y) }
    }
  }

  @rows.fill(area, is_blocked)
  @columns.fill(area.transposed(), is_blocked)
}

// Brings an area up to date from the layer for units that are one cell narrower.
pub fn Layer.derive(edit self, narrower: Layer, area: Area) {
  require narrower.rows.length == @rows.length, narrower.rows.count == @rows.count
  require 0 <= area.x <= @rows.length - area.width, 0 <= area.y <= @rows.count - area.height
  proved require @follows(narrower, area)
  claim @has_size(old @rows.length, old @rows.count) and @follows(narrower, no_cells)
  claim every x: Int {
    every y: Int {
      area.has(x, y) or @has_wall(x, y) == (old self).has_wall(x, y)
    }
  }

  @rows.derive(narrower.rows, area)
  @columns.derive(narrower.columns, area.transposed())
}
