// A map that's stored twice, so that a scan reads whole words whether it runs across or down.
import ./geometry { Area, Side }
import ./lines { Lines }

pub type Layer { pub readonly rows: Lines, pub readonly columns: Lines }

pub fn Layer.new(width: Side, height: Side) -> Layer {
  Layer { rows: Lines.new(width, height), columns: Lines.new(height, width) }
}

pub fn Layer.fill(edit self, area: Area, is_blocked: Bool) {
  @rows.fill(area, is_blocked)
  @columns.fill(area.transposed(), is_blocked)
}
