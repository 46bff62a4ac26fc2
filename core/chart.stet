// Where each straight jump on a map ends, worked out for one goal in a few passes over every cell.
import ./geometry { Point, Side }
import ./goal { Goal }
import ./layer { Layer }
import ./table { Table }

// The length of the jump from each open cell, in each direction. It's 0 if that ends in a wall.
pub type Chart { left: Table<u16>, right: Table<u16>, up: Table<u16>, down: Table<u16> }

pub fn Chart.new(width: Side, height: Side) -> Chart {
  Chart {
    left: Table.new(width, height, u16(0)),
    right: Table.new(width, height, u16(0)),
    up: Table.new(width, height, u16(0)),
    down: Table.new(width, height, u16(0)),
  }
}

pub fn Chart.draw(edit self, layer: Layer, goal: Goal) {
  measure_runs(edit @left, layer, goal, -1, 0)
  measure_runs(edit @right, layer, goal, 1, 0)
  measure_runs(edit @up, layer, goal, 0, -1)
  measure_runs(edit @down, layer, goal, 0, 1)
}

pub inline fn Chart.run_from(self, x: Int, y: Int, dx: Int, dy: Int) -> u16 {
  runs = if dx < 0 { @left } else if dx > 0 { @right } else if dy < 0 { @up } else { @down }
  runs.get(x, y)
}

// It goes against the jumps' direction, so each is a step longer than one that's already known.
inline fn measure_runs(edit runs: Table<u16>, layer: Layer, goal: Goal, dx: Int, dy: Int) {
  (width, height) = (layer.rows.length, layer.rows.count)
  for row in 0..height {
    y = if dy > 0 { height - 1 - row } else { row }
    for column in 0..width {
      x = if dx > 0 { width - 1 - column } else { column }
      (next_x, next_y) = (x + dx, y + dy)
      length = if layer.rows.is_blocked(next_x, next_y) {
        0
      } else if goal.has(Point { x: next_x, y: next_y }.cell())
          or is_past_wall_end(layer, next_x, next_y, dx, dy, -1)
          or is_past_wall_end(layer, next_x, next_y, dx, dy, 1) {
        1
      } else {
        rest = runs.get(next_x, next_y)
        if rest == 0 { 0 } else { rest + 1 }
      }

      runs.set(x, y, length)
    }
  }
}

// Whether a wall on this side has just ended, for a unit that comes to a cell by a straight step.
pub inline fn is_past_wall_end(layer: Layer, x: Int, y: Int, dx: Int, dy: Int, side: Int) -> Bool {
  (beside_x, beside_y) = if dx != 0 { (x, y + side) } else { (x + side, y) }
  layer.rows.is_blocked(beside_x - dx, beside_y - dy)
    and not layer.rows.is_blocked(beside_x, beside_y)
}
