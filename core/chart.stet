// A goal's estimate for every cell of a map, and where each straight jump ends. Drawing it takes a
// few passes over the map.
import ./bounds { Distance }
import ./distances { Distances }
import ./geometry { Point, Side }
import ./goal { Goal }
import ./layer { Layer }
import ./table { Table }
import ./targets { Targets }

pub type Chart {
  pub readonly distances: Distances,  // A goal that's one cell doesn't need these.
  // The length of the jump from each cell, in each direction. It's 0 if that ends in a wall.
  left: Table<u16>,
  right: Table<u16>,
  up: Table<u16>,
  down: Table<u16>,
}

pub fn Chart.new(width: Side, height: Side) -> Chart {
  Chart {
    distances: Distances.new(width, height),
    left: Table.new(width, height, u16(0)),
    right: Table.new(width, height, u16(0)),
    up: Table.new(width, height, u16(0)),
    down: Table.new(width, height, u16(0)),
  }
}

pub fn Chart.measure(edit self, layer: Layer, targets: Targets) {
  @distances.measure(layer.rows.length, layer.rows.count, targets)
}

pub fn Chart.draw(edit self, layer: Layer, goal: Goal) {
  if goal is :near(targets) { @measure(layer, targets) }
  measure_runs(edit @left, layer, goal, @distances, -1, 0)
  measure_runs(edit @right, layer, goal, @distances, 1, 0)
  measure_runs(edit @up, layer, goal, @distances, 0, -1)
  measure_runs(edit @down, layer, goal, @distances, 0, 1)
}

pub inline fn Chart.estimate(self, goal: Goal, x: Int, y: Int) -> Distance {
  estimate_by(@distances, goal, x, y)
}

inline fn estimate_by(distances: Distances, goal: Goal, x: Int, y: Int) -> Distance {
  match goal {
    :at(cell) => geometry.estimate(Point { x, y }.cell(), cell)
    :near(targets) => max(distances.get(x, y) - targets.reach, 0)
  }
}

pub inline fn Chart.run_from(self, x: Int, y: Int, dx: Int, dy: Int) -> u16 {
  runs = if dx < 0 { @left } else if dx > 0 { @right } else if dy < 0 { @up } else { @down }
  runs.get(x, y)
}

// It goes against the jumps' direction, so each is a step longer than one that's already known.
inline fn measure_runs(
  edit runs: Table<u16>,
  layer: Layer,
  goal: Goal,
  distances: Distances,
  dx: Int,
  dy: Int,
) {
  (width, height) = (layer.rows.length, layer.rows.count)
  for row in 0..height {
    y = if dy > 0 { height - 1 - row } else { row }
    for column in 0..width {
      x = if dx > 0 { width - 1 - column } else { column }
      (next_x, next_y) = (x + dx, y + dy)
      length = if layer.rows.is_blocked(next_x, next_y) {
        0
      } else if estimate_by(distances, goal, next_x, next_y) == 0
          or is_past_wall_end(layer, next_x, next_y, dx, dy, -1)
          or is_past_wall_end(layer, next_x, next_y, dx, dy, 1) {
        1
      } else {
        rest = runs.get(next_x, next_y)
        if rest == 0 { 0 } else { rest + 1 }
      }

      runs.set(x, y, length)
    }
  }
}

// Whether a wall on this side has just ended, for a unit that comes to a cell by a straight step.
pub inline fn is_past_wall_end(layer: Layer, x: Int, y: Int, dx: Int, dy: Int, side: Int) -> Bool {
  (beside_x, beside_y) = if dx != 0 { (x, y + side) } else { (x + side, y) }
  layer.rows.is_blocked(beside_x - dx, beside_y - dy)
    and not layer.rows.is_blocked(beside_x, beside_y)
}
