// A goal's estimate for every cell of a map, and where each straight jump ends. Drawing it takes a
// few passes over the map.
import ./bounds { Distance }
import ./distances { Distances }
import ./geometry { Place, Point, Side }
import ./goal { Goal, Zone }
import ./layer { Layer }
import ./proofs/jumps { has_wall_ended, is_straight, run_end, stops_run }
import ./proofs/paths { is_open, open_place_is_on_map }
import ./table { Table }
import ./targets { Targets }

part proofs/chart

pub type Chart {
  pub readonly distances: Distances,  // A goal that's one cell doesn't need these.
  // The length of the jump from each cell, in each direction. It's 0 if that ends in a wall.
  left: Table<u16>,
  right: Table<u16>,
  up: Table<u16>,
  down: Table<u16>,
}
  claim @distances.has_size(@left.width, @left.height)
  claim @right.is_like(@left) and @up.is_like(@left) and @down.is_like(@left)

pub fn Chart.has_size(self, width: Int, height: Int) -> Bool {
  @left.width == width and @left.height == height
}

pub fn Chart.new(width: Side, height: Side) -> Chart {
  claim result.has_size(width, height)

  Chart {
    distances: Distances.new(width, height),
    left: Table.new(width, height, u16(0)),
    right: Table.new(width, height, u16(0)),
    up: Table.new(width, height, u16(0)),
    down: Table.new(width, height, u16(0)),
  }
}

pub fn Chart.measure(edit self, layer: Layer, targets: Targets) {
  proved require @covers(layer) and targets.suit(layer)
  claim @is_like(old self)
  claim @distances.are_to(targets.vicinity(), layer.rows.length, layer.rows.count)

  @distances.measure(layer.rows.length, layer.rows.count, targets)
}

pub fn Chart.draw(edit self, layer: Layer, goal: Goal) {
  proved require @covers(layer) and goal.is_on(layer)
  claim @is_like(old self)
  claim @is_drawn(layer, goal)

  if goal is :near(targets) { @measure(layer, targets) }
  measure_runs(edit @left, layer, goal, @distances, -1, 0)
  measure_runs(edit @right, layer, goal, @distances, 1, 0)
  measure_runs(edit @up, layer, goal, @distances, 0, -1)
  measure_runs(edit @down, layer, goal, @distances, 0, 1)
}

pub inline fn Chart.estimate(self, layer: Layer, goal: Goal, x: Int, y: Int) -> Distance {
  proved require @is_drawn(layer, goal) and is_open(layer, Place { x, y })
  claim result == goal.zone().estimate(Place { x, y })

  estimate_by(@distances, layer, goal, x, y)
}

inline fn estimate_by(distances: Distances, _layer: Layer, goal: Goal, x: Int, y: Int) -> Distance {
  proved require are_ready(distances, _layer, goal) and is_open(_layer, Place { x, y })
  claim result == goal.zone().estimate(Place { x, y })

  match goal {
    :at(cell) => geometry.cost_between(Point { x, y }.cell(), cell)
    :near(targets) => max(distances.get(x, y) - targets.reach, 0)
  }
}

pub inline fn Chart.run_from(
  self,
  _layer: Layer,
  _goal: Goal,
  x: Int,
  y: Int,
  dx: Int,
  dy: Int,
) -> u16 {
  proved require @is_drawn(_layer, _goal)
    and is_open(_layer, Place { x, y })
    and is_straight(dx, dy)
  claim is_run(_layer, _goal.zone(), Place { x, y }, dx, dy, result)

  proof open_place_is_on_map(_layer, Place { x, y })
  runs = if dx < 0 { @left } else if dx > 0 { @right } else if dy < 0 { @up } else { @down }
  runs.get(x, y)
}

// It goes against the jumps' direction, so each is a step longer than one that's already known.
inline fn measure_runs(
  edit runs: Table<u16>,
  layer: Layer,
  goal: Goal,
  distances: Distances,
  dx: Int,
  dy: Int,
) {
  proved require runs.covers(layer.rows.length, layer.rows.count)
  proved require are_ready(distances, layer, goal) and is_straight(dx, dy)
  claim runs.is_like(old runs) and are_runs(runs, layer, goal.zone(), dx, dy, 0, layer.rows.count)

  (width, height) = (layer.rows.length, layer.rows.count)
  for row in 0..height {
    invariant runs.is_like(old runs) and are_runs(runs, layer, goal.zone(), dx, dy, 0, row)

    y = if dy > 0 { height - 1 - row } else { row }
    for column in 0..width {
      x = if dx > 0 { width - 1 - column } else { column }
      (next_x, next_y) = (x + dx, y + dy)
      proof run_follows_from_the_next(runs, layer, goal.zone(), dx, dy, column, row)
      length = if layer.rows.is_blocked(next_x, next_y) {
        0
      } else if estimate_by(distances, layer, goal, next_x, next_y) == 0
          or is_past_wall_end(layer, next_x, next_y, dx, dy, -1)
          or is_past_wall_end(layer, next_x, next_y, dx, dy, 1) {
        1
      } else {
        rest = runs.get(next_x, next_y)
        if rest == 0 { 0 } else { rest + 1 }
      }

      runs.set(x, y, length)
    }
  }
}

// Whether a wall on this side has just ended, for a unit that comes to a cell by a straight step.
pub inline fn is_past_wall_end(layer: Layer, x: Int, y: Int, dx: Int, dy: Int, side: Int) -> Bool {
  proved require is_open(layer, Place { x, y }) and is_straight(dx, dy) and -1 <= side <= 1
  claim result == has_wall_ended(layer, Place { x, y }, dx, dy, side)

  (beside_x, beside_y) = if dx != 0 { (x, y + side) } else { (x + side, y) }
  layer.rows.is_blocked(beside_x - dx, beside_y - dy)
    and not layer.rows.is_blocked(beside_x, beside_y)
}
