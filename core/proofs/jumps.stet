// The rules of jump point search, a cell at a time. This is only for proofs.
import ../geometry { Place }
import ../goal { Zone }
import ../layer { Layer }
import ./paths { can_go, can_step, is_direction, is_open }

pub spec fn is_straight(dx: Int, dy: Int) -> Bool { is_direction(dx, dy) and (dx == 0 or dy == 0) }
pub spec fn is_diagonal(dx: Int, dy: Int) -> Bool { is_direction(dx, dy) and dx != 0 and dy != 0 }

// Where a straight jump ends, along a row or a column. That may be in a wall.
pub spec fn run_end(layer: Layer, goal: Zone, from: Place, dx: Int, dy: Int) -> Place {
  opaque

  decreases cells_ahead(layer, from, dx, dy)

  next = from.moved(dx, dy, 1)
  if not is_straight(dx, dy) or stops_run(layer, goal, next, dx, dy) { return next }
  run_end(layer, goal, next, dx, dy)
}

pub spec fn stops_run(layer: Layer, goal: Zone, at: Place, dx: Int, dy: Int) -> Bool {
  not is_open(layer, at)
    or goal.has(at)
    or has_wall_ended(layer, at, dx, dy, -1)
    or has_wall_ended(layer, at, dx, dy, 1)
}

spec fn cells_ahead(layer: Layer, from: Place, dx: Int, dy: Int) -> Int {
  if dx != 0 {
    max(if dx > 0 { layer.rows.length - from.x } else { from.x }, 0)
  } else {
    max(if dy > 0 { layer.rows.count - from.y } else { from.y }, 0)
  }
}

// Whether a wall on this side has just ended, for a unit that arrives by a straight step.
pub spec fn has_wall_ended(layer: Layer, at: Place, dx: Int, dy: Int, side: Int) -> Bool {
  beside = if dx != 0 {
    Place { x: at.x, y: at.y + side }
  } else {
    Place { x: at.x + side, y: at.y }
  }

  is_open(layer, beside) and not is_open(layer, beside.moved(dx, dy, -1))
}

pub spec fn has_turn(turns: u64, dx: Int, dy: Int) -> Bool {
  has_bit(turns, (if dx > 0 { 2 } else { 0 }) + (if dy > 0 { 1 } else { 0 }))
}

// Whether a node's turns let it go on as it arrived, and round the end of each wall.
pub spec fn are_enough(layer: Layer, turns: u64, at: Place, dx: Int, dy: Int) -> Bool {
  if dx != 0 and dy != 0 { return has_turn(turns, dx, dy) }
  low = has_turn(turns, if dx != 0 { dx } else { -1 }, if dy != 0 { dy } else { -1 })
  high = has_turn(turns, if dx != 0 { dx } else { 1 }, if dy != 0 { dy } else { 1 })
  (low or high)
    and (low or not has_wall_ended(layer, at, dx, dy, -1))
    and (high or not has_wall_ended(layer, at, dx, dy, 1))
}

pub proof fn run_is_clear(layer: Layer, goal: Zone, from: Place, dx: Int, dy: Int) {
  spec end = run_end(layer, goal, from, dx, dy)

  require is_straight(dx, dy), is_open(layer, from)

  claim from.steps_to(end) > 0 and from.moved(dx, dy, from.steps_to(end)) == end
  claim if is_open(layer, end) { can_go(layer, from, dx, dy, from.steps_to(end)) }

  decreases cells_ahead(layer, from, dx, dy)

  next = from.moved(dx, dy, 1)
  if stops_run(layer, goal, next, dx, dy) { return }
  run_is_clear(layer, goal, next, dx, dy)
  if is_open(layer, end) {
    paths.going_goes_on(layer, from, dx, dy, 1, next.steps_to(end))
  }
}

pub proof fn run_ends_at_first_stop(
  layer: Layer,
  goal: Zone,
  from: Place,
  dx: Int,
  dy: Int,
  steps: Int,
) {
  require is_straight(dx, dy), steps > 0, stops_run(layer, goal, from.moved(dx, dy, steps), dx, dy)
  require every k in 1..steps { not stops_run(layer, goal, from.moved(dx, dy, k), dx, dy) }
  claim run_end(layer, goal, from, dx, dy) == from.moved(dx, dy, steps)
  decreases steps

  if steps == 1 { return }
  next = from.moved(dx, dy, 1)
  prove every k in 1..steps - 1 { not stops_run(layer, goal, next.moved(dx, dy, k), dx, dy) } by {
    prove next.moved(dx, dy, k) == from.moved(dx, dy, k + 1)
  }

  run_ends_at_first_stop(layer, goal, next, dx, dy, steps - 1)
}

// A run either ends at the next cell, or ends where a run from that cell does.
pub proof fn run_goes_on(layer: Layer, goal: Zone, from: Place, dx: Int, dy: Int) {
  spec (next, end) = (from.moved(dx, dy, 1), run_end(layer, goal, from, dx, dy))

  require is_straight(dx, dy), can_step(layer, from, dx, dy)

  claim end == next
    or end == run_end(layer, goal, next, dx, dy)
      and not goal.has(next)
      and from.steps_to(end) == next.steps_to(end) + 1
      and not has_wall_ended(layer, next, dx, dy, -1)
      and not has_wall_ended(layer, next, dx, dy, 1)
}
