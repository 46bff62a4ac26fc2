// The rules for a route, in terms of the map that callers edit. proved.stet claims them of a
// search.
//
// They're written from the spec's words, and mustn't use any of the code that finds a route.
import ./geometry { Area, Place, Point, Side, open_cost }
import ./grid { Grid, layer_shows_room }
import ./proofs/paths { can_reach, can_step, going_reaches, is_leg, is_path, path_cost, stops_at }

part proofs/rules

// Whether a unit can go from each waypoint to the next, by the same step each time. The waypoints
// may be a step apart, so any way across the map is a walk.
pub spec fn is_walk(grid: Grid, size: Int, waypoints: [Point], start: Point, goal: Point) -> Bool {
  waypoints.size > 0
    and waypoints[0] == start
    and waypoints[waypoints.size - 1] == goal
    and grid.has_room(start.x, start.y, size, size)
    and every i in 1..waypoints.size { is_clear(grid, size, waypoints[i - 1], waypoints[i]) }
}

spec fn is_clear(grid: Grid, size: Int, start: Point, end: Point) -> Bool {
  opaque
  (across, down) = (span(start.x, end.x), span(start.y, end.y))
  (across == 0 or down == 0 or across == down) and every k in 0..max(across, down) {
    is_step_clear(
      grid,
      size,
      toward(start.x, end.x, k),
      toward(start.y, end.y, k),
      toward(start.x, end.x, k + 1),
      toward(start.y, end.y, k + 1),
    )
  }
}

// The whole rectangle around the unit's two positions has to be open. So it touches no blocked
// corner, stays on the map, and enters no gap that's narrower than itself.
spec fn is_step_clear(grid: Grid, size: Int, x: Int, y: Int, next_x: Int, next_y: Int) -> Bool {
  grid.has_room(min(x, next_x), min(y, next_y), size + span(x, next_x), size + span(y, next_y))
}

// A straight step costs 70, and a diagonal one 99.
pub spec fn walk_cost(waypoints: [Point]) -> Int {
  last = waypoints.size - 1
  if last < 1 { return 0 }
  across = span(waypoints[last - 1].x, waypoints[last].x)
  down = span(waypoints[last - 1].y, waypoints[last].y)
  walk_cost(waypoints[..last]) + if across == down { 99 * across } else { 70 * (across + down) }
}

// The least cost from any cell under a unit to any cell of a target, as if nothing were blocked.
pub spec fn distance(size: Int, position: Point, target: Area) -> Int {
  across =
    max(max(target.x - (position.x + size - 1), position.x - (target.x + target.width - 1)), 0)
  down =
    max(max(target.y - (position.y + size - 1), position.y - (target.y + target.height - 1)), 0)
  99 * min(across, down) + 70 * span(across, down)
}

// Whether this target is the first of those that are nearest.
pub spec fn is_first_nearest(size: Int, position: Point, targets: [Area], index: Int) -> Bool {
  0 <= index < targets.size and every i in 0..targets.size {
    distance(size, position, targets[i])
      >= distance(size, position, targets[index]) + if i < index { 1 } else { 0 }
  }
}

pub spec fn are_good_targets(grid: Grid, targets: [Area]) -> Bool {
  targets.size > 0 and every target in targets {
    0 <= target.x < target.x + target.width <= grid.width
      and 0 <= target.y < target.y + target.height <= grid.height
  }
}

pub spec fn are_good_waypoints(waypoints: [Point]) -> Bool {
  waypoints.size > 0 and every i in 1..waypoints.size { is_in_line(waypoints[i - 1], waypoints[i]) }
}

pub spec fn is_in_line(start: Point, end: Point) -> Bool {
  start.x == end.x or start.y == end.y or span(start.x, end.x) == span(start.y, end.y)
}

// Whether a unit can follow the waypoints as far as `end`, for this cost, and no further. It's then
// on its way to the one at `next`.
pub spec fn is_cut_short(
  grid: Grid,
  size: Int,
  waypoints: [Point],
  next: Int,
  end: Point,
  cost: Int,
) -> Bool {
  1 <= next < waypoints.size
    and is_walk(grid, size, waypoints[..next] + [end], waypoints[0], end)
    and walk_cost(waypoints[..next] + [end]) == cost
    and is_held_up(grid, size, waypoints[next - 1], waypoints[next], end)
}

// Whether `end` is part of the way from `start` to `goal`, and the next step isn't allowed.
spec fn is_held_up(grid: Grid, size: Int, start: Point, goal: Point, end: Point) -> Bool {
  steps = max(span(start.x, end.x), span(start.y, end.y))
  steps < max(span(start.x, goal.x), span(start.y, goal.y))
    and end.x == toward(start.x, goal.x, steps)
    and end.y == toward(start.y, goal.y, steps)
    and not is_step_clear(
      grid,
      size,
      end.x,
      end.y,
      toward(start.x, goal.x, steps + 1),
      toward(start.y, goal.y, steps + 1),
    )
}

spec fn span(a: Int, b: Int) -> Int { max(a, b) - min(a, b) }

spec fn toward(start: Int, end: Int, steps: Int) -> Int {
  if end > start { start + steps } else if end < start { start - steps } else { start }
}
