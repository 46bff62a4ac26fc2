// Follows a route that a caller has kept, to see how far it still goes.
import ./fan { Ray }
import ./geometry { Point, Side, cost_between, max_side }
import ./grid { Grid, layer_shows_room }
import ./layer { Layer, columns_have_the_same_walls }
import ./misuse { check_unit_size }
import ./proofs/paths { is_open, open_place_is_on_map, stops_after, stops_at }
import ./route { NoRoute }
import ./rules { are_good_waypoints, is_cut_short, is_in_line, is_walk, walk_cost, walk_goes_on }

// How far a unit can follow some waypoints.
pub data Progress {
  is_clear: Bool,  // Whether it can follow them all.
  end: Point,      // The last position that it gets to.
  cost: Int,       // The cost of going that far.
}

spec fn Progress.is_right(self, grid: Grid, size: Int, waypoints: [Point]) -> Bool {
  last = waypoints.last() else return false
  grid.has_room(@end.x, @end.y, size, size)
    and @is_clear == is_walk(grid, size, waypoints, waypoints[0], last)
    and if @is_clear {
      @end == last and @cost == walk_cost(waypoints)
    } else {
      any next in 1..waypoints.size { is_cut_short(grid, size, waypoints, next, @end, @cost) }
    }
}

// Why a list of waypoints was refused. The index is that of the first one that's out of line.
pub type BadWaypoints = no_waypoints | out_of_line(Int)

BadWaypoints is Shown {
  fn text(self) -> Text {
    match self {
      :no_waypoints => "the list of waypoints is empty"
      :out_of_line(i) => "waypoint {i} isn't in line with the one before it"
    }
  }
}

pub fn progress_along(grid: Grid, waypoints: [Point], size: Side) -> Progress
    fails BadWaypoints | NoRoute {
  claim size <= grid.max_unit_size
  claim (fails BadWaypoints) == not are_good_waypoints(waypoints)
  claim succeeds == (are_good_waypoints(waypoints) and grid.fits(waypoints[0], size))
  claim fails BadWaypoints or fails NoRoute.start_blocked or succeeds
  claim if succeeds { result.is_right(grid, size, waypoints) }

  check_unit_size(grid, size)
  check_waypoints(waypoints)
  if not grid.fits(waypoints[0], size) { fail NoRoute.start_blocked }
  follow(grid, waypoints, size)
}

fn check_waypoints(waypoints: [Point]) fails BadWaypoints {
  claim succeeds == are_good_waypoints(waypoints)

  if waypoints.is_empty() { fail :no_waypoints }
  for i in 1..waypoints.size {
    (start, end) = (waypoints[i - 1], waypoints[i])
    (across, down) = (gap(start.x, end.x), gap(start.y, end.y))
    if across != 0 and down != 0 and across != down { fail :out_of_line(i) }
  }
}

// A waypoint can be anywhere, so this may not fit in an Int.
inline fn gap(a: Int, b: Int) -> i128 { i128(max(a, b)) - min(a, b) }

simd fn follow(grid: Grid, waypoints: [Point], size: Side) -> Progress {
  proved require size <= grid.max_unit_size and are_good_waypoints(waypoints)
  proved require grid.fits(waypoints[0], size)
  claim result.is_right(grid, size, waypoints)

  layer = grid.layer(size)
  var here = waypoints[0], cost = 0
  for i in 1..waypoints.size {
    invariant here == waypoints[i - 1] and is_open(layer, here.place())
    invariant is_walk(grid, size, waypoints[..i], waypoints[0], here)
    invariant cost == walk_cost(waypoints[..i]) and 0 <= cost <= (i - 1) * 99 * max_side

    end = go_toward(layer, here, waypoints[i])
    proof open_place_is_on_map(layer, here.place())
    proof open_place_is_on_map(layer, end.place())
    proof layer_shows_room(grid, size, end.x, end.y)
    proof walk_goes_on(grid, size, waypoints, i, end)
    cost = cost.checked_add(cost_between(here.cell(), end.cell())) else too_costly()
    if end != waypoints[i] { return Progress { is_clear: false, end, cost } }
    here = end
  }

  Progress { is_clear: true, end: here, cost }
}

// It would take over a trillion waypoints, each a whole map away from the last.
fn too_costly() -> never { panic("the route's cost doesn't fit in an Int") }

// Returns where the unit stops, on its way to a waypoint that's in line with it.
inline fn go_toward(layer: Layer, start: Point, goal: Point) -> Point {
  proved require is_open(layer, start.place()) and is_in_line(start, goal)
  claim stops_at(layer, start.place(), goal.place(), result.place())

  proof open_place_is_on_map(layer, start.place())
  proof columns_have_the_same_walls(layer)

  // -1 and max_side are off every map, so the unit stops in the same place as for a further goal.
  (across, down) = (goal.x.clamp(-1, max_side) - start.x, goal.y.clamp(-1, max_side) - start.y)
  (dx, dy) = (across.sign(), down.sign())
  steps = if dy == 0 {
    if dx == 0 { return start }
    layer.rows.open_run(start.x, start.y, dx, across.abs())
  } else if dx == 0 {
    layer.columns.open_run(start.y, start.x, dy, down.abs())
  } else if dy > 0 {
    if dx > 0 {
      Ray { x: start.x, y: start.y, dx: 1, dy: 1 }.open_run(layer, down)
    } else {
      Ray { x: start.x, y: start.y, dx: -1, dy: 1 }.open_run(layer, down)
    }
  } else if dx > 0 {
    Ray { x: start.x, y: start.y, dx: 1, dy: -1 }.open_run(layer, -down)
  } else {
    Ray { x: start.x, y: start.y, dx: -1, dy: -1 }.open_run(layer, -down)
  }

  prove stops_after(
    layer,
    start.place(),
    dx,
    dy,
    if dy == 0 { across.abs() } else { down.abs() },
    steps,
  )
  Point { x: start.x + steps * dx, y: start.y + steps * dy }
}
