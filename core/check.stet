// Follows a route that a caller has kept, to see how far it still goes.
import ./fan { Ray, lanes }
import ./finder { NoRoute, check_unit_size }
import ./geometry { Point, Side, estimate, max_side }
import ./grid { Grid }
import ./layer { Layer }
import ./lines { Lines }
import ./paths { is_open }

// How far a unit can follow some waypoints.
pub data Progress {
  is_clear: Bool,  // Whether it can follow them all.
  end: Point,      // The last position that it gets to.
  cost: Int,       // The cost of going that far.
}

// Why a list of waypoints was refused. The index is that of the first one that's out of line.
pub type BadWaypoints = no_waypoints | out_of_line(Int)

BadWaypoints is Shown {
  fn text(self) -> Text {
    match self {
      :no_waypoints => "the list of waypoints is empty"
      :out_of_line(i) => "waypoint {i} isn't in line with the one before it"
    }
  }
}

pub fn progress_along(grid: Grid, waypoints: [Point], size: Side) -> Progress
    fails BadWaypoints | NoRoute {
  check_unit_size(grid, size)
  check_waypoints(waypoints)
  if not grid.fits(waypoints[0], size) { fail NoRoute.start_blocked }
  follow(grid.layer(size), waypoints)
}

fn check_waypoints(waypoints: [Point]) fails BadWaypoints {
  if waypoints.is_empty() { fail :no_waypoints }
  for i in 1..waypoints.size {
    (start, end) = (waypoints[i - 1], waypoints[i])
    (across, down) = (gap(start.x, end.x), gap(start.y, end.y))
    if across != 0 and down != 0 and across != down { fail :out_of_line(i) }
  }
}

// A waypoint can be anywhere, so this may not fit in an Int.
inline fn gap(a: Int, b: Int) -> i128 { i128(max(a, b)) - min(a, b) }

simd fn follow(layer: Layer, waypoints: [Point]) -> Progress {
  var here = waypoints[0], cost = 0
  for i in 1..waypoints.size {
    end = go_toward(layer, here, waypoints[i])
    cost = cost.checked_add(estimate(here.cell(), end.cell())) else too_costly()
    if end != waypoints[i] { return Progress { is_clear: false, end, cost } }
    here = end
  }

  Progress { is_clear: true, end: here, cost }
}

// It would take over a trillion waypoints, each a whole map away from the last.
fn too_costly() -> never { panic("the route's cost doesn't fit in an Int") }

// Returns where the unit stops, on its way to a waypoint that's in line with it.
inline fn go_toward(layer: Layer, start: Point, goal: Point) -> Point {
  proved require is_open(layer, start.place())

  // -1 and max_side are off every map, so the unit stops in the same place as for a further goal.
  (across, down) = (goal.x.clamp(-1, max_side) - start.x, goal.y.clamp(-1, max_side) - start.y)
  (dx, dy) = (across.sign(), down.sign())
  steps = if dy == 0 {
    if dx == 0 { return start }
    layer.rows.open_run(start.x, start.y, dx, across.abs())
  } else if dx == 0 {
    layer.columns.open_run(start.y, start.x, dy, down.abs())
  } else if dy > 0 {
    if dx > 0 {
      diagonal_run(layer.rows, Ray { x: start.x, y: start.y, dx: 1, dy: 1 }, down)
    } else {
      diagonal_run(layer.rows, Ray { x: start.x, y: start.y, dx: -1, dy: 1 }, down)
    }
  } else if dx > 0 {
    diagonal_run(layer.rows, Ray { x: start.x, y: start.y, dx: 1, dy: -1 }, -down)
  } else {
    diagonal_run(layer.rows, Ray { x: start.x, y: start.y, dx: -1, dy: -1 }, -down)
  }

  Point { x: start.x + steps * dx, y: start.y + steps * dy }
}

// A blocked corner stops the unit too, even if it would fit at the other end of the step.
inline fn diagonal_run(lines: Lines, ray: Ray, limit: Int) -> Int {
  proved require ray.is_on(lines) and 0 <= limit <= max_side
  claim 0 <= result <= limit

  var done = 0
  while done < limit {
    invariant 0 <= done
      and 0 <= ray.along(done) < lines.length
      and 0 <= ray.line(done) < lines.count

    clear = Ray { ..ray, x: ray.x + done * ray.dx, y: ray.y + done * ray.dy }.clear_steps(lines)
    if clear < lanes { return min(done + clear, limit) }
    done += lanes
  }

  limit
}
