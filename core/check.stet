// Follows a route that a caller has kept, to see how far it still goes.
import ./fan { Ray, lanes }
import ./finder { NoRoute, check_unit_size }
import ./geometry { Point, Side, Step, estimate }
import ./grid { Grid }
import ./layer { Layer }
import ./lines { Lines }

// How far a unit can follow some waypoints.
pub data Progress {
  is_clear: Bool,  // Whether it can follow them all.
  end: Point,      // The last position that it gets to.
  cost: Int,       // The cost of going that far.
}

// Why a list of waypoints was refused. The index is that of the first one that's out of line.
pub type BadWaypoints = no_waypoints | out_of_line(Int)

BadWaypoints is Shown {
  fn text(self) -> Text {
    match self {
      :no_waypoints => "the list of waypoints is empty"
      :out_of_line(i) => "waypoint {i} isn't in line with the one before it"
    }
  }
}

pub fn progress_along(grid: Grid, waypoints: [Point], size: Side) -> Progress
    fails BadWaypoints | NoRoute {
  check_unit_size(grid, size)
  check_waypoints(waypoints)
  if not grid.fits(waypoints[0], size) { fail NoRoute.start_blocked }
  follow(grid.layer(size), waypoints)
}

fn check_waypoints(waypoints: [Point]) fails BadWaypoints {
  if waypoints.is_empty() { fail :no_waypoints }
  for i in 1..waypoints.size {
    (start, end) = (waypoints[i - 1], waypoints[i])
    (across, down) = (gap(start.x, end.x), gap(start.y, end.y))
    if across != 0 and down != 0 and across != down { fail :out_of_line(i) }
  }
}

// A waypoint can be anywhere, so this may not fit in an Int.
inline fn gap(a: Int, b: Int) -> i128 { i128(max(a, b)) - min(a, b) }

simd fn follow(layer: Layer, waypoints: [Point]) -> Progress {
  var here = waypoints[0], cost = 0
  for i in 1..waypoints.size {
    end = go_toward(layer, here, waypoints[i])
    cost = cost.checked_add(estimate(here.cell(), end.cell())) else too_costly()
    if end != waypoints[i] { return Progress { is_clear: false, end, cost } }
    here = end
  }

  Progress { is_clear: true, end: here, cost }
}

// It would take over a trillion waypoints, each a whole map away from the last.
fn too_costly() -> never { panic("the route's cost doesn't fit in an Int") }

// Returns where the unit stops, on its way to a waypoint that's in line with it.
inline fn go_toward(layer: Layer, start: Point, goal: Point) -> Point {
  if start.y == goal.y {
    Point { x: go_along(layer.rows, start.x, goal.x, start.y), y: start.y }
  } else if start.x == goal.x {
    Point { x: start.x, y: go_along(layer.columns, start.y, goal.y, start.x) }
  } else if goal.x > start.x {
    if goal.y > start.y {
      go_diagonally(layer, start, 1, 1, goal.y)
    } else {
      go_diagonally(layer, start, 1, -1, goal.y)
    }
  } else if goal.y > start.y {
    go_diagonally(layer, start, -1, 1, goal.y)
  } else {
    go_diagonally(layer, start, -1, -1, goal.y)
  }
}

inline fn go_along(lines: Lines, start: Int, goal: Int, line: Int) -> Int {
  if goal > start {
    min(goal, start + lines.distance_to_wall(start, line, 1) - 1)
  } else {
    max(goal, start - lines.distance_to_wall(start, line, -1) + 1)
  }
}

// A blocked corner stops the unit too, even if it would fit at the other end of the step.
inline fn go_diagonally(layer: Layer, start: Point, dx: Step, dy: Step, goal_y: Int) -> Point {
  var done = 0
  loop {
    ray = Ray { x: start.x + done * dx, y: start.y + done * dy, dx, dy }
    clear = ray.clear_steps(layer.rows)
    done += clear
    y = start.y + done * dy
    if if dy > 0 { y >= goal_y } else { y <= goal_y } {
      return Point { x: start.x + (goal_y - start.y) * dx * dy, y: goal_y }
    }

    if clear < lanes { return Point { x: start.x + done * dx, y } }
  }
}
