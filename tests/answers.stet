// Checks the package's answers against the plain searches.
import bitpaths { Area, BadWaypoints, Finder, Grid, NoRoute, Point, check_route }
import ./helpers { plain_copy, plain_targets }
import ./plain { PlainMap }
import ./plain_check { Stop, Verdict }
import ./plain_jumps
import ./plain_near

// Returns how many of the goals have a route. `plain` has to be the same map as `grid`.
pub fn compare(
  edit finder: Finder,
  grid: Grid,
  plain: PlainMap,
  start: Point,
  goals: [Point],
  size: Int,
) -> Int {
  costs = plain.costs_from(start.x, start.y, size)
  var found = 0
  for goal in goals {
    expected = costs[goal.y * grid.width + goal.x]
    request = "size {size} from {start} to {goal}"
    route = finder.find(grid, start, goal, size) catch e {
      if expected is not none or e != plain_failure(plain, start, goal, size) {
        panic("{request}: {e}")
      }

      continue
    }

    waypoints = route.waypoints()
    if route.cost != expected { panic("{request}: the cost is wrong") }
    if waypoints.first() != start or waypoints.last() != goal {
      panic("{request}: an end is wrong")
    }

    cells = waypoints.map(cell => (cell.x, cell.y))
    if plain.walk(cells, size) != expected {
      panic("{request}: the waypoints can't be walked for that cost")
    }

    if verdict_on(grid, waypoints, size)
        != :clear(Stop { x: goal.x, y: goal.y, cost: route.cost }) {
      panic("{request}: a check doesn't find the route clear, at its cost")
    }

    // The plain jump point search takes a search for each goal, so it only gets the first few.
    if found < 40 and cells != plain_jumps.waypoints(plain, cells[0], (goal.x, goal.y), size) {
      panic("{request}: a tie was broken another way")
    }

    found += 1
  }

  found
}

// The reason to give, if there's no route.
fn plain_failure(plain: PlainMap, start: Point, goal: Point, size: Int) -> NoRoute {
  if not plain.fits(start.x, start.y, size) { return :start_blocked }
  if plain.fits(goal.x, goal.y, size) { :unreachable } else { :goal_blocked }
}

pub data Order { targets: List<Area>, reach: Int }

// Returns how many of the orders end with the unit in reach. The unit has to fit at its start.
pub fn compare_near(
  edit finder: Finder,
  grid: Grid,
  start: Point,
  orders: [Order],
  size: Int,
) -> Int {
  plain = plain_copy(grid)
  costs = plain.costs_from(start.x, start.y, size)
  var arrivals = 0
  for order in orders {
    targets = plain_targets(order.targets)
    best = plain_near.best(plain, costs, size, targets, order.reach)
    answer = finder.find_near(grid, start, order.targets, size, order.reach)
    cells = answer.route.waypoints().map(cell => (cell.x, cell.y))
    end = cells[cells.size - 1]
    problem = if answer.has_arrived != best.has_arrived {
      "it's wrong about arriving"
    } else if answer.route.cost != best.cost {
      "the cost is wrong"
    } else if cells[0] != (start.x, start.y) or not best.ends.has(end) {
      "an end is wrong"
    } else if plain.walk(cells, size) != best.cost {
      "the waypoints can't be walked for that cost"
    } else if verdict_on(grid, answer.route.waypoints(), size)
        != :clear(Stop { x: end.0, y: end.1, cost: best.cost }) {
      "a check doesn't find the route clear, at its cost"
    } else if (Int(answer.target), answer.distance)
        != plain_near.nearest(end.0, end.1, size, targets) {
      "the nearest target or its distance is wrong"
    } else {
      arrivals += Int(answer.has_arrived)
      continue
    }

    panic("size {size} from {start} to {order}: {problem}")
  }

  arrivals
}

// Returns what both checks say about a kept route. `plain` has to be the same map as `grid`.
pub fn compare_check(grid: Grid, plain: PlainMap, waypoints: [Point], size: Int) -> Verdict {
  expected = plain_check.check(plain, waypoints.map(point => (point.x, point.y)), size)
  found = verdict_on(grid, waypoints, size)
  if found != expected {
    panic("size {size} along {waypoints}: {found}, and not {expected}")
  }

  found
}

fn verdict_on(grid: Grid, waypoints: [Point], size: Int) -> Verdict {
  progress = check_route(grid, waypoints, size) catch e {
    match e {
      BadWaypoints(_) => return :bad_waypoints
      NoRoute(reason) => if reason is :start_blocked {
        return :start_blocked
      } else {
        panic("{reason}")
      }
    }
  }

  stop = Stop { x: progress.end.x, y: progress.end.y, cost: progress.cost }
  if progress.is_clear { :clear(stop) } else { :cut_short(stop) }
}
