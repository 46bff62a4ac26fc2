// This file is only here for its proofs, and the package's users can't import it. A finder lends
// its answers, so find and find_near can't have claims of their own. They're made here, of a
// caller.
import ./bitpaths {
  Area, BadTargets, BadWaypoints, Finder, Grid, NoRoute, Point, Progress, Reach, Side, check_route,
}
import ./core/rules {
  are_good_targets, are_good_waypoints, distance, is_cut_short, is_first_nearest, is_walk,
  walk_cost,
}

pub data Answer { cost: Int, waypoints: List<Point> }

// These hold whatever the finder was used for before, and however the grid has been edited.
pub fn find_route(edit finder: Finder, grid: Grid, start: Point, goal: Point, size: Side) -> Answer
    fails NoRoute {
  require size <= grid.max_unit_size

  // The unit can walk from its start to its goal, for the cost that it's told.
  claim if succeeds {
    is_walk(grid, size, result.waypoints, start, goal)
      and walk_cost(result.waypoints) == result.cost
  }

  // No walk is cheaper.
  claim if succeeds {
    every other: List<Point> {
      if is_walk(grid, size, other, start, goal) { walk_cost(other) >= result.cost }
    }
  }

  // It only fails if there's no walk at all.
  claim if fails {
    every other: List<Point> { not is_walk(grid, size, other, start, goal) }
  }

  claim (fails :start_blocked) == not grid.has_room(start.x, start.y, size, size)
  claim (fails :goal_blocked)
    == (grid.has_room(start.x, start.y, size, size)
      and not grid.has_room(goal.x, goal.y, size, size))

  route = finder.find(grid, start, goal, size)
  Answer { cost: route.cost, waypoints: copy route.waypoints() }
}

// A search only panics if it's misused, and leaves its finder fit for all the maps that it was.
pub fn find_cost(edit finder: Finder, grid: Grid, start: Point, goal: Point, size: Side) -> Int
    fails NoRoute {
  proved require size <= grid.max_unit_size and finder.covers(grid.width, grid.height)
  claim never panics
  claim every width: Side {
    every height: Side {
      if (old finder).covers(width, height) { finder.covers(width, height) }
    }
  }

  finder.find(grid, start, goal, size).cost
}

// A check on the rules themselves, which are neither too strict nor too loose. One step is a walk
// exactly when the unit fits at both of its ends and on both sides, and it has the published cost.
pub proof fn one_step_is_a_walk(grid: Grid, size: Side, start: Point, end: Point) {
  require size <= grid.max_unit_size, max((end.x - start.x).abs(), (end.y - start.y).abs()) == 1
  claim is_walk(grid, size, [start, end], start, end)
    == (grid.fits(start, size)
      and grid.fits(end, size)
      and grid.fits(Point { x: start.x, y: end.y }, size)
      and grid.fits(Point { x: end.x, y: start.y }, size))
  claim walk_cost([start, end])
    == if start.x != end.x and start.y != end.y {
      bitpaths.diagonal_cost
    } else {
      bitpaths.straight_cost
    }

  rules.one_step_is_clear(grid, size, start, end)
}

pub fn count_waypoints(
  edit finder: Finder,
  grid: Grid,
  start: Point,
  goal: Point,
  size: Side,
) -> Size {
  require size <= grid.max_unit_size
  claim never allocates

  route = finder.find(grid, start, goal, size)
  route.waypoints().size
}

pub data NearAnswer {
  cost: Int,
  waypoints: List<Point>,
  end: Point,
  has_arrived: Bool,
  target: Int,
  distance: Int,
}

// These too hold whatever the finder was used for before, and however the grid has been edited.
pub fn find_approach(
  edit finder: Finder,
  grid: Grid,
  start: Point,
  targets: [Area],
  size: Side,
  reach: Reach,
) -> NearAnswer fails BadTargets | NoRoute {
  require size <= grid.max_unit_size

  // The unit can walk its waypoints, for the cost that it's told.
  claim if succeeds {
    is_walk(grid, size, result.waypoints, start, result.end)
      and walk_cost(result.waypoints) == result.cost
  }

  // It's told the truth about where they end.
  claim if succeeds {
    is_first_nearest(size, result.end, targets, result.target)
      and result.distance == distance(size, result.end, targets[result.target])
      and result.has_arrived == (result.distance <= reach)
  }

  // If it hasn't arrived, no walk ends in reach, or any nearer to a target.
  claim if succeeds and not result.has_arrived {
    every other: List<Point> {
      every end: Point {
        if is_walk(grid, size, other, start, end) {
          every target in targets { distance(size, end, target) >= result.distance > reach }
        }
      }
    }
  }

  // No cheaper walk ends in reach, or as near to a target.
  claim if succeeds {
    every other: List<Point> {
      every end: Point {
        if is_walk(grid, size, other, start, end) and walk_cost(other) < result.cost {
          every target in targets { distance(size, end, target) > max(reach, result.distance) }
        }
      }
    }
  }

  // It only fails for bad targets, or else for a blocked start.
  claim succeeds
    == (are_good_targets(grid, targets) and grid.has_room(start.x, start.y, size, size))
  claim (fails BadTargets) == not are_good_targets(grid, targets)
  claim fails BadTargets or fails NoRoute.start_blocked or succeeds

  answer = finder.find_near(grid, start, targets, size, reach)
  waypoints = answer.route.waypoints()
  NearAnswer {
    cost: answer.route.cost,
    waypoints: copy waypoints,
    end: waypoints[waypoints.size - 1],
    has_arrived: answer.has_arrived,
    target: answer.target,
    distance: answer.distance,
  }
}

// It only panics if it's misused, and leaves its finder fit for all the maps that it was.
pub fn find_distance(
  edit finder: Finder,
  grid: Grid,
  start: Point,
  targets: [Area],
  size: Side,
  reach: Reach,
) -> Int fails BadTargets | NoRoute {
  proved require size <= grid.max_unit_size and finder.covers(grid.width, grid.height)
  claim never panics
  claim never allocates
  claim every width: Side {
    every height: Side {
      if (old finder).covers(width, height) { finder.covers(width, height) }
    }
  }

  finder.find_near(grid, start, targets, size, reach).distance
}

// A check on the rule for distances: it's the least cost between a cell under the unit and one of
// the target's, at 70 and 99 a step.
pub proof fn distance_is_between_nearest_cells(size: Side, position: Point, target: Area) {
  spec least = distance(size, position, target)

  require target.width > 0, target.height > 0

  claim every cells: CellPair {
    if cells.joins(size, position, target) { cells.cost() >= least }
  }

  claim any cells: CellPair {
    cells.joins(size, position, target) and cells.cost() == least
  }

  (x, y) = (
    min(max(target.x, position.x), position.x + size - 1),
    min(max(target.y, position.y), position.y + size - 1),
  )
  nearest = CellPair {
    x,
    y,
    target_x: min(max(x, target.x), target.x + target.width - 1),
    target_y: min(max(y, target.y), target.y + target.height - 1),
  }

  prove nearest.joins(size, position, target) and nearest.cost() == least
}

spec data CellPair { x: Int, y: Int, target_x: Int, target_y: Int }

spec fn CellPair.joins(self, size: Int, position: Point, target: Area) -> Bool {
  position.x <= @x < position.x + size
    and position.y <= @y < position.y + size
    and target.x <= @target_x < target.x + target.width
    and target.y <= @target_y < target.y + target.height
}

spec fn CellPair.cost(self) -> Int {
  (across, down) = (max(@x - @target_x, @target_x - @x), max(@y - @target_y, @target_y - @y))
  diagonal_steps = min(across, down)
  99 * diagonal_steps + 70 * (across + down - 2 * diagonal_steps)
}

// These hold for any waypoints, wherever they came from.
pub fn check_kept_route(grid: Grid, waypoints: [Point], size: Side) -> Progress
    fails BadWaypoints | NoRoute {
  require size <= grid.max_unit_size

  // The unit fits where it's told that it stops.
  claim if succeeds { grid.has_room(result.end.x, result.end.y, size, size) }

  // A route is clear exactly when it can be walked.
  claim if succeeds {
    result.is_clear == is_walk(grid, size, waypoints, waypoints[0], waypoints[waypoints.size - 1])
  }

  claim if succeeds and result.is_clear {
    result.end == waypoints[waypoints.size - 1] and result.cost == walk_cost(waypoints)
  }

  // Otherwise the unit can walk it as far as it's told, for that cost, and not a step further.
  claim if succeeds and not result.is_clear {
    any next in 1..waypoints.size {
      is_cut_short(grid, size, waypoints, next, result.end, result.cost)
    }
  }

  // It only fails for bad waypoints, or else for a blocked start.
  claim succeeds
    == (are_good_waypoints(waypoints) and grid.has_room(waypoints[0].x, waypoints[0].y, size, size))
  claim (fails BadWaypoints) == not are_good_waypoints(waypoints)
  claim fails BadWaypoints or fails NoRoute.start_blocked or succeeds

  check_route(grid, waypoints, size)
}

// A check only panics if it's misused, or if there are so many waypoints that their cost overflows.
pub fn check_cost(grid: Grid, waypoints: [Point], size: Side) -> Int fails BadWaypoints | NoRoute {
  proved require size <= grid.max_unit_size and waypoints.size <= 1_000_000_000_000
  claim never panics
  claim never allocates
  claim terminates

  check_route(grid, waypoints, size).cost
}

// A route that has just been found is clear, at the cost that was given.
pub fn check_new_route(
  edit finder: Finder,
  grid: Grid,
  start: Point,
  goal: Point,
  size: Side,
) -> Bool fails NoRoute {
  require size <= grid.max_unit_size
  claim if succeeds { result }

  route = finder.find(grid, start, goal, size)
  proof rules.walk_has_good_waypoints(grid, size, route.waypoints(), start, goal)
  progress = check_route(grid, route.waypoints(), size) catch _ { return false }
  progress == Progress { is_clear: true, end: goal, cost: route.cost }
}

// So is one that goes near some targets.
pub fn check_new_approach(
  edit finder: Finder,
  grid: Grid,
  start: Point,
  targets: [Area],
  size: Side,
  reach: Reach,
) -> Bool fails BadTargets | NoRoute {
  require size <= grid.max_unit_size
  claim if succeeds { result }

  answer = finder.find_near(grid, start, targets, size, reach)
  waypoints = answer.route.waypoints()
  end = waypoints[waypoints.size - 1]
  proof rules.walk_has_good_waypoints(grid, size, waypoints, start, end)
  progress = check_route(grid, waypoints, size) catch _ { return false }
  progress == Progress { is_clear: true, end, cost: answer.route.cost }
}
