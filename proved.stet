// This file is only here for its proofs, and the package's users can't import it. Finder.find lends
// its route, so it can't have claims of its own. They're made here, of a caller.
import ./bitpaths { Finder, Grid, NoRoute, Point, Side }
import ./core/rules { is_walk, walk_cost }

pub data Answer { cost: Int, waypoints: List<Point> }

// These hold whatever the finder was used for before, and however the grid has been edited.
pub fn find_route(edit finder: Finder, grid: Grid, start: Point, goal: Point, size: Side) -> Answer
    fails NoRoute {
  require size <= grid.max_unit_size

  // The unit can walk from its start to its goal, for the cost that it's told.
  claim if succeeds {
    is_walk(grid, size, result.waypoints, start, goal)
      and walk_cost(result.waypoints) == result.cost
  }

  // No walk is cheaper.
  claim if succeeds {
    every other: List<Point> {
      if is_walk(grid, size, other, start, goal) { walk_cost(other) >= result.cost }
    }
  }

  // It only fails if there's no walk at all.
  claim if fails {
    every other: List<Point> { not is_walk(grid, size, other, start, goal) }
  }

  claim (fails :start_blocked) == not grid.has_room(start.x, start.y, size, size)
  claim (fails :goal_blocked)
    == (grid.has_room(start.x, start.y, size, size)
      and not grid.has_room(goal.x, goal.y, size, size))

  route = finder.find(grid, start, goal, size)
  Answer { cost: route.cost, waypoints: copy route.waypoints() }
}

// A search only panics if it's misused, and leaves its finder fit for all the maps that it was.
pub fn find_cost(edit finder: Finder, grid: Grid, start: Point, goal: Point, size: Side) -> Int
    fails NoRoute {
  proved require size <= grid.max_unit_size and finder.covers(grid.width, grid.height)
  claim never panics
  claim every width: Side {
    every height: Side {
      if (old finder).covers(width, height) { finder.covers(width, height) }
    }
  }

  finder.find(grid, start, goal, size).cost
}

// A check on the rules themselves, which are neither too strict nor too loose. One step is a walk
// exactly when the unit fits at both of its ends and on both sides, and it has the published cost.
pub proof fn one_step_is_a_walk(grid: Grid, size: Side, start: Point, end: Point) {
  require size <= grid.max_unit_size, max((end.x - start.x).abs(), (end.y - start.y).abs()) == 1
  claim is_walk(grid, size, [start, end], start, end)
    == (grid.fits(start, size)
      and grid.fits(end, size)
      and grid.fits(Point { x: start.x, y: end.y }, size)
      and grid.fits(Point { x: end.x, y: start.y }, size))
  claim walk_cost([start, end])
    == if start.x != end.x and start.y != end.y {
      bitpaths.diagonal_cost
    } else {
      bitpaths.straight_cost
    }

  rules.one_step_is_clear(grid, size, start, end)
}

pub fn count_waypoints(
  edit finder: Finder,
  grid: Grid,
  start: Point,
  goal: Point,
  size: Side,
) -> Size {
  require size <= grid.max_unit_size
  claim never allocates

  route = finder.find(grid, start, goal, size)
  route.waypoints().size
}
