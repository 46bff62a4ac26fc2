// Checks the package's answers against the plain searches, for the scripts in test/.
import bitpaths { Finder, Grid, Point }
import ./plain { PlainMap }
import ./plain_jumps

// Returns how many of the goals have a route.
pub fn compare(edit finder: Finder, grid: Grid, start: Point, goals: [Point], size: Int) -> Int {
  plain = PlainMap.filled_by(grid.width, grid.height, (x, y) => grid.is_blocked(Point { x, y }))
  costs = plain.costs_from(start.x, start.y, size)
  var found = 0
  for goal in goals {
    expected = costs[goal.y * grid.width + goal.x]
    request = "size {size} from {start} to {goal}"
    route = finder.find(grid, start, goal, size) catch e {
      if expected is not none { panic("{request}: {e}") }
      continue
    }

    waypoints = route.waypoints()
    if route.cost != expected { panic("{request}: the cost is wrong") }
    if waypoints.first() != start or waypoints.last() != goal {
      panic("{request}: an end is wrong")
    }

    cells = waypoints.map(cell => (cell.x, cell.y))
    if plain.walk(cells, size) != expected {
      panic("{request}: the waypoints can't be walked for that cost")
    }

    // The plain jump point search takes a search for each goal, so it only gets the first few.
    if found < 40 and cells != plain_jumps.waypoints(plain, cells[0], (goal.x, goal.y), size) {
      panic("{request}: a tie was broken another way")
    }

    found += 1
  }

  found
}
