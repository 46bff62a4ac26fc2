// Compares check_route with the plain version on maps of a game's size, on the longest allowed, and
// with a great many waypoints.
import bitpaths { Area, Finder, Grid, Point }
import random
import ../bench/worlds { Terrain }
import ../tests/answers { compare_check }
import ../tests/helpers { plain_copy }
import ../tests/plain { PlainMap }
import ../tests/plain_check { Stop }

// Buildings go up after the routes are found, and each unit checks its own from every waypoint.
fn compare_kept(terrain: Terrain) {
  var rng = random.new(4)
  var grid = worlds.build(terrain, 1_024, edit rng)
  var finder = Finder.new(grid), routes = List<(List<Point>, Int)>()
  for request in worlds.requests(grid, 300, 1_024, edit rng) {
    route = finder.find(grid, request.start, request.goal, request.unit_size) catch _ { continue }
    routes.push((copy route.waypoints(), request.unit_size))
  }

  for _ in 0..40 {
    grid.block(Area { x: rng.below(1_012), y: rng.below(1_012), width: 12, height: 12 })
  }

  plain = plain_copy(grid)
  var clear = 0
  for (waypoints, size) in routes {
    clear += Int(compare_check(grid, plain, waypoints, size) is :clear(_))
    for i in 1..waypoints.size { _ = compare_check(grid, plain, waypoints[i..], size) }
  }

  Console.print("{terrain.name}: {clear} of {routes.size} are still clear, as they should be")
  if min(clear, routes.size - clear) < 20 { panic("too few routes differ for this to test much") }
}

// The route zigzags to the far end, comes straight back, and then runs off the far end.
fn compare_longest(is_tall: Bool) {
  (width, height) = if is_tall { (4, 65_535) } else { (65_535, 4) }
  var grid = Grid.new(width, height), plain = PlainMap.new(width, height)
  var cells = List.filled_by(65_535, i => (i, i % 2))
  cells.extend([(65_534, 3), (0, 3), (0, 2), (65_535, 2)])
  waypoints =
    cells.map(((a, b)) => if is_tall { Point { x: b, y: a } } else { Point { x: a, y: b } })
  for count in [waypoints.size - 1, waypoints.size] {
    _ = compare_check(grid, plain, waypoints[..count], 1)
  }

  for wall in [65_533, 65_472, 4_096, 4_095, 1] {
    for line in [2, 3] {
      (x, y) = if is_tall { (line, wall) } else { (wall, line) }
      grid.block(Area { x, y })
      plain.fill(x, y, 1, 1, true)
      _ = compare_check(grid, plain, waypoints, 1)
      grid.open(Area { x, y })
      plain.fill(x, y, 1, 1, false)
    }
  }
}

// A patrol that's long enough for its cost to need more than 32 bits.
fn compare_patrol(legs: Int) {
  waypoints = List.filled_by(legs + 1, i => Point { x: i % 2 * 22, y: i % 2 * 22 })
  verdict = compare_check(Grid.new(23, 23), PlainMap.new(23, 23), waypoints, 1)
  if verdict != :clear(Stop { x: 0, y: 0, cost: legs * 22 * 99 }) {
    panic("the patrol is {verdict}")
  }
}

fn main() {
  for terrain in Terrain.all { compare_kept(terrain) }
  compare_longest(false)
  compare_longest(true)
  compare_patrol(2_000_000)
}
