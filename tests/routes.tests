import bitpaths { Area, Finder, Grid, Point }
import parallel
import random
import runtime
import sim
import tasks
import ./answers { compare }
import ./helpers { any_cell, at, plain_copy }
import ./plain { PlainMap }
import ./plain_jumps

fn all_cells(grid: Grid) -> List<Point> {
  List.filled_by(grid.width * grid.height, i => Point { x: i % grid.width, y: i / grid.width })
}

test "every route on every map of twelve cells" {
  (width, height) = each((4, 3), (3, 4))
  var finder = Finder.new(Grid.new(width, height))
  for walls in 0..1 << 12 {
    grid = Grid.filled_by(width, height, cell => (walls >> (cell.y * width + cell.x)) & 1 == 1)
    plain = plain_copy(grid)
    cells = all_cells(grid).filter(cell => not grid.is_blocked(cell))
    for start in cells {
      expect compare(edit finder, grid, plain, start, cells, 1) > 0
    }
  }
}

// A pillar, or a wall that runs across or down.
fn any_obstacle(edit rng: random.Rng, grid: Grid) -> Area {
  corner = any_cell(edit rng, grid)
  longest = if rng.chance(0.2) { 40 } else { 2 }
  width = 1 + rng.below(min(longest, grid.width - corner.x))
  height = 1 + rng.below(min(longest, grid.height - corner.y))
  if rng.chance(0.5) {
    Area { x: corner.x, y: corner.y, width }
  } else {
    Area { x: corner.x, y: corner.y, height }
  }
}

test "one finder gives the plain answers for every size, as an open map fills up" {
  (width, height) = each((24, 24), (64, 20), (20, 64), (140, 12), (12, 140), (70, 70))
  var rng = random.new(width * 1_000 + height)
  var grid = Grid.new(width, height, 3), plain = PlainMap.new(width, height)
  var finder = Finder.new(grid), found = 0
  for _ in 0..20 {
    for _ in 0..width * height / 150 {
      area = any_obstacle(edit rng, grid)
      is_blocked = rng.chance(0.7)
      if is_blocked { grid.block(area) } else { grid.open(area) }
      plain.fill(area.x, area.y, area.width, area.height, is_blocked)
    }

    for size in 1..=3 {
      goals = List.filled_by(60, _ => any_cell(edit rng, grid))
      found += compare(edit finder, grid, plain, any_cell(edit rng, grid), goals, size)
    }
  }

  expect found > 500
}

fn expect_plain_waypoints(edit rng: random.Rng, width: Int, height: Int, obstacles: Int) {
  var grid = Grid.new(width, height, 2)
  for _ in 0..obstacles { grid.block(any_obstacle(edit rng, grid)) }

  plain = plain_copy(grid)
  var finder = Finder.new(grid)
  for _ in 0..6 {
    (start, goal, size) = (any_cell(edit rng, grid), any_cell(edit rng, grid), rng.between(1, 2))
    if not grid.fits(start, size) or not grid.fits(goal, size) { continue }
    found = waypoints_or_empty(edit finder, grid, start, goal, size).map(cell => (cell.x, cell.y))
    expect found == plain_jumps.waypoints(plain, (start.x, start.y), (goal.x, goal.y), size)
  }
}

test "of the routes that tie, the one given is the plain jump point search's" (seed: u32) {
  var rng = random.new(seed)
  (width, height) = (rng.between(1, 150), rng.between(1, 150))
  obstacles = width * height / (8 << rng.below(7))
  expect_plain_waypoints(edit rng, width, height, obstacles)
}

test "the same goes for long, thin maps that are mostly open" (seed: u32, is_tall: Bool) {
  var rng = random.new(seed)
  (long, thin, obstacles) = (rng.between(4_000, 9_000), rng.between(1, 12), rng.below(12))
  (width, height) = if is_tall { (thin, long) } else { (long, thin) }
  expect_plain_waypoints(edit rng, width, height, obstacles)
}

test "a clear way down and left loses its tie to a jump point below the start" {
  var grid = Grid.new(5, 9)
  var finder = Finder.new(grid)
  expect finder.find(grid, at(2, 0), at(0, 8)).waypoints() == [at(2, 0), at(0, 2), at(0, 8)]

  grid.block(Area { x: 1, y: 3 })
  found = finder.find(grid, at(2, 0), at(0, 8)).waypoints().map(cell => (cell.x, cell.y))
  expect found == [(2, 0), (2, 4), (0, 6), (0, 8)]
  expect found == plain_jumps.waypoints(plain_copy(grid), (2, 0), (0, 8), 1)
}

test "a start or a goal that's off the map is blocked" {
  grid = Grid.new(3, 3)
  var finder = Finder.new(grid)
  outside = Point { x: each(-1, 3, Int.max_value()), y: each(0, Int.min_value()) }
  expect finder.find(grid, outside, Point { x: 0, y: 0 }) fails :start_blocked
  expect finder.find(grid, Point { x: 0, y: 0 }, outside) fails :goal_blocked
}

test "a failure says at which end the unit doesn't fit" {
  grid = Grid.parse("#...\n....\n....")
  var finder = Finder.new(grid)
  (start, goal, reason) = each(
    (at(0, 0), at(1, 1), "the unit doesn't fit at its start"),
    (at(1, 1), at(0, 0), "the unit doesn't fit at its goal"),
  )
  expect ("{finder.find(grid, start, goal).cost}" catch e { "{e}" }) == reason
}

test "a route has a waypoint at each end and each turn" {
  grid = Grid.new(200, 9)
  var finder = Finder.new(grid)
  route = finder.find(grid, at(0, 0), at(199, 3))
  expect route.cost == 3 * 99 + 196 * 70 and route.waypoints() == [at(0, 0), at(3, 3), at(199, 3)]

  staying = finder.find(grid, at(5, 5), at(5, 5))
  expect staying.cost == 0 and staying.waypoints() == [at(5, 5)]
}

// A scan once took one part of this map's summary for the next, and ran off the end.
test "a route along a map that's thinner than a sweep, and longer than a word of its summary" {
  var grid = Grid.new(4_300, 2)
  grid.block(Area { x: 2_000, y: 1 })
  grid.block(Area { x: 4_100, y: 0 })
  var finder = Finder.new(grid)
  expect compare(edit finder, grid, plain_copy(grid), at(4_110, 0), [at(0, 1)], 1) == 1
}

test "a unit goes round a corner, and can't slip between two" {
  var grid = Grid.parse(".#\n..")
  var finder = Finder.new(grid)
  expect finder.find(grid, at(0, 0), at(1, 1)).waypoints() == [at(0, 0), at(0, 1), at(1, 1)]

  grid.block(Area { x: 0, y: 1 })
  expect finder.find(grid, at(0, 0), at(1, 1)) fails :unreachable
}

test "a wide unit waits until the door is as wide as it is" {
  var grid = Grid.new(9, 5, 2)
  var finder = Finder.new(grid)
  grid.block(Area { x: 4, y: 0, height: 5 })
  expect finder.find(grid, at(0, 1), at(7, 1)) fails :unreachable

  grid.open(Area { x: 4, y: 1 })
  expect finder.find(grid, at(0, 1), at(7, 1)).cost == 7 * 70
  expect finder.find(grid, at(0, 1), at(7, 1), 2) fails :unreachable

  grid.open(Area { x: 4, y: 2 })
  expect finder.find(grid, at(0, 1), at(7, 1), 2).waypoints() == [at(0, 1), at(7, 1)]
}

test "a finder also works on a smaller map" {
  var finder = Finder.new(Grid.new(9, 9))
  grid = Grid.parse(each("...\n.#.\n...", ".#...\n...#."))
  cells = all_cells(grid)
  for start in cells {
    expect compare(edit finder, grid, plain_copy(grid), start, cells, 1)
      == if grid.is_blocked(start) { 0 } else { 8 }
  }
}

test "it's a panic to use a finder on a larger map, or to ask about too wide a unit" {
  sim.allow_panics(1)
  (width, height, size) = each((5, 4, 1), (4, 5, 1), (4, 4, 3))
  expect tasks.isolated(() => {
    var finder = Finder.new(Grid.new(4, 4, 2))
    waypoints_or_empty(edit finder, Grid.new(width, height, 2), at(0, 0), at(1, 1), size).size
  }) fails tasks.StopReport { .. }
}

fn swap_routes(edit first: Finder, edit second: Finder) {
  (grid, corner) = (Grid.new(1, 1), at(0, 0))
  swap(edit first.find(grid, corner, corner), edit second.find(grid, corner, corner))
}

const zigzag = ".#...\n.#.#.\n...#."

test "a finder refuses a route that has less room than its own, so no later search runs out" {
  sim.allow_panics(1)
  grid = Grid.parse(zigzag)
  expect tasks.isolated(() => {
    var finder = Finder.new(grid), smaller = Finder.new(Grid.new(2, 2))
    swap_routes(edit finder, edit smaller)
    waypoints_or_empty(edit finder, grid, at(0, 0), at(4, 2)).size
  }) fails tasks.StopReport { .. }

  stop = try runtime.last_stop()
  expect stop.kind == "Where" and stop.file.ends_with("routes.tests")  // At the swap itself.
}

test "finders of one size can swap routes" {
  grid = Grid.parse(zigzag)
  var finder = Finder.new(grid), twin = Finder.new(grid)
  swap_routes(edit finder, edit twin)
  expect compare(edit finder, grid, plain_copy(grid), at(0, 0), all_cells(grid), 1) == 11
}

test "the plain walk refuses a cut corner, a narrow gap, a crooked leg and a needless waypoint" {
  plain = plain_copy(Grid.parse("..#..\n.....\n..#.."))
  expect plain.walk([(0, 1), (3, 1), (4, 0)], 1) == 3 * 70 + 99
  expect plain.walk([(1, 0), (2, 1)], 1) is none
  expect plain.walk([(0, 1), (3, 1)], 2) is none
  expect plain.walk([(0, 0), (1, 2)], 1) is none
  expect plain.walk([(0, 1), (1, 1), (2, 1)], 1) is none
}

// Pillars make the search long enough for the scout to take its turns.
test "a room in a forest of pillars can be reached exactly when its door is open" {
  var grid = Grid.filled_by(90, 90, cell => cell.x % 3 == 1 and cell.y % 3 == 1)
  var finder = Finder.new(grid)
  grid.block(Area { x: 60, y: 60, width: 12, height: 12 })
  grid.open(Area { x: 61, y: 61, width: 10, height: 10 })
  grid.block(Area { x: 65, y: 65 })
  door = Area { x: 71, y: 65 }
  cells = [at(0, 0), at(62, 62), at(70, 61), at(59, 62), at(89, 89)]
  for is_shut in [true, false, true] {
    if is_shut { grid.block(door) } else { grid.open(door) }
    plain = plain_copy(grid)
    for start in cells {
      expect (compare(edit finder, grid, plain, start, cells, 1) < cells.size) == is_shut
    }
  }
}

fn waypoints_or_empty(
  edit finder: Finder,
  grid: Grid,
  start: Point,
  goal: Point,
  size: Int = 1,
) -> List<Point> {
  route = finder.find(grid, start, goal, size) catch _ { return [] }
  copy route.waypoints()
}

test "finders that share a grid on several threads answer as a new finder would" {
  var rng = random.new(3)
  var grid = Grid.new(70, 70)
  for _ in 0..300 { grid.block(any_obstacle(edit rng, grid)) }
  requests = List.filled_by(200, _ => (any_cell(edit rng, grid), any_cell(edit rng, grid)))

  var finders = List.filled_by(4, _ => Finder.new(grid))
  var routes = List.filled(200, List<Point>())
  parallel.each_index(4, k => {
    for i, (start, goal) in requests[k * 50..(k + 1) * 50] {
      routes.chunk(k, 50)[i] = waypoints_or_empty(edit finders[k], grid, start, goal)
    }
  })

  expect routes.count(route => route.size > 2) > 50
  for i, (start, goal) in requests {
    var fresh = Finder.new(grid)
    expect routes[i] == waypoints_or_empty(edit fresh, grid, start, goal)
  }
}
