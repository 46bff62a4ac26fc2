import bitpaths { Area, BadWaypoints, Finder, Grid, NoRoute, Point, Progress, check_route }
import parallel
import random
import runtime
import sim
import tasks
import ./answers { compare_check }
import ./helpers { any_cell, at, plain_copy, village, village_door }
import ./plain { PlainMap }

const route_a: List<Point> = [at(0, 6), at(2, 4), at(4, 4), at(5, 3), at(8, 3)]

fn clear_to(x: Int, y: Int, cost: Int) -> Progress {
  Progress { is_clear: true, end: at(x, y), cost }
}

fn stops_at(x: Int, y: Int, cost: Int) -> Progress {
  Progress { is_clear: false, end: at(x, y), cost }
}

test "a route stays clear after an edit somewhere else" {
  var grid = Grid.parse(village, 2)
  expect check_route(grid, route_a) == clear_to(8, 3, 647)

  grid.block(Area { x: 0, y: 0 })
  expect check_route(grid, route_a) == clear_to(8, 3, 647)
}

test "a unit stops short of a shut door or a blocked goal" {
  var grid = Grid.parse(village, 2)
  grid.block(village_door)
  expect check_route(grid, route_a) == stops_at(5, 3, 437)

  grid.open(village_door)
  expect check_route(grid, route_a) == clear_to(8, 3, 647)

  grid.block(Area { x: 8, y: 3 })
  expect check_route(grid, route_a) == stops_at(7, 3, 577)
}

test "it stops at the first thing in its way, which may leave it at its start" {
  var grid = Grid.parse(village, 2)
  grid.block(Area { x: 2, y: 4 })
  grid.block(village_door)
  expect check_route(grid, route_a) == stops_at(1, 5, 99)

  grid.block(Area { x: 1, y: 5 })
  expect check_route(grid, route_a) == stops_at(0, 6, 0)
}

test "it stops before a step that would touch a blocked corner, on either side" {
  var grid = Grid.parse(village, 2)
  grid.block(each(Area { x: 1, y: 4 }, Area { x: 2, y: 5 }))
  expect grid.fits(at(2, 4), 1)
  expect check_route(grid, route_a) == stops_at(1, 5, 99)
}

test "a wide unit is stopped by what a narrow one passes" {
  var grid = Grid.parse(village, 2)
  route = [at(0, 5), at(4, 5)]
  expect check_route(grid, route, 2) == clear_to(4, 5, 280)

  grid.block(Area { x: 3, y: 6 })
  expect check_route(grid, route, 2) == stops_at(1, 5, 70)
  expect check_route(grid, route, 1) == clear_to(4, 5, 280)
}

test "a route may start partway, repeat a waypoint, make a detour or go nowhere" {
  grid = Grid.parse(village, 2)
  expect check_route(grid, [at(3, 4), at(4, 4), at(5, 3), at(8, 3)]) == clear_to(8, 3, 379)
  expect check_route(grid, [at(4, 4), at(4, 4), at(5, 3), at(7, 3), at(8, 3)])
    == clear_to(8, 3, 309)
  expect check_route(grid, [at(0, 0), at(5, 0), at(5, 1), at(0, 1)]) == clear_to(0, 1, 770)
  expect check_route(grid, [at(0, 0)]) == clear_to(0, 0, 0)
}

test "a route that's cut short isn't clear, even if it would have ended there" {
  grid = Grid.parse(village, 2)
  expect check_route(grid, [at(5, 0), at(8, 0), at(5, 0)]) == stops_at(5, 0, 0)
}

test "a route that leaves the map stops at its edge" {
  grid = Grid.parse(village, 2)
  route = [at(9, 0), at(each(1_000_000, Int.max_value()), 0)]
  expect check_route(grid, route) == stops_at(11, 0, 140)
  expect check_route(grid, route, 2) == stops_at(10, 0, 70)
}

// A scan once skipped to the wall round the map, and missed one in the last word of its line.
test "a long leg stops at a wall that runs to the map's edge" {
  (width, wall) = (each(128, 130, 4_096), each(0, 1, 63, 64))
  var grid = Grid.new(width, 1)
  grid.block(Area { x: width - wall, y: 0, width: wall })
  last = width - wall - 1
  expect check_route(grid, [at(0, 0), at(width + 9, 0)]) == stops_at(last, 0, 70 * last)
}

test "waypoints at the ends of an Int's range are judged exactly" {
  grid = Grid.new(5, 5)
  (low, high) = (Int.min_value(), Int.max_value())
  expect check_route(grid, [at(2, 2), at(2, low), at(2, high)]) == stops_at(2, 0, 140)
  expect check_route(grid, [at(2, 2), at(low, low), at(high, high)]) == stops_at(0, 0, 198)
  expect check_route(grid, [at(2, 2), at(high, low + 5)]) == stops_at(4, 0, 198)
  expect check_route(grid, [at(low, high), at(high, low)]) fails NoRoute.start_blocked

  // With sums that wrapped, this would look like one diagonal step.
  expect check_route(grid, [at(0, 0), at(high, 0), at(low, 1)]) fails BadWaypoints.out_of_line(2)
}

test "bad waypoints come before a wall or a blocked start, and the first is blamed" {
  grid = Grid.parse(village, 2)
  expect check_route(grid, []) fails BadWaypoints.no_waypoints
  expect check_route(grid, [at(0, 0), at(2, 1)]) fails BadWaypoints.out_of_line(1)
  expect check_route(grid, [at(0, 0), at(2, 1), at(0, 0)]) fails BadWaypoints.out_of_line(1)
  expect check_route(grid, [at(5, 0), at(8, 0), at(9, 5)]) fails BadWaypoints.out_of_line(2)
  expect check_route(grid, [at(2, 2), at(4, 3)]) fails BadWaypoints.out_of_line(1)
  expect check_route(grid, [at(2, 2), at(2, 0)]) fails NoRoute.start_blocked
  expect check_route(grid, [at(1, 1)], 2) fails NoRoute.start_blocked
}

test "a failure says what's wrong with the waypoints" {
  grid = Grid.parse("#...\n....\n....")
  (waypoints, reason): (List<Point>, Str) = each(
    ([], "the list of waypoints is empty"),
    ([at(1, 0), at(3, 1)], "waypoint 1 isn't in line with the one before it"),
  )
  expect ("{check_route(grid, waypoints).cost}" catch e { "{e}" }) == reason
}

test "too wide a unit panics, even if its waypoints are bad too" {
  sim.allow_panics(1)
  waypoints: List<Point> = each([], [at(0, 0), at(2, 1)], [at(-1, 0)], [at(0, 0)])
  expect tasks.isolated(() => {
    check_route(Grid.new(4, 4, 2), waypoints, 3).cost catch _ { 0 }
  }) fails tasks.StopReport { .. }

  stop = try runtime.last_stop()
  expect stop.kind == "Panic"
}

test "every pair of waypoints in and around every map of nine cells" {
  points = List.filled_by(25, i => at(i % 5 - 1, i / 5 - 1))
  (size, expected) = each((1, 6_672), (2, 196))  // The clear routes, counted by hand.
  var clear = 0
  for walls in 0..1 << 9 {
    grid = Grid.filled_by(3, 3, cell => (walls >> (cell.y * 3 + cell.x)) & 1 == 1, 2)
    plain = plain_copy(grid)
    for start in points {
      for end in points {
        clear += Int(compare_check(grid, plain, [start, end], size) is :clear(_))
      }
    }
  }

  expect clear == expected
}

// Legs of any length and direction. Most end on the map, and a few are out of line.
fn any_route(edit rng: random.Rng, grid: Grid) -> List<Point> {
  var here = any_cell(edit rng, grid)
  var route: List<Point> = [here]
  for _ in 0..rng.below(20) {
    (dx, dy, steps) = (rng.between(-1, 1), rng.between(-1, 1), rng.below(2 << rng.below(14)))
    next = at(here.x + dx * steps + Int(rng.chance(0.01)), here.y + dy * steps)
    if 0 <= next.x < grid.width and 0 <= next.y < grid.height or rng.chance(0.05) {
      route.push(next)
      here = next
    }
  }

  route
}

test "any route gets the plain answer for every size, as an open map fills up" {
  (width, height) = each((20, 20), (64, 64), (130, 200), (9_000, 5), (5, 9_000), (4_096, 3))
  var rng = random.new(width + height), clear = 0, cut_short = 0
  var grid = Grid.new(width, height, 3), plain = PlainMap.new(width, height)
  for round in 0..12 {
    for i in 0..150 {
      verdict = compare_check(grid, plain, any_route(edit rng, grid), 1 + i % 3)
      clear += Int(verdict is :clear(_))
      cut_short += Int(verdict is :cut_short(_))
    }

    for _ in 0..=round {
      (cell, is_blocked) = (any_cell(edit rng, grid), rng.chance(0.8))
      area = Area { x: cell.x, y: cell.y, width: 1 + rng.below(min(3, width - cell.x)) }
      if is_blocked { grid.block(area) } else { grid.open(area) }
      plain.fill(area.x, area.y, area.width, area.height, is_blocked)
    }
  }

  expect clear > 200 and cut_short > 200
}

test "threads that check routes on one grid get the same answers, and leave it as it was" {
  var rng = random.new(5)
  var grid = Grid.new(70, 70)
  var finder = Finder.new(grid)
  routes = List.filled_by(200, _ => {
    copy finder.find(grid, at(0, 0), any_cell(edit rng, grid)).waypoints()
  })

  grid.block(Area { x: 20, y: 20, width: 10, height: 10 })
  before = plain_copy(grid)
  var answers = List<Progress?>.filled(200, none)
  parallel.each_index(4, k => {
    for i, route in routes[k * 50..(k + 1) * 50] {
      answers.chunk(k, 50)[i] = check_route(grid, route) catch _ { none }
    }
  })

  for i, route in routes {
    expect answers[i] == check_route(grid, route)
    _ = compare_check(grid, before, route, 1)
  }
}
