import bitpaths { Area, BadTargets, Finder, Grid, NoRoute, Point, Progress, check_route }
import parallel
import random
import runtime
import sim
import tasks
import ./answers { Order, compare, compare_near }
import ./helpers { Outcome, any_cell, arrives, at, falls_short, plain_copy, village, village_door }
import ./plain { PlainMap }
import ./plain_near { Best, Target }

test "the plain version stops in reach, or else as near as it can get" {
  plain = PlainMap.filled_by(6, 1, (x, _) => x == 3)
  (costs, targets) = (plain.costs_from(0, 0, 1), [Target { x: 5, y: 0, width: 1, height: 1 }])
  expect plain_near.best(plain, costs, 1, targets, 280)
    == Best { cost: 70, has_arrived: true, ends: [(1, 0)] }
  expect plain_near.best(plain, costs, 1, targets, 209)
    == Best { cost: 140, has_arrived: false, ends: [(2, 0)] }
}

const west = Area { x: 2, y: 2, width: 2, height: 2 }
const east = Area { x: 9, y: 2, width: 2, height: 2 }

fn outcome(
  edit finder: Finder,
  grid: Grid,
  start: Point,
  targets: [Area],
  size: Int = 1,
  reach: Int = 0,
) -> Outcome {
  Outcome.of(finder.find_near(grid, start, targets, size, reach))
}

test "a unit stops beside a building, and has arrived if that's in reach" {
  grid = Grid.parse(village, 2)
  var finder = Finder.new(grid)
  expect outcome(edit finder, grid, at(0, 6), [west], reach: 70)
    == arrives(at(2, 4), cost: 198, distance: 70)
  expect outcome(edit finder, grid, at(0, 6), [west])
    == falls_short(at(2, 4), cost: 198, distance: 70)
}

test "a longer reach stops it sooner, or at its start" {
  grid = Grid.parse(village, 2)
  var finder = Finder.new(grid)
  expect outcome(edit finder, grid, at(0, 6), [west], reach: 99)
    == arrives(at(1, 4), cost: 169, distance: 99)
  expect outcome(edit finder, grid, at(0, 6), [west], reach: 210)
    == arrives(at(0, 5), cost: 70, distance: 198)

  reach = each(268, 1_000, Int.max_value())
  expect outcome(edit finder, grid, at(0, 6), [west], reach: reach)
    == arrives(at(0, 6), cost: 0, distance: 268)
  expect finder.find_near(grid, at(0, 6), [west], reach: reach).route.waypoints() == [at(0, 6)]
}

test "a unit waits at a shut door, and goes through once it's open" {
  var grid = Grid.parse(village, 2)
  var finder = Finder.new(grid)
  expect outcome(edit finder, grid, at(0, 6), [east], reach: 70)
    == arrives(at(8, 3), cost: 647, distance: 70)

  grid.block(village_door)
  expect outcome(edit finder, grid, at(0, 6), [east], reach: 70)
    == falls_short(at(5, 3), cost: 437, distance: 280)
  expect outcome(edit finder, grid, at(0, 6), [east], reach: 280)
    == arrives(at(5, 3), cost: 437, distance: 280)

  grid.open(village_door)
  expect outcome(edit finder, grid, at(0, 6), [east], reach: 70)
    == arrives(at(8, 3), cost: 647, distance: 70)
}

test "a wide unit stops at a narrow door, and is measured from its nearest cell" {
  grid = Grid.parse(village, 2)
  var finder = Finder.new(grid)
  expect outcome(edit finder, grid, at(0, 5), [east], 2, 70)
    == falls_short(at(4, 3), cost: 379, distance: 280)
  expect outcome(edit finder, grid, at(0, 0), [Area { x: 5, y: 0 }])
    == arrives(at(5, 0), cost: 350, distance: 0)
  expect outcome(edit finder, grid, at(0, 0), [Area { x: 5, y: 0 }], 2)
    == arrives(at(4, 0), cost: 280, distance: 0)
}

test "the shortest walk wins, and the first of the targets that tie is named" {
  var grid = Grid.parse(village, 2)
  var finder = Finder.new(grid)
  beyond = Area { x: 7, y: 0 }
  expect outcome(edit finder, grid, at(5, 0), [beyond, Area { x: 0, y: 0 }])
    == arrives(at(0, 0), cost: 350, distance: 0, target: 1)

  tied = [beyond, Area { x: 1, y: 0 }, Area { x: 0, y: 0, width: 2 }]
  expect outcome(edit finder, grid, at(5, 0), tied)
    == arrives(at(1, 0), cost: 280, distance: 0, target: 1)

  grid.block(village_door)
  expect outcome(edit finder, grid, at(5, 0), [beyond, Area { x: 0, y: 6 }])
    == arrives(at(0, 6), cost: 647, distance: 0, target: 1)
}

test "on open ground, every reach gets the cheapest way into it" {
  grid = Grid.new(14, 14, 2)
  var finder = Finder.new(grid)
  targets = [Area { x: 12, y: 10, width: 2 }, Area { x: 9, y: 13 }]
  orders = List.filled_by(130, i => Order { targets, reach: 7 * i })
  start = each(at(0, 0), at(2, 0), at(12, 0), at(0, 7))
  expect compare_near(edit finder, grid, start, orders, each(1, 2)) == orders.size
}

test "a target that looks far away is found, behind a crowd that looks nearer" {
  var grid = Grid.new(40, 30)
  grid.block(Area { x: 20, y: 0, height: each(8, 29, 30) })
  var finder = Finder.new(grid)
  crowd = List.filled_by(each(5, 6, 7, 300), i => Area { x: 22 + i % 3, y: i / 3 % 4 })
  orders = List.filled_by(19, x => {
    var targets = copy crowd
    targets.insert(x % 6, Area { x, y: x })
    Order { targets, reach: x % 2 * 100 }
  })

  expect compare_near(edit finder, grid, at(19, 0), orders, 1) == orders.size
}

test "a unit overlaps the last of several buildings, if one position in it is open" {
  var grid = Grid.new(200, 9, 2), finder = Finder.new(grid)
  buildings = [Area { x: 3, y: 2, width: 4, height: 4 }, Area { x: 60, y: 2, width: 70, height: 4 }]
  for building in buildings { grid.block(building) }
  size = each(1, 2)
  expect not outcome(edit finder, grid, at(0, 0), buildings, size).has_arrived

  grid.open(Area {
    x: each(61, 63, 64, 128, 130) - size,
    y: each(3 - size, 5),
    width: size,
    height: size,
  })

  expect compare_near(edit finder, grid, at(0, 0), [Order { targets: buildings, reach: 0 }], size)
    == 1
}

test "a unit that's wider than a word is stopped, by every call, once its gap is a cell narrower" {
  var grid = Grid.new(300, 200, 70), finder = Finder.new(grid)
  grid.block(Area { x: 150, y: 0, height: 200 })
  grid.open(Area { x: 150, y: 60, height: 70 })
  route = finder.find(grid, at(0, 0), at(230, 0), 70)
  kept = copy route.waypoints()
  expect route.cost == 19_580
    and kept == [at(0, 0), at(60, 60), at(151, 60), at(211, 0), at(230, 0)]

  grid.block(Area { x: 150, y: 129 })
  expect check_route(grid, kept, 70) == Progress { is_clear: false, end: at(80, 60), cost: 7_340 }
  expect finder.find(grid, at(0, 0), at(230, 0), 70) fails :unreachable
  expect outcome(edit finder, grid, at(0, 0), [Area { x: 299, y: 0 }], 70)
    == falls_short(at(80, 0), cost: 5_600, distance: 10_500)
}

// These requests spend their allowance, so each finds the last one's chart in the finder.
test "one finder goes round a wall to a long list, and is right again as the gap shuts and opens" {
  var grid = Grid.filled_by(512, 512, cell => cell.x % 8 == 1 and cell.y % 8 == 1, 3)
  grid.block(Area { x: 384, y: 0, height: 472 })
  var finder = Finder.new(grid)
  targets = List.filled_by(1_000, i => Area { x: 400 + i % 100, y: 2 * (i / 100) })
  waypoints = copy finder.find_near(grid, at(2, 2), targets, 3, 70).route.waypoints()
  arrival = arrives(at(398, 19), cost: 76_538, distance: 70, target: 900)
  expect outcome(edit finder, grid, at(2, 2), targets, 3, 70) == arrival

  short = finder.find(grid, at(2, 2), at(2, 10), 3)
  expect short.cost == 560 and short.waypoints() == [at(2, 2), at(2, 10)]

  gap = Area { x: 384, y: 472, height: 40 }
  grid.block(gap)
  expect outcome(edit finder, grid, at(2, 2), targets, 3, 70)
    == falls_short(at(381, 2), cost: 26_530, distance: 1_190, target: 100)

  grid.open(gap)
  expect outcome(edit finder, grid, at(2, 2), targets, 3, 70) == arrival
  expect finder.find_near(grid, at(2, 2), targets, 3, 70).route.waypoints() == waypoints
}

test "bad targets are refused, and then a blocked start" {
  grid = Grid.parse(village, 2)
  var finder = Finder.new(grid)
  expect finder.find_near(grid, at(2, 2), []) fails BadTargets.no_targets
  expect finder.find_near(grid, at(2, 2), [west]) fails NoRoute.start_blocked
  expect finder.find_near(grid, at(-1, Int.max_value()), [west]) fails NoRoute.start_blocked

  start = each(at(0, 0), at(2, 2))
  expect finder.find_near(grid, start, [
    west,
    Area { x: 11, y: 0, width: 2 },
  ]) fails BadTargets.outside_map(1)
  expect finder.find_near(grid, start, [
    west,
    Area { x: 4, y: 4, width: 0 },
  ]) fails BadTargets.no_cells(1)
  expect finder.find_near(grid, start, [Area { x: 40, y: 4, height: 0 }]) fails BadTargets.no_cells(
    0
  )

  far = each(-1, 12, Int.min_value(), Int.max_value())
  expect finder.find_near(grid, start, [
    Area { x: far, y: 0 },
    Area { x: 0, y: 0, width: 0 },
  ]) fails BadTargets.outside_map(0)
  expect finder.find_near(grid, start, [
    Area { x: 0, y: far, height: 1 << 56 },
  ]) fails BadTargets.outside_map(0)
}

test "a failure says what's wrong with the targets" {
  grid = Grid.parse("#...\n....\n....")
  var finder = Finder.new(grid)
  (targets, reason): (List<Area>, Str) = each(
    ([], "the list of targets is empty"),
    ([Area { x: 1, y: 1 }, Area { x: 2, y: 2, width: 0 }], "target 1 has no cells"),
    ([Area { x: 3, y: 0, width: 2 }], "target 0 isn't all on the map"),
  )
  expect ("{finder.find_near(grid, at(1, 1), targets).distance}" catch e { "{e}" }) == reason
}

test "misuse panics, even if the targets are bad too" {
  sim.allow_panics(1)
  (width, height, size) = each((5, 4, 1), (4, 5, 1), (4, 4, 3))
  expect tasks.isolated(() => {
    var finder = Finder.new(Grid.new(4, 4, 2))
    finder.find_near(Grid.new(width, height, 2), at(0, 0), [], size).distance catch _ { 0 }
  }) fails tasks.StopReport { .. }
}

test "every start and one-cell target on every map of nine cells" {
  var finder = Finder.new(Grid.new(3, 3))
  cells = List.filled_by(9, i => at(i % 3, i / 3))
  reach = each(0, 70, 99, 140)
  orders = cells.map(cell => Order { targets: [Area { x: cell.x, y: cell.y }], reach })
  var arrivals = 0
  for walls in 0..1 << 9 {
    grid = Grid.filled_by(3, 3, cell => (walls >> (cell.y * 3 + cell.x)) & 1 == 1)
    for start in cells {
      if grid.fits(start, 1) {
        arrivals += compare_near(edit finder, grid, start, orders, 1)
      }
    }
  }

  expect 0 < arrivals < 9 * 9 * 256  // Some arrive, and some don't.
}

fn any_area(edit rng: random.Rng, grid: Grid, longest: Int) -> Area {
  (x, y) = (rng.below(grid.width), rng.below(grid.height))
  width = rng.between(1, min(longest, grid.width - x))
  Area { x, y, width, height: rng.between(1, min(longest, grid.height - y)) }
}

// It has pillars, buildings and long walls, and is often in several pieces.
fn any_map(edit rng: random.Rng, width: Int, height: Int) -> Grid {
  var grid = Grid.new(width, height, 3)
  for _ in 0..width * height / (4 << rng.below(7)) { grid.block(any_area(edit rng, grid, 1)) }
  for _ in 0..rng.below(6) { grid.block(any_area(edit rng, grid, 8)) }
  for _ in 0..rng.below(8) {
    wall = any_area(edit rng, grid, 200)
    grid.block(if rng.chance(0.5) { Area { ..wall, width: 1 } } else { Area { ..wall, height: 1 } })
  }

  grid
}

fn any_order(edit rng: random.Rng, grid: Grid) -> Order {
  count = if rng.chance(0.3) { rng.between(5, 14) } else { rng.between(1, 3) }
  targets = List.filled_by(count, _ => any_area(edit rng, grid, rng.between(1, 5)))
  Order { targets, reach: [0, 0, 70, 99, rng.below(300), rng.below(2_000)][rng.below(6)] }
}

test "one finder gives the plain answers on random maps, between edits and other searches" (
  seed: u32,
) {
  var rng = random.new(seed)
  (width, height) = [(30, 30), (90, 10), (10, 90), (7, 7)][rng.below(4)]
  var grid = any_map(edit rng, width, height), finder = Finder.new(Grid.new(90, 90))
  for size in 1..=3 {
    start = at(rng.below(width - 2), rng.below(height - 2))
    grid.open(Area { x: start.x, y: start.y, width: size, height: size })
    orders = List.filled_by(3, _ => any_order(edit rng, grid))
    _ = compare_near(edit finder, grid, start, orders, size)
    _ = compare(edit finder, grid, plain_copy(grid), start, [any_cell(edit rng, grid)], size)
  }
}

fn whole_answer(edit finder: Finder, grid: Grid, start: Point, order: Order) -> Text {
  answer = finder.find_near(grid, start, order.targets, 1, order.reach) catch e { return "{e}" }
  cells = answer.route.waypoints().map(cell => "{cell.x},{cell.y}").join(" ")
  "{cells} {answer.has_arrived} {answer.target} {answer.distance}"
}

test "used finders on several threads break ties as a new one does" {
  var rng = random.new(5)
  grid = Grid.filled_by(50, 50, cell => cell.x == 30 or (cell.x * 7 + cell.y * cell.y) % 13 == 0)
  requests = List.filled_by(200, _ => (any_cell(edit rng, grid), any_order(edit rng, grid)))

  var finders = List.filled_by(4, _ => Finder.new(grid))
  var found = List.filled(200, Text())
  parallel.each_index(4, k => {
    for i, (start, order) in requests[k * 50..(k + 1) * 50] {
      _ = finders[k].find(grid, start, at(i, 1)).cost catch _ { 0 }
      found.chunk(k, 50)[i] = whole_answer(edit finders[k], grid, start, order)
    }
  })

  expect found.count(answer => answer.contains("true")) > 40
  expect found.count(answer => answer.contains("false")) > 10
  for i, (start, order) in requests {
    var fresh = Finder.new(grid)
    expect found[i] == whole_answer(edit fresh, grid, start, order)
  }
}

// A game may replay its requests, so a new version has to break ties as this one does.
test "ties are broken as they always have been" {
  var rng = random.new(6), checksum = 0
  for _ in 0..60 {
    grid = any_map(edit rng, 60, 60)
    var finder = Finder.new(grid)
    for _ in 0..20 {
      answer = whole_answer(edit finder, grid, any_cell(edit rng, grid), any_order(edit rng, grid))
      for byte in answer.bytes { checksum = checksum *% 31 +% Int(byte) }
    }
  }

  expect checksum == 3_885_863_088_746_313_213
}

test "a finder refuses an answer that has less room than its own" {
  sim.allow_panics(1)
  expect tasks.isolated(() => {
    (grid, targets) = (Grid.new(2, 2), [Area { x: 1, y: 1 }])
    var finder = Finder.new(Grid.new(9, 9)), smaller = Finder.new(grid)
    swap(
      edit finder.find_near(grid, at(0, 0), targets),
      edit smaller.find_near(grid, at(0, 0), targets),
    )
  }) fails tasks.StopReport { .. }

  stop = try runtime.last_stop()
  expect stop.kind == "Where" and stop.file.ends_with("near.tests")  // At the swap itself.
}
