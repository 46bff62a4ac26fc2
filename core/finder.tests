// A small map never spends a request's real allowance, so these run out of one at any point.
import random
import ../bench/hazards { Hazard }

const plenty = 1 << 56

fn any_map(edit rng: random.Rng) -> Grid {
  (width, height) = (rng.between(10, 90), rng.between(10, 90))
  var grid = hazards.draw(Hazard.all[rng.below(Hazard.all.size)], width, height, edit rng)
  hazards.add_wall(edit grid, rng.below(width), rng.below(3) * 4)
  grid
}

fn open_any_position(edit grid: Grid, edit rng: random.Rng, size: Side) -> Point {
  (x, y) = (rng.below(grid.width - 1), rng.below(grid.height - 1))
  grid.open(Area { x, y, width: size, height: size })
  Point { x, y }
}

fn any_allowance(edit rng: random.Rng) -> Size { rng.below(1 << rng.below(17)) }

fn Finder.way_within(
  edit self,
  left: Size,
  layer: Layer,
  start: Point,
  goal: Point,
) -> List<Point> {
  var scout = GoalScout.new(layer, start, goal), allowance = Allowance { left }
  query = Query { layer, start: start.cell(), goal: :at(goal.cell()) }
  if not @run(query, edit scout, edit allowance) { return [] }
  copy @approach.route.waypoints()
}

test "a route is the same whenever the allowance runs out" (seed: u32) {
  var rng = random.new(seed), finder = Finder.new(Grid.new(90, 90))
  for _ in 0..4 {
    var grid = any_map(edit rng)
    size = rng.between(1, 2)
    start = open_any_position(edit grid, edit rng, size)
    goal = open_any_position(edit grid, edit rng, size)
    if start == goal { continue }
    found = finder.way_within(any_allowance(edit rng), grid.layer(size), start, goal)
    expect found == finder.way_within(plenty, grid.layer(size), start, goal)
  }
}

// Returns the waypoints and their cost.
fn Finder.approach_within(
  edit self,
  left: Size,
  layer: Layer,
  start: Point,
  targets: Targets,
) -> (List<Point>, Int) {
  var allowance = Allowance { left }
  _ = @go_near(layer, start, targets, edit allowance)
  (copy @approach.route.waypoints(), @approach.route.cost)
}

test "the way toward some targets is the same whenever the allowance runs out" (seed: u32) {
  var rng = random.new(seed), finder = Finder.new(Grid.new(90, 90))
  for _ in 0..4 {
    var grid = any_map(edit rng)
    size = rng.between(1, 2)
    start = open_any_position(edit grid, edit rng, size)

    // They're often all on one side, so that the wall comes between.
    left = rng.below(grid.width - 3)
    areas = List.filled_by([1, 2, 6, 7, 30][rng.below(5)], _ => {
      (x, y) = (rng.between(left, grid.width - 3), rng.below(grid.height - 2))
      Area { x, y, width: rng.between(1, 3), height: rng.between(1, 3) }
    })

    targets = Targets { areas, unit_size: size, reach: [0, 70, rng.below(900)][rng.below(3)] }
    found = finder.approach_within(any_allowance(edit rng), grid.layer(size), start, targets)
    expect found == finder.approach_within(plenty, grid.layer(size), start, targets)
  }
}
