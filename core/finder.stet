// Answers one request for a route at a time, in memory that it has set aside beforehand.
import ./direct
import ./geometry { Point, Side, bend_between, estimate }
import ./grid { Grid }
import ./layer { Layer }
import ./route { Route }
import ./scout { Scout }
import ./search { Query, Search }

// Why a search found nothing. A start or a goal is blocked if the unit doesn't fit there.
pub type NoRoute = start_blocked | goal_blocked | unreachable

NoRoute is Shown {
  fn text(self) -> Text {
    match self {
      :start_blocked => "the unit doesn't fit at its start"
      :goal_blocked => "the unit doesn't fit at its goal"
      :unreachable => "the unit can't get from its start to its goal"
    }
  }
}

// It keeps nothing about a map from one search to the next, so edits never make it stale.
pub type Finder { width: Side, height: Side, search: Search, route: Route }

// Makes a finder for this grid, which also works on any other that's no wider and no taller.
pub fn Finder.new(grid: Grid) -> Finder {
  Finder {
    width: grid.width,
    height: grid.height,
    search: Search.new(grid.width, grid.height),
    // A cheapest route never takes all four cells of a square, as one step would join any two of
    // them.
    route: Route.new(grid.width * grid.height - (grid.width / 2) * (grid.height / 2)),
  }
}

// Finds a cheapest route for a unit's top left cell. The route is lent until the next search.
pub fn Finder.find(
  edit self,
  grid: Grid,
  start: Point,
  goal: Point,
  unit_size: Side = 1,
) -> edit Route fails NoRoute {
  require grid.width <= @width, grid.height <= @height, unit_size <= grid.max_unit_size

  if not grid.fits(start, unit_size) { fail :start_blocked }
  if not grid.fits(goal, unit_size) { fail :goal_blocked }

  layer = grid.layer(unit_size)
  if direct.is_chosen(layer, start, goal) {
    @route.begin(start, estimate(start.cell(), goal.cell()))
    @route.extend_to(bend_between(start, goal))
    @route.extend_to(goal)
  } else {
    last = @run(layer, start, goal) else fail :unreachable
    @search.trace(last, edit @route)
  }

  @route
}

// These only affect speed. Most searches end in their first turn, before the scout sets out.
const nodes_per_turn = 32
const corners_per_turn = 48

// Returns the goal's node. A scout takes turns with the search, in case there's no route.
fn Finder.run(edit self, layer: Layer, start: Point, goal: Point) -> u32? {
  query = Query { layer, goal: goal.cell() }
  @search.begin(query, start.cell())
  var scout: Scout? = none
  loop {
    match @search.advance(query, nodes_per_turn) {
      :found(last) => return last
      :exhausted => return none
      :unfinished => {}
    }

    if scout is none { scout = Scout.new(layer, goal, start) }
    if edit scout is some(walker) {
      walker.advance(layer, corners_per_turn)
      if walker.verdict is :cut_off { return none }
    }
  }
}
