// Answers one request for a route at a time, in memory that it has set aside beforehand.
import ./geometry { Point, Side }
import ./grid { Grid }
import ./layer { Layer }
import ./route { Route }
import ./search { Query, Search }

// Why a search found nothing. A start or a goal is blocked if the unit doesn't fit there.
pub type NoRoute = start_blocked | goal_blocked | unreachable

NoRoute is Shown {
  fn text(self) -> Text {
    match self {
      :start_blocked => "the unit doesn't fit at its start"
      :goal_blocked => "the unit doesn't fit at its goal"
      :unreachable => "the unit can't get from its start to its goal"
    }
  }
}

// It keeps nothing about a map from one search to the next, so edits never make it stale.
pub type Finder { width: Side, height: Side, from_start: Search, from_goal: Search, route: Route }

// Makes a finder for this grid, which also works on any other that's no wider and no taller.
pub fn Finder.new(grid: Grid) -> Finder {
  Finder {
    width: grid.width,
    height: grid.height,
    from_start: Search.new(grid.width, grid.height),
    from_goal: Search.new(grid.width, grid.height),
    route: Route.new(grid.width * grid.height),
  }
}

// Finds a cheapest route for a unit's top left cell. The route is lent until the next search.
pub fn Finder.find(
  edit self,
  grid: Grid,
  start: Point,
  goal: Point,
  unit_size: Side = 1,
) -> edit Route fails NoRoute {
  require grid.width <= @width, grid.height <= @height, unit_size <= grid.max_unit_size

  if not grid.fits(start, unit_size) { fail :start_blocked }
  if not grid.fits(goal, unit_size) { fail :goal_blocked }
  last = @search(grid.layer(unit_size), start, goal) else fail :unreachable
  @from_start.trace(last, edit @route)
  @route
}

// These only affect speed. With them, the search from the goal adds about 3% to a long search.
const start_nodes_per_turn = 128
const goal_nodes_per_turn = 4

// Returns the goal's node in from_start.
//
// If the goal is behind a shut door, a search from the start would cover the rest of the map before
// it gave up. So a slower search from the goal takes turns with it, and soon runs out of room.
fn Finder.search(edit self, layer: Layer, start: Point, goal: Point) -> u32? {
  outward = Query { layer, goal }
  homeward = Query { layer, goal: start }
  @from_start.begin(outward, start)
  @from_goal.begin(homeward, goal)
  var is_reachable = false
  loop {
    match @from_start.advance(outward, start_nodes_per_turn) {
      :found(last) => return last
      :exhausted => return none
      :unfinished => {}
    }

    if is_reachable { continue }
    match @from_goal.advance(homeward, goal_nodes_per_turn) {
      :found(_) => is_reachable = true
      :exhausted => return none
      :unfinished => {}
    }
  }
}
