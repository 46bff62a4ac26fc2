// The second kind of request, which goes as near as it can to one of several targets.
part of finder

// A route toward some targets, and what it achieves.
pub type Approach {
  pub readonly route: Route,
  // Whether the route ends in reach. If not, no position that the unit can walk to is nearer.
  pub readonly has_arrived: Bool = false,
  // The index of the target that's nearest to the route's end, or of the first if several tie.
  pub readonly target: Size = 0,
  pub readonly distance: Int = 0,
}

// How far from a target will do, in the same units as a route's cost.
pub type Reach = Int where it >= 0

// Why a list of targets was refused. A case holds the index of the first bad one.
pub type BadTargets = no_targets | no_cells(Int) | outside_map(Int)

BadTargets is Shown {
  fn text(self) -> Text {
    match self {
      :no_targets => "the list of targets is empty"
      :no_cells(i) => "target {i} has no cells"
      :outside_map(i) => "target {i} isn't all on the map"
    }
  }
}

// Finds a cheapest route to a position in reach of any target, or else to one that's as near as the
// unit can get. Its only NoRoute is :start_blocked. The answer is lent until the next search.
pub fn Finder.find_near(
  edit self,
  grid: Grid,
  start: Point,
  targets: [Area],
  unit_size: Side = 1,
  reach: Reach = 0,
) -> edit Approach fails BadTargets | NoRoute {
  @answer_near(grid, start, targets, unit_size, reach)
  @approach
}

fn Finder.answer_near(edit self, grid: Grid, start: Point, areas: [Area], size: Side, reach: Reach)
    fails BadTargets | NoRoute {
  @check_use(grid, size)
  check_targets(grid, areas)
  if not grid.fits(start, size) { fail NoRoute.start_blocked }

  // A longer reach would take in no more, since this one covers any map.
  targets = Targets { areas, unit_size: size, reach: min(reach, max_distance - 1) }
  go_near(edit @search, edit @approach.route, grid.layer(size), start, targets)

  waypoints = @approach.route.waypoints()
  (target, distance) = targets.nearest_to(waypoints[waypoints.size - 1])
  (@approach.has_arrived, @approach.target, @approach.distance) =
    (distance <= reach, target, distance)
}

fn check_targets(grid: Grid, areas: [Area]) fails BadTargets {
  if areas.is_empty() { fail :no_targets }
  for i, area in areas {
    if area.width == 0 or area.height == 0 { fail :no_cells(i) }
    if not grid.contains(area) { fail :outside_map(i) }
  }
}

// If the unit can't get in reach, the survey says how near it can get, and that becomes its reach.
fn go_near(edit search: Search, edit route: Route, layer: Layer, start: Point, targets: Targets) {
  var survey = Survey.new(layer, start, targets)
  if go_in_reach(edit search, edit route, edit survey, layer, start, targets) { return }

  survey.finish(layer, targets)
  widened = Targets { ..targets, reach: survey.least }
  _ = go_in_reach(edit search, edit route, edit survey, layer, start, widened)
}

// Returns whether it found a route.
fn go_in_reach(
  edit search: Search,
  edit route: Route,
  edit survey: Survey,
  layer: Layer,
  start: Point,
  targets: Targets,
) -> Bool {
  end = targets.cheapest_end(start)
  if not layer.rows.is_blocked(end.x, end.y) and direct.is_chosen(layer, start, end) {
    go_directly(edit route, layer, start, end)
    return true
  }

  // The survey goes first, since one turn is often enough for a wall or a shut door.
  survey.advance(layer, targets, corners_per_turn + targets.areas.size)
  if targets.areas.size > shortlist_size {
    shortlist = Shortlist.new(targets, start)
    few = Targets { ..targets, areas: shortlist.areas }
    if run_near(edit search, edit survey, layer, start, targets, few, shortlist.horizon)
        is some(last) {
      search.nodes.trace(layer, last, edit route)
      return true
    }
  }

  last = run_near(edit search, edit survey, layer, start, targets, targets, Int.max_value())
    else return false
  search.nodes.trace(layer, last, edit route)
  true
}

// Returns the last node of a cheapest route to the `chosen` targets, if it costs no more than
// `limit`. The survey of them all takes turns with the search, in case there's no route.
fn run_near(
  edit search: Search,
  edit survey: Survey,
  layer: Layer,
  start: Point,
  targets: Targets,
  chosen: Targets,
  limit: Int,
) -> u32? {
  if survey.rules_out(targets) { return none }
  query = Query { layer, goal: :near(chosen) }
  search.begin(query, start.cell())
  loop {
    match search.advance(query, nodes_per_turn) {
      :found(last) => return if search.nodes.lowest() <= limit { last } else { none }
      :exhausted => return none
      :unfinished => if search.nodes.lowest() > limit { return none }
    }

    // A search slows down with each target that it has to look at, so the survey gets longer turns.
    survey.advance(layer, targets, corners_per_turn + 16 * chosen.areas.size)
    if survey.rules_out(targets) { return none }
  }
}
