// The second kind of request, which goes as near as it can to one of several targets.
part of finder

// A route toward some targets, and what it achieves.
pub type Approach {
  pub readonly route: Route,
  // Whether the route ends in reach. If not, no position that the unit can walk to is nearer.
  pub readonly has_arrived: Bool = false,
  // The index of the target that's nearest to the route's end, or of the first if several tie.
  pub readonly target: Size = 0,
  pub readonly distance: Int = 0,
}

// How far from a target will do, in the same units as a route's cost.
pub type Reach = Int where it >= 0

// Why a list of targets was refused. A case holds the index of the first bad one.
pub type BadTargets = no_targets | no_cells(Int) | outside_map(Int)

BadTargets is Shown {
  fn text(self) -> Text {
    match self {
      :no_targets => "the list of targets is empty"
      :no_cells(i) => "target {i} has no cells"
      :outside_map(i) => "target {i} isn't all on the map"
    }
  }
}

// Finds a cheapest route to a position in reach of any target, or else to one that's as near as the
// unit can get. Its only NoRoute is :start_blocked. The answer is lent until the next search.
pub fn Finder.find_near(
  edit self,
  grid: Grid,
  start: Point,
  targets: [Area],
  unit_size: Side = 1,
  reach: Reach = 0,
) -> edit Approach fails BadTargets | NoRoute {
  @answer_near(grid, start, targets, unit_size, reach)
  @approach
}

fn Finder.answer_near(edit self, grid: Grid, start: Point, areas: [Area], size: Side, reach: Reach)
    fails BadTargets | NoRoute {
  claim terminates
  claim never panics except [misused]
  claim size <= grid.max_unit_size
  claim (fails BadTargets) == not are_good_targets(grid, areas)
  claim (fails NoRoute.start_blocked)
    == (are_good_targets(grid, areas) and not grid.fits(start, size))
  claim succeeds == (are_good_targets(grid, areas) and grid.fits(start, size))
  claim if succeeds {
    is_walk(grid, size, @approach.route.waypoints(), start, end_of(@approach.route.waypoints()))
      and walk_cost(@approach.route.waypoints()) == @approach.route.cost
      and is_first_nearest(size, end_of(@approach.route.waypoints()), areas, @approach.target)
      and @approach.distance
        == rules.distance(size, end_of(@approach.route.waypoints()), areas[@approach.target])
      and @approach.has_arrived == (@approach.distance <= reach)
  }

  claim if succeeds {
    every other: List<Point> {
      every other_end: Point {
        if is_walk(grid, size, other, start, other_end) {
          every area in areas {
            @approach.is_as_good_as(walk_cost(other), rules.distance(size, other_end, area), reach)
          }
        }
      }
    }
  }

  @check_use(grid, size)
  check_targets(grid, areas)
  if not grid.fits(start, size) { fail NoRoute.start_blocked }

  // A longer reach would take in no more, since this one covers any map.
  targets = Targets { areas, unit_size: size, reach: min(reach, max_distance - 1) }
  layer = grid.layer(size)
  var allowance = Allowance.new(layer)
  used = @go_near(layer, start, targets, edit allowance)

  waypoints = @approach.route.waypoints()
  end = waypoints[waypoints.size - 1]
  proof open_place_is_on_map(layer, end.place())
  (target, distance) = targets.nearest_to(end)
  spec widened = Targets { ..targets, reach: used }
  proof path_is_a_walk(grid, size, waypoints)
  prove every area in areas {
    rules.distance(size, end, area) == distance_to(area, size, end.place())
  }

  proof no_walk_does_better(grid, start, widened, @approach.route.cost, waypoints, end)
  prove distance <= used and (used == targets.reach or distance == used)
  (@approach.has_arrived, @approach.target, @approach.distance) =
    (distance <= reach, target, distance)
  prove every other: List<Point> {
    every other_end: Point {
      if is_walk(grid, size, other, start, other_end) {
        every area in areas {
          @approach.is_as_good_as(walk_cost(other), rules.distance(size, other_end, area), reach)
        }
      }
    }
  } by {
    no_walk_does_better(grid, start, widened, @approach.route.cost, other, other_end)
  }
}

fn check_targets(grid: Grid, areas: [Area]) fails BadTargets {
  claim succeeds == are_good_targets(grid, areas)

  if areas.is_empty() { fail :no_targets }
  for i, area in areas {
    if area.width == 0 or area.height == 0 { fail :no_cells(i) }
    if not grid.contains(area) { fail :outside_map(i) }
  }
}

// If the unit can't get in reach, the survey says how near it can get, and that becomes its reach.
fn Finder.go_near(
  edit self,
  layer: Layer,
  start: Point,
  targets: Targets,
  edit allowance: Allowance,
) -> ProofOnly<Distance> {
  proved require @search.covers(layer) and is_open(layer, start.place()) and targets.suit(layer)
  claim result < max_distance
  claim @has_best_route(trip_near(layer, start, Targets { ..targets, reach: result }))
  claim result == targets.reach
    or result > targets.reach
      and is_nearest(layer, start.place(), targets.areas, targets.unit_size, result)

  var survey = Survey.new(layer, start, targets)
  if not @go_in_reach(edit survey, edit allowance) {
    survey.finish(edit @chart, edit @flood, edit allowance)
    survey.widen_reach()
    _ = @go_in_reach(edit survey, edit allowance)
  }

  proof_only(survey.targets.reach)
}

// Returns whether it found a route.
fn Finder.go_in_reach(edit self, edit survey: Survey, edit allowance: Allowance) -> Bool {
  spec trip = (old survey).trip()
  proved require @search.covers(survey.layer)
  claim identical(survey.trip(), trip)
  claim if result { @has_best_route(trip) } else { trip.is_hopeless() }

  if @try_cheapest_end(survey.layer, survey.start, survey.targets) { return true }

  // The survey goes first, since one turn is often enough for a wall or a shut door.
  survey.advance(corners_per_turn + survey.targets.areas.size, edit allowance)
  @try_shortlist(edit survey, edit allowance) or @run(survey.query(), edit survey, edit allowance)
}

// Tries the direct way to the position in reach that would be cheapest on open ground.
inline fn Finder.try_cheapest_end(edit self, layer: Layer, start: Point, targets: Targets) -> Bool {
  spec trip = trip_near(layer, start, targets)
  proved require @search.covers(layer) and is_open(layer, trip.start) and targets.suit(layer)
  claim if result { @has_best_route(trip) } else { not trip.goal.has(trip.start) }

  proof open_place_is_on_map(layer, trip.start)
  end = targets.cheapest_end(layer, start)
  if layer.rows.is_blocked(end.x, end.y) or not @try_direct_way(layer, start, end) { return false }
  proof direct_end_is_best(trip, @approach.route.cost)
  true
}

// Searches for the few targets that look nearest, for as long as no other could be cheaper.
inline fn Finder.try_shortlist(edit self, edit survey: Survey, edit allowance: Allowance) -> Bool {
  spec trip = (old survey).trip()
  proved require @search.covers(survey.layer) and not trip.goal.has(trip.start)
  claim identical(survey.trip(), trip)
  claim if result { @has_best_route(trip) }

  (start, targets) = (survey.start, survey.targets)
  if targets.areas.size <= shortlist_size { return false }
  shortlist = Shortlist.new(targets, start)
  few = Targets { ..targets, areas: shortlist.areas }
  query = Query { ..survey.query(), goal: :near(few) }
  if not @run(query, edit survey, edit allowance, limit: shortlist.horizon) { return false }
  proof shortlist_is_enough(
    trip.layer,
    start,
    targets,
    few,
    @approach.route.waypoints(),
    @approach.route.cost,
  )
  true
}
