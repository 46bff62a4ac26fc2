// Answers one request for a route at a time, in memory that it has set aside beforehand.
import ./allowance { Allowance }
import ./bounds { Distance, max_distance }
import ./chart { Chart }
import ./direct
import ./flood { Flood }
import ./geometry { Area, Place, Point, Side, bend_between, cost_between, open_cost }
import ./goal { Zone }
import ./grid { Grid, layer_shows_room }
import ./layer { Layer }
import ./lookout { GoalScout, Lookout }
import ./misuse { check_unit_size, misused }
import ./nodes { expanded_node_is_known }
import ./proofs/cheapest { Trip, hopeless_trip_fails }
import ./proofs/paths {
  estimate_is_a_lower_bound, is_open, is_way, more_budget_reaches, open_place_is_on_map,
}
import ./room { direct_way_fits, direct_waypoints, room_for }
import ./route { NoRoute, Route, leads, leg_extends_path }
import ./rules {
  are_good_targets, is_first_nearest, is_walk, path_is_a_walk, walk_cost, walk_reaches,
}
import ./search { Query, Search }
import ./shortlist { Shortlist, shortlist_size }
import ./survey { Survey, is_nearest, trip_near }
import ./targets { Targets, distance_to }

part near, proofs/near

// It keeps nothing about a map from one search to the next, so edits never make it stale. Only a
// request that has spent its allowance uses the chart or the flood.
pub type Finder { search: Search, chart: Chart, flood: Flood, approach: Approach }
  where chart.has_size(search.nodes.width, search.nodes.height),
    flood.has_size(search.nodes.width, search.nodes.height),
    // find can only lend its route as a place, which a caller could swap for another finder's.
    approach.route.capacity() == room_for(search.nodes.width, search.nodes.height)
  claim every method except [find, find_near] { @has_size_of(old self) }

// Whether it can search a map of this size.
pub spec fn Finder.covers(self, width: Int, height: Int) -> Bool {
  width <= @search.nodes.width and height <= @search.nodes.height
}

spec fn Finder.has_size_of(self, other: Finder) -> Bool {
  @search.nodes.width == other.search.nodes.width
    and @search.nodes.height == other.search.nodes.height
}

// Makes a finder for this grid, which also works on any other that's no wider and no taller.
pub fn Finder.new(grid: Grid) -> Finder {
  claim result.covers(grid.width, grid.height)

  Finder {
    search: Search.new(grid.width, grid.height),
    chart: Chart.new(grid.width, grid.height),
    flood: Flood.new(grid.width, grid.height),
    approach: Approach { route: Route.new(room_for(grid.width, grid.height)) },
  }
}

// Finds a cheapest route for a unit's top left cell. The route is lent until the next search.
pub fn Finder.find(
  edit self,
  grid: Grid,
  start: Point,
  goal: Point,
  unit_size: Side = 1,
) -> edit Route fails NoRoute {
  @answer(grid, start, goal, unit_size)
  @approach.route
}

// A function that lends a place can't have claims, so find's are here.
fn Finder.answer(edit self, grid: Grid, start: Point, goal: Point, size: Side) fails NoRoute {
  claim terminates
  claim never panics except [misused]
  claim size <= grid.max_unit_size
  claim (fails :start_blocked) == not grid.fits(start, size)
  claim (fails :goal_blocked) == (grid.fits(start, size) and not grid.fits(goal, size))
  claim if succeeds {
    is_walk(grid, size, @approach.route.waypoints(), start, goal)
      and walk_cost(@approach.route.waypoints()) == @approach.route.cost
  }

  claim if succeeds {
    every other: List<Point> {
      if is_walk(grid, size, other, start, goal) { walk_cost(other) >= @approach.route.cost }
    }
  }

  claim if fails {
    every other: List<Point> { not is_walk(grid, size, other, start, goal) }
  }

  @check_use(grid, size)
  if not grid.fits(start, size) { fail :start_blocked }
  if not grid.fits(goal, size) {
    prove every other: List<Point> { not is_walk(grid, size, other, start, goal) } by {
      rules.walk_ends_in_the_open(grid, size, other, start, goal)
    }

    fail :goal_blocked
  }

  layer = grid.layer(size)
  if not @join(layer, start, goal) {
    prove every other: List<Point> { not is_walk(grid, size, other, start, goal) } by {
      walk_reaches(grid, size, other, start, goal)
      hopeless_trip_fails(
        Trip { layer, start: start.place(), goal: :at(goal.place()) },
        goal.place(),
        walk_cost(other),
      )
    }

    fail :unreachable
  }

  proof path_is_a_walk(grid, size, @approach.route.waypoints())
  prove Zone.at(goal.place()).has(goal.place())
  prove every other: List<Point> {
    if is_walk(grid, size, other, start, goal) { walk_cost(other) >= @approach.route.cost }
  } by {
    walk_reaches(grid, size, other, start, goal)
    more_budget_reaches(
      layer,
      start.place(),
      goal.place(),
      walk_cost(other),
      @approach.route.cost - 1,
    )
  }
}

inline fn Finder.check_use(self, grid: Grid, size: Side) {
  check_unit_size(grid, size)
  if grid.width > @search.nodes.width or grid.height > @search.nodes.height { misused(:large_map) }
}

// Returns whether it found a route.
fn Finder.join(edit self, layer: Layer, start: Point, goal: Point) -> Bool {
  spec trip = Trip { layer, start: start.place(), goal: :at(goal.place()) }
  proved require @search.covers(layer)
    and is_open(layer, trip.start)
    and is_open(layer, goal.place())
  claim if result {
    leads(layer, @approach.route.waypoints(), trip.start, goal.place(), @approach.route.cost)
      and trip.needs(@approach.route.cost)
  }

  claim result or trip.is_hopeless()

  if @try_direct_way(layer, start, goal) { return true }
  var scout = GoalScout.new(layer, start, goal), allowance = Allowance.new(layer)
  @run(Query { layer, start: start.cell(), goal: :at(goal.cell()) }, edit scout, edit allowance)
}

// Takes the way that needs no search, if a search would choose it. Returns whether it did.
inline fn Finder.try_direct_way(edit self, layer: Layer, start: Point, goal: Point) -> Bool {
  proved require @search.covers(layer)
    and is_open(layer, start.place())
    and is_open(layer, goal.place())
  claim if result {
    leads(layer, @approach.route.waypoints(), start.place(), goal.place(), @approach.route.cost)
      and @approach.route.cost == open_cost(start.place(), goal.place())
      and Trip { layer, start: start.place(), goal: :at(goal.place()) }.needs(@approach.route.cost)
  } else {
    start != goal
  }

  if not direct.is_chosen(layer, start, goal) { return false }
  proof direct_way_fits(layer, start, goal, @search.nodes.width, @search.nodes.height)
  go_directly(edit @approach.route, layer, start, goal)
  true
}

inline fn go_directly(edit route: Route, _layer: Layer, start: Point, goal: Point) {
  spec trip = Trip { layer: _layer, start: start.place(), goal: :at(goal.place()) }
  proved require is_way(_layer, trip.start, goal.place())
    and start.is_in_range()
    and goal.is_in_range()
  proved require direct_waypoints(trip.start, goal.place()) <= route.capacity()
  claim route.capacity() == (old route).capacity()
  claim leads(_layer, route.waypoints(), trip.start, goal.place(), route.cost)
  claim route.cost == open_cost(trip.start, goal.place()) and trip.needs(route.cost)

  bend = bend_between(start, goal)
  route.begin(start, cost_between(start.cell(), goal.cell()))
  proof leg_extends_path(_layer, route.waypoints(), trip.start, trip.start, 0, bend)
  route.extend_to(bend)
  proof leg_extends_path(
    _layer,
    route.waypoints(),
    trip.start,
    bend.place(),
    open_cost(trip.start, bend.place()),
    goal,
  )
  route.extend_to(goal)
  proof if trip.reaches(goal.place(), route.cost - 1) {
    estimate_is_a_lower_bound(_layer, trip.start, goal.place(), route.cost - 1)
  }
}

// These only affect speed. Most searches end in their first turn, before a scout sets out. A search
// slows down with each target that it has to look at, so its lookout then gets longer turns.
const nodes_per_turn = 32
const corners_per_turn = 48
const corners_per_target = 16

// Every search goes through here. Returns whether it found a route, and gives up on any that would
// cost more than `limit`.
fn Finder.run(
  edit self,
  query: Query,
  edit lookout: any Lookout,
  edit allowance: Allowance,
  limit: Int? = none,
) -> Bool {
  spec watched = (old lookout).trip()
  proved require @search.can_run(query) and query.goal.is_on(query.layer)
  proved require identical(watched.layer, query.layer)
  claim identical(lookout.trip(), watched)
  claim if result {
    @has_best_route(query.trip()) and if limit is some(most) { @approach.route.cost <= most }
  } else {
    limit is not none or query.trip().is_hopeless() or watched.is_hopeless()
  }

  if lookout.rules_out() { return false }
  if @search.begin(query, edit allowance) {
    loop {
      invariant @search.is_under_way(query) and @search.nodes.log.start == query.trip().start
      decreases @search.nodes.log.unexpanded()

      status = @search.advance(query, nodes_per_turn, edit allowance)
      if @search.nodes.exceeds(limit) { return false }
      match status {
        :found(last) => {
          proof expanded_node_is_known(@search.nodes, query.layer)
          @search.nodes.trace(query.layer, last, edit @approach.route)
          return true
        }
        :exhausted => return false
        :unfinished => {}
        :abandoned => break
      }

      corners = corners_per_turn + corners_per_target * query.goal.target_count()
      lookout.advance(corners, edit allowance)
      if lookout.rules_out() { return false }
    }
  }

  // The allowance is spent, so the search starts again by a chart.
  lookout.finish(edit @chart, edit @flood, edit allowance)
  if lookout.rules_out() { return false }
  @chart.draw(query.layer, query.goal)
  last = @search.run_by_chart(query, @chart, limit) else return false
  @search.nodes.trace(query.layer, last, edit @approach.route)
  true
}
