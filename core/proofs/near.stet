// Why a route toward some targets is the best that there is.
part of finder

// Whether there's nothing to gain from a walk that has this cost, and ends this far from a target.
spec fn Approach.is_as_good_as(self, cost: Int, distance: Int, reach: Int) -> Bool {
  (@has_arrived or distance >= @distance)
    and (distance > max(reach, @distance) or cost >= @route.cost)
}

spec fn end_of(points: [Point]) -> Point { points.last() else Point { x: 0, y: 0 } }

// Whether this is a cheapest route into the trip's goal.
spec fn is_best(trip: Trip, points: [Point], cost: Int) -> Bool {
  leads(trip.layer, points, trip.start, end_of(points).place(), cost)
    and is_open(trip.layer, end_of(points).place())
    and trip.goal.has(end_of(points).place())
    and trip.needs(cost)
}

spec fn Finder.has_best_route(self, trip: Trip) -> Bool {
  is_best(trip, @approach.route.waypoints(), @approach.route.cost)
}

proof fn direct_end_is_best(trip: Trip, cost: Int) {
  require every place: Place {
    not trip.goal.has(place) or open_cost(trip.start, place) >= cost
  }

  claim trip.needs(cost)

  prove every place: Place {
    if trip.reaches(place, cost - 1) { not trip.goal.has(place) }
  } by {
    estimate_is_a_lower_bound(trip.layer, trip.start, place, cost - 1)
  }
}

proof fn shortlist_is_enough(
  layer: Layer,
  start: Point,
  targets: Targets,
  few: Targets,
  points: [Point],
  cost: Int,
) {
  spec (all, size) = (trip_near(layer, start, targets), targets.unit_size)

  require targets.are_valid(), few.unit_size == size, few.reach == targets.reach
  require every area in few.areas { targets.areas.has(area) }
  require every area in targets.areas {
    few.areas.has(area) or distance_to(area, size, start.place()) - targets.reach >= cost
  }

  require is_best(trip_near(layer, start, few), points, cost)

  claim is_best(all, points, cost)

  prove all.goal.has(end_of(points).place())
  prove every place: Place {
    if all.reaches(place, cost - 1) { not all.goal.has(place) }
  } by {
    estimate_is_a_lower_bound(layer, start.place(), place, cost - 1)
    prove not trip_near(layer, start, few).goal.has(place)
    prove every area in targets.areas { distance_to(area, size, place) > targets.reach }
  }
}

// What a route's being best on its layer says about any other walk on the map.
proof fn no_walk_does_better(
  grid: Grid,
  start: Point,
  targets: Targets,
  cost: Int,
  other: [Point],
  end: Point,
) {
  spec (size, layer) = (targets.unit_size, grid.layer(targets.unit_size))

  require size <= grid.max_unit_size, targets.are_valid(), is_walk(grid, size, other, start, end)
  require trip_near(layer, start, targets).needs(cost)

  claim every area in targets.areas {
    rules.distance(size, end, area) < max_distance
      and (rules.distance(size, end, area) > targets.reach or walk_cost(other) >= cost)
  }

  claim if is_nearest(layer, start.place(), targets.areas, size, targets.reach) {
    every area in targets.areas { rules.distance(size, end, area) >= targets.reach }
  }

  walk_reaches(grid, size, other, start, end)
  layer_shows_room(grid, size, end.x, end.y)
  prove every area in targets.areas {
    rules.distance(size, end, area) == distance_to(area, size, end.place())
  }

  if walk_cost(other) < cost {
    more_budget_reaches(layer, start.place(), end.place(), walk_cost(other), cost - 1)
    prove not trip_near(layer, start, targets).goal.has(end.place())
  }
}
