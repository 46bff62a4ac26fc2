// Why jump point search misses no cheaper route. This is only for proofs.
//
// A search skips a step if some other way to that cell is cheaper, or is as cheap and ends in a
// straight step. So for each cell there's a cheapest way, with its diagonal steps first, of which
// no step is skipped.
import ../geometry { Place }
import ../goal { Zone, estimate_is_consistent }
import ../layer { Layer }
import ./jumps {
  are_enough, has_turn, has_wall_ended, is_diagonal, is_straight, run_end, run_goes_on,
}
import ./paths {
  can_reach, can_step, is_direction, is_open, more_budget_reaches, step_cost, step_reaches,
}

pub spec data Trip { layer: Layer, start: Place, goal: Zone }

pub spec fn Trip.reaches(self, place: Place, cost: Int) -> Bool {
  can_reach(@layer, @start, place, cost)
}

// A cost that has no limit, as an Int in an `every` has.
pub spec data Budget { cost: Int }

pub spec fn Trip.is_hopeless(self) -> Bool {
  opaque
  every end: Place {
    every budget: Budget { not (@goal.has(end) and @reaches(end, budget.cost)) }
  }
}

pub proof fn hopeless_trip_fails(trip: Trip, end: Place, cost: Int) {
  require trip.is_hopeless(), trip.goal.has(end)
  claim not trip.reaches(end, cost)
}

// Whether no way to the goal costs less than this.
pub spec fn Trip.needs(self, cost: Int) -> Bool {
  opaque
  every end: Place { not (@goal.has(end) and @reaches(end, cost - 1)) }
}

// Whether some way to this place, for this cost, ends with this step.
pub spec fn Trip.arrives(self, at: Place, dx: Int, dy: Int, cost: Int) -> Bool {
  from = at.moved(dx, dy, -1)
  is_direction(dx, dy)
    and can_step(@layer, from, dx, dy)
    and @reaches(from, cost - step_cost(dx, dy))
}

spec fn Trip.arrives_straight(self, at: Place, cost: Int) -> Bool {
  @arrives(at, 1, 0, cost)
    or @arrives(at, -1, 0, cost)
    or @arrives(at, 0, 1, cost)
    or @arrives(at, 0, -1, cost)
}

pub spec fn Trip.may_skip(self, at: Place, dx: Int, dy: Int, cost: Int) -> Bool {
  opaque
  (next, total) = (at.moved(dx, dy, 1), cost + step_cost(dx, dy))
  not can_step(@layer, at, dx, dy)
    or @reaches(next, total - 1)
    or is_diagonal(dx, dy) and @arrives_straight(next, total)
}

// The cheapest way that a search knows to each of its nodes.
pub type Costs = SpecMap<Place, Int>

pub spec fn has_cost(costs: Costs, place: Place, most: Int) -> Bool {
  costs.get(place) is some(cost) and cost <= most
}

pub spec fn have_fallen(was: Costs, now: Costs) -> Bool {
  opaque
  every place, cost in was { has_cost(now, place, cost) }
}

// Whether a straight jump has been made from here.
pub spec fn Trip.has_run(self, costs: Costs, from: Place, dx: Int, dy: Int, cost: Int) -> Bool {
  end = run_end(@layer, @goal, from, dx, dy)
  not is_open(@layer, end) or has_cost(costs, end, cost + 70 * from.steps_to(end))
}

pub spec fn Trip.has_passed(self, costs: Costs, at: Place, dx: Int, dy: Int, cost: Int) -> Bool {
  opaque
  not @goal.has(at) and @has_run(costs, at, dx, 0, cost) and @has_run(costs, at, 0, dy, cost)
}

// Whether both straight jumps have been made from each of a diagonal's cells, from `first` up to
// `end`.
pub spec fn Trip.has_swept(
  self,
  costs: Costs,
  from: Place,
  dx: Int,
  dy: Int,
  cost: Int,
  first: Int,
  end: Int,
) -> Bool {
  opaque
  every k in first..end {
    @has_passed(costs, from.moved(dx, dy, k), dx, dy, cost + 99 * k)
  }
}

// A diagonal is followed until it's blocked, or has a node that will carry it on.
pub spec fn Trip.has_ended(
  self,
  costs: Costs,
  from: Place,
  dx: Int,
  dy: Int,
  cost: Int,
  length: Int,
) -> Bool {
  opaque
  @has_swept(costs, from, dx, dy, cost, 1, length)
    and (not can_step(@layer, from.moved(dx, dy, length - 1), dx, dy)
      or has_cost(costs, from.moved(dx, dy, length), cost + 99 * length))
}

pub spec fn Trip.has_followed(
  self,
  costs: Costs,
  from: Place,
  dx: Int,
  dy: Int,
  cost: Int,
) -> Bool {
  opaque
  if dx == 0 or dy == 0 { return @has_run(costs, from, dx, dy, cost) }
  any length in 1..1 << 17 { @has_ended(costs, from, dx, dy, cost, length) }
}

pub spec fn Trip.is_expanded(self, costs: Costs, at: Place, cost: Int) -> Bool {
  opaque
  not @goal.has(at) and every dx in -1..2 {
    every dy in -1..2 {
      not is_direction(dx, dy)
        or @has_followed(costs, at, dx, dy, cost)
        or @may_skip(at, dx, dy, cost)
    }
  }
}

// Whether every node with a priority below `limit` has been expanded.
pub spec fn Trip.is_settled(self, costs: Costs, limit: Int) -> Bool {
  opaque
  has_cost(costs, @start, 0) and every place, cost in costs {
    @reaches(place, cost)
      and (cost + @goal.estimate(place) >= limit or @is_expanded(costs, place, cost))
  }
}

// Turning into a diagonal also jumps along its row and its column.
pub spec fn leads_to(turns: u64, dx: Int, dy: Int) -> Bool {
  dx <= 0 and dy <= 0 and has_turn(turns, -1, -1)
    or dx <= 0 and dy >= 0 and has_turn(turns, -1, 1)
    or dx >= 0 and dy <= 0 and has_turn(turns, 1, -1)
    or dx >= 0 and dy >= 0 and has_turn(turns, 1, 1)
}

pub spec fn Trip.misses_no_turn(self, turns: u64, at: Place, cost: Int) -> Bool {
  opaque
  every dx in -1..2 {
    every dy in -1..2 {
      not is_direction(dx, dy) or leads_to(turns, dx, dy) or @may_skip(at, dx, dy, cost)
    }
  }
}

// The steps that a search takes from a cell, given the one that brought it there.
spec fn is_wanted(layer: Layer, at: Place, last_dx: Int, last_dy: Int, dx: Int, dy: Int) -> Bool {
  is_onward =
    (dx == 0 or last_dx == 0 or dx == last_dx) and (dy == 0 or last_dy == 0 or dy == last_dy)
  side = if last_dx == 0 { dx } else if last_dy == 0 { dy } else { 0 }
  is_onward and (side == 0 or has_wall_ended(layer, at, last_dx, last_dy, side))
}

proof fn other_steps_may_be_skipped(
  trip: Trip,
  at: Place,
  last_dx: Int,
  last_dy: Int,
  dx: Int,
  dy: Int,
  cost: Int,
) {
  require trip.arrives(at, last_dx, last_dy, cost), is_direction(dx, dy)
  require not is_wanted(trip.layer, at, last_dx, last_dy, dx, dy)
  claim trip.may_skip(at, dx, dy, cost)

  if not can_step(trip.layer, at, dx, dy) { return }
  (from, before) = (at.moved(last_dx, last_dy, -1), cost - step_cost(last_dx, last_dy))
  (across, down, less) = (last_dx + dx, last_dy + dy, cost + step_cost(dx, dy) - 1)
  if across == 0 and down == 0 {
    // The two steps go there and back.
    more_budget_reaches(trip.layer, trip.start, from, before, less)
  } else if is_direction(across, down) {
    // One step would do.
    step_reaches(trip.layer, trip.start, from, before, across, down, less)
  } else if across == 0 or down == 0 {
    // Two straight steps would do, in place of two diagonal ones.
    step_reaches(trip.layer, trip.start, from, before, across / 2, down / 2, before + 70)
    step_reaches(
      trip.layer,
      trip.start,
      from.moved(across, down, 1),
      before + 70,
      across / 2,
      down / 2,
      less,
    )
  } else {
    // The diagonal step could come first.
    step_reaches(trip.layer, trip.start, from, before, dx, dy, before + 99)
  }
}

pub proof fn enough_turns_miss_none(
  trip: Trip,
  turns: u64,
  at: Place,
  last_dx: Int,
  last_dy: Int,
  cost: Int,
) {
  require trip.arrives(at, last_dx, last_dy, cost),
    are_enough(trip.layer, turns, at, last_dx, last_dy)
  claim trip.misses_no_turn(turns, at, cost)

  prove every dx in -1..2 {
    every dy in -1..2 {
      not is_direction(dx, dy) or leads_to(turns, dx, dy) or trip.may_skip(at, dx, dy, cost)
    }
  } by {
    if not is_wanted(trip.layer, at, last_dx, last_dy, dx, dy) {
      other_steps_may_be_skipped(trip, at, last_dx, last_dy, dx, dy, cost)
    }
  }
}

pub proof fn costs_match_themselves(costs: Costs) {
  about have_fallen(costs, costs)
  claim have_fallen(costs, costs)
}

pub proof fn falls_add_up(first: Costs, second: Costs, third: Costs) {
  require have_fallen(first, second), have_fallen(second, third)
  claim have_fallen(first, third)
}

pub proof fn swept_stays(
  trip: Trip,
  was: Costs,
  now: Costs,
  from: Place,
  dx: Int,
  dy: Int,
  cost: Int,
  first: Int,
  end: Int,
) {
  require have_fallen(was, now), trip.has_swept(was, from, dx, dy, cost, first, end)
  claim trip.has_swept(now, from, dx, dy, cost, first, end)

  prove every k in first..end {
    trip.has_passed(now, from.moved(dx, dy, k), dx, dy, cost + 99 * k)
  }
}

pub proof fn followed_stays(
  trip: Trip,
  was: Costs,
  now: Costs,
  from: Place,
  dx: Int,
  dy: Int,
  cost: Int,
) {
  require have_fallen(was, now)
  claim if trip.has_followed(was, from, dx, dy, cost) { trip.has_followed(now, from, dx, dy, cost) }

  prove every length in 1..1 << 17 {
    if trip.has_ended(was, from, dx, dy, cost, length) {
      trip.has_ended(now, from, dx, dy, cost, length)
    }
  } by {
    swept_stays(trip, was, now, from, dx, dy, cost, 1, length)
  }
}

pub proof fn expanded_stays(trip: Trip, was: Costs, now: Costs, at: Place, cost: Int) {
  require have_fallen(was, now), trip.is_expanded(was, at, cost)
  claim trip.is_expanded(now, at, cost)

  prove every dx in -1..2 {
    every dy in -1..2 {
      not is_direction(dx, dy)
        or trip.has_followed(now, at, dx, dy, cost)
        or trip.may_skip(at, dx, dy, cost)
    }
  } by {
    followed_stays(trip, was, now, at, dx, dy, cost)
  }
}

// A step that has been followed leads to a node, or to a cell whose wanted steps have been
// followed.
proof fn following_goes_on(
  trip: Trip,
  costs: Costs,
  from: Place,
  last_dx: Int,
  last_dy: Int,
  before: Int,
  dx: Int,
  dy: Int,
) {
  spec (at, cost) = (from.moved(last_dx, last_dy, 1), before + step_cost(last_dx, last_dy))

  require is_direction(last_dx, last_dy),
    is_direction(dx, dy),
    can_step(trip.layer, from, last_dx, last_dy)
  require trip.has_followed(costs, from, last_dx, last_dy, before), not has_cost(costs, at, cost)

  claim not trip.goal.has(at)
  claim if is_wanted(trip.layer, at, last_dx, last_dy, dx, dy) {
    trip.has_followed(costs, at, dx, dy, cost)
  }

  if is_straight(last_dx, last_dy) {
    run_goes_on(trip.layer, trip.goal, from, last_dx, last_dy)
    return
  }

  prove every length in 1..1 << 17 {
    if trip.has_ended(costs, from, last_dx, last_dy, before, length) {
      length > 1
        and trip.has_passed(costs, at, last_dx, last_dy, cost)
        and trip.has_ended(costs, at, last_dx, last_dy, cost, length - 1)
    }
  } by {
    rest_of_diagonal(trip, costs, from, last_dx, last_dy, before, length)
  }
}

proof fn rest_of_diagonal(
  trip: Trip,
  costs: Costs,
  from: Place,
  dx: Int,
  dy: Int,
  cost: Int,
  length: Int,
) {
  spec next = from.moved(dx, dy, 1)

  require is_diagonal(dx, dy), length >= 1, trip.has_ended(costs, from, dx, dy, cost, length)
  require can_step(trip.layer, from, dx, dy), not has_cost(costs, next, cost + 99)

  claim length > 1 and trip.has_passed(costs, next, dx, dy, cost + 99)
  claim trip.has_ended(costs, next, dx, dy, cost + 99, length - 1)
}

// The last step of a way to this place, which is straight if any such way's is.
spec fn Trip.last_step(self, at: Place, cost: Int) -> (Int, Int) {
  if @arrives(at, 1, 0, cost) { return (1, 0) }
  if @arrives(at, -1, 0, cost) { return (-1, 0) }
  if @arrives(at, 0, 1, cost) { return (0, 1) }
  if @arrives(at, 0, -1, cost) { return (0, -1) }
  if @arrives(at, 1, 1, cost) { return (1, 1) }
  if @arrives(at, 1, -1, cost) { return (1, -1) }
  if @arrives(at, -1, 1, cost) { (-1, 1) } else { (-1, -1) }
}

proof fn has_a_last_step(trip: Trip, at: Place, cost: Int) {
  spec (dx, dy) = (trip.last_step(at, cost).0, trip.last_step(at, cost).1)

  require trip.reaches(at, cost)

  claim cost >= 0 and (at == trip.start or trip.arrives(at, dx, dy, cost))
  claim dx == 0 or dy == 0 or not trip.arrives_straight(at, cost)
}

// Any cell that's within the limit has been dealt with at its lowest cost, whether it's a node or
// not.
proof fn near_cell_is_passed(
  trip: Trip,
  costs: Costs,
  limit: Int,
  at: Place,
  cost: Int,
  dx: Int,
  dy: Int,
) {
  require trip.is_settled(costs, limit), cost + trip.goal.estimate(at) < limit, is_direction(dx, dy)
  require trip.reaches(at, cost), not trip.reaches(at, cost - 1)
  claim not trip.goal.has(at)
    and (trip.has_followed(costs, at, dx, dy, cost) or trip.may_skip(at, dx, dy, cost))
  decreases max(cost + 1, 0)

  if costs.get(at) is some(known) and known <= cost {
    if known < cost {
      more_budget_reaches(trip.layer, trip.start, at, known, cost - 1)
    }

    return
  }

  has_a_last_step(trip, at, cost)
  (last_dx, last_dy) = trip.last_step(at, cost)
  prove trip.arrives(at, last_dx, last_dy, cost)
  (from, before) = (at.moved(last_dx, last_dy, -1), cost - step_cost(last_dx, last_dy))

  estimate_is_consistent(trip.goal, from, at)
  near_cell_is_passed(trip, costs, limit, from, before, last_dx, last_dy)
  following_goes_on(trip, costs, from, last_dx, last_dy, before, dx, dy)
  if not is_wanted(trip.layer, at, last_dx, last_dy, dx, dy) {
    other_steps_may_be_skipped(trip, at, last_dx, last_dy, dx, dy, cost)
  }
}

pub proof fn goal_is_beyond_the_limit(trip: Trip, costs: Costs, limit: Int, end: Place, cost: Int) {
  require trip.is_settled(costs, limit), cost < limit, trip.goal.has(end)
  claim not trip.reaches(end, cost)
  decreases max(cost + 1, 0)

  if not trip.reaches(end, cost) { return }
  goal_is_beyond_the_limit(trip, costs, limit, end, cost - 1)
  near_cell_is_passed(trip, costs, limit, end, cost, 1, 0)
}
