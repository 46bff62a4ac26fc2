// Why a search by a chart leaves out no jump, although it skips some.
part of search

spec fn Course.is_busy(self, nodes: Nodes) -> Bool {
  nodes.is_expanding(@layer)
    and nodes.log.goal == @goal.zone()
    and not nodes.log.goal.has(nodes.log.from)
    and @chart.is_drawn(@layer, @goal)
}

spec fn Course.has_expanded(self, nodes: Nodes) -> Bool {
  nodes.trip(@layer).is_expanded(nodes.log.costs, nodes.log.from, nodes.log.cost)
}

spec fn Stride.place(self) -> Place { Place { x: @x, y: @y } }

spec fn Stride.is_in_range(self) -> Bool {
  @place().is_within(65_535, 65_535) and 0 <= @cost <= 1 << 57
}

// Whether a unit can get here along the diagonal from a node that has this cost.
spec fn Stride.is_on(self, trip: Trip, from: Place, cost: Int) -> Bool {
  opaque
  steps = from.steps_to(@place())
  is_open(trip.layer, from)
    and trip.reaches(from, cost)
    and 0 <= cost <= 1 << 56
    and can_go(trip.layer, from, @dx, @dy, steps)
    and @place() == from.moved(@dx, @dy, steps)
    and @cost == cost + 99 * steps
}

// Whether both jumps have been made from here, and from each of the next `steps` cells.
spec fn Stride.has_swept(self, trip: Trip, costs: Costs, steps: Int) -> Bool {
  steps >= 0
    and can_go(trip.layer, @place(), @dx, @dy, steps)
    and trip.has_swept(costs, @place(), @dx, @dy, @cost, 0, steps + 1)
}

// `slot` is where it's kept in the table.
spec fn Trail.is_true(self, trip: Trip, costs: Costs, slot: Place) -> Bool {
  opaque
  place = Place { x: slot.x * trail_spacing, y: slot.y }
  @steps == 0
    or can_go(trip.layer, place, @dx, @dy, @steps)
      and trip.has_swept(costs, place, @dx, @dy, @cost, 0, @steps + 1)
}

spec fn are_true(trails: Table<Trail>, trip: Trip, costs: Costs) -> Bool {
  opaque
  (width, height) = (trip.layer.rows.length.ceil_div(trail_spacing), trip.layer.rows.count)
  trails.covers(width, height) and every slot: Place {
    if slot.is_within(width, height) { trails.at(slot).is_true(trip, costs, slot) }
  }
}

spec fn Course.are_true(self, trails: Table<Trail>, nodes: Nodes) -> Bool {
  are_true(trails, nodes.trip(@layer), nodes.log.costs)
}

proof fn trails_stay(course: Course, trails: Table<Trail>, was: Nodes, now: Nodes) {
  spec trip = was.trip(course.layer)

  require course.are_true(trails, was), now.follows(was)

  claim course.are_true(trails, now)

  prove every slot: Place {
    if trails.at(slot).is_true(trip, was.log.costs, slot) {
      trails.at(slot).is_true(trip, now.log.costs, slot)
    }
  } by {
    (trail, place) = (trails.at(slot), Place { x: slot.x * trail_spacing, y: slot.y })
    if trail.steps > 0 {
      swept_stays(
        trip,
        was.log.costs,
        now.log.costs,
        place,
        trail.dx,
        trail.dy,
        trail.cost,
        0,
        trail.steps + 1,
      )
    }
  }
}

proof fn stride_goes_on(trip: Trip, from: Place, cost: Int, stride: Stride, steps: Int) {
  spec end = stride.place().moved(stride.dx, stride.dy, steps)

  require stride.is_on(trip, from, cost), steps >= 0
  require can_go(trip.layer, stride.place(), stride.dx, stride.dy, steps)

  claim stride.is_in_range() and is_open(trip.layer, end) and end.is_within(65_535, 65_535)
  claim from.steps_to(end) == from.steps_to(stride.place()) + steps and from.steps_to(end) < 65_535
  claim end == from.moved(stride.dx, stride.dy, from.steps_to(end))
    and stride.cost == cost + 99 * from.steps_to(stride.place())
  claim every next: Stride {
    if next.place() == end
        and next.dx == stride.dx
        and next.dy == stride.dy
        and next.cost == stride.cost + 99 * steps {
      next.is_on(trip, from, cost) and next.is_in_range()
    }
  }

  done = from.steps_to(stride.place())
  going_goes_on(trip.layer, from, stride.dx, stride.dy, done, steps)
  going_stays_on_map(trip.layer, from, stride.dx, stride.dy, done + steps)
}

proof fn stride_is_an_offer(
  trip: Trip,
  from: Place,
  cost: Int,
  stride: Stride,
  dx: Int,
  dy: Int,
  run: Int,
  turns: u64,
) {
  spec end = stride.place().moved(dx, dy, run)

  require stride.is_on(trip, from, cost), turns < 32, run > 0 or run == 0 and end != from
  require dx == stride.dx and dy == 0 or dx == 0 and dy == stride.dy
  require can_go(trip.layer, stride.place(), dx, dy, run)
  require trip.goal.has(end)
    or if run > 0 {
      are_enough(trip.layer, turns, end, dx, dy)
    } else {
      are_enough(trip.layer, turns, end, stride.dx, stride.dy)
    }

  claim is_offer(trip, from, cost, end, stride.cost + 70 * run + trip.goal.estimate(end), turns)

  way_is_an_offer(
    trip,
    from,
    cost,
    stride.dx,
    stride.dy,
    from.steps_to(stride.place()),
    dx,
    dy,
    run,
    turns,
  )
}

// A sweep that begins where another stops, for no more than it costs to get there, carries it on.
proof fn sweeps_join(
  trip: Trip,
  costs: Costs,
  from: Place,
  dx: Int,
  dy: Int,
  cost: Int,
  first: Int,
  end: Int,
  next_cost: Int,
  more: Int,
) {
  spec next = from.moved(dx, dy, end)

  require trip.has_swept(costs, from, dx, dy, cost, first, end), next_cost <= cost + 99 * end
  require trip.has_swept(costs, next, dx, dy, next_cost, 0, more)

  claim trip.has_swept(costs, from, dx, dy, cost, first, end + more)

  prove every k in end..end + more {
    trip.has_passed(costs, from.moved(dx, dy, k), dx, dy, cost + 99 * k)
  } by {
    prove next.moved(dx, dy, k - end) == from.moved(dx, dy, k)
  }
}

proof fn walk_stays(
  course: Course,
  walk: Walk,
  steps: Int,
  trails: Table<Trail>,
  first: Nodes,
  was: Nodes,
  now: Nodes,
) {
  require was.follows(first),
    now.follows(was),
    course.are_true(trails, was),
    walk.has_swept(was.log.costs, steps)
  claim now.follows(first) and course.are_true(trails, now) and walk.has_swept(now.log.costs, steps)

  falls_add_up(first.log.costs, was.log.costs, now.log.costs)
  trails_stay(course, trails, was, now)
  swept_stays(
    walk.trip,
    was.log.costs,
    now.log.costs,
    walk.from,
    walk.dx,
    walk.dy,
    walk.cost,
    walk.first(),
    steps,
  )
}

proof fn rest_is_swept(trip: Trip, costs: Costs, first: Stride, steps: Int, done: Int) {
  spec (dx, dy) = (first.dx, first.dy)
  spec place = first.place().moved(dx, dy, done)

  require 0 < done < steps, can_go(trip.layer, first.place(), dx, dy, steps)
  require trip.has_swept(costs, first.place(), dx, dy, first.cost, 1, steps + 1)

  claim is_open(trip.layer, place) and can_go(trip.layer, place, dx, dy, steps - done)
  claim trip.has_swept(costs, place, dx, dy, first.cost + 99 * done, 0, steps - done + 1)

  prove every k in 0..steps - done { can_step(trip.layer, place.moved(dx, dy, k), dx, dy) } by {
    prove can_step(trip.layer, first.place().moved(dx, dy, done + k), dx, dy)
  }
}

proof fn walk_is_done(walk: Walk, costs: Costs, length: Int) {
  require is_diagonal(walk.dx, walk.dy), 0 < length <= 65_535, walk.has_swept(costs, length)
  require not can_step(walk.trip.layer, walk.place(length - 1), walk.dx, walk.dy)
    or has_cost(costs, walk.place(length), walk.cost + 99 * length)
  claim walk.is_done(costs)
}
