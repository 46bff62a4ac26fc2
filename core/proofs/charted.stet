// Why a search by a chart leaves out no jump, although it skips some.
part of search

spec fn Course.is_busy(self, nodes: Nodes) -> Bool {
  nodes.is_expanding(@layer)
    and nodes.log.goal == @goal.zone()
    and not nodes.log.goal.has(nodes.log.from)
    and @chart.is_drawn(@layer, @goal)
}

spec fn Course.has_expanded(self, nodes: Nodes) -> Bool {
  nodes.trip(@layer).is_expanded(nodes.log.costs, nodes.log.from, nodes.log.cost)
}

proof fn stride_goes_on(trip: Trip, from: Place, cost: Int, stride: Stride, steps: Int) {
  spec end = stride.place().moved(stride.dx, stride.dy, steps)

  require stride.is_on(trip, from, cost), steps >= 0
  require can_go(trip.layer, stride.place(), stride.dx, stride.dy, steps)

  claim stride.is_in_range() and is_open(trip.layer, end) and end.is_within(65_535, 65_535)
  claim from.steps_to(end) == from.steps_to(stride.place()) + steps and from.steps_to(end) < 65_535
  claim end == from.moved(stride.dx, stride.dy, from.steps_to(end))
    and stride.cost == cost + 99 * from.steps_to(stride.place())
  claim every next: Stride {
    if next.place() == end
        and next.dx == stride.dx
        and next.dy == stride.dy
        and next.cost == stride.cost + 99 * steps {
      next.is_on(trip, from, cost) and next.is_in_range()
    }
  }

  done = from.steps_to(stride.place())
  going_goes_on(trip.layer, from, stride.dx, stride.dy, done, steps)
  going_stays_on_map(trip.layer, from, stride.dx, stride.dy, done + steps)
}

proof fn stride_is_an_offer(
  trip: Trip,
  from: Place,
  cost: Int,
  stride: Stride,
  dx: Int,
  dy: Int,
  run: Int,
  turns: u64,
) {
  spec end = stride.place().moved(dx, dy, run)

  require stride.is_on(trip, from, cost), turns < 32, run > 0 or run == 0 and end != from
  require dx == stride.dx and dy == 0 or dx == 0 and dy == stride.dy
  require can_go(trip.layer, stride.place(), dx, dy, run)
  require trip.goal.has(end)
    or if run > 0 {
      are_enough(trip.layer, turns, end, dx, dy)
    } else {
      are_enough(trip.layer, turns, end, stride.dx, stride.dy)
    }

  claim is_offer(trip, from, cost, end, stride.cost + 70 * run + trip.goal.estimate(end), turns)

  way_is_an_offer(
    trip,
    from,
    cost,
    stride.dx,
    stride.dy,
    from.steps_to(stride.place()),
    dx,
    dy,
    run,
    turns,
  )
}

proof fn walk_stays(
  layer: Layer,
  walk: Walk,
  steps: Int,
  trails: Trails,
  first: Nodes,
  was: Nodes,
  now: Nodes,
) {
  require was.follows(first),
    now.follows(was),
    trails.are_true(layer, was),
    walk.has_swept(was.log.costs, steps)
  claim now.follows(first) and trails.are_true(layer, now) and walk.has_swept(now.log.costs, steps)

  falls_add_up(first.log.costs, was.log.costs, now.log.costs)
  trails_stay(trails, layer, was, now)
  swept_stays(
    walk.trip,
    was.log.costs,
    now.log.costs,
    walk.from,
    walk.dx,
    walk.dy,
    walk.cost,
    walk.first(),
    steps,
  )
}

proof fn walk_is_done(walk: Walk, costs: Costs, length: Int) {
  require is_diagonal(walk.dx, walk.dy), 0 < length <= 65_535, walk.has_swept(costs, length)
  require not can_step(walk.trip.layer, walk.place(length - 1), walk.dx, walk.dy)
    or has_cost(costs, walk.place(length), walk.cost + 99 * length)
  claim walk.is_done(costs)
}
