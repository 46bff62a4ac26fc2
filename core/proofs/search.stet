// Why expanding a node offers only ways that can be walked, and leaves out none that matter.
part of search

spec fn is_busy(nodes: Nodes, query: Query) -> Bool {
  nodes.is_expanding(query.layer)
    and nodes.log.goal == query.goal.zone()
    and query.goal.suits(query.layer)
    and not nodes.log.goal.has(nodes.log.from)
}

spec fn dx_of(diagonal: Int) -> Int {
  if diagonal >= 2 { 1 } else { -1 }
}

spec fn dy_of(diagonal: Int) -> Int {
  if diagonal == 1 or diagonal == 3 { 1 } else { -1 }
}

spec fn ray_toward(x: Coordinate, y: Coordinate, diagonal: Int) -> Ray {
  Ray { x, y, dx: dx_of(diagonal), dy: dy_of(diagonal) }
}

// A node's way along one of its diagonals, of which it has taken `steps`.
spec data Walk { trip: Trip, from: Place, cost: Int, dx: Int, dy: Int, spread: Spread, steps: Int }

spec fn Walk.new(nodes: Nodes, layer: Layer, diagonal: Int, spread: Spread) -> Walk {
  Walk {
    trip: nodes.trip(layer),
    from: nodes.log.from,
    cost: nodes.log.cost,
    dx: dx_of(diagonal),
    dy: dy_of(diagonal),
    spread,
    steps: 0,
  }
}

spec fn Walk.place(self, steps: Int) -> Place { @from.moved(@dx, @dy, steps) }
spec fn Walk.priority(self) -> Int { @cost + @trip.goal.estimate(@from) }

spec fn Walk.wanted(self) -> Spread {
  if @steps == 0 { @spread } else { :both }
}

spec fn Walk.first(self) -> Int {
  if @spread == :diagonal_only { 1 } else { 0 }
}

spec fn Walk.is_valid(self) -> Bool {
  opaque
  is_diagonal(@dx, @dy)
    and (@steps == 0 or @steps > 0 and @spread != :straight_only)
    and not @trip.goal.has(@from)
    and is_open(@trip.layer, @from)
    and @trip.reaches(@from, @cost)
    and can_go(@trip.layer, @from, @dx, @dy, @steps)
}

spec fn Walk.is_at(self, x: Int, y: Int, cost: Int) -> Bool {
  @is_valid()
    and @place(@steps) == Place { x, y }
    and cost == 99 * @steps - @trip.goal.estimate(@from)
}

spec fn Walk.has_swept(self, costs: Costs, steps: Int) -> Bool {
  @trip.has_swept(costs, @from, @dx, @dy, @cost, @first(), steps)
}

spec fn Walk.is_done(self, costs: Costs) -> Bool {
  (@spread == :straight_only or @trip.has_followed(costs, @from, @dx, @dy, @cost))
    and (@spread == :diagonal_only
      or @trip.has_followed(costs, @from, @dx, 0, @cost)
        and @trip.has_followed(costs, @from, 0, @dy, @cost))
}

spec fn has_fanned(nodes: Nodes, layer: Layer, diagonal: Int, spread: Spread) -> Bool {
  Walk.new(nodes, layer, diagonal, spread).is_done(nodes.log.costs)
}

proof fn fanned_stays(was: Nodes, now: Nodes, layer: Layer, diagonal: Int, spread: Spread) {
  require now.follows(was), has_fanned(was, layer, diagonal, spread)
  claim has_fanned(now, layer, diagonal, spread)

  (trip, log) = (was.trip(layer), was.log)
  followed_stays(
    trip,
    log.costs,
    now.log.costs,
    log.from,
    dx_of(diagonal),
    dy_of(diagonal),
    log.cost,
  )
  followed_stays(trip, log.costs, now.log.costs, log.from, dx_of(diagonal), 0, log.cost)
  followed_stays(trip, log.costs, now.log.costs, log.from, 0, dy_of(diagonal), log.cost)
}

proof fn start_is_expanded(nodes: Nodes, layer: Layer) {
  spec (trip, log) = (nodes.trip(layer), nodes.log)

  require not log.goal.has(log.from),
    every i in 0..5 {
      has_fanned(nodes, layer, first_sweeps[i].0, first_sweeps[i].1)
    }

  claim trip.is_expanded(log.costs, log.from, log.cost)

  prove has_fanned(nodes, layer, first_sweeps[0].0, first_sweeps[0].1)
    and has_fanned(nodes, layer, first_sweeps[1].0, first_sweeps[1].1)
  prove has_fanned(nodes, layer, first_sweeps[2].0, first_sweeps[2].1)
  prove has_fanned(nodes, layer, first_sweeps[3].0, first_sweeps[3].1)
    and has_fanned(nodes, layer, first_sweeps[4].0, first_sweeps[4].1)
}

proof fn node_is_expanded(nodes: Nodes, layer: Layer, turns: u8) {
  spec (trip, log) = (nodes.trip(layer), nodes.log)

  require not log.goal.has(log.from), trip.misses_no_turn(turns, log.from, log.cost)
  require every diagonal in 0..4 {
    not has_bit(turns, diagonal) or has_fanned(nodes, layer, diagonal, :both)
  }

  claim trip.is_expanded(log.costs, log.from, log.cost)

  prove every dx in -1..2 {
    every dy in -1..2 {
      dx == 0 and dy == 0
        or not leads_to(turns, dx, dy)
        or trip.has_followed(log.costs, log.from, dx, dy, log.cost)
    }
  }
}

proof fn takes_lowest_bit(bits: u8) {
  require 0 < bits < 16
  claim bits.trailing_zeros() < 4 and bits & (bits - 1) < bits
  claim every k in 0..4 {
    has_bit(bits & (bits - 1), k) == (has_bit(bits, k) and k != bits.trailing_zeros())
  }
}

spec fn in_turn(j: Int, swapped: u32) -> Int {
  if swapped != 0 and j < 2 { 1 - j } else { j }
}

proof fn takes_next_jump(chosen: u32, found: u32, swapped: u32) {
  spec (next, rest) = (found.trailing_zeros(), found & (found - 1))

  require found != 0,
    found & chosen == found,
    chosen < 1 << 16,
    swapped == 0 or swapped == 3 and chosen & 3 == 3

  claim next < 16
    and next ^ Int((swapped >> next) & 1) == in_turn(next, swapped)
    and has_bit(chosen, in_turn(next, swapped))
  claim rest < found and rest & chosen == rest
  claim every k in 0..16 { has_bit(rest, k) == (has_bit(found, k) and k != next) }
}

spec fn is_jump_an_offer(
  trip: Trip,
  from: Place,
  cost: Int,
  jumps: Jumps,
  j: Int,
  priority: Int,
) -> Bool {
  0 <= j < 16
    and is_offer(
      trip,
      from,
      cost,
      jumps.place(j),
      priority + jumps.rises[j],
      u64(turns_of(jumps.stops[j])),
    )
}

spec fn is_jump_known(costs: Costs, goal: Zone, jumps: Jumps, j: Int, priority: Int) -> Bool {
  0 <= j < 16
    and has_cost(costs, jumps.place(j), priority + jumps.rises[j] - goal.estimate(jumps.place(j)))
}

proof fn offered_jump_fits(
  trip: Trip,
  from: Place,
  cost: Int,
  jumps: Jumps,
  j: Int,
  priority: Int,
) {
  require is_jump_an_offer(trip, from, cost, jumps, j, priority)
  claim 0 <= jumps.xs[j] < 65_535 and 0 <= jumps.ys[j] < 65_535
  claim fan.turns_at(jumps.stops[j]) == turns_of(jumps.stops[j]) and turns_of(jumps.stops[j]) < 32
}

proof fn known_jumps_stay(was: Costs, now: Costs, goal: Zone, jumps: Jumps, priority: Int) {
  require have_fallen(was, now)
  claim every j in 0..16 {
    if is_jump_known(was, goal, jumps, j, priority) { is_jump_known(now, goal, jumps, j, priority) }
  }
}

proof fn going_stays_on_map(layer: Layer, from: Place, dx: Int, dy: Int, steps: Int) {
  spec end = from.moved(dx, dy, steps)

  require is_diagonal(dx, dy), is_open(layer, from), steps >= 0, can_go(layer, from, dx, dy, steps)

  claim is_open(layer, end) and 0 <= end.x < 65_535 and 0 <= end.y < 65_535 and 0 <= steps < 65_535
  claim 0 <= from.x < 65_535 and 0 <= from.y < 65_535

  if steps > 0 { prove can_step(layer, from.moved(dx, dy, steps - 1), dx, dy) }
}

proof fn walk_is_on_map(walk: Walk, x: Int, y: Int, cost: Int) {
  require walk.is_at(x, y, cost)
  claim is_open(walk.trip.layer, Place { x, y })
    and 0 <= x < 65_535
    and 0 <= y < 65_535
    and 0 <= walk.steps < 65_535

  going_stays_on_map(walk.trip.layer, walk.from, walk.dx, walk.dy, walk.steps)
}

// Some diagonal steps and then some straight ones, with the right turns at their end, make an
// offer.
proof fn way_is_an_offer(
  trip: Trip,
  from: Place,
  cost: Int,
  dx: Int,
  dy: Int,
  steps: Int,
  run_dx: Int,
  run_dy: Int,
  run: Int,
  turns: u64,
) {
  spec bend = from.moved(dx, dy, steps)
  spec (end, total) = (bend.moved(run_dx, run_dy, run), cost + 99 * steps + 70 * run)
  spec (last_dx, last_dy) = (if run > 0 { run_dx } else { dx }, if run > 0 { run_dy } else { dy })

  require is_diagonal(dx, dy), run_dx == dx and run_dy == 0 or run_dx == 0 and run_dy == dy
  require steps >= 0, run >= 0, steps + run > 0, turns < 32, trip.reaches(from, cost)
  require can_go(trip.layer, from, dx, dy, steps), can_go(trip.layer, bend, run_dx, run_dy, run)
  require trip.goal.has(end) or are_enough(trip.layer, turns, end, last_dx, last_dy)

  claim is_offer(trip, from, cost, end, total + trip.goal.estimate(end), turns)

  prove from.bend_to(end) == bend and open_cost(from, end) == 99 * steps + 70 * run and end != from
  going_is_a_leg(trip.layer, from, dx, dy, steps)
  going_reaches(trip.layer, trip.start, from, cost, dx, dy, steps)
  if run > 0 {
    going_arrives(trip, bend, cost + 99 * steps, run_dx, run_dy, run)
  } else {
    going_arrives(trip, from, cost, dx, dy, steps)
  }

  if not trip.goal.has(end) {
    enough_turns_miss_none(trip, turns, end, last_dx, last_dy, total)
  }
}

proof fn going_arrives(trip: Trip, from: Place, cost: Int, dx: Int, dy: Int, steps: Int) {
  require paths.is_direction(dx, dy),
    steps > 0,
    trip.reaches(from, cost),
    can_go(trip.layer, from, dx, dy, steps)
  claim trip.arrives(from.moved(dx, dy, steps), dx, dy, cost + paths.cost_of_steps(dx, dy, steps))

  going_reaches(trip.layer, trip.start, from, cost, dx, dy, steps - 1)
}

spec fn Walk.has_sweep(self, ray: Ray, cost: Int, swept: Swept, jumps: Jumps) -> Bool {
  @is_at(ray.x, ray.y, cost)
    and ray.dx == @dx
    and ray.dy == @dy
    and swept.tells_of(jumps, @trip.layer, @trip.goal, ray, cost)
}

proof fn walk_goes_on(walk: Walk, steps: Int, most: Int) {
  require walk.is_valid(),
    0 <= steps <= most,
    can_go(walk.trip.layer, walk.place(walk.steps), walk.dx, walk.dy, most)
  claim can_go(walk.trip.layer, walk.from, walk.dx, walk.dy, walk.steps + steps)
  claim is_open(walk.trip.layer, walk.place(walk.steps + steps))
    and 0 <= walk.steps
    and walk.steps + steps < 65_535

  going_goes_on(walk.trip.layer, walk.from, walk.dx, walk.dy, walk.steps, steps)
  going_stays_on_map(walk.trip.layer, walk.from, walk.dx, walk.dy, walk.steps + steps)
}

proof fn straight_jump_is_an_offer(
  walk: Walk,
  ray: Ray,
  cost: Int,
  jumps: Jumps,
  j: Int,
  most: Int,
) {
  require walk.is_at(ray.x, ray.y, cost),
    ray.dx == walk.dx,
    ray.dy == walk.dy,
    0 <= j < 16,
    j / 2 <= most
  require can_go(walk.trip.layer, ray.place(), ray.dx, ray.dy, most),
    jumps.is_straight_jump(walk.trip.layer, walk.trip.goal, ray, cost, j, true)
  claim is_jump_an_offer(walk.trip, walk.from, walk.cost, jumps, j, walk.priority())

  (steps, dx, dy) = (walk.steps + j / 2, jump_dx(ray, j), jump_dy(ray, j))
  walk_goes_on(walk, j / 2, most)
  bend = walk.place(steps)
  prove bend == ray.place().moved(ray.dx, ray.dy, j / 2)
  run_is_clear(walk.trip.layer, walk.trip.goal, bend, dx, dy)
  way_is_an_offer(
    walk.trip,
    walk.from,
    walk.cost,
    walk.dx,
    walk.dy,
    steps,
    dx,
    dy,
    bend.steps_to(jumps.place(j)),
    u64(turns_of(jumps.stops[j])),
  )
}

proof fn diagonal_jump_is_an_offer(walk: Walk, ray: Ray, cost: Int, jumps: Jumps, k: Int) {
  require walk.is_at(ray.x, ray.y, cost),
    ray.dx == walk.dx,
    ray.dy == walk.dy,
    0 <= k < lanes,
    walk.steps + k > 0
  require can_go(walk.trip.layer, ray.place(), ray.dx, ray.dy, k),
    jumps.is_diagonal_jump(walk.trip.layer, walk.trip.goal, ray, cost, k)
  claim is_jump_an_offer(walk.trip, walk.from, walk.cost, jumps, 2 * k, walk.priority())

  walk_goes_on(walk, k, k)
  way_is_an_offer(
    walk.trip,
    walk.from,
    walk.cost,
    walk.dx,
    walk.dy,
    walk.steps + k,
    walk.dx,
    0,
    0,
    u64(turns_of(jumps.stops[2 * k])),
  )
}

proof fn spread_has_jumps(found: u32, wanted: Spread) {
  require every j in 16..32 { not has_bit(found, j) }
  claim found & wanted.jump_bits() < 1 << 16
  claim every j in 0..16 {
    has_bit(found & wanted.jump_bits(), j)
      == (has_bit(found, j) and (wanted == :both or (wanted == :straight_only) == (j < 2)))
  }
}

proof fn sweep_makes_offers(walk: Walk, ray: Ray, cost: Int, swept: Swept, jumps: Jumps) {
  spec chosen = swept.found & walk.wanted().jump_bits()

  require walk.has_sweep(ray, cost, swept, jumps)

  claim chosen < 1 << 16
  claim every j in 0..16 {
    if has_bit(chosen, j) {
      is_jump_an_offer(walk.trip, walk.from, walk.cost, jumps, j, walk.priority())
    }
  }

  spread_has_jumps(swept.found, walk.wanted())
  prove every j in 0..16 {
    if has_bit(swept.found, j) {
      is_jump_an_offer(walk.trip, walk.from, walk.cost, jumps, j, walk.priority())
    }
  } by {
    if j < 2 * swept.length {
      most = if swept.goes_on or has_bit(swept.found, 2 * swept.length) {
        swept.length
      } else {
        swept.length - 1
      }

      straight_jump_is_an_offer(walk, ray, cost, jumps, j, most)
    } else {
      diagonal_jump_is_an_offer(walk, ray, cost, jumps, swept.length)
    }
  }
}

proof fn known_jump_has_run(
  walk: Walk,
  ray: Ray,
  cost: Int,
  jumps: Jumps,
  costs: Costs,
  j: Int,
  is_found: Bool,
) {
  spec steps = walk.steps + j / 2

  require walk.is_at(ray.x, ray.y, cost), ray.dx == walk.dx, ray.dy == walk.dy, 0 <= j < 16
  require jumps.is_straight_jump(walk.trip.layer, walk.trip.goal, ray, cost, j, is_found)
  require not is_found or is_jump_known(costs, walk.trip.goal, jumps, j, walk.priority())

  claim walk.trip.has_run(
    costs,
    walk.place(steps),
    jump_dx(ray, j),
    jump_dy(ray, j),
    walk.cost + 99 * steps,
  )
}

proof fn sweep_moves_walk_on(
  walk: Walk,
  ray: Ray,
  cost: Int,
  swept: Swept,
  jumps: Jumps,
  was: Costs,
  costs: Costs,
) {
  spec next = Walk { ..walk, steps: walk.steps + lanes }

  require walk.has_sweep(ray, cost, swept, jumps),
    walk.has_swept(was, walk.steps),
    have_fallen(was, costs)
  require every j in 0..16 {
    if has_bit(swept.found & walk.wanted().jump_bits(), j) {
      is_jump_known(costs, walk.trip.goal, jumps, j, walk.priority())
    }
  }

  claim if swept.goes_on and walk.wanted() != :straight_only {
    next.is_valid() and next.has_swept(costs, next.steps) and next.steps < 65_535
  } else {
    walk.is_done(costs)
  }

  (trip, length) = (walk.trip, swept.length)
  spread_has_jumps(swept.found, walk.wanted())
  sweep.ends_at_goal_but_not_at_once(trip.goal, ray, cost)
  prove walk.steps + length > 0
  swept_stays(trip, was, costs, walk.from, walk.dx, walk.dy, walk.cost, walk.first(), walk.steps)
  end = if walk.wanted() == :straight_only { 1 } else { walk.steps + length }
  prove every k in max(walk.first(), walk.steps)..end {
    trip.has_passed(costs, walk.place(k), walk.dx, walk.dy, walk.cost + 99 * k)
  } by {
    j = 2 * (k - walk.steps)
    known_jump_has_run(walk, ray, cost, jumps, costs, j, has_bit(swept.found, j))
    known_jump_has_run(walk, ray, cost, jumps, costs, j + 1, has_bit(swept.found, j + 1))
  }

  prove walk.has_swept(costs, end)
  if walk.first() == 0 {
    swept_has_first_runs(trip, costs, walk.from, walk.dx, walk.dy, walk.cost, end)
  }

  if walk.wanted() == :straight_only { return }
  if swept.goes_on {
    walk_goes_on(walk, lanes, lanes)
    return
  }

  if not has_bit(swept.found, 2 * length) { walk_goes_on(walk, length - 1, length - 1) }

  prove trip.has_ended(costs, walk.from, walk.dx, walk.dy, walk.cost, end)
}

proof fn swept_has_first_runs(
  trip: Trip,
  costs: Costs,
  from: Place,
  dx: Int,
  dy: Int,
  cost: Int,
  end: Int,
) {
  require end > 0, trip.has_swept(costs, from, dx, dy, cost, 0, end)
  claim trip.has_followed(costs, from, dx, 0, cost) and trip.has_followed(costs, from, 0, dy, cost)
}
