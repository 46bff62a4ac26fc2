// What a sweep's jumps have to be, in terms of single steps.
part of sweep

pub spec fn Jumps.place(self, j: Int) -> Place {
  require 0 <= j < max_jumps

  Place { x: @xs[j], y: @ys[j] }
}

// Whether the diagonal has met the goal by its kth cell, or has strayed so far that it's put off.
pub spec fn ends_at(goal: Zone, ray: Ray, cost: Int, k: Int) -> Bool {
  opaque
  at = ray.place().moved(ray.dx, ray.dy, k)
  goal.has(at) or cost + k * diagonal_cost + goal.estimate(at) > max_detour
}

pub proof fn ends_at_goal_but_not_at_once(goal: Zone, ray: Ray, cost: Int) {
  claim every k in 0..lanes {
    ends_at(goal, ray, cost, k) or not goal.has(ray.place().moved(ray.dx, ray.dy, k))
  }

  claim if not goal.has(ray.place()) and cost == -goal.estimate(ray.place()) {
    not ends_at(goal, ray, cost, 0)
  }
}

// Even jumps go along a row, and odd ones along a column.
pub spec fn jump_dx(ray: Ray, j: Int) -> Int {
  if j % 2 == 0 { ray.dx } else { 0 }
}

pub spec fn jump_dy(ray: Ray, j: Int) -> Int {
  if j % 2 == 0 { 0 } else { ray.dy }
}

pub spec fn Jumps.is_straight_jump(
  self,
  layer: Layer,
  goal: Zone,
  ray: Ray,
  cost: Int,
  j: Int,
  is_found: Bool,
) -> Bool {
  opaque
  if not (0 <= j < max_jumps) { return false }
  (from, dx, dy) = (ray.place().moved(ray.dx, ray.dy, j / 2), jump_dx(ray, j), jump_dy(ray, j))
  end = run_end(layer, goal, from, dx, dy)
  if not is_open(layer, end) { return not is_found }
  is_found
    and @place(j) == end
    and turns_of(@stops[j]) < 32
    and @rises[j]
      == cost + j / 2 * diagonal_cost + from.steps_to(end) * straight_cost + goal.estimate(end)
    and (goal.has(end) or are_enough(layer, u64(turns_of(@stops[j])), end, dx, dy))
}

pub spec fn Jumps.is_diagonal_jump(
  self,
  layer: Layer,
  goal: Zone,
  ray: Ray,
  cost: Int,
  k: Int,
) -> Bool {
  opaque
  if not (0 <= k < lanes) { return false }
  end = ray.place().moved(ray.dx, ray.dy, k)
  @place(2 * k) == end
    and turns_of(@stops[2 * k]) < 32
    and @rises[2 * k] == cost + k * diagonal_cost + goal.estimate(end)
    and are_enough(layer, u64(turns_of(@stops[2 * k])), end, ray.dx, ray.dy)
}

// After its straight jumps, a sweep goes on, or ends in a jump of its own, or is blocked.
pub spec fn Swept.tells_of(
  self,
  jumps: Jumps,
  layer: Layer,
  goal: Zone,
  ray: Ray,
  cost: Int,
) -> Bool {
  (start, length) = (ray.place(), @length)
  0 <= length <= lanes
    and (every j in 2 * length + 1..64 { not has_bit(@found, j) })
    and (every k in 0..length { not ends_at(goal, ray, cost, k) })
    and (every j in 0..2 * length {
      jumps.is_straight_jump(layer, goal, ray, cost, j, has_bit(@found, j))
    })
    and if @goes_on {
      length == lanes
        and not has_bit(@found, 2 * length)
        and can_go(layer, start, ray.dx, ray.dy, length)
    } else if has_bit(@found, 2 * length) {
      length < lanes
        and can_go(layer, start, ray.dx, ray.dy, length)
        and ends_at(goal, ray, cost, length)
        and jumps.is_diagonal_jump(layer, goal, ray, cost, length)
    } else {
      length > 0
        and can_go(layer, start, ray.dx, ray.dy, length - 1)
        and not can_step(layer, start.moved(ray.dx, ray.dy, length - 1), ray.dx, ray.dy)
    }
}

spec fn scanned_stop(rows: Stops, columns: Stops, j: Int) -> Int {
  require 0 <= j < max_jumps

  if j % 2 == 0 { rows[j / 2] } else { columns[j / 2] }
}

spec fn is_described(
  ray: Ray,
  goal: Zone,
  cost: Int,
  j: Int,
  stop: Int,
  place: Place,
  rise: Int,
) -> Bool {
  opaque
  (k, distance) = (j / 2, distance_of(stop))
  place.x == ray.along(if j % 2 == 0 { distance } else { k })
    and place.y == ray.line(if j % 2 == 0 { k } else { distance })
    and rise == cost + k * 29 + distance * 70 + goal.estimate(place)
}

proof fn first_end_is_even(goal: Zone, ray: Ray, cost: Int, ends: u16) {
  spec first = ends.trailing_zeros()

  require every j in 0..max_jumps { has_bit(ends, j) == ends_at(goal, ray, cost, j >> 1) }

  claim first % 2 == 0 and 0 <= first <= max_jumps and (ends == 0) == (first == max_jumps)
  claim every k in 0..first / 2 { not ends_at(goal, ray, cost, k) }
  claim ends == 0 or ends_at(goal, ray, cost, first / 2)
}

proof fn clear_cells_are_on_map(layer: Layer, ray: Ray, clear: Int) {
  require is_open(layer, ray.place()), every k in 0..clear { ray.can_step(layer.rows, k) }
  claim every k in 0..clear + 1 {
    0 <= ray.line(k) < layer.rows.count and 0 <= ray.along(k) < layer.rows.length
  }
}

proof fn keeps_first_jumps(found: u16, last: Int) {
  require 0 <= last <= max_jumps
  claim every j in 0..64 {
    has_bit(found & ((u32(2) << last) - 1), j) == (j <= last and j < 16 and has_bit(found, j))
  }
}

// Whether `stop` is right for a jump from the ray's kth cell, along its lane.
spec fn is_lane_jump(layer: Layer, goal: Zone, ray: Ray, k: Int, stop: u64) -> Bool {
  opaque
  (dx, dy) = if ray.is_transposed { (0, Int(ray.dx)) } else { (Int(ray.dx), 0) }
  end = run_end(layer, goal, ray.on_map(k, k), dx, dy)
  if not is_open(layer, end) { return turns_of(stop) == 0 }
  distance_of(stop) > k
    and ray.on_map(distance_of(stop), k) == end
    and 0 < turns_of(stop) < 32
    and (goal.has(end) or are_enough(layer, u64(turns_of(stop)), end, dx, dy))
}

// A scan that stops at the lane's first cell of the goal makes the same jump as one that knows them
// all.
proof fn lane_jump_is_right(
  layer: Layer,
  goal: Zone,
  ray: Ray,
  k: Int,
  stop: u64,
  goal_x: Int,
  goal_y: Int,
) {
  spec (lines, y) = (lines_of(layer, ray), ray.line(k))
  spec last = jump_end(lines, ray.along(k), y, ray.dx, goal_x, goal_y)
  spec steps = max(last - ray.along(k), ray.along(k) - last)

  require ray.is_jump(lines, k, stop, goal_x, goal_y)
  require every n in k + 1..k + steps { not goal.has(ray.on_map(n, k)) }
  require last != goal_x
    or y != goal_y
    or lines.has_wall(last, y)
    or goal.has(ray.on_map(k + steps, k))

  claim is_lane_jump(layer, goal, ray, k, stop)

  columns_have_the_same_walls(layer)
  (dx, dy) = if ray.is_transposed { (0, Int(ray.dx)) } else { (Int(ray.dx), 0) }
  (from, end) = (ray.on_map(k, k), ray.on_map(k + steps, k))
  prove steps > 0 and ray.along(k + steps) == last and from.moved(dx, dy, steps) == end
  prove every n in 1..steps { not stops_run(layer, goal, from.moved(dx, dy, n), dx, dy) } by {
    prove not fan.stops_jump(lines, ray.along(k + n), y, ray.dx)
  }

  prove is_open(layer, end) != lines.has_wall(last, y)
  prove stops_run(layer, goal, end, dx, dy)
  run_ends_at_first_stop(layer, goal, from, dx, dy, steps)
  if not is_open(layer, end) or goal.has(end) { return }
  prove turns_of(stop) == ray.turns_needed(lines, last, y) and turns_of(stop) != 0
  if ray.is_transposed {
    column_turns_are_enough(layer, Ray { x: ray.y, y: ray.x, dx: ray.dy, dy: ray.dx }, end)
  }

  prove are_enough(layer, u64(turns_of(stop)), end, dx, dy)
}

proof fn jump_to_cell_is_right(
  layer: Layer,
  goal: Zone,
  ray: Ray,
  k: Int,
  stop: u64,
  x: Int,
  y: Int,
) {
  require goal == :at(if ray.is_transposed { Place { x: y, y: x } } else { Place { x, y } })
  require ray.is_jump(lines_of(layer, ray), k, stop, x, y)
  claim is_lane_jump(layer, goal, ray, k, stop)

  lane_jump_is_right(layer, goal, ray, k, stop, x, y)
}

proof fn jump_to_entry_is_right(
  layer: Layer,
  near: Vicinity,
  ray: Ray,
  k: Int,
  stop: u64,
  entry: Int,
) {
  spec goal = Zone.near(near)

  require ray.is_on(lines_of(layer, ray)), not goal.has(ray.on_map(k, k))
  require is_entry(near.areas, near.unit_size, near.reach, ray, k, entry)
  require ray.is_jump(lines_of(layer, ray), k, stop, ray.along(entry), ray.line(k))

  claim is_lane_jump(layer, goal, ray, k, stop)

  lane_jump_is_right(layer, goal, ray, k, stop, ray.along(entry), ray.line(k))
}

proof fn scan_is_a_jump(jumps: Jumps, layer: Layer, goal: Zone, ray: Ray, cost: Int, j: Int) {
  require 0 <= j < max_jumps, not ray.is_transposed
  require is_described(ray, goal, cost, j, jumps.stops[j], jumps.place(j), jumps.rises[j])
  require j % 2 == 1 or is_lane_jump(layer, goal, ray, j / 2, jumps.stops[j])
  require j % 2 == 0 or is_lane_jump(layer, goal, ray.transposed(), j / 2, jumps.stops[j])
  claim jumps.is_straight_jump(layer, goal, ray, cost, j, turns_of(jumps.stops[j]) != 0)
}

proof fn column_turns_are_enough(layer: Layer, ray: Ray, at: Place) {
  spec turns = ray.transposed().turns_needed(layer.columns, at.y, at.x)

  require turns != 0

  claim are_enough(layer, turns, at, 0, ray.dy)
}

proof fn end_is_a_jump(jumps: Jumps, layer: Layer, goal: Zone, ray: Ray, cost: Int, k: Lane) {
  require not ray.is_transposed, jumps.stops[2 * k] == diagonal_stop(ray, k)
  require is_described(
    ray,
    goal,
    cost,
    2 * k,
    jumps.stops[2 * k],
    jumps.place(2 * k),
    jumps.rises[2 * k],
  )
  claim jumps.is_diagonal_jump(layer, goal, ray, cost, k) and turns_of(jumps.stops[2 * k]) != 0
}
