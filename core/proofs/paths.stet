// What it means to get from one cell of a layer to another. This is only for proofs.
import ../geometry { Place, Point, open_cost }
import ../layer { Layer }

pub spec fn is_open(layer: Layer, place: Place) -> Bool { not layer.has_wall(place.x, place.y) }

pub spec fn is_direction(dx: Int, dy: Int) -> Bool {
  -1 <= dx <= 1 and -1 <= dy <= 1 and (dx != 0 or dy != 0)
}

pub spec fn step_cost(dx: Int, dy: Int) -> Int {
  if dx != 0 and dy != 0 { 99 } else { 70 }
}

// A diagonal step needs both cells beside it, too.
pub spec fn can_step(layer: Layer, from: Place, dx: Int, dy: Int) -> Bool {
  not layer.has_wall(from.x, from.y)
    and not layer.has_wall(from.x + dx, from.y + dy)
    and not layer.has_wall(from.x + dx, from.y)
    and not layer.has_wall(from.x, from.y + dy)
}

pub spec fn can_go(layer: Layer, from: Place, dx: Int, dy: Int, steps: Int) -> Bool {
  opaque
  every k in 0..steps { can_step(layer, from.moved(dx, dy, k), dx, dy) }
}

// Whether a unit that tries to take `limit` steps stops after this many.
pub spec fn stops_after(
  layer: Layer,
  from: Place,
  dx: Int,
  dy: Int,
  limit: Int,
  steps: Int,
) -> Bool {
  0 <= steps <= limit
    and can_go(layer, from, dx, dy, steps)
    and is_open(layer, from.moved(dx, dy, steps))
    and (steps == limit or not can_step(layer, from.moved(dx, dy, steps), dx, dy))
}

// Whether a unit that sets out for `goal`, which is in line with its start, stops at `end`.
pub spec fn stops_at(layer: Layer, start: Place, goal: Place, end: Place) -> Bool {
  (dx, dy, steps) = (start.dx_to(goal), start.dy_to(goal), start.steps_to(end))
  end == start.moved(dx, dy, steps)
    and stops_after(layer, start, dx, dy, start.steps_to(goal), steps)
}

// Whether a unit can go straight across, down or diagonally from one cell to the other.
pub spec fn is_leg(layer: Layer, start: Place, end: Place) -> Bool {
  opaque
  (dx, dy, steps) = (start.dx_to(end), start.dy_to(end), start.steps_to(end))
  start.moved(dx, dy, steps) == end and can_go(layer, start, dx, dy, steps)
}

// Whether it can get there by some diagonal steps and then some straight ones.
pub spec fn is_way(layer: Layer, start: Place, end: Place) -> Bool {
  is_leg(layer, start, start.bend_to(end)) and is_leg(layer, start.bend_to(end), end)
}

pub spec fn is_path(layer: Layer, points: [Point]) -> Bool {
  opaque
  every i in 1..points.size {
    points[i - 1] != points[i] and is_leg(layer, points[i - 1].place(), points[i].place())
  }
}

pub spec fn path_cost(points: [Point]) -> Int {
  last = points.size - 1
  if last < 1 { return 0 }
  path_cost(points[..last]) + open_cost(points[last - 1].place(), points[last].place())
}

// Whether any steps at all lead from `start` to `end`, for no more than `budget`.
pub spec fn can_reach(layer: Layer, start: Place, end: Place, budget: Int) -> Bool {
  opaque

  decreases max(budget + 1, 0)

  budget >= 0
    and (end == start or any dx in -1..2 {
      any dy in -1..2 {
        is_direction(dx, dy)
          and can_step(layer, end.moved(dx, dy, -1), dx, dy)
          and can_reach(layer, start, end.moved(dx, dy, -1), budget - step_cost(dx, dy))
      }
    })
}

pub proof fn open_place_is_on_map(layer: Layer, place: Place) {
  require is_open(layer, place)
  claim 0 <= place.x < layer.rows.length and 0 <= place.y < layer.rows.count
}

pub proof fn going_is_a_leg(layer: Layer, from: Place, dx: Int, dy: Int, steps: Int) {
  require is_direction(dx, dy), steps >= 0, can_go(layer, from, dx, dy, steps)
  claim is_leg(layer, from, from.moved(dx, dy, steps))
}

pub proof fn going_goes_on(layer: Layer, from: Place, dx: Int, dy: Int, steps: Int, more: Int) {
  require steps >= 0, more >= 0, can_go(layer, from, dx, dy, steps)
  require can_go(layer, from.moved(dx, dy, steps), dx, dy, more)
  claim can_go(layer, from, dx, dy, steps + more)

  prove every k in steps..steps + more { can_step(layer, from.moved(dx, dy, k), dx, dy) } by {
    prove can_step(layer, from.moved(dx, dy, steps).moved(dx, dy, k - steps), dx, dy)
  }
}

pub proof fn going_passes(layer: Layer, from: Place, dx: Int, dy: Int, steps: Int, fewer: Int) {
  require 0 <= fewer <= steps, is_open(layer, from), can_go(layer, from, dx, dy, steps)
  require is_direction(dx, dy)
  claim can_go(layer, from, dx, dy, fewer) and is_open(layer, from.moved(dx, dy, fewer))

  if fewer > 0 { prove can_step(layer, from.moved(dx, dy, fewer - 1), dx, dy) }
}

pub proof fn leg_goes_both_ways(layer: Layer, start: Place, end: Place) {
  require is_leg(layer, start, end)
  claim is_leg(layer, end, start)

  (dx, dy, steps) = (start.dx_to(end), start.dy_to(end), start.steps_to(end))
  prove every k in 0..steps { can_step(layer, end.moved(-dx, -dy, k), -dx, -dy) } by {
    prove can_step(layer, start.moved(dx, dy, steps - 1 - k), dx, dy)
  }
}

// Nothing is cheaper than the direct way.
pub proof fn estimate_is_a_lower_bound(layer: Layer, start: Place, end: Place, budget: Int) {
  require can_reach(layer, start, end, budget)
  claim open_cost(start, end) <= budget
  decreases max(budget + 1, 0)

  prove every dx in -1..2 {
    every dy in -1..2 {
      if is_direction(dx, dy)
          and can_reach(layer, start, end.moved(dx, dy, -1), budget - step_cost(dx, dy)) {
        open_cost(start, end) <= budget
      }
    }
  } by {
    estimate_is_a_lower_bound(layer, start, end.moved(dx, dy, -1), budget - step_cost(dx, dy))
  }
}

pub proof fn more_budget_reaches(layer: Layer, start: Place, end: Place, budget: Int, more: Int) {
  require can_reach(layer, start, end, budget), more >= budget
  claim can_reach(layer, start, end, more)
  decreases max(budget + 1, 0)

  prove every dx in -1..2 {
    every dy in -1..2 {
      if can_reach(layer, start, end.moved(dx, dy, -1), budget - step_cost(dx, dy)) {
        can_reach(layer, start, end.moved(dx, dy, -1), more - step_cost(dx, dy))
      }
    }
  } by {
    more_budget_reaches(
      layer,
      start,
      end.moved(dx, dy, -1),
      budget - step_cost(dx, dy),
      more - step_cost(dx, dy),
    )
  }
}

pub proof fn step_reaches(
  layer: Layer,
  start: Place,
  from: Place,
  cost: Int,
  dx: Int,
  dy: Int,
  budget: Int,
) {
  require can_reach(layer, start, from, cost), is_direction(dx, dy), can_step(layer, from, dx, dy)
  require budget >= cost + step_cost(dx, dy)
  claim can_reach(layer, start, from.moved(dx, dy, 1), budget)

  more_budget_reaches(layer, start, from, cost, budget - step_cost(dx, dy))
}

pub spec fn cost_of_steps(dx: Int, dy: Int, steps: Int) -> Int {
  if dx != 0 and dy != 0 { 99 * steps } else { 70 * steps }
}

pub proof fn going_reaches(
  layer: Layer,
  start: Place,
  from: Place,
  cost: Int,
  dx: Int,
  dy: Int,
  steps: Int,
) {
  require can_reach(layer, start, from, cost),
    is_direction(dx, dy),
    steps >= 0,
    can_go(layer, from, dx, dy, steps)
  claim can_reach(layer, start, from.moved(dx, dy, steps), cost + cost_of_steps(dx, dy, steps))
  decreases steps

  if steps == 0 { return }
  going_reaches(layer, start, from, cost, dx, dy, steps - 1)
}

pub proof fn leg_reaches(layer: Layer, start: Place, from: Place, cost: Int, end: Place) {
  require can_reach(layer, start, from, cost), is_leg(layer, from, end)
  claim can_reach(layer, start, end, cost + open_cost(from, end))

  if from == end { return }
  going_reaches(layer, start, from, cost, from.dx_to(end), from.dy_to(end), from.steps_to(end))
}
