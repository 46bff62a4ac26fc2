// Why a path on a unit's layer is a walk on the map, and the other way round.
part of rules

proof fn step_is_the_same(grid: Grid, size: Side, from: Place, dx: Int, dy: Int) {
  require size <= grid.max_unit_size, -1 <= dx <= 1, -1 <= dy <= 1
  claim can_step(grid.layer(size), from, dx, dy)
    == is_step_clear(grid, size, from.x, from.y, from.x + dx, from.y + dy)

  layer_shows_room(grid, size, from.x, from.y)
}

proof fn leg_is_the_same(grid: Grid, size: Side, start: Point, end: Point) {
  spec layer = grid.layer(size)

  require size <= grid.max_unit_size

  claim is_leg(layer, start.place(), end.place()) == is_clear(grid, size, start, end)
  claim if is_clear(grid, size, start, end) {
    start.x == end.x or start.y == end.y or span(start.x, end.x) == span(start.y, end.y)
  }

  (from, to) = (start.place(), end.place())
  (dx, dy) = (from.dx_to(to), from.dy_to(to))
  prove every k in 0..from.steps_to(to) {
    can_step(layer, from.moved(dx, dy, k), dx, dy) == is_step_clear(
      grid,
      size,
      toward(start.x, end.x, k),
      toward(start.y, end.y, k),
      toward(start.x, end.x, k + 1),
      toward(start.y, end.y, k + 1),
    )
  } by {
    step_is_the_same(grid, size, from.moved(dx, dy, k), dx, dy)
  }
}

pub proof fn path_is_a_walk(grid: Grid, size: Side, points: [Point]) {
  require size <= grid.max_unit_size, is_path(grid.layer(size), points)
  claim every i in 1..points.size { is_clear(grid, size, points[i - 1], points[i]) }
  claim walk_cost(points) == path_cost(points)
  decreases points.size

  last = points.size - 1
  if last < 1 { return }
  path_is_a_walk(grid, size, points[..last])
  leg_is_the_same(grid, size, points[last - 1], points[last])
}

pub proof fn walk_reaches(grid: Grid, size: Side, points: [Point], start: Point, goal: Point) {
  spec layer = grid.layer(size)

  require size <= grid.max_unit_size, is_walk(grid, size, points, start, goal)

  claim can_reach(layer, start.place(), goal.place(), walk_cost(points))

  decreases points.size

  last = points.size - 1
  if last < 1 { return }
  walk_reaches(grid, size, points[..last], start, points[last - 1])
  leg_is_the_same(grid, size, points[last - 1], goal)
  (from, to) = (points[last - 1].place(), goal.place())
  if from == to { return }
  going_reaches(
    layer,
    start.place(),
    from,
    walk_cost(points[..last]),
    from.dx_to(to),
    from.dy_to(to),
    from.steps_to(to),
  )
}

pub proof fn walk_ends_in_the_open(
  grid: Grid,
  size: Side,
  points: [Point],
  start: Point,
  goal: Point,
) {
  require size <= grid.max_unit_size, is_walk(grid, size, points, start, goal)
  claim grid.has_room(goal.x, goal.y, size, size)

  walk_reaches(grid, size, points, start, goal)
  layer_shows_room(grid, size, goal.x, goal.y)
}

pub proof fn one_step_is_clear(grid: Grid, size: Side, start: Point, end: Point) {
  require max(span(start.x, end.x), span(start.y, end.y)) == 1
  claim is_clear(grid, size, start, end)
    == (grid.has_room(start.x, start.y, size, size)
      and grid.has_room(end.x, end.y, size, size)
      and grid.has_room(start.x, end.y, size, size)
      and grid.has_room(end.x, start.y, size, size))

  prove toward(start.x, end.x, 1) == end.x and toward(start.y, end.y, 1) == end.y
  prove is_clear(grid, size, start, end)
      == is_step_clear(grid, size, start.x, start.y, end.x, end.y) by {
    unfold is_clear(grid, size, start, end)
  }
}

pub proof fn walk_has_good_waypoints(
  grid: Grid,
  size: Side,
  points: [Point],
  start: Point,
  goal: Point,
) {
  require is_walk(grid, size, points, start, goal)
  claim are_good_waypoints(points)
}

proof fn stop_is_the_same(grid: Grid, size: Side, start: Point, goal: Point, end: Point) {
  spec layer = grid.layer(size)

  require size <= grid.max_unit_size, is_in_line(start, goal)
  require stops_at(layer, start.place(), goal.place(), end.place())

  claim is_clear(grid, size, start, end) and is_in_line(start, end)
  claim end == goal
    or is_held_up(grid, size, start, goal, end) and not is_clear(grid, size, start, goal)

  (from, to) = (start.place(), goal.place())
  leg_is_the_same(grid, size, start, end)
  step_is_the_same(grid, size, end.place(), from.dx_to(to), from.dy_to(to))
}

// A unit has walked to the waypoint before `next`, and now goes as far toward that one as it can.
pub proof fn walk_goes_on(grid: Grid, size: Side, points: [Point], next: Int, end: Point) {
  spec start = points[next - 1]
  spec cost = walk_cost(points[..next]) + open_cost(start.place(), end.place())

  require size <= grid.max_unit_size, 1 <= next < points.size, is_in_line(start, points[next])
  require is_walk(grid, size, points[..next], points[0], start)
  require stops_at(grid.layer(size), start.place(), points[next].place(), end.place())

  claim if end == points[next] {
    is_walk(grid, size, points[..next + 1], points[0], end)
      and walk_cost(points[..next + 1]) == cost
  } else {
    is_cut_short(grid, size, points, next, end, cost)
      and not is_walk(grid, size, points, points[0], points[points.size - 1])
  }

  stop_is_the_same(grid, size, start, points[next], end)
}
