// Why a cheapest route's waypoints always fit.
part of room

// The direct way has a waypoint at each end, and one at its bend.
pub spec fn direct_waypoints(start: Place, goal: Place) -> Int {
  bend = start.bend_to(goal)
  1 + Int(bend != start) + Int(bend != goal)
}

pub proof fn direct_way_fits(layer: Layer, start: Point, goal: Point, width: Side, height: Side) {
  require layer.rows.length <= width, layer.rows.count <= height
  require is_open(layer, start.place()), is_open(layer, goal.place())
  claim direct_waypoints(start.place(), goal.place()) <= room_for(width, height)

  prove room_for(width, height) >= max(width, height)
}

// Whether these waypoints go back from the end of a cheapest route, which has this cost. They
// needn't have got to its start yet.
pub spec fn is_way_back(layer: Layer, start: Place, points: [Point], cost: Int) -> Bool {
  points.size > 0
    and is_path(layer, points)
    and can_reach(layer, start, points[points.size - 1].place(), cost - path_cost(points))
    and not can_reach(layer, start, points[0].place(), cost - 1)
}

pub proof fn way_back_fits(
  layer: Layer,
  start: Place,
  points: [Point],
  cost: Int,
  width: Side,
  height: Side,
) {
  require layer.rows.length <= width, layer.rows.count <= height
  require is_way_back(layer, start, points, cost), is_open(layer, points[0].place())
  claim points.size <= room_for(width, height)

  prove every i in 0..points.size {
    is_open(layer, points[i].place()) and is_on_map(points[i], width, height)
  } by {
    if i > 0 {
      leg_ends_in_the_open(layer, points[i - 1].place(), points[i].place())
    }
  }

  prove every j in 0..points.size {
    every i in 0..j {
      is_no_shortcut(layer, points[i].place(), points[j].place(), j - i)
    }
  } by {
    way_back_has_no_shortcut(layer, start, points, cost, i, j)
  }

  // Of four waypoints in one square, the first and the last would be a step apart.
  prove every point in points { not ends_a_square(points, point) }

  sparse_points_fit(points, width, height)
}

proof fn leg_ends_in_the_open(layer: Layer, from: Place, end: Place) {
  require is_leg(layer, from, end), from != end
  claim is_open(layer, end)
}

// Waypoints are different cells, and if one step joins two of them, they're one leg apart.
spec fn is_no_shortcut(layer: Layer, a: Place, b: Place, legs: Int) -> Bool {
  a != b and (legs == 1 or b.steps_to(a) > 1 or not paths.can_step(layer, b, a.x - b.x, a.y - b.y))
}

proof fn way_back_has_no_shortcut(
  layer: Layer,
  start: Place,
  points: [Point],
  cost: Int,
  i: Int,
  j: Int,
) {
  require is_way_back(layer, start, points, cost), 0 <= i < j < points.size
  claim is_no_shortcut(layer, points[i].place(), points[j].place(), j - i)

  (a, b) = (points[i].place(), points[j].place())
  if is_no_shortcut(layer, a, b, j - i) { return }
  (to_a, to_b) = (path_cost(points[..i + 1]), path_cost(points[..j + 1]))
  legs_lead_back(layer, start, points, j, points.size - 1, cost - path_cost(points))
  legs_lead_back(layer, start, points, i, j, cost - to_b)
  if a == b {
    more_budget_reaches(layer, start, b, cost - to_b, cost - to_a - 1)
  } else {
    step_reaches(layer, start, b, cost - to_b, a.x - b.x, a.y - b.y, cost - to_a - 1)
  }

  legs_lead_back(layer, start, points, 0, i, cost - to_a - 1)
}

proof fn legs_lead_back(layer: Layer, start: Place, points: [Point], i: Int, j: Int, budget: Int) {
  spec between = path_cost(points[..j + 1]) - path_cost(points[..i + 1])

  require is_path(layer, points), 0 <= i <= j < points.size
  require can_reach(layer, start, points[j].place(), budget)

  claim can_reach(layer, start, points[i].place(), budget + between) and between >= 70 * (j - i)

  decreases j - i

  if i == j { return }
  (from, end) = (points[j].place(), points[j - 1].place())
  leg_goes_both_ways(layer, end, from)
  leg_reaches(layer, start, from, budget, end)
  legs_lead_back(layer, start, points, i, j - 1, budget + open_cost(from, end))
}

spec fn is_on_map(point: Point, width: Int, height: Int) -> Bool {
  0 <= point.x < width and 0 <= point.y < height
}

spec fn has_cell(points: [Point], x: Int, y: Int) -> Bool {
  any point in points { point.x == x and point.y == y }
}

// Whether the three cells that make a square with this bottom right one are all among the points.
spec fn ends_a_square(points: [Point], corner: Point) -> Bool {
  has_cell(points, corner.x - 1, corner.y)
    and has_cell(points, corner.x, corner.y - 1)
    and has_cell(points, corner.x - 1, corner.y - 1)
}

// With the map divided into squares of four cells, a point at the bottom right of one moves to a
// cell of it that's free. So each point has its own seat, and no square has more than three seats.
spec fn seat_of(points: [Point], point: Point) -> Place {
  (x, y) = (point.x, point.y)
  if x % 2 == 0 or y % 2 == 0 {
    Place { x, y }
  } else if not has_cell(points, x - 1, y) {
    Place { x: x - 1, y }
  } else if not has_cell(points, x, y - 1) {
    Place { x, y: y - 1 }
  } else {
    Place { x: x - 1, y: y - 1 }
  }
}

spec fn is_seat(seat: Place, width: Int, height: Int) -> Bool {
  0 <= seat.x < width and 0 <= seat.y < height and (seat.x % 2 == 0 or seat.y % 2 == 0)
}

// Seats are numbered two rows at a time.
spec fn number_of(seat: Place, width: Int) -> Int {
  opaque
  (seat.y / 2) * (2 * width - width / 2) + if seat.y % 2 == 0 { seat.x } else { width + seat.x / 2 }
}

proof fn seats_are_numbered(a: Place, b: Place, width: Side, height: Side) {
  require is_seat(a, width, height), is_seat(b, width, height)
  claim 0 <= number_of(a, width) < room_for(width, height)
  claim a == b or number_of(a, width) != number_of(b, width)
}

pub proof fn sparse_points_fit(points: [Point], width: Side, height: Side) {
  require every point in points {
    is_on_map(point, width, height) and not ends_a_square(points, point)
  }

  require every j in 0..points.size {
    every i in 0..j { points[i] != points[j] }
  }

  claim points.size <= room_for(width, height)

  seats = points.map(point => seat_of(points, point))
  prove every seat in seats { is_seat(seat, width, height) }

  prove every j in 0..seats.size {
    every i in 0..j { number_of(seats[i], width) != number_of(seats[j], width) }
  } by {
    seats_are_numbered(seats[i], seats[j], width, height)
  }

  pigeonhole_in_range(seats, seat => number_of(seat, width), 0, room_for(width, height))
}
