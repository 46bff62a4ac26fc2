// Why a route that's built a leg at a time can be walked, and what it costs.
part of route

// Whether these waypoints lead from `start` to `end`, for this cost.
internal spec fn leads(layer: Layer, points: [Point], start: Place, end: Place, cost: Int) -> Bool {
  points.size > 0
    and points[0].place() == start
    and points[points.size - 1].place() == end
    and is_path(layer, points)
    and path_cost(points) == cost
}

internal spec fn extended(points: [Point], cell: Point) -> [Point] {
  opaque
  last = points.size - 1
  if last < 0 or points[last] == cell { return points }
  if last > 0 and is_in_line(points[last - 1].place(), points[last].place(), cell.place()) {
    points[..last] + [cell]
  } else {
    points + [cell]
  }
}

spec fn is_in_line(a: Place, b: Place, c: Place) -> Bool {
  a.dx_to(b) == b.dx_to(c) and a.dy_to(b) == b.dy_to(c)
}

proof fn legs_in_line_join(layer: Layer, a: Place, b: Place, c: Place) {
  require is_leg(layer, a, b), is_leg(layer, b, c), is_in_line(a, b, c), b != c
  claim is_leg(layer, a, c) and a != c and open_cost(a, c) == open_cost(a, b) + open_cost(b, c)

  (dx, dy) = (a.dx_to(b), a.dy_to(b))
  going_goes_on(layer, a, dx, dy, a.steps_to(b), b.steps_to(c))
}

internal proof fn leg_extends_path(
  layer: Layer,
  points: [Point],
  start: Place,
  end: Place,
  cost: Int,
  cell: Point,
) {
  require leads(layer, points, start, end, cost), is_leg(layer, end, cell.place())
  claim leads(
    layer,
    extended(points, cell),
    start,
    cell.place(),
    cost + open_cost(end, cell.place()),
  )

  last = points.size - 1
  if points[last] == cell { return }
  if last > 0 and is_in_line(points[last - 1].place(), end, cell.place()) {
    legs_in_line_join(layer, points[last - 1].place(), end, cell.place())
  }
}

internal proof fn path_goes_both_ways(
  layer: Layer,
  points: [Point],
  start: Place,
  end: Place,
  cost: Int,
) {
  require leads(layer, points, start, end, cost)
  claim leads(layer, points.reversed(), end, start, cost)

  back = points.reversed()
  prove every i in 1..back.size {
    back[i - 1] != back[i] and is_leg(layer, back[i - 1].place(), back[i].place())
  } by {
    j = points.size - i
    leg_goes_both_ways(layer, points[j - 1].place(), points[j].place())
  }

  way_back_costs_the_same(points, points.size)
}

proof fn way_back_costs_the_same(points: [Point], count: Int) {
  require 1 <= count <= points.size
  claim path_cost(points.reversed()[..count]) + path_cost(points[..points.size - count + 1])
    == path_cost(points)
  decreases count

  if count == 1 { return }
  way_back_costs_the_same(points, count - 1)
}
