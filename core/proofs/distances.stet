// Why two passes give each cell its distance. A direct way to a target can take its steps in any
// order, so it can begin with those that the second pass follows, and end with the first's.
part of distances

pub spec fn are_on_map(areas: [Area], width: Int, height: Int) -> Bool {
  every area in areas {
    is_target(area) and area.x + area.width <= width and area.y + area.height <= height
  }
}

// How many targets a unit overlaps at this position. Above and left of the map, that counts as
// none.
spec fn overlaps(areas: [Area], size: Int, x: Int, y: Int) -> Int {
  opaque

  claim 0 <= result <= areas.size and (result == 0 or x >= 0 and y >= 0)

  last = areas.size - 1
  if last < 0 { return 0 }
  overlaps(areas[..last], size, x, y) + if is_overlapped(areas[last], size, x, y) { 1 } else { 0 }
}

spec fn is_overlapped(area: Area, size: Int, x: Int, y: Int) -> Bool {
  max(area.x - size + 1, 0) <= x < area.x + area.width
    and max(area.y - size + 1, 0) <= y < area.y + area.height
}

spec fn mark(areas: [Area], size: Int, place: Place) -> Int {
  (x, y) = (place.x, place.y)
  overlaps(areas, size, x, y)
    - overlaps(areas, size, x - 1, y)
    - overlaps(areas, size, x, y - 1)
    + overlaps(areas, size, x - 1, y - 1)
}

spec fn are_marked(table: Table<Int>, width: Int, height: Int, areas: [Area], size: Int) -> Bool {
  opaque
  every place: Place {
    if place.is_within(width, height) { table.at(place) == mark(areas, size, place) }
  }
}

proof fn marks_are_small(table: Table<Int>, width: Int, height: Int, areas: [Area], size: Int) {
  require are_marked(table, width, height, areas, size)
  claim every place: Place {
    if place.is_within(width, height) { -2 * areas.size <= table.at(place) <= 2 * areas.size }
  }
}

spec fn are_counted(
  table: Table<Int>,
  width: Int,
  height: Int,
  near: Vicinity,
  x: Int,
  y: Int,
) -> Bool {
  opaque
  every place: Place {
    if place.is_within(width, height) {
      table.at(place)
        == if place.comes_before(x, y) {
          overlaps(near.areas, near.unit_size, place.x, place.y)
        } else {
          mark(near.areas, near.unit_size, place)
        }
    }
  }
}

spec fn are_zeroed(
  table: Table<Int>,
  width: Int,
  height: Int,
  near: Vicinity,
  x: Int,
  y: Int,
) -> Bool {
  opaque
  every place: Place {
    if place.is_within(width, height) {
      if place.comes_before(x, y) {
        is_measured(near, 0, place, table.at(place))
      } else {
        table.at(place) == overlaps(near.areas, near.unit_size, place.x, place.y)
      }
    }
  }
}

// Whether a place knows its distance from this target, after this many passes. The first only
// follows steps that come from the left or from above.
spec fn is_known(area: Area, size: Int, pass: Int, place: Place) -> Bool {
  if pass == 0 { return distance_to(area, size, place) == 0 }
  pass == 2
    or area.y - size + 1 <= place.y
      and area.x - size + 1 - place.x <= max(place.y - (area.y + area.height - 1), 0)
}

spec fn is_measured(near: Vicinity, pass: Int, place: Place, value: Int) -> Bool {
  opaque
  near.distance(place) <= value <= max_distance and every area in near.areas {
    if is_known(area, near.unit_size, pass, place) {
      value <= distance_to(area, near.unit_size, place)
    }
  }
}

spec fn are_measured(
  table: Table<Int>,
  width: Int,
  height: Int,
  near: Vicinity,
  pass: Int,
) -> Bool {
  opaque
  every place: Place {
    if place.is_within(width, height) { is_measured(near, pass, place, table.at(place)) }
  }
}

// A place as a pass counts it, from the corner where it starts.
spec fn in_turn(width: Int, height: Int, pass: Int, place: Place) -> Place {
  if pass == 1 { place } else { Place { x: width - 1 - place.x, y: height - 1 - place.y } }
}

spec fn are_spread(
  table: Table<Int>,
  width: Int,
  height: Int,
  near: Vicinity,
  pass: Int,
  column: Int,
  row: Int,
) -> Bool {
  opaque
  every place: Place {
    if place.is_within(width, height) {
      if in_turn(width, height, pass, place).comes_before(column, row) {
        is_measured(near, pass, place, table.at(place))
      } else {
        is_measured(near, pass - 1, place, table.at(place))
      }
    }
  }
}

spec fn by_way_of(table: Table<Int>, width: Int, height: Int, x: Int, y: Int, cost: Int) -> Int {
  if Place { x, y }.is_within(width, height) {
    table.at(Place { x, y }) + cost
  } else {
    max_distance
  }
}

spec fn lowered(table: Table<Int>, width: Int, height: Int, place: Place, step: Int) -> Int {
  (x, y) = (place.x, place.y)
  straight = min(
    by_way_of(table, width, height, x - step, y, 70),
    by_way_of(table, width, height, x, y - step, 70),
  )
  diagonal = min(
    by_way_of(table, width, height, x - 1, y - step, 99),
    by_way_of(table, width, height, x + 1, y - step, 99),
  )
  min(table.at(place), min(straight, diagonal))
}

// The first step toward a target that this pass brings news of.
spec fn next_toward(area: Area, size: Int, step: Int, place: Place) -> Place {
  dx = if place.x < area.x - size + 1 { 1 } else if place.x >= area.x + area.width { -1 } else { 0 }
  is_in_other_row = if step > 0 {
    place.y >= area.y + area.height
  } else {
    place.y < area.y - size + 1
  }

  Place { x: place.x + dx, y: if is_in_other_row { place.y - step } else { place.y } }
}

proof fn next_step_is_known(area: Area, size: Int, pass: Int, place: Place) {
  spec step = if pass == 1 { 1 } else { -1 }
  spec next = next_toward(area, size, step, place)

  require pass == 1 or pass == 2, is_target(area), size > 0
  require is_known(area, size, pass, place), not is_known(area, size, pass - 1, place)

  claim is_known(area, size, pass, next) and (next.y == place.y - step or next.x == place.x - step)
  claim distance_to(area, size, place)
    == distance_to(area, size, next) + if next.x != place.x and next.y != place.y { 99 } else { 70 }
}

proof fn neighbor_is_no_nearer(near: Vicinity, place: Place, next: Place) {
  claim near.distance(place) <= near.distance(next) + geometry.open_cost(place, next)
}

proof fn neighbors_are_enough(
  table: Table<Int>,
  width: Int,
  height: Int,
  near: Vicinity,
  pass: Int,
  column: Int,
  row: Int,
) {
  spec step = if pass == 1 { 1 } else { -1 }
  spec place = in_turn(width, height, pass, Place { x: column, y: row })
  spec least = lowered(table, width, height, place, step)

  require pass == 1 or pass == 2, place.is_within(width, height), near.unit_size > 0
  require are_on_map(near.areas, width, height),
    are_spread(table, width, height, near, pass, column, row)

  claim is_measured(near, pass, place, least)
  claim every other: Place {
    if other.is_within(width, height) { 0 <= table.at(other) <= max_distance }
  }

  neighbor_is_no_nearer(near, place, Place { x: place.x - step, y: place.y })
  neighbor_is_no_nearer(near, place, Place { x: place.x, y: place.y - step })
  neighbor_is_no_nearer(near, place, Place { x: place.x - 1, y: place.y - step })
  neighbor_is_no_nearer(near, place, Place { x: place.x + 1, y: place.y - step })
  prove is_measured(near, pass - 1, place, table.at(place))
  prove every area in near.areas {
    if is_known(area, near.unit_size, pass, place) {
      least <= distance_to(area, near.unit_size, place)
    }
  } by {
    if not is_known(area, near.unit_size, pass - 1, place) {
      next = next_toward(area, near.unit_size, step, place)
      next_step_is_known(area, near.unit_size, pass, place)
      prove next.is_within(width, height) and is_measured(near, pass, next, table.at(next))
    }
  }
}
