// Which positions are in reach of some targets.
part of targets

pub spec fn is_target(area: Area) -> Bool {
  0 <= area.x < area.x + area.width <= max_side and 0 <= area.y < area.y + area.height <= max_side
}

pub spec fn Targets.are_valid(self) -> Bool {
  @reach < max_distance and every area in @areas { is_target(area) }
}

// Whether there are some, and they're all on this layer's map.
pub spec fn Targets.suit(self, layer: Layer) -> Bool {
  @are_valid() and @areas.size > 0 and every area in @areas {
    area.x + area.width <= layer.rows.length and area.y + area.height <= layer.rows.count
  }
}

spec fn is_on_map(layer: Layer, point: Point) -> Bool {
  0 <= point.x < layer.rows.length and 0 <= point.y < layer.rows.count
}

spec fn octile(across: Int, down: Int) -> Int { max(across, down) * 70 + min(across, down) * 29 }

pub spec fn distance_to(area: Area, size: Int, place: Place) -> Int {
  across = max(max(area.x - size + 1 - place.x, place.x - (area.x + area.width - 1)), 0)
  down = max(max(area.y - size + 1 - place.y, place.y - (area.y + area.height - 1)), 0)
  max(across, down) * 70 + min(across, down) * 29
}

pub spec fn least_distance(areas: [Area], size: Int, place: Place) -> Int {
  opaque

  claim 0 <= result <= max_distance
  claim every area in areas { result <= distance_to(area, size, place) }
  claim result == max_distance or any area in areas { result == distance_to(area, size, place) }

  last = areas.size - 1
  if last < 0 { return max_distance }
  min(least_distance(areas[..last], size, place), distance_to(areas[last], size, place))
}

// Targets as proofs see them, with nothing borrowed.
pub spec data Vicinity { areas: List<Area>, unit_size: Int, reach: Int }

pub spec fn Targets.vicinity(self) -> Vicinity {
  Vicinity { areas: @areas, unit_size: @unit_size, reach: @reach }
}

pub spec fn Vicinity.distance(self, place: Place) -> Int {
  least_distance(@areas, @unit_size, place)
}

// Whether a lane that starts out of reach first comes into reach this far along the ray.
pub spec fn is_entry(areas: [Area], size: Int, reach: Int, ray: Ray, k: Int, entry: Int) -> Bool {
  opaque
  k < entry <= no_entry
    and (entry == no_entry or least_distance(areas, size, ray.on_map(entry, k)) <= reach)
    and (least_distance(areas, size, ray.on_map(k, k)) <= reach
      or every n in k..entry { least_distance(areas, size, ray.on_map(n, k)) > reach })
}

// Whether nowhere in reach of this target costs less, even on open ground.
spec fn costs_at_least(area: Area, size: Int, reach: Int, start: Place, cost: Int) -> Bool {
  every place: Place {
    distance_to(area, size, place) > reach or open_cost(start, place) >= cost
  }
}

// The row in which a direct way comes into reach, if it takes its diagonal steps last.
spec fn good_row(across: Int, down: Int, reach: Int) -> Int {
  diagonal_steps = min(min(across, down), reach / 99)
  if across >= down { diagonal_steps } else { min((reach - 29 * diagonal_steps) / 70, down) }
}

proof fn other_rows_cost_more(
  targets: Targets,
  across: Coordinate,
  down: Coordinate,
  short: Int,
  aside: Int,
) {
  spec ideal = max(octile(across, down) - targets.reach, 0)
  spec cost = octile(across - short, down - aside)

  require 0 <= short <= across, 0 <= aside <= down, octile(short, aside) <= targets.reach

  claim cost >= ideal
  claim cost >= ideal + 99
    or targets.rows_worth_trying(across, down).0
      <= aside
      <= targets.rows_worth_trying(across, down).1
}

// How far along the ray a target begins, and how many lines it is from the kth lane.
spec fn front_of(area: Area, size: Int, ray: Ray) -> Int {
  (low, high) = if ray.is_transposed {
    (area.y, area.y + area.height)
  } else {
    (area.x, area.x + area.width)
  }

  if ray.dx > 0 { low - size + 1 - ray.x } else { ray.x - (high - 1) }
}

spec fn aside_of(area: Area, size: Int, ray: Ray, k: Int) -> Int {
  (low, high) = if ray.is_transposed {
    (area.x, area.x + area.width)
  } else {
    (area.y, area.y + area.height)
  }

  max(max(low - size + 1 - ray.line(k), ray.line(k) - (high - 1)), 0)
}

proof fn lane_meets_target(
  areas: [Area],
  size: Int,
  reach: Int,
  ray: Ray,
  k: Int,
  entry: Int,
  steps: Int,
) {
  spec area = areas[areas.size - 1]
  spec (aside, first) = (aside_of(area, size, ray, k), front_of(area, size, ray) - steps)

  require areas.size > 0,
    size > 0,
    is_target(area),
    is_entry(areas[..areas.size - 1], size, reach, ray, k, entry)
  require steps >= 0, octile(steps, aside) <= reach < octile(steps + 1, aside)

  claim is_entry(areas, size, reach, ray, k, if first > k { min(entry, first) } else { entry })

  prove distance_to(area, size, ray.on_map(first, k)) <= reach
  prove every n in k..first { distance_to(area, size, ray.on_map(n, k)) > reach }
  prove every n in k..entry {
    if first <= k and distance_to(area, size, ray.on_map(k, k)) > reach {
      distance_to(area, size, ray.on_map(n, k)) > reach
    }
  }
}
