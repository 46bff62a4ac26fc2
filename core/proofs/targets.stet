// Which positions are in reach of some targets.
part of targets

pub spec fn is_target(area: Area) -> Bool {
  0 <= area.x < area.x + area.width <= max_side and 0 <= area.y < area.y + area.height <= max_side
}

pub spec fn Targets.are_valid(self) -> Bool {
  @reach < max_distance and every area in @areas { is_target(area) }
}

// Whether there are some, and they're all on this layer's map.
pub spec fn Targets.suit(self, layer: Layer) -> Bool {
  @are_valid() and @areas.size > 0 and every area in @areas {
    area.x + area.width <= layer.rows.length and area.y + area.height <= layer.rows.count
  }
}

pub spec fn distance_to(area: Area, size: Int, place: Place) -> Int {
  across = max(max(area.x - size + 1 - place.x, place.x - (area.x + area.width - 1)), 0)
  down = max(max(area.y - size + 1 - place.y, place.y - (area.y + area.height - 1)), 0)
  max(across, down) * 70 + min(across, down) * 29
}

pub spec fn least_distance(areas: [Area], size: Int, place: Place) -> Int {
  opaque

  claim 0 <= result <= max_distance
  claim every area in areas { result <= distance_to(area, size, place) }
  claim result == max_distance or any area in areas { result == distance_to(area, size, place) }

  last = areas.size - 1
  if last < 0 { return max_distance }
  min(least_distance(areas[..last], size, place), distance_to(areas[last], size, place))
}

// Targets as proofs see them, with nothing borrowed.
pub spec data Vicinity { areas: List<Area>, unit_size: Int, reach: Int }

pub spec fn Targets.vicinity(self) -> Vicinity {
  Vicinity { areas: @areas, unit_size: @unit_size, reach: @reach }
}

pub spec fn Vicinity.distance(self, place: Place) -> Int {
  least_distance(@areas, @unit_size, place)
}

pub proof fn distance_is_consistent(areas: [Area], size: Int, a: Place, b: Place) {
  claim least_distance(areas, size, a) <= open_cost(a, b) + least_distance(areas, size, b)

  prove every area in areas {
    distance_to(area, size, a) <= open_cost(a, b) + distance_to(area, size, b)
  }
}

// Whether a lane that starts out of reach first comes into reach this far along the ray.
pub spec fn is_entry(areas: [Area], size: Int, reach: Int, ray: Ray, k: Int, entry: Int) -> Bool {
  opaque
  k < entry <= no_entry
    and (entry == no_entry or least_distance(areas, size, ray.on_map(entry, k)) <= reach)
    and (least_distance(areas, size, ray.on_map(k, k)) <= reach
      or every n in k..entry { least_distance(areas, size, ray.on_map(n, k)) > reach })
}
