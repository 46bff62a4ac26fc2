// Why a flood visits just the places that a unit can get to.
part of flood

pub spec fn Flood.is_like(self, other: Flood) -> Bool { @numbers.is_like(other.numbers) }

pub spec fn Flood.covers(self, layer: Layer) -> Bool {
  @numbers.covers(layer.rows.length, layer.rows.count)
}

spec fn Nearest.is_reached(self, layer: Layer, start: Place, near: Vicinity) -> Bool {
  can_reach(layer, start, @best.place, @best.cost)
    and is_open(layer, @best.place)
    and near.distance(@best.place) == @distance
}

pub spec fn Nearest.is_right(self, layer: Layer, start: Place, near: Vicinity) -> Bool {
  @is_reached(layer, start, near) and every place: Place {
    every budget: Budget {
      if can_reach(layer, start, place, budget.cost) { near.distance(place) >= @distance }
    }
  }
}

// Whether this many straight steps are enough to get there, and so are any more.
spec fn is_within_steps(layer: Layer, start: Place, place: Place, steps: Int) -> Bool {
  opaque
  every budget: Budget {
    budget.cost < 70 * steps or can_reach(layer, start, place, budget.cost)
  }
}

spec fn Flood.has(self, layer: Layer, place: Place) -> Bool {
  place.is_within(layer.rows.length, layer.rows.count) and @numbers.at(place) != 0
}

spec fn Flood.is_listed(self, layer: Layer, start: Place) -> Bool {
  opaque
  @covers(layer)
    and @count <= @cells.size
    and (every i in 0..@count {
      @has(layer, place_of(@cells[i]))
        and @numbers.at(place_of(@cells[i])) == i + 1
        and is_open(layer, place_of(@cells[i]))
        and is_within_steps(layer, start, place_of(@cells[i]), i)
    })
    and every place: Place {
      if @has(layer, place) {
        @numbers.at(place) <= @count and place_of(@cells[@numbers.at(place) - 1]) == place
      }
    }
}

// Whether it has only added to its list.
spec fn Flood.extends(self, was: Flood, layer: Layer) -> Bool {
  @count >= was.count and every place: Place {
    if was.has(layer, place) {
      @numbers.at(place) == was.numbers.at(place)
    } else {
      not @has(layer, place) or @numbers.at(place) > was.count
    }
  }
}

spec fn Flood.has_neighbors(self, layer: Layer, place: Place) -> Bool {
  (x, y) = (place.x, place.y)
  (layer.has_wall(x - 1, y) or @has(layer, Place { x: x - 1, y }))
    and (layer.has_wall(x + 1, y) or @has(layer, Place { x: x + 1, y }))
    and (layer.has_wall(x, y - 1) or @has(layer, Place { x, y: y - 1 }))
    and (layer.has_wall(x, y + 1) or @has(layer, Place { x, y: y + 1 }))
}

spec fn Flood.has_visited(self, layer: Layer, near: Vicinity, visited: Int, least: Int) -> Bool {
  opaque
  every place: Place {
    if @has(layer, place) and @numbers.at(place) <= visited {
      @has_neighbors(layer, place) and near.distance(place) >= least
    }
  }
}

proof fn new_cell_has_room(flood: Flood, layer: Layer, start: Place, cell: Cell) {
  require flood.is_listed(layer, start), not flood.has(layer, place_of(cell))
  require place_of(cell).is_within(layer.rows.length, layer.rows.count)
  claim flood.count < flood.cells.size and flood.cells.size < 1 << 32

  cells_fit_the_map(flood.cells[..flood.count] + [cell], flood.numbers.width, flood.numbers.height)
}

proof fn neighbor_is_within_steps(
  layer: Layer,
  start: Place,
  place: Place,
  steps: Int,
  dx: Int,
  dy: Int,
) {
  spec next = place.moved(dx, dy, 1)

  require is_open(layer, place), can_reach(layer, start, place, 70 * steps), is_straight(dx, dy)

  claim not is_open(layer, next)
    or every more in steps + 1..1 << 57 { is_within_steps(layer, start, next, more) }

  if not is_open(layer, next) { return }
  prove every budget: Budget {
    if budget.cost >= 70 * steps + 70 { can_reach(layer, start, next, budget.cost) }
  } by {
    step_reaches(layer, start, place, 70 * steps, dx, dy, budget.cost)
  }
}

proof fn neighbors_are_reached(flood: Flood, layer: Layer, start: Place, visited: Int) {
  spec place = place_of(flood.cells.get(visited) else 0)

  require flood.is_listed(layer, start), 0 <= visited < flood.count

  claim flood.count <= flood.cells.size
    and flood.has(layer, place)
    and flood.numbers.at(place) == visited + 1
  claim is_open(layer, place) and can_reach(layer, start, place, 70 * visited)
  claim every next: Place {
    if is_open(layer, next) and geometry.open_cost(place, next) == 70 {
      every more in visited + 1..1 << 57 { is_within_steps(layer, start, next, more) }
    }
  }

  neighbor_is_within_steps(layer, start, place, visited, -1, 0)
  neighbor_is_within_steps(layer, start, place, visited, 1, 0)
  neighbor_is_within_steps(layer, start, place, visited, 0, -1)
  neighbor_is_within_steps(layer, start, place, visited, 0, 1)
}

proof fn one_more_is_visited(
  was: Flood,
  now: Flood,
  layer: Layer,
  start: Place,
  near: Vicinity,
  visited: Int,
  least: Int,
  less: Int,
) {
  spec place = place_of(was.cells.get(visited) else 0)

  require was.is_listed(layer, start), 0 <= visited < was.count, now.extends(was, layer)
  require was.has_visited(layer, near, visited, least), now.has_neighbors(layer, place)
  require less <= least, less <= near.distance(place)

  claim now.has_visited(layer, near, visited + 1, less)
}

proof fn flood_misses_nothing(
  flood: Flood,
  layer: Layer,
  start: Place,
  near: Vicinity,
  least: Int,
  end: Place,
  budget: Int,
) {
  require flood.is_listed(layer, start), flood.has(layer, start)
  require flood.has_visited(layer, near, flood.count, least), can_reach(layer, start, end, budget)
  claim flood.has(layer, end) and near.distance(end) >= least
  decreases max(budget + 1, 0)

  prove every place: Place {
    if flood.has(layer, place) {
      flood.has_neighbors(layer, place) and near.distance(place) >= least
    }
  }

  prove every dx in -1..2 {
    every dy in -1..2 {
      if is_direction(dx, dy)
          and can_step(layer, end.moved(dx, dy, -1), dx, dy)
          and can_reach(layer, start, end.moved(dx, dy, -1), budget - step_cost(dx, dy)) {
        flood.has(layer, end)
      }
    }
  } by {
    from = end.moved(dx, dy, -1)
    flood_misses_nothing(flood, layer, start, near, least, from, budget - step_cost(dx, dy))
    prove flood.has_neighbors(layer, from) and flood.has(layer, Place { x: end.x, y: from.y })
  }
}
