// The rectangles that a unit wants to get near, and how near will do.
import ./bounds { Bounds, Distance, max_distance }
import ./fan { Entries, Ray, lanes, no_entry }
import ./geometry {
  Area, Coordinate, Place, Point, Side, cost_across, diagonal_cost, max_side, open_cost,
  straight_cost,
}
import ./layer { Layer }

part proofs/targets

// They're the caller's own, so there may be any number of them.
pub data Targets { areas: [Area], unit_size: Side, reach: Distance }

// The positions at which the unit would overlap this area.
pub inline fn Targets.bounds_of(self, area: Area) -> Bounds {
  proved require is_target(area)
  claim result.has_cells()
  claim every place: Place {
    result.distance(place) == distance_to(area, @unit_size, place)
  }

  Bounds {
    left: area.x - @unit_size + 1,
    top: area.y - @unit_size + 1,
    right: area.x + area.width - 1,
    bottom: area.y + area.height - 1,
  }
}

// The distance from a position to the nearest target.
pub inline fn Targets.distance_from(self, x: Coordinate, y: Coordinate) -> Distance {
  proved require @are_valid()
  claim result == @vicinity().distance(Place { x, y })

  var least: Distance = max_distance
  for i, area in @areas {
    invariant least == least_distance(@areas[..i], @unit_size, Place { x, y })

    least = min(least, @bounds_of(area).distance_from(x, y))
  }

  least
}

// The index of the first target that's nearest to a position, and its distance.
pub fn Targets.nearest_to(self, position: Point) -> (Size, Distance) {
  proved require @are_valid() and @areas.size > 0 and position.is_in_range()

  var nearest: Size = 0, least: Distance = max_distance
  for i, area in @areas {
    distance = @bounds_of(area).distance_from(position.x, position.y)
    if distance < least { (nearest, least) = (i, distance) }
  }

  (nearest, least)
}

// The position in reach that would be cheapest to get to, if nothing were blocked.
pub fn Targets.cheapest_end(self, start: Point) -> Point {
  proved require @are_valid() and @areas.size > 0 and start.is_in_range()

  var end = start, least = Int.max_value()
  for area in @areas {
    bounds = @bounds_of(area)
    if bounds.distance_from(start.x, start.y) - @reach >= least { continue }

    // It tries each row that's in reach, and stops as far short in that row as it may.
    edge = bounds.nearest_to(start)
    (across, down) = ((start.x - edge.x).abs(), (start.y - edge.y).abs())
    for aside in 0..min(down, @reach / straight_cost) + 1 {
      short = min(across, @steps_in_reach(aside))
      cost = cost_across(across - short, down - aside)
      if cost < least {
        least = cost
        end = Point {
          x: if start.x < edge.x { edge.x - short } else { edge.x + short },
          y: if start.y < edge.y { edge.y - aside } else { edge.y + aside },
        }
      }
    }
  }

  end
}

// How far along the ray each of its first `count` lanes comes into reach, if no wall stops it.
pub inline fn Targets.entries(self, ray: Ray, count: Int) -> Entries {
  proved require @are_valid() and count <= lanes
  claim every k in 0..count { is_entry(@areas, @unit_size, @reach, ray, k, result[k]) }

  var entries: Entries = [no_entry; lanes]
  for i, area in @areas {
    invariant every k in 0..count {
      is_entry(@areas[..i], @unit_size, @reach, ray, k, entries[k])
    }

    bounds = if ray.is_transposed { @bounds_of(area).transposed() } else { @bounds_of(area) }
    front = if ray.dx > 0 { bounds.left - ray.x } else { ray.x - bounds.right }
    first = if ray.dy > 0 { bounds.top - ray.y } else { ray.y - bounds.bottom }
    last = first + bounds.bottom - bounds.top
    margin = @reach / straight_cost
    for k in max(first - margin, 0)..min(last + margin + 1, count) {
      entry = front - @steps_in_reach(max(max(first - k, k - last), 0))
      if entry > k { entries[k] = min(entries[k], entry) }
    }
  }

  entries
}

// How far from a target's edge a unit is still in reach, along a line that passes this far from it.
pub inline fn Targets.steps_in_reach(self, aside: Coordinate) -> Int {
  proved require aside * straight_cost <= @reach
  claim result >= 0 and every steps: Int {
    steps < 0 or (steps <= result) == (max(steps, aside) * 70 + min(steps, aside) * 29 <= @reach)
  }

  extra = diagonal_cost - straight_cost
  min((@reach - aside * extra) / straight_cost, (@reach - aside * straight_cost) / extra)
}
