// The rectangles that a unit wants to get near, and how near will do.
import ./bounds { Bounds, Distance, max_distance }
import ./fan { Entries, Ray, lanes, no_entry }
import ./geometry {
  Area, Coordinate, Place, Point, Side, cost_across, diagonal_cost, max_side, open_cost,
  straight_cost,
}
import ./layer { Layer }

part proofs/targets

// They're the caller's own, so there may be any number of them.
pub data Targets { areas: [Area], unit_size: Side, reach: Distance }

// The positions at which the unit would overlap this area.
pub inline fn Targets.bounds_of(self, area: Area) -> Bounds {
  proved require is_target(area)
  claim result.has_cells()
  claim every place: Place {
    result.distance(place) == distance_to(area, @unit_size, place)
  }

  Bounds {
    left: area.x - @unit_size + 1,
    top: area.y - @unit_size + 1,
    right: area.x + area.width - 1,
    bottom: area.y + area.height - 1,
  }
}

// The distance from a position to the nearest target.
pub inline fn Targets.distance_from(self, x: Coordinate, y: Coordinate) -> Distance {
  proved require @are_valid()
  claim result == @vicinity().distance(Place { x, y })

  var least: Distance = max_distance
  for area in @areas { least = min(least, @bounds_of(area).distance_from(x, y)) }

  least
}

// The index of the first target that's nearest to a position, and its distance.
pub fn Targets.nearest_to(self, position: Point) -> (Size, Distance) {
  spec place = position.place()
  proved require @are_valid()
    and @areas.size > 0
    and 0 <= place.x < max_side
    and 0 <= place.y < max_side
  claim result.0 < @areas.size and result.1 == distance_to(@areas[result.0], @unit_size, place)
  claim every i in 0..@areas.size {
    distance_to(@areas[i], @unit_size, place) >= result.1 + if i < result.0 { 1 } else { 0 }
  }

  var nearest: Size = 0, least: Distance = max_distance
  for i, area in @areas {
    invariant if i == 0 {
      nearest == 0 and least == max_distance
    } else {
      nearest < i and least == distance_to(@areas[nearest], @unit_size, place)
    }

    distance = @bounds_of(area).distance_from(position.x, position.y)
    if distance < least { (nearest, least) = (i, distance) }
  }

  (nearest, least)
}

// The position in reach that would be cheapest to get to, if nothing were blocked.
pub fn Targets.cheapest_end(self, layer: Layer, start: Point) -> Point {
  proved require @suit(layer) and is_on_map(layer, start)
  claim is_on_map(layer, result) and @vicinity().distance(result.place()) <= @reach
  claim every place: Place {
    @vicinity().distance(place) > @reach
      or open_cost(start.place(), place) >= open_cost(start.place(), result.place())
  }

  var end = start, least = Int.max_value()
  for i, area in @areas {
    invariant if i == 0 {
      least == Int.max_value()
    } else {
      is_on_map(layer, end)
        and @vicinity().distance(end.place()) <= @reach
        and least == open_cost(start.place(), end.place())
    }

    // None of the targets so far has a cheaper position in reach.
    invariant every j in 0..i {
      costs_at_least(@areas[j], @unit_size, @reach, start.place(), least)
    }

    bounds = @bounds_of(area)
    if bounds.distance_from(start.x, start.y) - @reach < least {
      (position, cost) = @cheapest_end_near(layer, area, start)
      if cost < least { (end, least) = (position, cost) }
    }

    prove costs_at_least(area, @unit_size, @reach, start.place(), least)
  }

  end
}

// It tries rows that are in reach of one target, and stops as far short in that row as it may.
inline fn Targets.cheapest_end_near(self, _layer: Layer, area: Area, start: Point) -> (Point, Int) {
  proved require is_target(area) and is_on_map(_layer, start)
  proved require area.x + area.width <= _layer.rows.length
    and area.y + area.height <= _layer.rows.count
  claim is_on_map(_layer, result.0) and distance_to(area, @unit_size, result.0.place()) <= @reach
  claim result.1 == open_cost(start.place(), result.0.place())
  claim costs_at_least(area, @unit_size, @reach, start.place(), result.1)

  bounds = @bounds_of(area)
  edge = bounds.nearest_to(start)
  (across, down) = ((start.x - edge.x).abs(), (start.y - edge.y).abs())
  var end = edge, least = Int.max_value()
  (first, last) = @rows_worth_trying(across, down)
  ideal = max(cost_across(across, down) - @reach, 0)
  for aside in first..last + 1 {
    invariant is_on_map(_layer, end) and bounds.distance(end.place()) <= @reach
    invariant if aside == first {
      least == Int.max_value()
    } else {
      least == open_cost(start.place(), end.place())
    }

    invariant aside <= good_row(across, down, @reach) or least < ideal + diagonal_cost
    invariant every place: Place {
      bounds.distance(place) > @reach
        or not (first <= min(bounds.down(place), down) < aside)
        or open_cost(start.place(), place) >= least
    }

    short = min(across, @steps_in_reach(aside))
    cost = cost_across(across - short, down - aside)
    prove every place: Place {
      if bounds.distance(place) <= @reach and min(bounds.down(place), down) == aside {
        open_cost(start.place(), place) >= cost
      }
    } by {
      prove min(bounds.across(place), across) <= short
    }

    if cost < least {
      least = cost
      end = Point {
        x: if start.x < edge.x { edge.x - short } else { edge.x + short },
        y: if start.y < edge.y { edge.y - aside } else { edge.y + aside },
      }
    }

    // Rounding to whole steps repeats every 70 rows, so a long run of rows soon has one that's
    // ideal.
    if least == ideal { break }
  }

  prove every place: Place {
    if bounds.distance(place) <= @reach { open_cost(start.place(), place) >= least }
  } by {
    (short, aside) = (min(bounds.across(place), across), min(bounds.down(place), down))
    other_rows_cost_more(self, across, down, short, aside)
  }

  (end, least)
}

// The first and last rows, counted from a target's edge, in which the cheapest way into reach may
// end. They're those that a direct way to the target could be in as it comes into reach, and a few
// more for rounding.
inline fn Targets.rows_worth_trying(self, across: Coordinate, down: Coordinate) -> (Int, Int) {
  claim 0
    <= result.0
    <= good_row(across, down, @reach)
    <= result.1
    <= min(down, @reach / straight_cost)

  // The part of such a way that's in reach has between this many diagonal steps.
  most = min(min(across, down), @reach / diagonal_cost)
  fewest = min(max(@reach - (across - down).abs() * straight_cost, 0) / diagonal_cost, most)

  extra = diagonal_cost - straight_cost
  (first, last) = if across >= down {
    (fewest, most)
  } else {
    ((@reach - most * extra) / straight_cost, (@reach - fewest * extra) / straight_cost)
  }

  (max(min(first, down) - 5, 0), min(last + 5, min(down, @reach / straight_cost)))
}

// How far along the ray each of its first `count` lanes comes into reach, if no wall stops it.
pub inline fn Targets.entries(self, ray: Ray, count: Int) -> Entries {
  proved require @are_valid() and 0 <= count <= lanes
  claim every k in 0..count { is_entry(@areas, @unit_size, @reach, ray, k, result[k]) }

  var entries: Entries = [no_entry; lanes]
  for i, area in @areas {
    invariant every k in 0..count {
      is_entry(@areas[..i], @unit_size, @reach, ray, k, entries[k])
    }

    bounds = if ray.is_transposed { @bounds_of(area).transposed() } else { @bounds_of(area) }
    front = if ray.dx > 0 { bounds.left - ray.x } else { ray.x - bounds.right }
    first = if ray.dy > 0 { bounds.top - ray.y } else { ray.y - bounds.bottom }
    last = first + bounds.bottom - bounds.top
    margin = @reach / straight_cost

    for k in max(first - margin, 0)..min(last + margin + 1, count) {
      invariant every j in 0..count {
        is_entry(
          @areas[..if j < k or j < first - margin or j > last + margin { i + 1 } else { i }],
          @unit_size,
          @reach,
          ray,
          j,
          entries[j],
        )
      }

      entry = front - @steps_in_reach(max(max(first - k, k - last), 0))
      proof lane_meets_target(
        @areas[..i + 1],
        @unit_size,
        @reach,
        ray,
        k,
        entries[k],
        front - entry,
      )
      if entry > k { entries[k] = min(entries[k], entry) }
    }
  }

  entries
}

// How far from a target's edge a unit is still in reach, along a line that passes this far from it.
pub inline fn Targets.steps_in_reach(self, aside: Distance) -> Int {
  proved require aside * straight_cost <= @reach
  claim result >= 0 and octile(result, aside) <= @reach < octile(result + 1, aside)

  extra = diagonal_cost - straight_cost
  min((@reach - aside * extra) / straight_cost, (@reach - aside * straight_cost) / extra)
}
