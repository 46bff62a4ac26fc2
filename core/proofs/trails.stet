// Why a trail stays true, as a search finds cheaper ways.
part of trails

pub spec fn Trails.covers(self, width: Int, height: Int) -> Bool {
  @table.covers(width.ceil_div(trail_spacing), height)
}

pub spec fn Trails.is_like(self, other: Trails) -> Bool { @table.is_like(other.table) }

// `slot` is where it's kept in the table.
spec fn Trail.is_true(self, trip: Trip, costs: Costs, slot: Place) -> Bool {
  opaque
  place = Place { x: slot.x * trail_spacing, y: slot.y }
  @steps == 0
    or can_go(trip.layer, place, @dx, @dy, @steps)
      and trip.has_swept(costs, place, @dx, @dy, @cost, 0, @steps + 1)
}

spec fn are_true(trails: Table<Trail>, trip: Trip, costs: Costs) -> Bool {
  opaque
  (width, height) = (trip.layer.rows.length.ceil_div(trail_spacing), trip.layer.rows.count)
  trails.covers(width, height) and every slot: Place {
    if slot.is_within(width, height) { trails.at(slot).is_true(trip, costs, slot) }
  }
}

pub spec fn Trails.are_true(self, layer: Layer, nodes: Nodes) -> Bool {
  are_true(@table, nodes.trip(layer), nodes.log.costs)
}

pub proof fn trails_stay(trails: Trails, layer: Layer, was: Nodes, now: Nodes) {
  spec trip = was.trip(layer)

  require trails.are_true(layer, was), now.follows(was)

  claim trails.are_true(layer, now)

  prove every slot: Place {
    if trails.table.at(slot).is_true(trip, was.log.costs, slot) {
      trails.table.at(slot).is_true(trip, now.log.costs, slot)
    }
  } by {
    (trail, place) = (trails.table.at(slot), Place { x: slot.x * trail_spacing, y: slot.y })
    if trail.steps > 0 {
      swept_stays(
        trip,
        was.log.costs,
        now.log.costs,
        place,
        trail.dx,
        trail.dy,
        trail.cost,
        0,
        trail.steps + 1,
      )
    }
  }
}

// A sweep that begins where another stops, for no more than it costs to get there, carries it on.
pub proof fn sweeps_join(
  trip: Trip,
  costs: Costs,
  from: Place,
  dx: Int,
  dy: Int,
  cost: Int,
  first: Int,
  end: Int,
  next_cost: Int,
  more: Int,
) {
  spec next = from.moved(dx, dy, end)

  require trip.has_swept(costs, from, dx, dy, cost, first, end), next_cost <= cost + 99 * end
  require trip.has_swept(costs, next, dx, dy, next_cost, 0, more)

  claim trip.has_swept(costs, from, dx, dy, cost, first, end + more)

  prove every k in end..end + more {
    trip.has_passed(costs, from.moved(dx, dy, k), dx, dy, cost + 99 * k)
  } by {
    prove next.moved(dx, dy, k - end) == from.moved(dx, dy, k)
  }
}

proof fn rest_is_swept(trip: Trip, costs: Costs, first: Stride, steps: Int, done: Int) {
  spec (dx, dy) = (first.dx, first.dy)
  spec place = first.place().moved(dx, dy, done)

  require 0 < done < steps, can_go(trip.layer, first.place(), dx, dy, steps)
  require trip.has_swept(costs, first.place(), dx, dy, first.cost, 1, steps + 1)

  claim is_open(trip.layer, place) and can_go(trip.layer, place, dx, dy, steps - done)
  claim trip.has_swept(costs, place, dx, dy, first.cost + 99 * done, 0, steps - done + 1)

  prove every k in 0..steps - done { can_step(trip.layer, place.moved(dx, dy, k), dx, dy) } by {
    prove can_step(trip.layer, first.place().moved(dx, dy, done + k), dx, dy)
  }
}
