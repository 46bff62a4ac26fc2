// How a search by a chart goes along a diagonal.
import ./geometry { Place, Step, diagonal_cost }
import ./layer { Layer }
import ./proofs/cheapest { Costs, Trip }
import ./proofs/paths { can_go, can_step, is_open }

// A cell on a diagonal from the node that's being expanded, and the cost of the way there.
pub data Stride { x: Int, y: Int, dx: Step, dy: Step, cost: Int }

pub inline fn Stride.after(self, steps: Int) -> Stride {
  proved require @is_in_range() and 0 <= steps <= geometry.max_side
  claim result.place() == @place().moved(@dx, @dy, steps) and result.cost == @cost + 99 * steps
  claim result.dx == @dx and result.dy == @dy

  Stride { ..self, x: @x + steps * @dx, y: @y + steps * @dy, cost: @cost + steps * diagonal_cost }
}

pub inline fn Stride.can_go_on(self, layer: Layer) -> Bool {
  proved require is_open(layer, @place())
  claim result == can_step(layer, @place(), @dx, @dy)

  not (layer.rows.is_blocked(@x + @dx, @y)
    | layer.rows.is_blocked(@x, @y + @dy)
    | layer.rows.is_blocked(@x + @dx, @y + @dy))
}

pub spec fn Stride.place(self) -> Place { Place { x: @x, y: @y } }

pub spec fn Stride.is_in_range(self) -> Bool {
  @place().is_within(65_535, 65_535) and 0 <= @cost <= 1 << 57
}

// Whether a unit can get here along the diagonal from a node that has this cost.
pub spec fn Stride.is_on(self, trip: Trip, from: Place, cost: Int) -> Bool {
  opaque
  steps = from.steps_to(@place())
  is_open(trip.layer, from)
    and trip.reaches(from, cost)
    and 0 <= cost <= 1 << 56
    and can_go(trip.layer, from, @dx, @dy, steps)
    and @place() == from.moved(@dx, @dy, steps)
    and @cost == cost + 99 * steps
}

// Whether both jumps have been made from here, and from each of the next `steps` cells.
pub spec fn Stride.has_swept(self, trip: Trip, costs: Costs, steps: Int) -> Bool {
  steps >= 0
    and can_go(trip.layer, @place(), @dx, @dy, steps)
    and trip.has_swept(costs, @place(), @dx, @dy, @cost, 0, steps + 1)
}
