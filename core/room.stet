// How much room a route's waypoints can need.
//
// A cheapest route never comes back to a cell, and never takes all four cells of a square, as one
// step would join any two of them.
import ./geometry { Place, Point, Side, open_cost }
import ./layer { Layer }
import ./proofs/paths {
  can_reach, is_leg, is_open, is_path, leg_goes_both_ways, leg_reaches, more_budget_reaches,
  path_cost, step_reaches,
}

part proofs/room

// The most waypoints that a cheapest route can have, on a map of this size or a smaller one.
pub fn room_for(width: Side, height: Side) -> Size {
  claim result > 0

  width * height - (width / 2) * (height / 2)
}
