// Walks eight steps of a diagonal at once, and jumps along the row and the column of each cell on
// it.
//
// The ranges on its numbers let the compiler show that no sum overflows, which it has to know to
// vectorize them well.
import masks
import ./allowance { Allowance, target_work }
import ./fan {
  Ray, Stops, distance_of, jump_end, lanes, ray_steps_go, turns_at, turns_of, turns_width,
}
import ./geometry { Place, diagonal_cost, max_side, straight_cost, x_of, y_of }
import ./goal { Goal, LaneCoordinate, Zone }
import ./layer { Layer, columns_have_the_same_walls }
import ./lines { Lines }
import ./proofs/jumps { are_enough, run_end, run_ends_at_first_stop, stops_run }
import ./proofs/paths { can_go, can_step, is_open, open_place_is_on_map }
import ./targets { Vicinity, is_entry }

part proofs/sweep

// How much a diagonal may add to a route's estimate before it's put off. Without it, every search
// on open ground would scan the whole map. Changing it changes how ties are broken.
pub const max_detour = 14 * straight_cost

const max_jumps = 2 * lanes

type Lane = Int where 0 <= it < lanes
pub type Cost = i32 where -max_side * diagonal_cost <= it <= max_side * diagonal_cost

// The cells that a sweep reached. Those at 2k and 2k + 1 are on the row and the column of its kth
// cell.
pub data Jumps {
  xs: [i32; max_jumps] = [0; max_jumps],
  ys: [i32; max_jumps] = [0; max_jumps],
  rises: [i32; max_jumps] = [0; max_jumps],  // What going there adds to a route's estimate.
  stops: [u32; max_jumps] = [0; max_jumps],  // As in fan.Stops.
}

// `found` has a bit for each of the jumps that leads somewhere.
// It jumped from the first `length` cells of the diagonal.
pub data Swept { found: u32, goes_on: Bool, length: ProofOnly<Int> }

// `cost` is what the diagonal has cost up to the ray's cell, less the estimate from where it began.
// If the diagonal meets the goal or strays far from it, that cell is the last jump.
pub inline fn Jumps.sweep(
  edit self,
  layer: Layer,
  goal: Goal,
  ray: Ray,
  cost: Cost,
  edit allowance: Allowance,
) -> Swept {
  proved require is_open(layer, ray.place()) and goal.suits(layer) and not ray.is_transposed
  claim result.tells_of(self, layer, goal.zone(), ray, cost)

  proof open_place_is_on_map(layer, ray.place())
  if goal is :near(targets) { allowance.spend(targets.areas.size * target_work) }
  var xs: [LaneCoordinate; max_jumps] = [0; max_jumps]
  var ys: [LaneCoordinate; max_jumps] = [0; max_jumps]
  for j in 0..max_jumps {
    xs[j] = i32(ray.x) + i32(j >> 1) * i32(ray.dx)
    ys[j] = i32(ray.y) + i32(j >> 1) * i32(ray.dy)
  }

  rests = goal.estimates(xs, ys)
  var detours = [i32(0); max_jumps]
  for j in 0..max_jumps {
    invariant every i in 0..j {
      (detours[i] > max_detour) == ends_at(goal.zone(), ray, cost, i >> 1)
    }

    detours[j] = if rests[j] == 0 {
      i32.max_value()
    } else {
      cost + i32(j >> 1) * diagonal_cost + rests[j]
    }
  }

  ends = masks.bitmask_x16(j => detours[j] > max_detour)

  proof first_end_is_even(goal.zone(), ray, cost, ends)
  clear = ray.clear_steps(layer.rows)
  count = min(clear + 1, ends.trailing_zeros() >> 1)
  proof clear_cells_are_on_map(layer, ray, clear)
  rows = scan_lines(layer, goal, ray, count, edit allowance)
  columns = scan_lines(layer, goal, ray.transposed(), count, edit allowance)

  var stops = [u32(0); max_jumps]
  for k in 0..lanes {
    invariant every j in 0..2 * k { stops[j] == scanned_stop(rows, columns, j) }

    (stops[2 * k], stops[2 * k + 1]) = (u32(rows[k]), u32(columns[k]))
  }

  for j in 0..max_jumps {
    stops[j] = if detours[j] > max_detour { diagonal_stop(ray, j >> 1) } else { stops[j] }
  }

  @describe(stops, ray, goal, cost)
  found = masks.bitmask_x16(j => turns_at(stops[j]) != 0)
  last = min(2 * clear + 1, ends.trailing_zeros())
  swept = Swept {
    found: found & ((u32(2) << last) - 1),
    goes_on: (clear == lanes) & (ends == 0),
    length: proof_only(count),
  }

  proof keeps_first_jumps(found, last)
  prove every j in 0..max_jumps { has_bit(found, j) == (turns_of(stops[j]) != 0) }
  prove every j in 0..2 * count {
    @is_straight_jump(layer, goal.zone(), ray, cost, j, has_bit(swept.found, j))
  } by {
    prove stops[j] == scanned_stop(rows, columns, j)
    scan_is_a_jump(self, layer, goal.zone(), ray, cost, j)
  }

  proof if count <= clear and count < lanes {
    prove stops[2 * count] == diagonal_stop(ray, count)
    end_is_a_jump(self, layer, goal.zone(), ray, cost, count)
  }

  proof ray_steps_go(layer, ray, min(count, clear))
  swept
}

// Jumps from each of the ray's first `count` cells along its row, or its column if it's transposed.
inline fn scan_lines(
  layer: Layer,
  goal: Goal,
  ray: Ray,
  count: Int,
  edit allowance: Allowance,
) -> Stops {
  proved require goal.suits(layer) and ray.is_on(lines_of(layer, ray)) and 0 <= count <= lanes
  proved require every k in 0..count {
    0 <= ray.line(k) < lines_of(layer, ray).count and not goal.zone().has(ray.on_map(k, k))
  }

  claim every k in 0..count { is_lane_jump(layer, goal.zone(), ray, k, result[k]) }

  lines = lines_of(layer, ray)
  match goal {
    :at(cell) => {
      (x, y) = if ray.is_transposed { (y_of(cell), x_of(cell)) } else { (x_of(cell), y_of(cell)) }
      stops = ray.scan(lines, count, x, y, edit allowance)
      prove every k in 0..count { is_lane_jump(layer, goal.zone(), ray, k, stops[k]) } by {
        jump_to_cell_is_right(layer, goal.zone(), ray, k, stops[k], x, y)
      }

      stops
    }
    :near(targets) => {
      entries = targets.entries(ray, count)
      stops = ray.scan_to(lines, count, entries, edit allowance)
      prove every k in 0..count { is_lane_jump(layer, goal.zone(), ray, k, stops[k]) } by {
        jump_to_entry_is_right(layer, targets.vicinity(), ray, k, stops[k], entries[k])
      }

      stops
    }
  }
}

inline fn lines_of(layer: Layer, ray: Ray) -> read Lines {
  from layer

  if ray.is_transposed { layer.columns } else { layer.rows }
}

inline fn diagonal_stop(ray: Ray, k: Lane) -> u32 { (u32(k) << turns_width) | u32(ray.turn()) }

// Works out where each stop is, and what going there adds to a route's estimate.
inline fn Jumps.describe(edit self, stops: [u32; max_jumps], ray: Ray, goal: Goal, cost: Cost) {
  proved require if goal is :near(targets) { targets.are_valid() }
  claim every j in 0..max_jumps {
    @stops[j] == stops[j]
      and is_described(ray, goal.zone(), cost, j, stops[j], @place(j), @rises[j])
  }

  var xs: [LaneCoordinate; max_jumps] = [0; max_jumps]
  var ys: [LaneCoordinate; max_jumps] = [0; max_jumps]
  for j in 0..max_jumps {
    (k, distance) = (i32(j >> 1), i32(stops[j] >> turns_width))
    across = if j & 1 == 0 { distance } else { k }
    down = if j & 1 == 0 { k } else { distance }
    xs[j] = i32(ray.x) + across * i32(ray.dx)
    ys[j] = i32(ray.y) + down * i32(ray.dy)
  }

  rests = goal.estimates(xs, ys)
  for j in 0..max_jumps {
    (k, distance) = (i32(j >> 1), i32(stops[j] >> turns_width))
    (@xs[j], @ys[j], @stops[j]) = (xs[j], ys[j], stops[j])
    @rises[j] = cost + k * (diagonal_cost - straight_cost) + distance * straight_cost + rests[j]
  }
}
