// Walks eight steps of a diagonal at once, and jumps along the row and the column of each cell on
// it.
//
// The ranges on its numbers let the compiler show that no sum overflows, which it has to know to
// vectorize them well.
import masks
import ./fan {
  Ray, Stops, distance_of, jump_end, lanes, ray_steps_go, turns_at, turns_of, turns_width,
}
import ./geometry { Cell, Place, diagonal_cost, max_side, place_of, straight_cost, x_of, y_of }
import ./jumps { are_enough, run_end }
import ./layer { Layer, columns_have_the_same_walls }
import ./paths { can_go, can_step, is_open, open_place_is_on_map }

part proofs/sweep

// How much a diagonal may add to a route's estimate before it's put off. Without it, every search
// on open ground would scan the whole map. Changing it changes how ties are broken.
const max_detour = 14 * straight_cost

const max_jumps = 2 * lanes

type Lane = Int where 0 <= it < lanes
type Reach = i32 where -max_side <= it <= max_side
type Offset = i32 where -4 * max_side <= it <= 4 * max_side
pub type Cost = i32 where -max_side * diagonal_cost <= it <= max_side * diagonal_cost

// The cells that a sweep reached. Those at 2k and 2k + 1 are on the row and the column of its kth
// cell.
pub data Jumps {
  xs: [i32; max_jumps] = [0; max_jumps],
  ys: [i32; max_jumps] = [0; max_jumps],
  rises: [i32; max_jumps] = [0; max_jumps],  // What going there adds to a route's estimate.
  stops: [u32; max_jumps] = [0; max_jumps],  // As in fan.Stops.
}

// `found` has a bit for each of the jumps that leads somewhere.
// It jumped from the first `length` cells of the diagonal.
pub data Swept { found: u32, goes_on: Bool, length: ProofOnly<Int> }

// `cost` is what the diagonal has cost up to the ray's cell, less the estimate from where it began.
// If the diagonal meets the goal or strays far from it, that cell is the last jump.
pub inline fn Jumps.sweep(edit self, layer: Layer, goal: Cell, ray: Ray, cost: Cost) -> Swept {
  proved require is_open(layer, ray.place())
    and is_open(layer, place_of(goal))
    and not ray.is_transposed
  claim result.tells_of(self, layer, place_of(goal), ray, cost)

  proof open_place_is_on_map(layer, ray.place())
  proof columns_have_the_same_walls(layer)
  goal_across = i32((x_of(goal) - ray.x) * ray.dx)
  goal_down = i32((y_of(goal) - ray.y) * ray.dy)
  var detours = [i32(0); max_jumps]
  for j in 0..max_jumps {
    invariant every i in 0..j {
      (detours[i] > max_detour) == ends_at(place_of(goal), ray, cost, i >> 1)
    }

    k = i32(j >> 1)
    rest = open_cost(goal_across - k, goal_down - k)
    proof rest_is_the_estimate(ray, place_of(goal), goal_across, goal_down, k, k)
    detours[j] = if rest == 0 { i32.max_value() } else { cost + k * diagonal_cost + rest }
  }

  ends = masks.bitmask_x16(j => detours[j] > max_detour)

  proof first_end_is_even(place_of(goal), ray, cost, ends)
  clear = ray.clear_steps(layer.rows)
  count = min(clear + 1, ends.trailing_zeros() >> 1)
  proof clear_cells_are_on_map(layer, ray, clear)
  rows = ray.scan(layer.rows, count, x_of(goal), y_of(goal))
  columns = ray.transposed().scan(layer.columns, count, y_of(goal), x_of(goal))

  var stops = [u32(0); max_jumps]
  for k in 0..lanes {
    invariant every j in 0..2 * k { stops[j] == scanned_stop(rows, columns, j) }

    (stops[2 * k], stops[2 * k + 1]) = (u32(rows[k]), u32(columns[k]))
  }

  for j in 0..max_jumps {
    stops[j] = if detours[j] > max_detour { diagonal_stop(ray, j >> 1) } else { stops[j] }
  }

  @describe(stops, ray, goal_across, goal_down, cost)
  found = masks.bitmask_x16(j => turns_at(stops[j]) != 0)
  last = min(2 * clear + 1, ends.trailing_zeros())
  swept = Swept {
    found: found & ((u32(2) << last) - 1),
    goes_on: (clear == lanes) & (ends == 0),
    length: proof_only(count),
  }

  proof keeps_first_jumps(found, last)
  prove every j in 0..max_jumps { has_bit(found, j) == (turns_of(stops[j]) != 0) }
  prove every j in 0..2 * count {
    @is_straight_jump(layer, place_of(goal), ray, cost, j, has_bit(swept.found, j))
  } by {
    prove stops[j] == scanned_stop(rows, columns, j)
    scan_is_a_jump(self, layer, place_of(goal), ray, cost, j)
  }

  proof if count <= clear and count < lanes {
    prove stops[2 * count] == diagonal_stop(ray, count)
    end_is_a_jump(self, layer, place_of(goal), ray, cost, count)
  }

  proof ray_steps_go(layer, ray, min(count, clear))
  swept
}

inline fn diagonal_stop(ray: Ray, k: Lane) -> u32 { (u32(k) << turns_width) | u32(ray.turn()) }

// Works out where each stop is, and what going there adds to a route's estimate.
inline fn Jumps.describe(
  edit self,
  stops: [u32; max_jumps],
  ray: Ray,
  goal_across: Reach,
  goal_down: Reach,
  cost: Cost,
) {
  spec goal = Place { x: ray.along(goal_across), y: ray.line(goal_down) }
  claim every j in 0..max_jumps {
    @stops[j] == stops[j] and is_described(ray, goal, cost, j, stops[j], @place(j), @rises[j])
  }

  for j in 0..max_jumps {
    (k, distance) = (i32(j >> 1), i32(stops[j] >> turns_width))
    across = if j & 1 == 0 { distance } else { k }
    down = if j & 1 == 0 { k } else { distance }
    @xs[j] = i32(ray.x) + across * i32(ray.dx)
    @ys[j] = i32(ray.y) + down * i32(ray.dy)
    @rises[j] = cost
      + k * (diagonal_cost - straight_cost)
      + distance * straight_cost
      + open_cost(goal_across - across, goal_down - down)
    @stops[j] = stops[j]
  }
}

// This is geometry.estimate, for a vector's lanes.
inline fn open_cost(dx: Offset, dy: Offset) -> i32 {
  (across, down) = (max(dx, -dx), max(dy, -dy))
  max(across, down) * straight_cost + min(across, down) * (diagonal_cost - straight_cost)
}
