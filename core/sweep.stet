// Walks eight steps of a diagonal at once, and jumps along the row and the column of each cell on
// it.
//
// The ranges on its numbers let the compiler show that no sum overflows, which it has to know to
// vectorize them well.
import masks
import ./fan { Ray, lanes, turns_at, turns_width }
import ./geometry { Cell, diagonal_cost, max_side, straight_cost, x_of, y_of }
import ./layer { Layer }

// How much a diagonal may add to a route's estimate before it's put off. Without it, every search
// on open ground would scan the whole map. Changing it changes how ties are broken.
const max_detour = 14 * straight_cost

const max_jumps = 2 * lanes

type Offset = i32 where -4 * max_side <= it <= 4 * max_side
pub type Cost = i32 where -max_side * diagonal_cost <= it <= max_side * diagonal_cost

// The cells that a sweep reached. Those at 2k and 2k + 1 are on the row and the column of its kth
// cell.
pub data Jumps {
  xs: [i32; max_jumps] = [0; max_jumps],
  ys: [i32; max_jumps] = [0; max_jumps],
  rises: [i32; max_jumps] = [0; max_jumps],  // What going there adds to a route's estimate.
  stops: [u32; max_jumps] = [0; max_jumps],  // As in fan.Stops.
}

// `found` has a bit for each of the jumps that leads somewhere.
pub data Swept { found: u32, goes_on: Bool }

// `cost` is what the diagonal has cost up to the ray's cell, less the estimate from where it began.
// If the diagonal meets the goal or strays far from it, that cell is the last jump.
pub inline fn Jumps.sweep(edit self, layer: Layer, goal: Cell, ray: Ray, cost: Cost) -> Swept {
  goal_across = i32((x_of(goal) - ray.x) * ray.dx)
  goal_down = i32((y_of(goal) - ray.y) * ray.dy)
  var detours = [i32(0); max_jumps]
  for j in 0..max_jumps {
    k = i32(j >> 1)
    rest = open_cost(goal_across - k, goal_down - k)
    detours[j] = if rest == 0 { i32.max_value() } else { cost + k * diagonal_cost + rest }
  }

  ends = masks.bitmask_x16(j => detours[j] > max_detour)
  clear = ray.clear_steps(layer.rows)
  count = min(clear + 1, ends.trailing_zeros() >> 1)
  rows = ray.scan(layer.rows, count, x_of(goal), y_of(goal))
  columns = ray.transposed().scan(layer.columns, count, y_of(goal), x_of(goal))

  var stops = [u32(0); max_jumps]
  for k in 0..lanes {
    (stops[2 * k], stops[2 * k + 1]) = (u32(rows[k]), u32(columns[k]))
  }

  for j in 0..max_jumps {
    on_diagonal = (u32(j >> 1) << turns_width) | u32(ray.turn())
    stops[j] = if detours[j] > max_detour { on_diagonal } else { stops[j] }
  }

  for j in 0..max_jumps {
    (k, distance) = (i32(j >> 1), i32(stops[j] >> turns_width))
    across = if j & 1 == 0 { distance } else { k }
    down = if j & 1 == 0 { k } else { distance }
    @xs[j] = i32(ray.x) + across * i32(ray.dx)
    @ys[j] = i32(ray.y) + down * i32(ray.dy)
    @rises[j] = cost
      + k * (diagonal_cost - straight_cost)
      + distance * straight_cost
      + open_cost(goal_across - across, goal_down - down)
    @stops[j] = stops[j]
  }

  found = masks.bitmask_x16(j => turns_at(stops[j]) != 0)
  last = min(2 * clear + 1, ends.trailing_zeros())
  Swept { found: found & ((u32(2) << last) - 1), goes_on: (clear == lanes) & (ends == 0) }
}

// This is geometry.estimate, for a vector's lanes.
inline fn open_cost(dx: Offset, dy: Offset) -> i32 {
  (across, down) = (max(dx, -dx), max(dy, -dy))
  max(across, down) * straight_cost + min(across, down) * (diagonal_cost - straight_cost)
}
