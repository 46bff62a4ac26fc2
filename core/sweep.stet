// Walks eight steps of a diagonal at once, and jumps along the row and the column of each cell on
// it.
//
// Its sums use wrapping operators so that they can be vectorized. None does wrap in a lane that's
// used: each is a few distances on a map times a step's cost, which is under 2^26.
import ./fan { Ray, lanes, turns_width }
import ./geometry { Cell, diagonal_cost, straight_cost, x_of, y_of }
import ./layer { Layer }

// How much a diagonal may add to a route's estimate before it's put off. Without it, every search
// on open ground would scan the whole map. Changing it changes how ties are broken.
const max_detour = 14 * straight_cost

pub const max_jumps = 2 * lanes

// The cells that a sweep reached. Those at 2k and 2k + 1 are on the row and the column of its kth
// cell.
pub data Jumps {
  cells: [Cell; max_jumps] = [0; max_jumps],
  rises: [i32; max_jumps] = [0; max_jumps],  // What going there adds to a route's estimate.
  stops: [u32; max_jumps] = [0; max_jumps],  // As in fan.Stops.
}

// `found` has a bit for each of the jumps that leads somewhere.
pub data Swept { found: u32, goes_on: Bool }

// `cost` is what getting to the ray's cell has cost, less the estimate of the whole route before
// the diagonal began. If the diagonal meets the goal or strays far from it, that cell is the last
// jump.
pub inline fn Jumps.sweep(edit self, layer: Layer, goal: Cell, ray: Ray, cost: i32) -> Swept {
  goal_across = i32((x_of(goal) - ray.x) * ray.dx)
  goal_down = i32((y_of(goal) - ray.y) * ray.dy)
  var ends: u16 = 0, end_stops = [u32(0); max_jumps]
  for j in 0..max_jumps {
    k = i32(j >> 1)
    rest = open_cost(goal_across -% k, goal_down -% k)
    is_end = (rest == 0) | (cost +% k *% diagonal_cost +% rest > max_detour)
    end_stops[j] = if is_end { (u32(k) << turns_width) | u32(ray.turn()) } else { 0 }
  }

  for j in 0..max_jumps {
    ends |= if end_stops[j] != 0 { u16(1) << j } else { 0 }
  }

  clear = ray.clear_steps(layer.rows)
  count = min(clear + 1, ends.trailing_zeros() >> 1)
  rows = ray.scan(layer.rows, count, x_of(goal), y_of(goal))
  columns = ray.transposed().scan(layer.columns, count, y_of(goal), x_of(goal))

  var stops = [u32(0); max_jumps], found: u16 = 0
  for k in 0..lanes {
    (stops[2 * k], stops[2 * k + 1]) = (u32.wrap(rows[k]), u32.wrap(columns[k]))
  }

  for j in 0..max_jumps {
    stops[j] = if end_stops[j] != 0 { end_stops[j] } else { stops[j] }
  }

  for j in 0..max_jumps {
    found |= if fan.turns_at(stops[j]) != 0 { u16(1) << j } else { 0 }
  }

  origin = u32((ray.y << 16) | ray.x)
  for j in 0..max_jumps {
    (k, distance) = (i32(j >> 1), i32(stops[j] >> turns_width))
    across = if j & 1 == 0 { distance } else { k }
    down = if j & 1 == 0 { k } else { distance }
    @cells[j] = origin +% u32.wrap(across *% i32(ray.dx) +% down *% i32(ray.dy * 65_536))
    @rises[j] = cost
      +% k *% (diagonal_cost - straight_cost)
      +% distance *% straight_cost
      +% open_cost(goal_across -% across, goal_down -% down)
    @stops[j] = stops[j]
  }

  up_to_end = u32(ends) ^ (u32(ends) -% 1)
  Swept {
    found: found & up_to_end & ((u32(4) << (2 * clear)) - 1),
    goes_on: (clear == lanes) & (ends == 0),
  }
}

inline fn open_cost(dx: i32, dy: i32) -> i32 {
  (across, down) = (max(dx, 0 -% dx), max(dy, 0 -% dy))
  max(across, down) *% straight_cost +% min(across, down) *% (diagonal_cost - straight_cost)
}
