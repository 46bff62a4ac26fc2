// Scans eight neighboring lines at once, one from each of eight cells along a diagonal.
//
// Lane k is the line `y + k * dy`, and its scan starts at `x + k * dx`. Each loop over the lanes
// becomes a vector instruction or two, as long as the caller is a `simd fn` that passes constants
// for dx and dy.
import ./geometry { Coordinate, Step, moved }
import ./lines { Lines }

part proofs/fan

pub const lanes = 8

const all_bits = u64.max_value()

// A cell, and a diagonal step from it.
pub data Ray { x: Coordinate, y: Coordinate, dx: Step, dy: Step, is_transposed: Bool = false }

// The same ray, as the map of columns sees it.
pub inline fn Ray.transposed(self) -> Ray {
  Ray { x: @y, y: @x, dx: @dy, dy: @dx, is_transposed: true }
}

// A set of diagonals that a route may turn into. The low four bits are for up and left, down and
// left, up and right, and down and right. The next is set if the route arrives along a column.
pub type Turns = u8
pub const turns_width = 15
pub const from_column = 16

// The turn into this ray's direction.
pub inline fn Ray.turn(self) -> u64 {
  (right, down) = if @is_transposed { (@dy > 0, @dx > 0) } else { (@dx > 0, @dy > 0) }
  (u64(1) << (2 * Int(right) + Int(down))) | (u64(@is_transposed) * from_column)
}

// The first of the lines that a fan reads, which are its lanes and one more on each side.
inline fn Ray.top_line(self) -> Int {
  if @dy > 0 { @y - 1 } else { @y - lanes }
}

// 64 cells of each lane, or of the lines that are `aside` lanes on. The first is at the ray's x.
// It's the lowest bit if the ray goes forward, and otherwise the highest.
inline fn Ray.window(self, lines: Lines, aside: Int) -> [u64; lanes] {
  proved require @is_on(lines) and -1 <= aside <= 1
  claim every k in 0..lanes { @is_window(lines, k + aside, result[k]) }

  near = lines.words_from(@x >> 6, @top_line(), lanes + 2)
  far = lines.words_from((@x >> 6) + @dx, @top_line(), lanes + 2)
  var cells = [u64(0); lanes]
  for k in 0..lanes {
    invariant every done in 0..k { @is_window(lines, done + aside, cells[done]) }

    at = if @dy > 0 { 1 + aside + k } else { lanes - aside - k }
    cells[k] = @joined(near[at], far[at])
    proof joins_to_window(self, lines, k + aside, near[at], far[at])
  }

  cells
}

// The 64 cells from the ray's x on, given the word that has x and the next one along.
inline fn Ray.joined(self, near: u64, far: u64) -> u64 {
  shift = @x & 63
  if @dx > 0 {
    (near >> shift) | ((far <<% 1) <<% (63 - shift))
  } else {
    (near <<% (63 - shift)) | ((far >> 1) >> shift)
  }
}

// Moves a window's bits `count` cells along the ray.
inline fn Ray.ahead(self, cells: u64, count: Int) -> u64 {
  if @dx > 0 { cells <<% count } else { cells >> count }
}

// The open cells of a window that come just after a blocked one.
inline fn Ray.wall_ends(self, walls: u64) -> u64 {
  claim if @dx > 0 {
    every k in 0..64 {
      has_bit(result, k) == (k > 0 and has_bit(walls, k - 1) and not has_bit(walls, k))
    }
  }

  claim if @dx < 0 {
    every k in 0..64 {
      has_bit(result, k) == (k < 63 and has_bit(walls, k + 1) and not has_bit(walls, k))
    }
  }

  ~walls & @ahead(walls, 1)
}

// How many steps a unit can take along the ray from its open cell, up to `lanes`. Each needs both
// cells beside it as well, or the unit would cut a corner.
pub inline fn Ray.clear_steps(self, lines: Lines) -> Int {
  require @x < lines.length, @y < lines.count
  claim 0 <= result <= lanes
  claim every k in 0..result { @can_step(lines, k) }
  claim result == lanes or not @can_step(lines, result)

  (walls, next_walls) = (@window(lines, 0), @window(lines, 1))
  two_cells: u64 = if @dx > 0 { 3 } else { 3 << 62 }
  var blocked: u8 = 0
  for k in 0..lanes {
    invariant every j in 0..lanes {
      has_bit(blocked, j) == (j < k and @is_step_blocked(walls[j], next_walls[j], j))
    }

    is_blocked = (walls[k] | next_walls[k]) & @ahead(two_cells, k) != 0
    proof masks_two_cells(self, walls[k], next_walls[k], k)
    proof sets_lane_if(blocked, k, is_blocked)
    blocked |= if is_blocked { u8(1) << k } else { 0 }
  }

  proof finds_first_lane(blocked)
  prove every k in 0..lanes {
    if 0 <= @line(k) < lines.count { has_bit(blocked, k) != @can_step(lines, k) }
  } by {
    windows_show_step(self, lines, walls[k], next_walls[k], k)
  }

  prove every k in 0..min(blocked.trailing_zeros() + 1, lanes) { 0 <= @line(k) < lines.count }
  blocked.trailing_zeros()
}

// Where each lane's scan ended: the distance from the ray's x, shifted left by turns_width, and the
// turns that a route may need there. A wall has none, and the map's edge may have no distance
// either.
pub type Stops = [LaneStop; lanes]
pub type LaneStop = u64 where it < 1 << 32

pub inline fn turns_at(stop: u32) -> u32 { stop & ((1 << turns_width) - 1) }

// Scans the first `count` lanes, whose cells on the ray have to be open. Each stops at a wall, at
// the goal, or at a jump point, where a wall beside it has just ended.
pub inline fn Ray.scan(
  self,
  lines: Lines,
  count: Int,
  goal_x: Coordinate,
  goal_y: Coordinate,
) -> Stops {
  var stops = @stops_in_window(lines, 0), scanned = 0
  while first_unfinished(stops) < count {
    scanned += 63  // Windows overlap by a cell, so that each wall's end is inside one.
    strip = lines.next_busy_strip((@x + scanned * @dx) >> 6, @dx, @top_line(), lanes + 2) else break
    scanned = max(scanned, if @dx > 0 { strip * 64 - @x } else { @x - (strip * 64 + 63) })
    further = Ray { ..self, x: @x + scanned * @dx }.stops_in_window(lines, scanned)
    for k in 0..lanes {
      stops[k] = if stops[k] == 0 { further[k] } else { stops[k] }
    }
  }

  (distance, lane) = ((goal_x - @x) * @dx, (goal_y - @y) * @dy)
  if 0 <= lane < count and lane < distance {
    at_goal = (u64(distance) << turns_width) | @turn()
    for k in 0..lanes {
      stops[k] = if (k == lane) & ((stops[k] == 0) | (stops[k] > at_goal)) {
        at_goal
      } else {
        stops[k]
      }
    }
  }

  stops
}

// A lane that has no stop in these 64 cells gets 0.
inline fn Ray.stops_in_window(self, lines: Lines, scanned: Coordinate) -> Stops {
  require @x < lines.length, @y < lines.count

  (before, walls, after) = (@window(lines, -1), @window(lines, 0), @window(lines, 1))
  (turn_back, turn_on) = (Ray { ..self, dy: -@dy }.turn(), @turn())
  behind = if scanned == 0 { 0 } else { all_bits }
  var candidates = [u64(0); lanes], zeros = [u64(0); lanes], stops: Stops = [0; lanes]
  for k in 0..lanes {
    cells =
      (walls[k] | @wall_ends(before[k]) | @wall_ends(after[k])) & (@ahead(all_bits, k + 1) | behind)

    // Vectors can only count zeros from the top, so going forward, only the lowest bit is kept.
    candidates[k] = if @dx > 0 { cells & (0 -% cells) } else { cells }
  }

  // AVX2 has to count a lane at a time, so this has a loop to itself.
  for k in 0..lanes { zeros[k] = u64(candidates[k].leading_zeros()) }
  for k in 0..lanes {
    from_top = zeros[k] & 63  // It's 64 if the lane has no stop, and then it isn't used.
    first = if @dx > 0 { candidates[k] } else { (u64(1) << 63) >> Int(from_top) }
    open = first & ~walls[k]
    var stop = (u64(scanned) + (if @dx > 0 { 63 - from_top } else { from_top })) << turns_width
    stop |= if open & @wall_ends(before[k]) != 0 { turn_back } else { 0 }
    stop |= if open & @wall_ends(after[k]) != 0 { turn_on } else { 0 }
    stops[k] = if candidates[k] == 0 { 0 } else { stop }
  }

  stops
}

inline fn first_unfinished(stops: Stops) -> Int {
  var unfinished: u8 = 0
  for k in 0..lanes {
    unfinished |= if stops[k] == 0 { u8(1) << k } else { 0 }
  }

  unfinished.trailing_zeros()
}
