// Scans eight neighboring lines at once, one from each of eight cells along a diagonal.
//
// Lane k is the line `y + k * dy`, and its scan starts at `x + k * dx`. Each loop over the lanes
// becomes a vector instruction or two, as long as the caller is a `simd fn` that passes constants
// for dx and dy.
import ./allowance { Allowance, window_work }
import ./diagonals { Diagonal, from_column, steps_of, turn_to }
import ./geometry { Coordinate, Place, Step, is_past, max_side, moved }
import ./layer { Layer }
import ./lines { Lines, quiet_wall_is_edge }
import ./proofs/paths { can_go, going_goes_on, going_passes, is_open, stops_after }

part proofs/fan

pub const lanes = 8

const all_bits = u64.max_value()

// A cell, and a diagonal step from it.
pub data Ray { x: Coordinate, y: Coordinate, dx: Step, dy: Step, is_transposed: Bool = false }

pub inline fn Ray.toward(x: Coordinate, y: Coordinate, diagonal: Diagonal) -> Ray {
  (dx, dy) = steps_of(diagonal)
  Ray { x, y, dx, dy }
}

// The same ray, as the map of columns sees it.
pub inline fn Ray.transposed(self) -> Ray {
  Ray { x: @y, y: @x, dx: @dy, dy: @dx, is_transposed: true }
}

// The turn into this ray's direction.
pub inline fn Ray.turn(self) -> u64 {
  u64(if @is_transposed { turn_to(@dy, @dx) | from_column } else { turn_to(@dx, @dy) })
}

// The first of the lines that a fan reads, which are its lanes and one more on each side.
inline fn Ray.top_line(self) -> Int {
  if @dy > 0 { @y - 1 } else { @y - lanes }
}

// 64 cells of each lane, or of the lines that are `aside` lanes on. The first is at the ray's x.
// It's the lowest bit if the ray goes forward, and otherwise the highest.
inline fn Ray.window(self, lines: Lines, aside: Int) -> [u64; lanes] {
  proved require @is_on(lines) and -1 <= aside <= 1
  claim every k in 0..lanes { @is_window(lines, k + aside, result[k]) }

  near = lines.words_from(@x >> 6, @top_line(), lanes + 2)
  far = lines.words_from((@x >> 6) + @dx, @top_line(), lanes + 2)
  var cells = [u64(0); lanes]
  for k in 0..lanes {
    at = if @dy > 0 { 1 + aside + k } else { lanes - aside - k }
    cells[k] = @joined(near[at], far[at])
    proof joins_to_window(self, lines, k + aside, near[at], far[at])
  }

  cells
}

// The 64 cells from the ray's x on, given the word that has x and the next one along.
inline fn Ray.joined(self, near: u64, far: u64) -> u64 {
  shift = @x & 63
  if @dx > 0 {
    (near >> shift) | ((far <<% 1) <<% (63 - shift))
  } else {
    (near <<% (63 - shift)) | ((far >> 1) >> shift)
  }
}

// Moves a window's bits `count` cells along the ray.
inline fn Ray.ahead(self, cells: u64, count: Int) -> u64 {
  if @dx > 0 { cells <<% count } else { cells >> count }
}

// The open cells of a window that come just after a blocked one.
inline fn Ray.wall_ends(self, walls: u64) -> u64 {
  claim if @dx > 0 {
    every k in 0..64 {
      has_bit(result, k) == (k > 0 and has_bit(walls, k - 1) and not has_bit(walls, k))
    }
  }

  claim if @dx < 0 {
    every k in 0..64 {
      has_bit(result, k) == (k < 63 and has_bit(walls, k + 1) and not has_bit(walls, k))
    }
  }

  ~walls & @ahead(walls, 1)
}

// How many steps a unit can take along the ray from its open cell, up to `lanes`. Each needs both
// cells beside it as well, or the unit would cut a corner.
pub inline fn Ray.clear_steps(self, lines: Lines) -> Int {
  proved require @is_on(lines)
  claim 0 <= result <= lanes
  claim every k in 0..result { @can_step(lines, k) }
  claim result == lanes or not @can_step(lines, result)

  (walls, next_walls) = (@window(lines, 0), @window(lines, 1))
  two_cells: u64 = if @dx > 0 { 3 } else { 3 << 62 }
  var blocked: u8 = 0
  for k in 0..lanes {
    invariant every j in 0..lanes {
      has_bit(blocked, j) == (j < k and @is_step_blocked(walls[j], next_walls[j], j))
    }

    is_blocked = (walls[k] | next_walls[k]) & @ahead(two_cells, k) != 0
    proof masks_two_cells(self, walls[k], next_walls[k], k)
    blocked |= if is_blocked { u8(1) << k } else { 0 }
  }

  proof finds_first_lane(blocked)
  prove every k in 0..lanes {
    if 0 <= @line(k) < lines.count { has_bit(blocked, k) != @can_step(lines, k) }
  } by {
    windows_show_step(self, lines, walls[k], next_walls[k], k)
  }

  prove every k in 0..min(blocked.trailing_zeros() + 1, lanes) { 0 <= @line(k) < lines.count }
  blocked.trailing_zeros()
}

// How many steps a unit can take along the ray, up to `limit`. A blocked corner stops it too, even
// if it would fit at the other end of the step.
pub inline fn Ray.open_run(self, layer: Layer, limit: Int) -> Int {
  proved require is_open(layer, @place()) and 0 <= limit <= max_side
  claim stops_after(layer, @place(), @dx, @dy, limit, result)

  var done = 0
  while done < limit {
    invariant 0 <= done and is_open(layer, @place().moved(@dx, @dy, done))

    // Every step so far was allowed.
    invariant can_go(layer, @place(), @dx, @dy, done)

    rest = Ray { ..self, x: @x + done * @dx, y: @y + done * @dy }
    clear = rest.clear_steps(layer.rows)
    proof going_goes_on(layer, @place(), @dx, @dy, done, clear)
    if clear < lanes {
      proof going_passes(layer, @place(), @dx, @dy, done + clear, min(done + clear, limit))
      return min(done + clear, limit)
    }

    done += lanes
  }

  limit
}

// Where each lane's scan ended: the distance from the ray's x, shifted left by turns_width, and the
// turns that a route may need there. A wall has none, and the map's edge may have no distance
// either.
pub type Stops = [LaneStop; lanes]
pub type LaneStop = u64 where it < 1 << 32
pub const turns_width = 15

pub inline fn turns_at(stop: u32) -> u32 { stop & ((1 << turns_width) - 1) }

// Where a jump along a line ends, if it goes a cell at a time: at a wall, at the goal, or at a jump
// point, where a wall beside it has just ended.
pub spec fn jump_end(lines: Lines, x: Int, y: Int, step: Step, goal_x: Int, goal_y: Int) -> Int {
  opaque

  claim is_past(result, x, step) and is_plain_between(lines, x, result, y, step)
  claim stops_jump(lines, result, y, step) or result == goal_x and y == goal_y
  claim not (y == goal_y and is_past(goal_x, x, step) and is_past(result, goal_x, step))
  decreases max(if step > 0 { lines.length - x } else { x }, 0)

  next = x + step
  if stops_jump(lines, next, y, step) or next == goal_x and y == goal_y { return next }
  jump_end(lines, next, y, step, goal_x, goal_y)
}

pub spec fn stops_jump(lines: Lines, x: Int, y: Int, step: Int) -> Bool {
  lines.has_wall(x, y)
    or lines.has_wall_ended(x, y - 1, step)
    or lines.has_wall_ended(x, y + 1, step)
}

// A route that reaches this cell along a lane may have to turn toward each wall that has just
// ended.
pub spec fn Ray.turns_needed(self, lines: Lines, x: Int, y: Int) -> u64 {
  @turns_if(
    lines.has_wall(x, y),
    lines.has_wall_ended(x, y - @dy, @dx),
    lines.has_wall_ended(x, y + @dy, @dx),
  )
}

// Whether `stop` is right for a jump from the ray's kth cell.
pub spec fn Ray.is_jump(self, lines: Lines, k: Int, stop: u64, goal_x: Int, goal_y: Int) -> Bool {
  opaque
  (end, y) = (jump_end(lines, @along(k), @line(k), @dx, goal_x, goal_y), @line(k))
  if lines.has_wall(end, y) { return turns_of(stop) == 0 }
  @along(distance_of(stop)) == end
    and 0 < turns_of(stop) < 32
    and (end == goal_x and y == goal_y or turns_of(stop) == @turns_needed(lines, end, y))
}

// Scans the first `count` lanes.
pub inline fn Ray.scan(
  self,
  lines: Lines,
  count: Int,
  goal_x: Coordinate,
  goal_y: Coordinate,
  edit allowance: Allowance,
) -> Stops {
  proved require @is_on(lines) and count <= lanes and not lines.has_wall(goal_x, goal_y)
  proved require every k in 0..count { 0 <= @line(k) < lines.count }
  claim every k in 0..count { @is_jump(lines, k, result[k], goal_x, goal_y) }

  var stops = @scan_for_walls(lines, count, edit allowance)
  spec without_goal = stops
  (distance, lane) = ((goal_x - @x) * @dx, (goal_y - @y) * @dy)
  prove @along(distance) == goal_x and @line(lane) == goal_y
  if 0 <= lane < count and lane < distance {
    at_goal = (u64(distance) << turns_width) | @turn()
    for k in 0..lanes {
      invariant every j in 0..lanes {
        stops[j]
          == if j == lane and j < k { nearer(without_goal[j], at_goal) } else { without_goal[j] }
      }

      stops[k] = if (k == lane) & ((stops[k] == 0) | (stops[k] > at_goal)) {
        at_goal
      } else {
        stops[k]
      }
    }
  }

  prove every k in 0..count { @is_jump(lines, k, stops[k], goal_x, goal_y) } by {
    if k == lane and lane < distance {
      prove stops[k] == nearer(without_goal[k], (u64(distance) << turns_width) | @turn())
      goal_may_come_first(self, lines, k, without_goal[k], distance)
    } else {
      prove stops[k] == without_goal[k] and @is_first_stop(lines, k, stops[k])
      stop_is_jump(self, lines, k, stops[k], goal_x, goal_y)
    }
  }

  stops
}

// For each lane, the distance from the ray's x to a goal of its own. It may be blocked, or off the
// map.
pub type Entries = [Entry; lanes]
type Entry = Int where 0 <= it <= no_entry
pub const no_entry = 1 << 16

// Scans the first `count` lanes, each as far as its entry.
pub inline fn Ray.scan_to(
  self,
  lines: Lines,
  count: Int,
  entries: Entries,
  edit allowance: Allowance,
) -> Stops {
  proved require @is_on(lines) and count <= lanes
  proved require every k in 0..count { 0 <= @line(k) < lines.count and k < entries[k] }
  claim every k in 0..count { @is_jump(lines, k, result[k], @along(entries[k]), @line(k)) }

  var stops = @scan_for_walls(lines, count, edit allowance)
  prove every k in 0..count {
    if lines.has_wall(@along(entries[k]), @line(k)) {
      @is_jump(lines, k, stops[k], @along(entries[k]), @line(k))
    }
  }

  var has_entry: u8 = 0
  for k in 0..lanes {
    invariant has_entry != 0 or every j in 0..k { entries[j] == no_entry }

    has_entry |= if entries[k] != no_entry { u8(1) << k } else { 0 }
  }

  if has_entry == 0 { return stops }

  for k in 0..count {
    invariant every j in 0..k { @is_jump(lines, j, stops[j], @along(entries[j]), @line(j)) }

    x = @x + entries[k] * @dx
    if 0 <= x < lines.length and not lines.is_blocked(x, @y + k * @dy) {
      proof goal_may_come_first(self, lines, k, stops[k], entries[k])
      at_goal = (u64(entries[k]) << turns_width) | @turn()
      if stops[k] == 0 or stops[k] > at_goal { stops[k] = at_goal }
    } else {
      proof blocked_goal_changes_nothing(self, lines, k, stops[k], x)
    }
  }

  stops
}

// A lane gets 0 if all that's ahead of it is the map's edge.
inline fn Ray.scan_for_walls(self, lines: Lines, count: Int, edit allowance: Allowance) -> Stops {
  proved require @is_on(lines) and count <= lanes
  proved require every k in 0..count { 0 <= @line(k) < lines.count }
  claim every k in 0..count { @is_first_stop(lines, k, result[k]) }

  var stops = @stops_in_window(lines, 0), scanned = 0

  while first_unfinished(stops) < count {
    invariant every k in 0..lanes { @is_scanned(lines, k, stops[k], scanned + 64) }
    decreases lines.length - scanned

    proof unfinished_lane_is_on_map(self, lines, first_unfinished(stops), scanned + 63)
    allowance.spend(window_work)
    scanned += 63  // Windows overlap by a cell, so that each wall's end is inside one.
    spec overlap = scanned
    strip = lines.next_busy_strip((@x + scanned * @dx) >> 6, @dx, @top_line(), lanes + 2) else {
      prove every k in 0..count { @is_first_stop(lines, k, stops[k]) } by {
        only_edge_is_left(self, lines, k, stops[k], overlap)
      }

      return stops
    }

    scanned = max(scanned, if @dx > 0 { strip * 64 - @x } else { @x - (strip * 64 + 63) })
    prove @x + scanned * @dx == @along(scanned) and 0 <= @along(scanned) < lines.length
    proof skipped_cells_are_open(self, lines, overlap, scanned, strip)
    shifted = Ray { ..self, x: @x + scanned * @dx }
    further = shifted.stops_in_window(lines, scanned)
    spec earlier = stops
    for k in 0..lanes {
      stops[k] = if stops[k] == 0 { further[k] } else { stops[k] }
    }

    prove every k in 0..lanes { @is_scanned(lines, k, stops[k], scanned + 64) } by {
      next_window_extends_scan(self, shifted, lines, k, earlier[k], further[k], overlap, scanned)
    }
  }

  prove every k in 0..count { @is_first_stop(lines, k, stops[k]) } by {
    prove stops[k] != 0 and @is_scanned(lines, k, stops[k], scanned + 64)
  }

  stops
}

// A lane that has no stop in these 64 cells gets 0.
inline fn Ray.stops_in_window(self, lines: Lines, scanned: Coordinate) -> Stops {
  proved require @is_on(lines)
  claim every k in 0..lanes { @is_window_stop(lines, k, result[k], scanned) }

  (before, walls, after) = (@window(lines, -1), @window(lines, 0), @window(lines, 1))
  var candidates = [u64(0); lanes], zeros = [u64(0); lanes], stops: Stops = [0; lanes]
  for k in 0..lanes {
    candidates[k] = @candidates(before[k], walls[k], after[k], k, scanned)
  }

  // AVX2 has to count a lane at a time, so this has a loop to itself.
  for k in 0..lanes {
    invariant every j in 0..k { zeros[j] == candidates[j].leading_zeros() }

    zeros[k] = u64(candidates[k].leading_zeros())
  }

  for k in 0..lanes {
    stops[k] = @lane_stop(before[k], walls[k], after[k], candidates[k], zeros[k], scanned)
    proof lane_stop_is_first(self, lines, k, before[k], walls[k], after[k], scanned)
  }

  stops
}

// The cells of lane k's window that stop it. The first of them has the highest bit of the result.
inline fn Ray.candidates(
  self,
  before: u64,
  walls: u64,
  after: u64,
  k: Int,
  scanned: Coordinate,
) -> u64 {
  cells = @stopping_cells(before, walls, after, k, scanned)

  // Vectors can only count zeros from the top, so going forward, only the lowest bit is kept.
  if @dx > 0 { cells & (0 -% cells) } else { cells }
}

inline fn Ray.stopping_cells(
  self,
  before: u64,
  walls: u64,
  after: u64,
  k: Int,
  scanned: Coordinate,
) -> u64 {
  behind = if scanned == 0 { 0 } else { all_bits }
  (walls | @wall_ends(before) | @wall_ends(after)) & (@ahead(all_bits, k + 1) | behind)
}

inline fn Ray.lane_stop(
  self,
  before: u64,
  walls: u64,
  after: u64,
  candidates: u64,
  zeros: u64,
  scanned: Coordinate,
) -> LaneStop {
  from_top = zeros & 63  // It's 64 if the lane has no stop, and then it isn't used.
  first = if @dx > 0 { candidates } else { (u64(1) << 63) >> Int(from_top) }
  open = first & ~walls
  var stop = (u64(scanned) + (if @dx > 0 { 63 - from_top } else { from_top })) << turns_width
  stop |= if open & @wall_ends(before) != 0 { Ray { ..self, dy: -@dy }.turn() } else { 0 }
  stop |= if open & @wall_ends(after) != 0 { @turn() } else { 0 }
  if candidates == 0 { 0 } else { stop }
}

inline fn first_unfinished(stops: Stops) -> Int {
  claim 0 <= result <= lanes and every k in 0..result { stops[k] != 0 }
  claim result == lanes or stops[result] == 0

  var unfinished: u8 = 0
  for k in 0..lanes {
    unfinished |= if stops[k] == 0 { u8(1) << k } else { 0 }
  }

  unfinished.trailing_zeros()
}
