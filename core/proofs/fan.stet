// What a window's bits say about the map.
part of fan

pub spec fn Ray.is_on(self, lines: Lines) -> Bool { @x < lines.length and @y < lines.count }

pub spec fn Ray.place(self) -> Place { Place { x: @x, y: @y } }

// The x that's this many cells along the ray.
pub spec fn Ray.along(self, distance: Int) -> Int { moved(@x, @dx, distance) }

pub spec fn Ray.line(self, lane: Int) -> Int { moved(@y, @dy, lane) }

// A cell of a lane, as the map of rows sees it.
pub spec fn Ray.on_map(self, distance: Int, lane: Int) -> Place {
  if @is_transposed {
    Place { x: @line(lane), y: @along(distance) }
  } else {
    Place { x: @along(distance), y: @line(lane) }
  }
}

// Whether the step from the ray's kth cell is allowed.
pub spec fn Ray.can_step(self, lines: Lines, k: Int) -> Bool {
  not lines.has_wall(@along(k), @line(k))
    and not lines.has_wall(@along(k + 1), @line(k))
    and not lines.has_wall(@along(k), @line(k + 1))
    and not lines.has_wall(@along(k + 1), @line(k + 1))
}

pub proof fn ray_steps_go(layer: Layer, ray: Ray, steps: Int) {
  require every k in 0..steps { ray.can_step(layer.rows, k) }
  claim can_go(layer, ray.place(), ray.dx, ray.dy, steps)
}

// A window's bit for the cell that's this far along the ray.
spec fn Ray.has_cell(self, window: u64, distance: Int) -> Bool {
  has_bit(window, if @dx > 0 { distance } else { 63 - distance })
}

spec fn Ray.is_window(self, lines: Lines, lane: Int, window: u64) -> Bool {
  opaque
  not (-1 <= @line(lane) <= lines.count) or every i in 0..64 {
    @has_cell(window, i) == lines.has_wall(@along(i), @line(lane))
  }
}

proof fn joins_to_window(ray: Ray, lines: Lines, lane: Int, near: u64, far: u64) {
  require lines.is_word(ray.x >> 6, ray.line(lane), near)
  require lines.is_word((ray.x >> 6) + ray.dx, ray.line(lane), far)
  claim ray.is_window(lines, lane, ray.joined(near, far))
}

spec fn Ray.is_step_blocked(self, walls: u64, next_walls: u64, k: Int) -> Bool {
  opaque
  @has_cell(walls, k)
    or @has_cell(walls, k + 1)
    or @has_cell(next_walls, k)
    or @has_cell(next_walls, k + 1)
}

proof fn masks_two_cells(ray: Ray, walls: u64, next_walls: u64, k: Int) {
  require 0 <= k < lanes
  claim ((walls | next_walls) & ray.ahead(if ray.dx > 0 { 3 } else { 3 << 62 }, k) != 0)
    == ray.is_step_blocked(walls, next_walls, k)
}

proof fn windows_show_step(ray: Ray, lines: Lines, walls: u64, next_walls: u64, k: Int) {
  require 0 <= k < lanes, ray.is_window(lines, k, walls), ray.is_window(lines, k + 1, next_walls)
  claim if 0 <= ray.line(k) < lines.count {
    ray.is_step_blocked(walls, next_walls, k) != ray.can_step(lines, k)
  }
}

proof fn finds_first_lane(mask: u8) {
  claim mask.trailing_zeros() == lanes or has_bit(mask, mask.trailing_zeros())
  claim every k in 0..8 {
    if has_bit(mask, k) { mask.trailing_zeros() <= k }
  }
}

pub spec fn distance_of(stop: Int) -> Int { stop / (1 << turns_width) }
pub spec fn turns_of(stop: Int) -> Int { stop % (1 << turns_width) }

pub spec fn Ray.turns_if(self, is_wall: Bool, turns_back: Bool, turns_on: Bool) -> u64 {
  if is_wall { return 0 }
  (if turns_back { Ray { ..self, dy: -@dy }.turn() } else { 0 })
    | (if turns_on { @turn() } else { 0 })
}

proof fn turns_are_small(ray: Ray, is_wall: Bool, turns_back: Bool, turns_on: Bool) {
  claim ray.turns_if(is_wall, turns_back, turns_on) < 32 and 0 < ray.turn() < 32
  claim (ray.turns_if(is_wall, turns_back, turns_on) == 0)
    == (is_wall or not (turns_back or turns_on))
}

// Whether nothing stops a jump strictly between these two cells.
pub spec fn is_plain_between(lines: Lines, start: Int, end: Int, y: Int, step: Int) -> Bool {
  every x in min(start, end) + 1..max(start, end) { not stops_jump(lines, x, y, step) }
}

// Whether `stop` tells of the first cell of this lane, past `start`, that stops a jump.
spec fn Ray.is_stop_past(
  self,
  lines: Lines,
  lane: Int,
  start: Int,
  distance: Int,
  turns: Int,
) -> Bool {
  (end, y) = (@along(distance), @line(lane))
  distance > start
    and is_plain_between(lines, @along(start), end, y, @dx)
    and stops_jump(lines, end, y, @dx)
    and turns == @turns_needed(lines, end, y)
}

// A later window can't see a wall that ends at its first cell, so it leaves that to the one before.
spec fn Ray.is_window_stop(self, lines: Lines, k: Int, stop: u64, scanned: Int) -> Bool {
  opaque
  start = if scanned == 0 { k } else { 0 }
  if not (0 <= @line(k) < lines.count) { return true }
  if scanned > 0 and lines.has_wall(@x, @line(k)) {
    return distance_of(stop) == scanned and turns_of(stop) == 0
  }

  if stop == 0 {
    return is_plain_between(lines, @along(start), @along(64), @line(k), @dx)
  }

  @is_stop_past(lines, k, start, distance_of(stop) - scanned, turns_of(stop))
}

spec fn Ray.is_scanned(self, lines: Lines, k: Int, stop: u64, reach: Int) -> Bool {
  opaque
  if not (0 <= @line(k) < lines.count) { return true }
  if stop == 0 {
    return is_plain_between(lines, @along(k), @along(reach), @line(k), @dx)
  }

  @is_stop_past(lines, k, k, distance_of(stop), turns_of(stop))
}

spec fn Ray.is_first_stop(self, lines: Lines, k: Int, stop: u64) -> Bool {
  opaque
  y = @line(k)
  if not (0 <= y < lines.count) { return true }
  if stop != 0 {
    return @is_stop_past(lines, k, k, distance_of(stop), turns_of(stop))
  }

  every x in 0..lines.length {
    if is_past(x, @along(k), @dx) and not lines.has_wall(x, y) {
      is_plain_between(lines, @along(k), x + @dx, y, @dx)
    }
  }
}

spec fn Ray.has_ended(self, window: u64, distance: Int) -> Bool {
  @has_cell(window, distance - 1) and not @has_cell(window, distance)
}

proof fn stopping_cells_are_stops(
  ray: Ray,
  before: u64,
  walls: u64,
  after: u64,
  k: Int,
  scanned: Coordinate,
) {
  require 0 <= k < lanes
  claim every i in 0..64 {
    ray.has_cell(ray.stopping_cells(before, walls, after, k, scanned), i)
      == ((scanned > 0 or i > k)
        and (ray.has_cell(walls, i) or ray.has_ended(before, i) or ray.has_ended(after, i)))
  }
}

// Returns how far along the ray a window's first set bit is.
spec fn Ray.first_cell(self, cells: u64) -> Int {
  if @dx > 0 { 63 - (cells & (0 -% cells)).leading_zeros() } else { cells.leading_zeros() }
}

proof fn first_cell_is_first(ray: Ray, cells: u64) {
  require cells != 0
  claim 0 <= ray.first_cell(cells) < 64 and ray.has_cell(cells, ray.first_cell(cells))
  claim every i in 0..64 {
    if ray.has_cell(cells, i) { ray.first_cell(cells) <= i }
  }

  claim ray.dx < 0 or cells & (0 -% cells) == u64(1) << ray.first_cell(cells)

  if ray.dx > 0 {
    prove every i in 0..64 {
      if has_bit(cells, i) { 63 - (cells & (0 -% cells)).leading_zeros() <= i }
    }
  }
}

proof fn one_bit_tests_a_cell(bit: Int, walls: u64, ends: u64) {
  require 0 <= bit < 64
  claim ((u64(1) << bit) & ~walls & ends != 0) == (has_bit(ends, bit) and not has_bit(walls, bit))
  claim (u64(1) << 63) >> (63 - bit) == u64(1) << bit
}

proof fn packs_stop(distance: u64, first: u64, second: u64) {
  require distance < 1 << 17, first < 32, second < 32
  claim (distance << turns_width) | first | second
    == distance * (1 << turns_width) + (first | second)
  claim first | second < 32
}

proof fn lane_stop_has_first_cell(
  ray: Ray,
  before: u64,
  walls: u64,
  after: u64,
  k: Int,
  scanned: Coordinate,
) {
  spec cells = ray.stopping_cells(before, walls, after, k, scanned)
  spec candidates = ray.candidates(before, walls, after, k, scanned)
  spec stop =
    ray.lane_stop(before, walls, after, candidates, u64(candidates.leading_zeros()), scanned)
  spec i = ray.first_cell(cells)

  require 0 <= k < lanes

  claim if cells == 0 {
    stop == 0
  } else {
    distance_of(stop) == scanned + i
      and turns_of(stop)
        == ray.turns_if(ray.has_cell(walls, i), ray.has_ended(before, i), ray.has_ended(after, i))
  }

  if cells == 0 { return }
  first_cell_is_first(ray, cells)
  bit = if ray.dx > 0 { i } else { 63 - i }
  prove candidates != 0 and candidates.leading_zeros() == 63 - bit
  prove u64(candidates.leading_zeros()) & 63 == 63 - bit
  one_bit_tests_a_cell(bit, walls, ray.wall_ends(before))
  one_bit_tests_a_cell(bit, walls, ray.wall_ends(after))
  prove has_bit(ray.wall_ends(before), bit) == ray.has_ended(before, i)
  prove has_bit(ray.wall_ends(after), bit) == ray.has_ended(after, i)
  back = if ray.has_ended(before, i) and not has_bit(walls, bit) {
    Ray { ..ray, dy: -ray.dy }.turn()
  } else {
    0
  }

  on = if ray.has_ended(after, i) and not has_bit(walls, bit) { ray.turn() } else { 0 }
  prove stop == (u64(scanned + i) << turns_width) | back | on
  packs_stop(u64(scanned + i), back, on)
}

proof fn lane_stop_is_first(
  ray: Ray,
  lines: Lines,
  k: Int,
  before: u64,
  walls: u64,
  after: u64,
  scanned: Coordinate,
) {
  spec candidates = ray.candidates(before, walls, after, k, scanned)
  spec stop =
    ray.lane_stop(before, walls, after, candidates, u64(candidates.leading_zeros()), scanned)

  require 0 <= k < lanes, ray.is_window(lines, k, walls)
  require ray.is_window(lines, k - 1, before), ray.is_window(lines, k + 1, after)

  claim ray.is_window_stop(lines, k, stop, scanned)

  y = ray.line(k)
  if not (0 <= y < lines.count) { return }
  cells = ray.stopping_cells(before, walls, after, k, scanned)
  stopping_cells_are_stops(ray, before, walls, after, k, scanned)
  lane_stop_has_first_cell(ray, before, walls, after, k, scanned)
  windows_show_stops(ray, lines, k, before, walls, after)
  if cells != 0 { first_cell_is_first(ray, cells) }
  first = if cells == 0 { 64 } else { ray.first_cell(cells) }
  start = if scanned == 0 { k } else { 0 }
  prove ray.has_cell(cells, 0) == (scanned > 0 and lines.has_wall(ray.x, y))
  if first == 0 { return }
  prove first > start
  prove every x in min(ray.along(start), ray.along(first)) + 1
      ..max(ray.along(start), ray.along(first)) {
    not stops_jump(lines, x, y, ray.dx)
  } by {
    prove not ray.has_cell(cells, (x - ray.x).abs())
  }
}

proof fn windows_show_stops(ray: Ray, lines: Lines, k: Int, before: u64, walls: u64, after: u64) {
  spec y = ray.line(k)

  require 0 <= y < lines.count, ray.is_window(lines, k, walls)
  require ray.is_window(lines, k - 1, before), ray.is_window(lines, k + 1, after)

  claim every i in 0..64 {
    ray.has_cell(walls, i) == lines.has_wall(ray.along(i), y)
      and ray.has_ended(before, i)
        == (i > 0 and lines.has_wall_ended(ray.along(i), y - ray.dy, ray.dx))
      and ray.has_ended(after, i)
        == (i > 0 and lines.has_wall_ended(ray.along(i), y + ray.dy, ray.dx))
  }
}

proof fn unfinished_lane_is_on_map(ray: Ray, lines: Lines, k: Int, distance: Int) {
  require 0 <= k < distance,
    0 <= ray.line(k) < lines.count,
    ray.is_scanned(lines, k, 0, distance + 1)
  claim 0 <= ray.along(distance) < lines.length
}

// Whether the lines that a fan reads have no wall from one distance up to another.
spec fn Ray.is_open_between(self, lines: Lines, start: Int, end: Int) -> Bool {
  opaque
  every y in max(@top_line(), 0)..min(@top_line() + lanes + 2, lines.count) {
    every x in 0..lines.length {
      if not is_past(@along(start), x, @dx) and is_past(@along(end), x, @dx) {
        not lines.has_wall(x, y)
      }
    }
  }
}

proof fn skipped_cells_are_open(ray: Ray, lines: Lines, start: Int, end: Int, strip: Int) {
  require ray.is_on(lines), 63 <= start, 0 <= strip <= lines.last_strip()
  require end == max(start, if ray.dx > 0 { strip * 64 - ray.x } else { ray.x - (strip * 64 + 63) })
  require every skipped: Int {
    if not is_past(ray.along(start) >> 6, skipped, ray.dx) and is_past(strip, skipped, ray.dx) {
      lines.is_quiet(skipped, ray.top_line(), ray.top_line() + lanes + 2)
    }
  }

  claim ray.is_open_between(lines, start, end)
}

proof fn next_window_extends_scan(
  ray: Ray,
  shifted: Ray,
  lines: Lines,
  k: Int,
  stop: u64,
  further: u64,
  overlap: Int,
  scanned: Int,
) {
  require 0 <= k < lanes, 63 <= overlap <= scanned, ray.is_on(lines), shifted.is_on(lines)
  require shifted.x == ray.along(scanned), shifted == Ray { ..ray, x: shifted.x }
  require ray.is_scanned(lines, k, stop, overlap + 1), ray.is_open_between(lines, overlap, scanned)
  require shifted.is_window_stop(lines, k, further, scanned)
  claim ray.is_scanned(lines, k, if stop == 0 { further } else { stop }, scanned + 64)

  y = ray.line(k)
  if stop != 0 or not (0 <= y < lines.count) { return }
  prove every x in min(ray.along(k), shifted.x) + 1..max(ray.along(k), shifted.x) {
    not stops_jump(lines, x, y, ray.dx)
  }

  if scanned > overlap {
    no_wall_ends_in_open(ray, lines, k, overlap, scanned, shifted.x)
  }

  if lines.has_wall(shifted.x, y) { return }
}

proof fn no_wall_ends_in_open(ray: Ray, lines: Lines, k: Int, start: Int, end: Int, x: Int) {
  spec y = ray.line(k)

  require 0 <= k < lanes, 0 <= y < lines.count, ray.is_open_between(lines, start, end)
  require ray.is_on(lines), start >= 0, 0 <= ray.along(end) < lines.length
  require is_past(x, ray.along(start), ray.dx), not is_past(x, ray.along(end), ray.dx)

  claim not lines.has_wall_ended(x, y - 1, ray.dx) and not lines.has_wall_ended(x, y + 1, ray.dx)
  claim x == ray.along(end) or not lines.has_wall(x, y)
}

proof fn only_edge_is_left(ray: Ray, lines: Lines, k: Int, stop: u64, start: Int) {
  require 0 <= k < lanes, ray.is_on(lines), 63 <= start, ray.is_scanned(lines, k, stop, start + 1)
  require every skipped: Int {
    if not is_past(ray.along(start) >> 6, skipped, ray.dx) {
      lines.is_quiet(skipped, ray.top_line(), ray.top_line() + lanes + 2)
    }
  }

  claim ray.is_first_stop(lines, k, stop)

  y = ray.line(k)
  if stop != 0 or not (0 <= y < lines.count) { return }
  prove every x in 0..lines.length {
    if is_past(x, ray.along(k), ray.dx) and not lines.has_wall(x, y) {
      is_plain_between(lines, ray.along(k), x + ray.dx, y, ray.dx)
    }
  } by {
    prove every cell in min(ray.along(k), x + ray.dx) + 1..max(ray.along(k), x + ray.dx) {
      not stops_jump(lines, cell, y, ray.dx)
    } by {
      if is_past(cell, ray.along(start), ray.dx) {
        prove lines.is_quiet((cell - ray.dx) >> 6, ray.top_line(), ray.top_line() + lanes + 2)
        if lines.has_wall(cell, y) { quiet_wall_is_edge(lines, cell, y, max(x, cell)) }
      }
    }
  }
}

spec fn nearer(stop: u64, at_goal: u64) -> u64 {
  if stop == 0 or stop > at_goal { at_goal } else { stop }
}

// The goal is either off this lane, or no nearer than its stop.
proof fn stop_is_jump(ray: Ray, lines: Lines, k: Int, stop: u64, goal_x: Int, goal_y: Int) {
  spec y = ray.line(k)

  require 0 <= y < lines.count, ray.is_first_stop(lines, k, stop)
  require goal_y != y
    or not is_past(goal_x, ray.along(k), ray.dx)
    or stop != 0 and not is_past(ray.along(distance_of(stop)), goal_x, ray.dx)

  claim ray.is_jump(lines, k, stop, goal_x, goal_y)

  end = jump_end(lines, ray.along(k), y, ray.dx, goal_x, goal_y)
  if stop != 0 {
    turns_are_small(
      ray,
      lines.has_wall(end, y),
      lines.has_wall_ended(end, y - ray.dy, ray.dx),
      lines.has_wall_ended(end, y + ray.dy, ray.dx),
    )
  }
}

proof fn goal_may_come_first(ray: Ray, lines: Lines, k: Int, stop: u64, distance: Int) {
  spec (goal_x, y) = (ray.along(distance), ray.line(k))
  spec at_goal = (u64(distance) << turns_width) | ray.turn()

  require 0 <= k < distance < 1 << 16,
    ray.is_first_stop(lines, k, stop),
    not lines.has_wall(goal_x, y)

  claim ray.is_jump(lines, k, nearer(stop, at_goal), goal_x, y)

  packs_stop(u64(distance), ray.turn(), 0)
  if stop != 0 and stop <= at_goal { stop_is_jump(ray, lines, k, stop, goal_x, y) }
}

proof fn blocked_goal_changes_nothing(ray: Ray, lines: Lines, k: Int, stop: u64, goal_x: Int) {
  require ray.is_on(lines), 0 <= k < lanes, 0 <= ray.line(k) < lines.count
  require ray.is_first_stop(lines, k, stop), lines.has_wall(goal_x, ray.line(k))
  claim ray.is_jump(lines, k, stop, goal_x, ray.line(k))

  (start, y) = (ray.along(k), ray.line(k))
  stop_is_jump(ray, lines, k, stop, start, y)
}
