// What a window's bits say about the map.
part of fan

pub spec fn Ray.is_on(self, lines: Lines) -> Bool { @x < lines.length and @y < lines.count }

// The x that's this many cells along the ray.
pub spec fn Ray.along(self, distance: Int) -> Int { moved(@x, @dx, distance) }

pub spec fn Ray.line(self, lane: Int) -> Int { moved(@y, @dy, lane) }

// Whether the step from the ray's kth cell is allowed.
pub spec fn Ray.can_step(self, lines: Lines, k: Int) -> Bool {
  not lines.has_wall(@along(k), @line(k))
    and not lines.has_wall(@along(k + 1), @line(k))
    and not lines.has_wall(@along(k), @line(k + 1))
    and not lines.has_wall(@along(k + 1), @line(k + 1))
}

// A window's bit for the cell that's this far along the ray.
spec fn Ray.has_cell(self, window: u64, distance: Int) -> Bool {
  has_bit(window, if @dx > 0 { distance } else { 63 - distance })
}

spec fn Ray.is_window(self, lines: Lines, lane: Int, window: u64) -> Bool {
  opaque
  not (-1 <= @line(lane) <= lines.count) or every i in 0..64 {
    @has_cell(window, i) == lines.has_wall(@along(i), @line(lane))
  }
}

proof fn joins_to_window(ray: Ray, lines: Lines, lane: Int, near: u64, far: u64) {
  require lines.is_word(ray.x >> 6, ray.line(lane), near)
  require lines.is_word((ray.x >> 6) + ray.dx, ray.line(lane), far)
  claim ray.is_window(lines, lane, ray.joined(near, far))

  shift = ray.x & 63
  if ray.dx > 0 {
    prove every k in 0..64 {
      has_bit(ray.joined(near, far), k)
        == if k + shift < 64 { has_bit(near, k + shift) } else { has_bit(far, k + shift - 64) }
    }
  } else {
    prove every k in 0..64 {
      has_bit(ray.joined(near, far), k)
        == if k + shift >= 63 { has_bit(near, k + shift - 63) } else { has_bit(far, k + shift + 1) }
    }
  }
}

spec fn Ray.is_step_blocked(self, walls: u64, next_walls: u64, k: Int) -> Bool {
  opaque
  @has_cell(walls, k)
    or @has_cell(walls, k + 1)
    or @has_cell(next_walls, k)
    or @has_cell(next_walls, k + 1)
}

proof fn masks_two_cells(ray: Ray, walls: u64, next_walls: u64, k: Int) {
  require 0 <= k < lanes
  claim ((walls | next_walls) & ray.ahead(if ray.dx > 0 { 3 } else { 3 << 62 }, k) != 0)
    == ray.is_step_blocked(walls, next_walls, k)

  unfold ray.is_step_blocked(walls, next_walls, k)
  cases k
}

proof fn windows_show_step(ray: Ray, lines: Lines, walls: u64, next_walls: u64, k: Int) {
  require 0 <= k < lanes, ray.is_window(lines, k, walls), ray.is_window(lines, k + 1, next_walls)
  claim if 0 <= ray.line(k) < lines.count {
    ray.is_step_blocked(walls, next_walls, k) != ray.can_step(lines, k)
  }
}

proof fn sets_lane_if(mask: u8, k: Int, is_set: Bool) {
  require 0 <= k < lanes
  claim every j in 0..8 {
    has_bit(mask | (if is_set { u8(1) << k } else { 0 }), j)
      == (has_bit(mask, j) or is_set and j == k)
  }
}

proof fn finds_first_lane(mask: u8) {
  claim mask.trailing_zeros() == lanes or has_bit(mask, mask.trailing_zeros())
  claim every k in 0..8 {
    if has_bit(mask, k) { mask.trailing_zeros() <= k }
  }
}
