// On open ground, most routes are some diagonal steps and then some straight ones, and need no
// search.
//
// If that way is clear, a search would nearly always choose it too. Of the start's jumps that add
// nothing to the estimate, the one from the bend is queued last, and so is followed first.
import ./fan { Ray, lanes }
import ./geometry { Point, bend_between }
import ./layer { Layer }
import ./lines { Lines }

// Whether a search is sure to go by way of the bend. Both ends have to be open.
pub simd fn is_chosen(layer: Layer, start: Point, goal: Point) -> Bool {
  bend = bend_between(start, goal)
  if not is_line_clear(layer.rows, goal.x, bend.x, goal.y) { return false }
  if not is_line_clear(layer.columns, goal.y, bend.y, goal.x) { return false }

  // The jump straight down is queued after the diagonal down and left, so a jump point there would
  // win a tie.
  if goal.x < start.x and goal.y > bend.y {
    for x in [start.x - 1, start.x + 1] {
      if layer.columns.is_blocked(start.y, x) { return false }
      if not is_line_clear(layer.columns, start.y, start.y + goal.y - bend.y, x) { return false }
    }
  }

  (top, bottom) = if start.y < bend.y { (start, bend) } else { (bend, start) }
  if top.x < bottom.x {
    is_diagonal_clear(layer.rows, top, 1, bottom.y - top.y)
  } else {
    is_diagonal_clear(layer.rows, top, -1, bottom.y - top.y)
  }
}

fn is_line_clear(lines: Lines, start: Int, end: Int, line: Int) -> Bool {
  start == end or lines.distance_to_wall(start, line, (end - start).sign()) > (end - start).abs()
}

inline fn is_diagonal_clear(rows: Lines, top: Point, dx: Int, steps: Int) -> Bool {
  for done in 0..steps by lanes {
    ray = Ray { x: top.x + done * dx, y: top.y + done, dx, dy: 1 }
    if ray.clear_steps(rows) < min(steps - done, lanes) { return false }
  }

  true
}
