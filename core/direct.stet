// On open ground, most routes are some diagonal steps and then some straight ones, and need no
// search.
//
// If that way is clear, a search would nearly always choose it too. Of the start's jumps that add
// nothing to the estimate, the one from the bend is queued last, and so is followed first.
import ./fan { Ray, lanes, ray_steps_go }
import ./geometry { Place, Point, Step, bend_between }
import ./layer { Layer, columns_have_the_same_walls }
import ./lines { Lines }
import ./proofs/paths {
  can_go, can_step, going_goes_on, is_leg, is_open, is_way, leg_goes_both_ways,
  open_place_is_on_map,
}

// Whether a search is sure to go by way of the bend.
pub simd fn is_chosen(layer: Layer, start: Point, goal: Point) -> Bool {
  proved require is_open(layer, start.place()) and is_open(layer, goal.place())
  claim if result { is_way(layer, start.place(), goal.place()) }
  claim result or start != goal

  proof open_place_is_on_map(layer, start.place())
  bend = bend_between(start, goal)
  if not is_line_clear(layer.rows, goal.x, bend.x, goal.y) { return false }
  if not is_line_clear(layer.columns, goal.y, bend.y, goal.x) { return false }

  // The jump straight down is queued after the diagonal down and left, so a jump point there would
  // win a tie.
  if goal.x < start.x and goal.y > bend.y {
    for x in [start.x - 1, start.x + 1] {
      if layer.columns.is_blocked(start.y, x) { return false }
      if not is_line_clear(layer.columns, start.y, start.y + goal.y - bend.y, x) { return false }
    }
  }

  proof clear_lines_make_a_leg(layer, bend.place(), goal.place())
  (top, bottom) = if start.y < bend.y { (start, bend) } else { (bend, start) }
  is_clear = if top.x < bottom.x {
    is_diagonal_clear(layer, top, 1, bottom.y - top.y)
  } else {
    is_diagonal_clear(layer, top, -1, bottom.y - top.y)
  }

  proof if is_clear { leg_goes_both_ways(layer, top.place(), bottom.place()) }

  is_clear
}

// It doesn't look at the cell at `start`.
fn is_line_clear(lines: Lines, start: Int, end: Int, line: Int) -> Bool {
  proved require 0 <= start < lines.length and 0 <= line < lines.count and 0 <= end < lines.length
  claim if result { has_no_wall_after(lines, start, end, line) } else { start != end }

  start == end or lines.distance_to_wall(start, line, (end - start).sign()) > (end - start).abs()
}

inline fn is_diagonal_clear(layer: Layer, top: Point, dx: Step, steps: Int) -> Bool {
  spec bottom = top.place().moved(dx, 1, steps)
  proved require steps >= 0 and 0 <= top.y and bottom.y < layer.rows.count
  proved require 0 <= top.x < layer.rows.length and 0 <= bottom.x < layer.rows.length
  claim if result { is_leg(layer, top.place(), bottom) } else { steps > 0 }

  var done = 0
  while done < steps {
    invariant 0 <= done and can_go(layer, top.place(), dx, 1, min(done, steps))

    ray = Ray { x: top.x + done * dx, y: top.y + done, dx, dy: 1 }
    if ray.clear_steps(layer.rows) < min(steps - done, lanes) { return false }
    proof ray_steps_go(layer, ray, min(steps - done, lanes))
    proof going_goes_on(layer, top.place(), dx, 1, done, min(steps - done, lanes))
    done += lanes
  }

  true
}

spec fn has_no_wall_after(lines: Lines, start: Int, end: Int, line: Int) -> Bool {
  every x in min(start, end)..max(start, end) + 1 { x == start or not lines.has_wall(x, line) }
}

proof fn clear_lines_make_a_leg(layer: Layer, bend: Place, goal: Place) {
  require is_open(layer, goal), bend.x == goal.x or bend.y == goal.y
  require has_no_wall_after(layer.rows, goal.x, bend.x, goal.y)
  require has_no_wall_after(layer.columns, goal.y, bend.y, goal.x)
  claim is_leg(layer, bend, goal) and is_open(layer, bend)

  columns_have_the_same_walls(layer)
  (dx, dy, steps) = (bend.dx_to(goal), bend.dy_to(goal), bend.steps_to(goal))
  prove every k in 0..steps { can_step(layer, bend.moved(dx, dy, k), dx, dy) }
}
