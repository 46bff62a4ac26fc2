// On open ground, most routes are some diagonal steps and then some straight ones, and need no
// search.
//
// If that way is clear, a search would nearly always choose it too. Of the start's jumps that add
// nothing to the estimate, the one from the bend is queued last, and so is followed first.
import ./fan { Ray }
import ./geometry { Place, Point, bend_between }
import ./layer { Layer, columns_have_the_same_walls }
import ./lines { Lines }
import ./proofs/paths {
  can_step, going_is_a_leg, is_leg, is_open, is_way, leg_goes_both_ways, open_place_is_on_map,
}

// Whether a search is sure to go by way of the bend.
pub simd fn is_chosen(layer: Layer, start: Point, goal: Point) -> Bool {
  proved require is_open(layer, start.place()) and is_open(layer, goal.place())
  claim if result { is_way(layer, start.place(), goal.place()) }
  claim result or start != goal

  proof open_place_is_on_map(layer, start.place())
  bend = bend_between(start, goal)
  if not is_line_clear(layer.rows, goal.x, bend.x, goal.y) { return false }
  if not is_line_clear(layer.columns, goal.y, bend.y, goal.x) { return false }

  // The jump straight down is queued after the diagonal down and left, so a jump point there would
  // win a tie.
  if goal.x < start.x and goal.y > bend.y {
    for x in [start.x - 1, start.x + 1] {
      if layer.columns.is_blocked(start.y, x) { return false }
      if not is_line_clear(layer.columns, start.y, start.y + goal.y - bend.y, x) { return false }
    }
  }

  proof clear_lines_make_a_leg(layer, bend.place(), goal.place())
  (top, bottom) = if start.y < bend.y { (start, bend) } else { (bend, start) }
  steps = bottom.y - top.y
  is_clear = if top.x < bottom.x {
    Ray { x: top.x, y: top.y, dx: 1, dy: 1 }.open_run(layer, steps) == steps
  } else {
    Ray { x: top.x, y: top.y, dx: -1, dy: 1 }.open_run(layer, steps) == steps
  }

  proof if is_clear {
    going_is_a_leg(layer, top.place(), if top.x < bottom.x { 1 } else { -1 }, 1, steps)
    leg_goes_both_ways(layer, top.place(), bottom.place())
  }

  is_clear
}

// It doesn't look at the cell at `start`.
fn is_line_clear(lines: Lines, start: Int, end: Int, line: Int) -> Bool {
  proved require 0 <= start < lines.length and 0 <= line < lines.count and 0 <= end < lines.length
  claim if result { has_no_wall_after(lines, start, end, line) } else { start != end }

  start == end or lines.distance_to_wall(start, line, (end - start).sign()) > (end - start).abs()
}

spec fn has_no_wall_after(lines: Lines, start: Int, end: Int, line: Int) -> Bool {
  every x in min(start, end)..max(start, end) + 1 { x == start or not lines.has_wall(x, line) }
}

proof fn clear_lines_make_a_leg(layer: Layer, bend: Place, goal: Place) {
  require is_open(layer, goal), bend.x == goal.x or bend.y == goal.y
  require has_no_wall_after(layer.rows, goal.x, bend.x, goal.y)
  require has_no_wall_after(layer.columns, goal.y, bend.y, goal.x)
  claim is_leg(layer, bend, goal) and is_open(layer, bend)

  columns_have_the_same_walls(layer)
  (dx, dy, steps) = (bend.dx_to(goal), bend.dy_to(goal), bend.steps_to(goal))
  prove every k in 0..steps { can_step(layer, bend.moved(dx, dy, k), dx, dy) }
}
