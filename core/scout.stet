// Finds out whether two cells are joined at all, by following walls.
//
// A search that's cut off from its goal covers all the ground that it can reach before it gives up.
// A scout only goes round the edge of that ground, and needs no memory. It heads straight for its
// target, and when it meets a wall, it follows that until it's nearer than it has been yet. If
// there's any way past, the wall's edge crosses the straight line again farther on. So a whole lap
// with no nearer cell shows that there's none.
//
// It only takes straight steps, since a diagonal step needs room for those too.
import ./cheapest { Budget, Trip }
import ./geometry { Place, Point, moved }
import ./layer { Layer, columns_have_the_same_walls }
import ./lines { Lines }
import ./paths {
  can_go, can_reach, can_step, going_reaches, is_direction, is_open, open_place_is_on_map,
  step_cost, step_reaches,
}

part proofs/scout

pub type Verdict = joined | cut_off | unknown

// An open cell, and a step of 1 or -1 from it along its row or column. If there's a wall beside it,
// that's in the line `line + side`.
type Stance { is_on_column: Bool, along: Int, line: Int, step: Int, side: Int }

fn Stance.lines(self, layer: Layer) -> read Lines {
  if @is_on_column { layer.columns } else { layer.rows }
}

// Turns a cell of the map into one of this stance's lines, or back.
fn Stance.view(self, cell: Point) -> Point {
  if @is_on_column { Point { x: cell.y, y: cell.x } } else { cell }
}

// Goes `distance` cells ahead to a corner, and turns so as to keep the wall at its side. It turns
// away from a wall that's in that cell, and otherwise round the one that has just ended.
inline fn Stance.turned(self, distance: Int, is_wall: Bool) -> Stance {
  turn = 1 - 2 * Int(is_wall)
  Stance {
    is_on_column: not @is_on_column,
    along: @line + @side * Int(not is_wall),
    line: @along + @step * (distance - Int(is_wall)),
    step: @side * turn,
    side: -@step * turn,
  }
}

pub type Scout {
  pub readonly verdict: Verdict = :unknown,
  target: Point,
  stance: Stance = Stance { is_on_column: false, along: 0, line: 0, step: 0, side: 0 },
  first_corner: Stance? = none,  // A lap of this wall ends here.
  nearest: Int = 0,  // How many straight steps from the target it was when it met this wall.
  trail: ProofOnly<Trail>,
}

// Whether it has been true to this layer, on its way between these cells.
pub spec fn Scout.is_between(self, layer: Layer, start: Place, target: Place) -> Bool {
  @trail.origin == start
    and @target.place() == target
    and is_open(layer, target)
    and match @verdict {
      :joined => true
      :cut_off => Trip { layer, start: target, goal: start }.is_hopeless()
      :unknown => @is_on_track(layer)
    }
}

pub fn Scout.new(layer: Layer, start: Point, target: Point) -> Scout {
  proved require is_open(layer, start.place()) and is_open(layer, target.place())
  claim result.is_between(layer, start.place(), target.place())

  var scout = Scout { target, trail: proof_only(Trail.new(start.place())) }
  scout.head_for_target(layer, start)
  scout
}

// Goes along a row and then a column, as far as the first wall.
fn Scout.head_for_target(edit self, layer: Layer, start: Point) {
  proved require is_open(layer, start.place())
    and is_open(layer, @target.place())
    and @verdict is :unknown
  proved require can_reach(layer, @trail.origin, start.place(), @trail.spent)
  claim @is_between(layer, old @trail.origin, old @target.place())

  (across, down) = (@target.x - start.x, @target.y - start.y)
  @nearest = across.abs() + down.abs()
  row = Stance { is_on_column: false, along: start.x, line: start.y, step: across.sign(), side: 1 }
  column = Stance {
    is_on_column: true,
    along: start.y,
    line: @target.x,
    step: down.sign(),
    side: 1,
  }

  if @goes_all_along(layer, row, across.abs()) and @goes_all_along(layer, column, down.abs()) {
    @verdict = :joined
  }
}

// Returns false if it meets a wall, which it then starts to follow.
inline fn Scout.goes_all_along(edit self, layer: Layer, leg: Stance, length: Int) -> Bool {
  spec target = old @target.place()
  proved require is_open(layer, leg.cell(0))
    and can_reach(layer, @trail.origin, leg.cell(0), @trail.spent)
  proved require leg.side == 1
    and length >= 0
    and (if length == 0 { leg.step == 0 } else { leg.step.abs() == 1 })
  proved require @nearest == gap(leg.cell(0), target)
    and gap(leg.cell(length), target) == @nearest - length
  claim @target == old @target and @trail.origin == old @trail.origin and @verdict == old @verdict
  claim if result {
    is_open(layer, leg.cell(length))
      and can_reach(layer, @trail.origin, leg.cell(length), @trail.spent)
      and @nearest == old @nearest - length
  } else {
    @is_on_track(layer)
  }

  if leg.step == 0 { return true }
  proof stance_sees_the_layer(layer, leg)
  distance = leg.lines(layer).distance_to_wall(leg.along, leg.line, leg.step)
  steps = min(length, distance - 1)
  prove every k in 0..distance { is_open(layer, leg.cell(k)) }
  prove not is_open(layer, leg.cell(distance))
  proof open_cells_are_reached(layer, @trail.origin, @trail.spent, leg, steps)
  @nearest -= steps
  @trail = proof_only(Trail { ..@trail, spent: @trail.spent + 70 * steps })
  if distance > length { return true }

  @stance = leg.turned(distance, true)
  @first_corner = none
  @trail = proof_only(
    Trail { ..@trail, hit: Run { start: @stance, length: 0 }, hit_cost: @trail.spent, runs: [] }
  )
  false
}

// Turns up to `count` more corners.
pub fn Scout.advance(edit self, layer: Layer, count: Size) {
  spec start = old @trail.origin
  spec target = old @target.place()
  proved require @is_between(layer, start, target)
  claim @is_between(layer, start, target)

  for _ in 0..count {
    if @verdict is not :unknown { return }
    @turn_corner(layer)
  }
}

inline fn Scout.turn_corner(edit self, layer: Layer) {
  proved require @verdict is :unknown and @is_on_track(layer) and is_open(layer, @target.place())
  claim @is_between(layer, old @trail.origin, old @target.place())

  spec was = old self
  here = @stance
  prove here.is_beside_wall(layer) and can_reach(layer, @trail.origin, here.cell(0), @trail.spent)
  proof stance_sees_the_layer(layer, here)
  corner = here.lines(layer).follow_wall(here.along, here.line, here.step, here.side)
  @stance = here.turned(corner.distance, corner.is_wall)
  spec run = Run { start: here, length: corner.distance }
  prove run.is_along_wall(layer)
  proof turn_keeps_to_the_wall(layer, run, corner.distance, corner.is_wall)

  target = here.view(@target)
  closest = target.x.clamp(min(here.along, @stance.line), max(here.along, @stance.line))
  if (target.x - closest).abs() + (target.y - here.line).abs() < @nearest {
    spec steps = (closest - here.along).abs()
    proof open_cells_are_reached(layer, @trail.origin, @trail.spent, here, steps)
    @trail = proof_only(Trail { ..@trail, spent: @trail.spent + 70 * steps })
    @head_for_target(layer, here.view(Point { x: closest, y: here.line }))
    return
  }

  @trail = proof_only(@trail.after(run, corner.is_wall, @first_corner is none))
  if @first_corner is none {
    @first_corner = @stance
    proof corner_keeps_track(was, self, layer, run, corner.is_wall)
  } else {
    proof corner_keeps_track(was, self, layer, run, corner.is_wall)
    if @first_corner == @stance {
      proof lap_cuts_off(self, layer)
      @verdict = :cut_off
    }
  }
}
