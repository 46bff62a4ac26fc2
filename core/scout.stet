// Finds out how near a unit can get to a rectangle, by following walls. If that's one cell, it
// tells whether the two are joined at all.
//
// A search that's cut off from its goal covers all the ground that it can reach before it gives up.
// A scout only goes round the edge of that ground, and needs no memory. It heads straight for its
// target, and when it meets a wall, it follows that until it's nearer than it has been yet. If
// there's any way past, the wall's edge crosses the straight line again farther on. So a whole lap
// with no nearer cell shows that there's none, and that the unit can get no nearer.
//
// It only takes straight steps, since a diagonal step needs room for those too.
import ./allowance { Allowance, corner_work, word_work }
import ./bounds { Bounds }
import ./geometry { Place, Point, moved }
import ./layer { Layer }
import ./lines { Lines }
import ./proofs/cheapest { Budget }
import ./proofs/paths { can_reach, can_step, is_direction, is_open, step_cost }

part proofs/scout

pub type Verdict = joined | cut_off | unknown

// An open cell, and a step of 1 or -1 from it along its row or column. If there's a wall beside it,
// that's in the line `line + side`.
type Stance { is_on_column: Bool, along: Int, line: Int, step: Int, side: Int }

fn Stance.lines(self, layer: Layer) -> read Lines {
  if @is_on_column { layer.columns } else { layer.rows }
}

// Turns a cell of the map into one of this stance's lines, or back.
fn Stance.view(self, cell: Point) -> Point {
  if @is_on_column { Point { x: cell.y, y: cell.x } } else { cell }
}

// Goes `distance` cells ahead to a corner, and turns so as to keep the wall at its side. It turns
// away from a wall that's in that cell, and otherwise round the one that has just ended.
inline fn Stance.turned(self, distance: Int, is_wall: Bool) -> Stance {
  turn = 1 - 2 * Int(is_wall)
  Stance {
    is_on_column: not @is_on_column,
    along: @line + @side * Int(not is_wall),
    line: @along + @step * (distance - Int(is_wall)),
    step: @side * turn,
    side: -@step * turn,
  }
}

pub type Scout {
  pub readonly verdict: Verdict = :unknown,
  target: Bounds,
  stance: Stance = Stance { is_on_column: false, along: 0, line: 0, step: 0, side: 0 },
  first_corner: Stance? = none,   // A lap of this wall ends here.
  pub readonly nearest: Int = 0,  // The least distance from the target that it has been at.
  journal: ProofOnly<Journal>,
}

// Whether it has been true to this layer, on its way from this cell.
pub spec fn Scout.is_between(self, layer: Layer, start: Place, target: Bounds) -> Bool {
  @journal.origin == start
    and @target == target
    and target.has_cells()
    and can_reach(layer, start, @journal.best, @journal.best_cost)
    and target.distance(@journal.best) == @nearest
    and @nearest <= target.distance(start)
    and match @verdict {
      :joined => @nearest == 0
      :cut_off => @nearest > 0 and is_parted(layer, start, target, @nearest)
      :unknown => @is_on_track(layer) and @has_not_lapped(layer) and @nearest > 0
    }
}

// A place that a unit can get to, and a budget that's enough.
pub spec data Visit { place: Place, cost: Int }

pub spec fn Scout.best(self) -> Visit { Visit { place: @journal.best, cost: @journal.best_cost } }

// Whether there's no way to or from any cell that's nearer to the target than this.
pub spec fn is_parted(layer: Layer, start: Place, target: Bounds, distance: Int) -> Bool {
  opaque
  every place: Place {
    every budget: Budget {
      target.distance(place) >= distance
        or not can_reach(layer, start, place, budget.cost)
          and not can_reach(layer, place, start, budget.cost)
    }
  }
}

pub fn Scout.new(layer: Layer, start: Point, target: Bounds, edit allowance: Allowance) -> Scout {
  proved require is_open(layer, start.place()) and target.has_cells()
  claim result.is_between(layer, start.place(), target)

  var scout = Scout { target, journal: proof_only(Journal.new(start.place())) }
  scout.head_for_target(layer, start, edit allowance)
  scout
}

// Goes along a row and then a column, as far as the first wall.
fn Scout.head_for_target(edit self, layer: Layer, start: Point, edit allowance: Allowance) {
  proved require is_open(layer, start.place()) and @target.has_cells() and @verdict is :unknown
  proved require can_reach(layer, @journal.origin, start.place(), @journal.spent)
  proved require @target.distance(start.place()) <= @target.distance(@journal.origin)
  claim @is_between(layer, old @journal.origin, old @target)
  claim @nearest <= @target.distance(start.place())

  end = @target.nearest_to(start)
  (across, down) = (end.x - start.x, end.y - start.y)
  row = Stance { is_on_column: false, along: start.x, line: start.y, step: across.sign(), side: 1 }
  column = Stance { is_on_column: true, along: start.y, line: end.x, step: down.sign(), side: 1 }

  if @goes_all_along(layer, row, across.abs(), edit allowance)
      and @goes_all_along(layer, column, down.abs(), edit allowance) {
    (@verdict, @nearest) = (:joined, 0)
    @journal = proof_only(Journal { ..@journal, best: end.place(), best_cost: @journal.spent })
  }
}

// Returns false if it meets a wall, which it then starts to follow.
inline fn Scout.goes_all_along(
  edit self,
  layer: Layer,
  leg: Stance,
  length: Int,
  edit allowance: Allowance,
) -> Bool {
  proved require is_open(layer, leg.cell(0))
    and can_reach(layer, @journal.origin, leg.cell(0), @journal.spent)
  proved require leg.side == 1
    and length >= 0
    and (if length == 0 { leg.step == 0 } else { leg.step.abs() == 1 })
  proved require @target.has_cells() and leg.heads_for(@target, length)
  claim @target == old @target
    and @journal.origin == old @journal.origin
    and @verdict == old @verdict
  claim if result {
    is_open(layer, leg.cell(length))
      and can_reach(layer, @journal.origin, leg.cell(length), @journal.spent)
  } else {
    @is_on_track(layer)
      and @has_not_lapped(layer)
      and @nearest > 0
      and can_reach(layer, @journal.origin, @journal.best, @journal.best_cost)
      and @target.distance(@journal.best) == @nearest
      and @nearest <= @target.distance(leg.cell(0))
  }

  if leg.step == 0 { return true }
  proof stance_sees_the_layer(layer, leg)
  distance = leg.lines(layer).distance_to_wall(leg.along, leg.line, leg.step)
  allowance.spend(scan_work(distance))
  steps = min(length, distance - 1)
  prove every k in 0..distance { is_open(layer, leg.cell(k)) }
  prove not is_open(layer, leg.cell(distance))
  proof open_cells_are_reached(layer, @journal.origin, @journal.spent, leg, steps)
  @journal = proof_only(Journal { ..@journal, spent: @journal.spent + 70 * steps })
  if distance > length { return true }

  @stance = leg.turned(distance, true)
  cell = leg.view(Point { x: @stance.line, y: leg.line })
  @nearest = @target.distance_from(cell.x, cell.y)
  @first_corner = none
  @journal = proof_only(
    Journal {
      ..@journal,
      best: cell.place(),
      best_cost: @journal.spent,
      hit: Run { start: @stance, length: 0 },
      runs: [],
    }
  )
  false
}

inline fn scan_work(distance: Size) -> Int { corner_work + (distance >> 6) * word_work }

// Turns up to `count` more corners.
pub fn Scout.advance(edit self, layer: Layer, count: Size, edit allowance: Allowance) {
  spec start = old @journal.origin
  spec target = old @target
  proved require @is_between(layer, start, target)
  claim @is_between(layer, start, target)
  claim if count > 0 and old @verdict is :unknown { @fuel() < (old self).fuel() }

  for i in 0..count {
    invariant if i == 0 {
      @verdict == old @verdict and @fuel() == (old self).fuel()
    } else {
      @fuel() < (old self).fuel()
    }

    if @verdict is not :unknown { return }
    @turn_corner(layer, edit allowance)
  }
}

inline fn Scout.turn_corner(edit self, layer: Layer, edit allowance: Allowance) {
  proved require @verdict is :unknown and @is_between(layer, @journal.origin, @target)
  claim @is_between(layer, old @journal.origin, old @target) and @fuel() < (old self).fuel()

  spec was = old self
  here = @stance
  prove here.is_beside_wall(layer)
    and can_reach(layer, @journal.origin, here.cell(0), @journal.spent)
  proof stance_sees_the_layer(layer, here)
  corner = here.lines(layer).follow_wall(here.along, here.line, here.step, here.side)
  allowance.spend(scan_work(corner.distance))
  @stance = here.turned(corner.distance, corner.is_wall)
  spec run = Run { start: here, length: corner.distance }
  prove run.is_along_wall(layer)
  proof turn_keeps_to_the_wall(layer, run, corner.distance, corner.is_wall)

  target = if here.is_on_column { @target.transposed() } else { @target }
  closest = target.right.clamp(min(here.along, @stance.line), max(here.along, @stance.line))
  if target.distance_from(closest, here.line) < @nearest {
    spec steps = (closest - here.along).abs()
    proof open_cells_are_reached(layer, @journal.origin, @journal.spent, here, steps)
    @journal = proof_only(Journal { ..@journal, spent: @journal.spent + 70 * steps })
    @head_for_target(layer, here.view(Point { x: closest, y: here.line }), edit allowance)
    return
  }

  @journal = proof_only(@journal.after(run, corner.is_wall, @first_corner is none))
  if @first_corner is none {
    @first_corner = @stance
    proof corner_keeps_track(was, self, layer, run, corner.is_wall)
  } else {
    proof corner_keeps_track(was, self, layer, run, corner.is_wall)
    if @first_corner == @stance {
      proof lap_cuts_off(self, layer)
      @verdict = :cut_off
    }

    proof if was.first_corner is some(first) {
      chain_is_short(layer, was.journal.runs, first, here)
      if first != @stance {
        chain_grows(layer, was.journal.runs, first, run, @stance, corner.is_wall)
      }
    }
  }
}
