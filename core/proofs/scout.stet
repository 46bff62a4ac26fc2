// Why a whole lap of a wall, with no cell that's nearer, shows that no nearer one can be reached.
//
// The lap gives each cell a level, which counts the times that it goes round that cell. Two
// neighbors have different levels only if the lap passes between them, so a unit never changes
// level. But the level does change between the cell where the scout met the wall and the wall
// itself, and the lap never comes between that and the target.
part of scout

spec fn gap(a: Place, b: Place) -> Int { max(a.x - b.x, b.x - a.x) + max(a.y - b.y, b.y - a.y) }

spec fn Stance.place(self, along: Int, line: Int) -> Place {
  if @is_on_column { Place { x: line, y: along } } else { Place { x: along, y: line } }
}

spec fn Stance.cell(self, k: Int) -> Place { @place(moved(@along, @step, k), @line) }
spec fn Stance.wall(self, k: Int) -> Place { @place(moved(@along, @step, k), @line + @side) }

// The point where the kth cell starts to touch the wall. It's named by the cell whose top left it
// is.
spec fn Stance.vertex(self, k: Int) -> Place {
  @place(
    moved(@along, @step, k) + (if @step < 0 { 1 } else { 0 }),
    @line + (if @side > 0 { 1 } else { 0 }),
  )
}

// Whether each of its next steps brings it nearer.
spec fn Stance.heads_for(self, target: Bounds, length: Int) -> Bool {
  (low, high) = if @is_on_column {
    (target.top, target.bottom)
  } else {
    (target.left, target.right)
  }

  moved(@along, @step, length) == min(max(@along, low), high)
}

// Which hand the scout keeps on the wall.
spec fn Stance.hand(self) -> Bool { (@step == @side) == @is_on_column }

spec fn Stance.is_aimed(self) -> Bool {
  (@step == 1 or @step == -1) and (@side == 1 or @side == -1)
}

spec fn Stance.is_beside_wall(self, layer: Layer) -> Bool {
  @is_aimed() and is_open(layer, @cell(0)) and not is_open(layer, @wall(0))
}

// The last cell and wall that the scout passed before it turned into this stance.
spec fn Stance.last_cell(self, layer: Layer) -> Place {
  if is_open(layer, @cell(-1)) { @wall(-1) } else { @cell(0) }
}

spec fn Stance.last_wall(self, layer: Layer) -> Place {
  if is_open(layer, @cell(-1)) { @wall(0) } else { @cell(-1) }
}

spec data Run { start: Stance, length: Int }

spec fn Run.is_along_wall(self, layer: Layer) -> Bool {
  @start.is_aimed() and @length > 0 and every k in 0..@length {
    is_open(layer, @start.cell(k)) and not is_open(layer, @start.wall(k))
  }
}

spec fn Run.leads_to(self, layer: Layer, next: Stance, is_wall: Bool) -> Bool {
  next.is_beside_wall(layer)
    and next.vertex(0) == @start.vertex(@length)
    and next.hand() == @start.hand()
    and next.last_cell(layer) == @start.cell(@length - 1)
    and next.last_wall(layer) == @start.wall(@length - 1)
    and is_wall != is_open(layer, @start.cell(@length))
    and next.cell(0) == if is_wall { @start.cell(@length - 1) } else { @start.wall(@length) }
}

// `best` is where the scout met this wall, `hit` is the run from there to its first corner, and
// `runs` are those since.
spec data Journal {
  origin: Place,
  spent: Int,
  best: Place,
  best_cost: Int,
  hit: Run,
  runs: List<Run>,
}

spec fn Journal.new(origin: Place) -> Journal {
  start = Stance { is_on_column: false, along: 0, line: 0, step: 0, side: 0 }
  Journal { origin, spent: 0, best: origin, best_cost: 0, hit: Run { start, length: 0 }, runs: [] }
}

spec fn Journal.after(self, run: Run, is_wall: Bool, is_first: Bool) -> Journal {
  spent = @spent + 70 * (run.length + if is_wall { -1 } else { 1 })
  if is_first {
    Journal { ..self, spent, hit: run }
  } else {
    Journal { ..self, spent, runs: @runs + [run] }
  }
}

spec fn Run.passes(self, cell: Place, wall: Place) -> Bool {
  k = gap(@start.cell(0), cell)
  k < @length and cell == @start.cell(k) and wall == @start.wall(k)
}

// A run down a column changes the level of every cell to its right.
spec fn Run.lift(self, cell: Place) -> Int {
  (first, last) = (@start.vertex(0), @start.vertex(@length))
  if cell.x >= first.x and min(first.y, last.y) <= cell.y < max(first.y, last.y) {
    @start.side
  } else {
    0
  }
}

spec fn level(runs: [Run], cell: Place) -> Int { runs.sum(run => run.lift(cell)) }

// Until a lap is closed, the level also changes along a seam to the right of each of its ends.
spec fn seam(end: Place, hand: Bool, a: Place, b: Place) -> Int {
  if a.x != b.x or end.x > a.x or end.y != max(a.y, b.y) {
    0
  } else if hand {
    b.y - a.y
  } else {
    a.y - b.y
  }
}

spec fn rise(runs: [Run], first: Stance, last: Stance, a: Place, b: Place) -> Int {
  opaque
  level(runs, b)
    - level(runs, a)
    - seam(first.vertex(0), first.hand(), a, b)
    + seam(last.vertex(0), first.hand(), a, b)
}

spec fn may_be_passed(
  layer: Layer,
  target: Bounds,
  nearest: Int,
  cell: Place,
  wall: Place,
) -> Bool {
  is_open(layer, cell) and not is_open(layer, wall) and target.distance(cell) >= nearest
}

spec fn Scout.rise_is_right(self, layer: Layer, first: Stance, a: Place, b: Place) -> Bool {
  opaque
  change = rise(@journal.runs, first, @stance, a, b)
  gap(a, b) != 1
    or (change <= 0 or may_be_passed(layer, @target, @nearest, a, b))
      and (change >= 0 or may_be_passed(layer, @target, @nearest, b, a))
}

spec fn Scout.is_on_track(self, layer: Layer) -> Bool {
  opaque
  hit = @journal.hit
  @stance.is_beside_wall(layer)
    and can_reach(layer, @journal.origin, @stance.cell(0), @journal.spent)
    and hit.start.cell(0) == @journal.best
    and @target.distance(hit.start.wall(0)) < @nearest
    and if @first_corner is some(first) {
      hit.is_along_wall(layer)
        and first.hand() == @stance.hand()
        and first.last_cell(layer) == hit.start.cell(hit.length - 1)
        and first.last_wall(layer) == hit.start.wall(hit.length - 1)
        and (@journal.runs.size == 0
          or rise(@journal.runs, first, @stance, @stance.last_cell(layer), @stance.last_wall(layer))
            > 0)
        and every a: Place {
          every b: Place { @rise_is_right(layer, first, a, b) }
        }
    } else {
      hit.start == @stance and @journal.runs.size == 0
    }
}

proof fn stance_sees_the_layer(layer: Layer, stance: Stance) {
  spec lines = stance.lines(layer)

  require is_open(layer, stance.cell(0))

  claim 0 <= stance.along < lines.length and 0 <= stance.line < lines.count
  claim every k in 0..1 << 17 {
    is_open(layer, stance.cell(k))
        != lines.has_wall(moved(stance.along, stance.step, k), stance.line)
      and (not stance.is_aimed()
        or is_open(layer, stance.wall(k))
          != lines.has_wall(moved(stance.along, stance.step, k), stance.line + stance.side))
  }

  claim every x: Int {
    every y: Int { lines.has_wall(x, y) or 0 <= x < 65_535 }
  }
}

proof fn turn_keeps_to_the_wall(layer: Layer, run: Run, distance: Int, is_wall: Bool) {
  spec here = run.start

  require run.is_along_wall(layer),
    distance == run.length,
    is_wall != is_open(layer, here.cell(distance))
  require is_wall or is_open(layer, here.wall(distance))

  claim run.leads_to(layer, here.turned(distance, is_wall), is_wall)
  claim here.turned(distance, is_wall).is_corner(layer)

  prove is_open(layer, here.cell(distance - 1)) and not is_open(layer, here.wall(distance - 1))
}

proof fn open_cells_are_reached(
  layer: Layer,
  origin: Place,
  cost: Int,
  stance: Stance,
  steps: Int,
) {
  require stance.is_aimed(), steps >= 0, can_reach(layer, origin, stance.cell(0), cost)
  require every k in 0..steps + 1 { is_open(layer, stance.cell(k)) }
  claim can_reach(layer, origin, stance.cell(steps), cost + 70 * steps)
  decreases steps

  if steps == 0 { return }
  open_cells_are_reached(layer, origin, cost, stance, steps - 1)
}

proof fn neighbor_is_reached(layer: Layer, origin: Place, cost: Int, a: Place, b: Place) {
  require gap(a, b) == 1, is_open(layer, a), is_open(layer, b), can_reach(layer, origin, a, cost)
  claim can_reach(layer, origin, b, cost + 70)
}

proof fn run_lifts_its_wall(run: Run, a: Place, b: Place) {
  spec hand = run.start.hand()

  require run.start.is_aimed(), run.length > 0, gap(a, b) == 1

  claim run.lift(b)
      - run.lift(a)
      - seam(run.start.vertex(0), hand, a, b)
      + seam(run.start.vertex(run.length), hand, a, b)
    == (if run.passes(a, b) { 1 } else { 0 }) - (if run.passes(b, a) { 1 } else { 0 })
}

proof fn run_adds_to_rise(runs: [Run], first: Stance, run: Run, next: Stance, a: Place, b: Place) {
  require run.start.is_aimed(), run.length > 0, gap(a, b) == 1
  require first.hand() == run.start.hand(), next.vertex(0) == run.start.vertex(run.length)
  claim rise(runs + [run], first, next, a, b)
    == rise(runs, first, run.start, a, b)
      + (if run.passes(a, b) { 1 } else { 0 })
      - (if run.passes(b, a) { 1 } else { 0 })

  run_lifts_its_wall(run, a, b)
}

proof fn corner_keeps_track(was: Scout, now: Scout, layer: Layer, run: Run, is_wall: Bool) {
  require was.is_on_track(layer),
    run.start == was.stance,
    run.is_along_wall(layer),
    run.leads_to(layer, now.stance, is_wall)
  require every k in 0..run.length { was.target.distance(run.start.cell(k)) >= was.nearest }
  require now.target == was.target,
    now.nearest == was.nearest,
    now.journal == was.journal.after(run, is_wall, was.first_corner is none)
  require now.first_corner == (was.first_corner else now.stance)
  claim now.is_on_track(layer)

  open_cells_are_reached(
    layer,
    was.journal.origin,
    was.journal.spent,
    run.start,
    run.length - (if is_wall { 1 } else { 0 }),
  )
  if not is_wall {
    neighbor_is_reached(
      layer,
      was.journal.origin,
      was.journal.spent + 70 * run.length,
      run.start.cell(run.length),
      run.start.wall(run.length),
    )
  }

  if was.first_corner is some(first) {
    prove every a: Place {
      every b: Place { now.rise_is_right(layer, first, a, b) }
    } by {
      run_keeps_rise_right(was, now, layer, first, run, a, b)
    }

    (cell, wall) = (run.start.cell(run.length - 1), run.start.wall(run.length - 1))
    prove was.rise_is_right(layer, first, cell, wall)
      and is_open(layer, cell)
      and gap(cell, wall) == 1
    prove rise(was.journal.runs, first, was.stance, cell, wall) >= 0
    prove run.passes(cell, wall) and not run.passes(wall, cell)
    run_adds_to_rise(was.journal.runs, first, run, now.stance, cell, wall)
  } else {
    prove every a: Place {
      every b: Place { now.rise_is_right(layer, now.stance, a, b) }
    }
  }
}

proof fn run_keeps_rise_right(
  was: Scout,
  now: Scout,
  layer: Layer,
  first: Stance,
  run: Run,
  a: Place,
  b: Place,
) {
  require was.rise_is_right(layer, first, a, b), run.start == was.stance, run.is_along_wall(layer)
  require first.hand() == run.start.hand(), now.stance.vertex(0) == run.start.vertex(run.length)
  require every k in 0..run.length { was.target.distance(run.start.cell(k)) >= was.nearest }
  require now.target == was.target,
    now.nearest == was.nearest,
    now.journal.runs == was.journal.runs + [run]
  claim now.rise_is_right(layer, first, a, b)

  if gap(a, b) != 1 { return }
  run_adds_to_rise(was.journal.runs, first, run, now.stance, a, b)
}

spec fn Scout.has_lapped(self, layer: Layer) -> Bool {
  opaque
  every a: Place {
    every b: Place { @rise_is_right(layer, @stance, a, b) }
  }
}

proof fn neighbors_are_level(scout: Scout, layer: Layer, a: Place, b: Place) {
  spec target = scout.target

  require scout.has_lapped(layer), gap(a, b) <= 1
  require is_open(layer, a) == is_open(layer, b)
    or max(target.distance(a), target.distance(b)) < scout.nearest

  claim level(scout.journal.runs, a) == level(scout.journal.runs, b)

  if a == b { return }
}

proof fn unit_stays_level(scout: Scout, layer: Layer, start: Place, end: Place, budget: Int) {
  spec runs = scout.journal.runs

  require scout.has_lapped(layer), can_reach(layer, start, end, budget)

  claim level(runs, start) == level(runs, end)

  decreases max(budget + 1, 0)

  prove every dx in -1..2 {
    every dy in -1..2 {
      if is_direction(dx, dy)
          and can_step(layer, end.moved(dx, dy, -1), dx, dy)
          and can_reach(layer, start, end.moved(dx, dy, -1), budget - step_cost(dx, dy)) {
        level(runs, start) == level(runs, end)
      }
    }
  } by {
    from = end.moved(dx, dy, -1)
    unit_stays_level(scout, layer, start, from, budget - step_cost(dx, dy))
    neighbors_are_level(scout, layer, from, Place { x: end.x, y: from.y })
    neighbors_are_level(scout, layer, Place { x: end.x, y: from.y }, end)
  }
}

// From any cell, straight steps lead to the target's bottom right cell without getting farther from
// the target.
proof fn near_cells_are_level(scout: Scout, layer: Layer, cell: Place) {
  spec corner = Place { x: scout.target.right, y: scout.target.bottom }

  require scout.has_lapped(layer),
    scout.target.has_cells(),
    scout.target.distance(cell) < scout.nearest

  claim level(scout.journal.runs, cell) == level(scout.journal.runs, corner)

  decreases gap(cell, corner)

  if cell == corner { return }
  next = if cell.x != corner.x {
    cell.moved(cell.dx_to(corner), 0, 1)
  } else {
    cell.moved(0, cell.dy_to(corner), 1)
  }

  near_cells_are_level(scout, layer, next)
}

proof fn run_is_level(scout: Scout, layer: Layer, run: Run, k: Int) {
  spec runs = scout.journal.runs

  require scout.has_lapped(layer), run.is_along_wall(layer), 0 <= k < run.length

  claim level(runs, run.start.cell(k)) == level(runs, run.start.cell(0))
    and level(runs, run.start.wall(k)) == level(runs, run.start.wall(0))

  decreases k

  if k == 0 { return }
  run_is_level(scout, layer, run, k - 1)
  neighbors_are_level(scout, layer, run.start.cell(k - 1), run.start.cell(k))
  neighbors_are_level(scout, layer, run.start.wall(k - 1), run.start.wall(k))
}

proof fn lap_cuts_off(scout: Scout, layer: Layer) {
  spec (journal, target) = (scout.journal, scout.target)

  spec corner = Place { x: target.right, y: target.bottom }

  require scout.is_on_track(layer), scout.first_corner == scout.stance, journal.runs.size > 0
  require target.has_cells(), can_reach(layer, journal.origin, journal.best, journal.best_cost)

  claim is_parted(layer, journal.origin, target, scout.nearest) and scout.nearest > 0

  run_is_level(scout, layer, journal.hit, journal.hit.length - 1)
  near_cells_are_level(scout, layer, journal.hit.start.wall(0))
  unit_stays_level(scout, layer, journal.origin, journal.best, journal.best_cost)

  // The lap parts the origin from all the nearer cells, so no unit can get from one to the other.
  prove level(journal.runs, corner) > level(journal.runs, journal.origin)
  prove every place: Place {
    every budget: Budget {
      if target.distance(place) < scout.nearest {
        not can_reach(layer, journal.origin, place, budget.cost)
          and not can_reach(layer, place, journal.origin, budget.cost)
      }
    }
  } by {
    near_cells_are_level(scout, layer, place)
    if can_reach(layer, journal.origin, place, budget.cost) {
      unit_stays_level(scout, layer, journal.origin, place, budget.cost)
    }

    if can_reach(layer, place, journal.origin, budget.cost) {
      unit_stays_level(scout, layer, place, journal.origin, budget.cost)
    }
  }
}

// Why a scout always comes to a verdict. Each corner leads to one other and comes from one other,
// so the first that it comes back to is the first that it turned.

// A map has fewer stances than this.
const max_stances = 1 << 35

// This falls at every corner.
pub spec fn Scout.fuel(self) -> Int {
  opaque

  claim 0 <= result and (@nearest > 1 << 24 or result < 1 << 64)

  if @verdict is not :unknown { return 0 }
  corners = @journal.runs.size + if @first_corner is none { 0 } else { 1 }
  max(@nearest, 0) * 2 * max_stances + max(max_stances + 3 - corners, 1)
}

// Whether a run could only have begun here, and not a cell earlier.
spec fn Stance.is_corner(self, layer: Layer) -> Bool {
  @is_beside_wall(layer) and (not is_open(layer, @cell(-1)) or is_open(layer, @wall(-1)))
}

spec fn Run.comes_before(self, layer: Layer, next: Stance) -> Bool {
  opaque
  @is_along_wall(layer)
    and @start.is_corner(layer)
    and next.hand() == @start.hand()
    and next.last_cell(layer) == @start.cell(@length - 1)
    and next.last_wall(layer) == @start.wall(@length - 1)
}

spec fn corner_at(runs: [Run], last: Stance, i: Int) -> Stance {
  if 0 <= i < runs.size { runs[i].start } else { last }
}

// Whether these runs lead from `first` to `last`, by corners that are all different.
spec fn is_chain(layer: Layer, runs: [Run], first: Stance, last: Stance) -> Bool {
  opaque
  corner_at(runs, last, 0) == first
    and last.is_corner(layer)
    and (every i in 0..runs.size { runs[i].comes_before(layer, corner_at(runs, last, i + 1)) })
    and (every i in 0..runs.size { runs[i].start != last })
    and every j in 0..runs.size {
      every i in 0..j { runs[i].start != runs[j].start }
    }
}

spec fn Scout.has_not_lapped(self, layer: Layer) -> Bool {
  if @first_corner is some(first) {
    is_chain(layer, @journal.runs, first, @stance)
  } else {
    @journal.runs.size == 0
  }
}

proof fn corner_has_one_source(layer: Layer, a: Run, b: Run, next: Stance) {
  require a.comes_before(layer, next), b.comes_before(layer, next)
  claim a.start == b.start

  if a.length < b.length {
    prove b.start.cell(b.length - a.length - 1) == a.start.cell(-1)
      and b.start.wall(b.length - a.length - 1) == a.start.wall(-1)
  } else if b.length < a.length {
    prove a.start.cell(a.length - b.length - 1) == b.start.cell(-1)
      and a.start.wall(a.length - b.length - 1) == b.start.wall(-1)
  }
}

proof fn chain_grows(
  layer: Layer,
  runs: [Run],
  first: Stance,
  run: Run,
  next: Stance,
  is_wall: Bool,
) {
  require is_chain(layer, runs, first, run.start), run.is_along_wall(layer)
  require run.leads_to(layer, next, is_wall), next.is_corner(layer), next != first
  claim is_chain(layer, runs + [run], first, next)

  prove every i in 0..runs.size { corner_at(runs, run.start, i + 1) != next } by {
    if corner_at(runs, run.start, i + 1) == next {
      corner_has_one_source(layer, runs[i], run, next)
    }
  }
}

spec fn Stance.number(self) -> Int {
  (@line * 65_536 + @along) * 8
    + (if @is_on_column { 4 } else { 0 })
    + (if @step > 0 { 2 } else { 0 })
    + (if @side > 0 { 1 } else { 0 })
}

proof fn chain_is_short(layer: Layer, runs: [Run], first: Stance, last: Stance) {
  require is_chain(layer, runs, first, last)
  claim runs.size <= max_stances

  prove every i in 0..runs.size {
    runs[i].start.is_aimed()
      and 0 <= runs[i].start.along < 65_536
      and 0 <= runs[i].start.line < 65_536
  } by {
    prove runs[i].comes_before(layer, corner_at(runs, last, i + 1))
  }

  pigeonhole_in_range(runs, run => run.start.number(), 0, max_stances)
}
