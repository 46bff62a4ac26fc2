// The same search, by a chart, for a request that would otherwise take too long.
//
// Scans can cross the same ground again and again, as they do among evenly spaced pillars, and
// each looks at every target. This looks up each straight jump and estimate, and skips any long
// diagonal that it has already followed as cheaply. What it skips would have changed nothing, so it
// queues the same nodes in the same order, and breaks ties in the same way.
part of search

// What stays the same throughout a search by a chart.
data Course { layer: read Layer, goal: Goal, chart: read Chart }

// A cell on a diagonal from the node that's being expanded, and the cost of the way there.
data Stride { x: Int, y: Int, dx: Step, dy: Step, cost: Int }

inline fn Stride.after(self, steps: Int) -> Stride {
  Stride { ..self, x: @x + steps * @dx, y: @y + steps * @dy, cost: @cost + steps * diagonal_cost }
}

inline fn Stride.cell(self) -> Cell { Point { x: @x, y: @y }.cell() }

inline fn Stride.can_go_on(self, layer: Layer) -> Bool {
  not (layer.rows.is_blocked(@x + @dx, @y)
    | layer.rows.is_blocked(@x, @y + @dy)
    | layer.rows.is_blocked(@x + @dx, @y + @dy))
}

// Returns the last node of a cheapest route, if there's one that costs no more than `limit`.
pub fn Search.run_by_chart(edit self, query: Query, start: Cell, limit: Int) -> u32? {
  @chart.draw(query.layer, query.goal)
  @trails.fill(query.layer.rows.length.ceil_div(trail_spacing), query.layer.rows.count, Trail {})
  @nodes.restart(query.layer, start, query.goal)
  course = Course { layer: query.layer, goal: query.goal, chart: @chart }
  for (diagonal, wanted) in first_sweeps {
    course.follow(edit @nodes, edit @trails, start_node, diagonal, wanted)
  }

  loop {
    id = try @nodes.pop(query.layer)
    if @nodes.lowest() > limit { return none }
    if course.estimate(@nodes.cell_of(id)) == 0 { return id }
    turns = @nodes.turns_of(id)
    for diagonal in 0..4 {
      if (turns >> diagonal) & 1 == 1 {
        course.follow(edit @nodes, edit @trails, id, diagonal, all_jumps)
      }
    }
  }
}

// How near the unit can get to any of the targets.
pub fn Search.flood_toward(edit self, layer: Layer, start: Point, targets: Targets) -> Distance {
  @chart.measure(layer, targets)
  @flood.least_distance(layer, start, @chart.distances)
}

inline fn Course.estimate(self, cell: Cell) -> Distance {
  @chart.estimate(@goal, x_of(cell), y_of(cell))
}

// This makes the offers that follow_diagonal does.
fn Course.follow(
  self,
  edit nodes: Nodes,
  edit trails: Table<Trail>,
  parent: u32,
  diagonal: Diagonal,
  first_jumps: u32,
) {
  (origin, priority) = (nodes.cell_of(parent), nodes.priority_of(parent))
  var stride = Stride {
    x: x_of(origin),
    y: y_of(origin),
    dx: if diagonal >= 2 { 1 } else { -1 },
    dy: if diagonal & 1 == 1 { 1 } else { -1 },
    cost: priority - @estimate(origin),
  }

  if first_jumps != ~straight_jumps {
    is_swapped = nodes.turns_of(parent) & from_column != 0
    @jump(edit nodes, parent, stride, is_swapped)
    @jump(edit nodes, parent, stride, not is_swapped)
  }

  if first_jumps == straight_jumps { return }
  while stride.can_go_on(@layer) {
    stride = stride.after(1)
    rest = @estimate(stride.cell())
    if rest == 0 or stride.cost + rest > priority + max_detour {
      nodes.offer(@layer, stride.cell(), stride.cost + rest, parent, turn_to(stride.dx, stride.dy))
      return
    }

    stride = stride.after(@slide(edit nodes, edit trails, parent, stride))
  }
}

// Jumps from this cell, and from each one after it for as long as the steps add nothing to a
// route's estimate. Only such a stretch can be long, since a detour is put off. Returns how many
// steps it took.
inline fn Course.slide(
  self,
  edit nodes: Nodes,
  edit trails: Table<Trail>,
  parent: u32,
  first: Stride,
) -> Int {
  var steps = 0, skipped = 0, rest = @estimate(first.cell())
  loop {
    stride = first.after(steps)
    skipped = stride.steps_on_trail(trails)
    if skipped > 0 { break }
    @jump(edit nodes, parent, stride, false)
    @jump(edit nodes, parent, stride, true)
    rest -= diagonal_cost
    if rest <= 0 or not stride.can_go_on(@layer) or @estimate(stride.after(1).cell()) != rest {
      break
    }

    steps += 1
  }

  for k in 0..steps { first.after(k).leave_trail(edit trails, steps + skipped - k) }

  steps + skipped
}

// Offers the end of the jump along the stride's row or column, unless that's a wall.
inline fn Course.jump(self, edit nodes: Nodes, parent: u32, stride: Stride, is_column: Bool) {
  (dx, dy) = if is_column { (0, Int(stride.dy)) } else { (Int(stride.dx), 0) }
  length = Int(@chart.run_from(stride.x, stride.y, dx, dy))
  if length == 0 { return }

  end = Point { x: stride.x + length * dx, y: stride.y + length * dy }
  var turns: Turns = if is_column { from_column } else { 0 }
  if is_past_wall_end(@layer, end.x, end.y, dx, dy, -1) { turns |= turn_to(dx, dy) }
  if is_past_wall_end(@layer, end.x, end.y, dx, dy, 1) {
    turns |= if is_column { turn_to(1, dy) } else { turn_to(dx, 1) }
  }

  priority = stride.cost + length * straight_cost + @estimate(end.cell())
  nodes.offer(@layer, end.cell(), priority, parent, turns)
}

// The turn into this diagonal. A step of 0 counts as one of -1.
inline fn turn_to(dx: Int, dy: Int) -> Turns { u8(1) << (2 * Int(dx > 0) + Int(dy > 0)) }

// Says that a slide came to a cell for this cost, and jumped from there and the next `steps` cells.
data Trail { cost: Int = 0, steps: u16 = 0, turn: Turns = 0 }

// To save memory, trails are only left in every eighth column.
const trail_spacing = 8

inline fn Stride.leave_trail(self, edit trails: Table<Trail>, steps: Int) {
  if @x % trail_spacing != 0 { return }
  trail = Trail { cost: @cost, steps: u16(steps), turn: turn_to(@dx, @dy) }
  trails.set(@x / trail_spacing, @y, trail)
}

// How many steps an earlier slide went on from here, if it came as cheaply, or else 0.
inline fn Stride.steps_on_trail(self, trails: Table<Trail>) -> Int {
  if @x % trail_spacing != 0 { return 0 }
  trail = trails.get(@x / trail_spacing, @y)
  if trail.turn == turn_to(@dx, @dy) and trail.cost <= @cost { trail.steps } else { 0 }
}
