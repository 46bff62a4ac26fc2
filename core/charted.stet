// The same search, by a chart, for a request that would otherwise take too long.
//
// Scans can cross the same ground again and again, as they do among evenly spaced pillars, and each
// looks at every target. This looks up each straight jump and estimate, and skips any part of a
// diagonal that it has already followed as cheaply. What it skips would have changed nothing, so it
// queues the same nodes in the same order, and breaks ties in the same way.
part of search

// What stays the same throughout a search by a chart.
data Course { layer: read Layer, goal: Goal, chart: read Chart }

// Returns the last node of a cheapest route, if there's one that costs no more than `limit`.
pub fn Search.run_by_chart(edit self, query: Query, chart: Chart, limit: Int? = none) -> u32? {
  proved require @can_run(query) and chart.is_drawn(query.layer, query.goal)
  claim identical(@nodes.trip(query.layer), query.trip())
  claim if result is some(id) {
    @has_found(query, id) and is_open(query.layer, @nodes.log.from) and not @nodes.exceeds(limit)
  } else {
    limit is not none or query.trip().is_hopeless()
  }

  @nodes.restart(query.layer, query.start, query.goal)
  @trails.clear(query.layer, @nodes)
  course = Course { layer: query.layer, goal: query.goal, chart }
  course.expand_start(edit @nodes, edit @trails)
  course.run(edit @nodes, edit @trails, limit)
}

fn Course.expand_start(self, edit nodes: Nodes, edit trails: Trails) {
  proved require @is_busy(nodes) and trails.are_true(@layer, nodes) and nodes.log.id == start_node
  claim @is_busy(nodes) and trails.are_true(@layer, nodes) and trails.is_like(old trails)
  claim nodes.has_same_task(old nodes) and @has_expanded(nodes)

  for i, (diagonal, spread) in first_sweeps {
    invariant every done in 0..i {
      has_fanned(nodes, @layer, first_sweeps[done].0, first_sweeps[done].1)
    }

    spec was = nodes
    @follow(edit nodes, edit trails, start_node, diagonal, spread)
    prove every done in 0..i {
      has_fanned(nodes, @layer, first_sweeps[done].0, first_sweeps[done].1)
    } by {
      fanned_stays(was, nodes, @layer, first_sweeps[done].0, first_sweeps[done].1)
    }
  }

  proof start_is_expanded(nodes, @layer)
}

fn Course.run(self, edit nodes: Nodes, edit trails: Trails, limit: Int?) -> u32? {
  proved require @is_busy(nodes) and trails.are_true(@layer, nodes) and @has_expanded(nodes)
  claim nodes.has_same_task(old nodes) and trails.is_like(old trails)
  claim if result is some(id) {
    nodes.is_expanding(@layer)
      and id == nodes.log.id
      and nodes.log.goal.has(nodes.log.from)
      and is_open(@layer, nodes.log.from)
      and not nodes.exceeds(limit)
  } else {
    limit is not none or nodes.trip(@layer).is_hopeless()
  }

  loop {
    invariant @is_busy(nodes) and trails.are_true(@layer, nodes) and @has_expanded(nodes)
    decreases nodes.log.unexpanded()

    id = try nodes.pop(@layer)
    proof expanded_node_is_known(nodes, @layer)
    if nodes.exceeds(limit) { return none }
    cell = nodes.cell_of(id)
    if @estimate(x_of(cell), y_of(cell)) == 0 { return id }
    @expand(edit nodes, edit trails, id)
  }
}

inline fn Course.expand(self, edit nodes: Nodes, edit trails: Trails, id: u32) {
  spec log = old nodes.log
  proved require @is_busy(nodes)
    and trails.are_true(@layer, nodes)
    and id == log.id
    and nodes.has(id)
  proved require nodes.trip(@layer).misses_no_turn(nodes.turns_of(id), log.from, log.cost)
  claim @is_busy(nodes) and trails.are_true(@layer, nodes) and trails.is_like(old trails)
  claim nodes.follows(old nodes) and @has_expanded(nodes)

  turns = nodes.turns_of(id)
  for diagonal in 0..4 {
    invariant @is_busy(nodes) and trails.are_true(@layer, nodes) and trails.is_like(old trails)
    invariant nodes.follows(old nodes)
    invariant every done in 0..diagonal {
      not has_bit(turns, done) or has_fanned(nodes, @layer, done, :both)
    }

    if (turns >> diagonal) & 1 == 0 { continue }
    spec was = nodes
    @follow(edit nodes, edit trails, id, diagonal, :both)
    proof falls_add_up(log.costs, was.log.costs, nodes.log.costs)
    prove every done in 0..4 {
      if has_fanned(was, @layer, done, :both) { has_fanned(nodes, @layer, done, :both) }
    } by {
      fanned_stays(was, nodes, @layer, done, :both)
    }
  }

  proof node_is_expanded(nodes, @layer, turns)
}

inline fn Course.estimate(self, x: Int, y: Int) -> Distance {
  proved require @chart.is_drawn(@layer, @goal) and is_open(@layer, Place { x, y })
  claim result == @goal.zone().estimate(Place { x, y })

  @chart.estimate(@layer, @goal, x, y)
}

// This makes the offers that follow_diagonal does.
fn Course.follow(
  self,
  edit nodes: Nodes,
  edit trails: Trails,
  parent: u32,
  diagonal: Diagonal,
  spread: Spread,
) {
  spec walk = Walk.new(old nodes, @layer, diagonal, spread)
  proved require @is_busy(nodes) and trails.are_true(@layer, nodes) and parent == nodes.log.id
  claim @is_busy(nodes) and trails.are_true(@layer, nodes) and trails.is_like(old trails)
  claim nodes.follows(old nodes) and walk.is_done(nodes.log.costs)

  proof expanded_node_is_known(nodes, @layer)
  (Point { x, y }, priority) = (point_at(nodes.cell_of(parent)), nodes.priority_of(parent))
  (dx, dy) = steps_of(diagonal)
  origin = Stride { x, y, dx, dy, cost: priority - @estimate(x, y) }
  prove origin.is_on(walk.trip, walk.from, walk.cost) and dx == walk.dx and dy == walk.dy
  if spread.goes_straight() {
    is_swapped = nodes.turns_of(parent) & from_column != 0
    @jump_both_ways(edit nodes, parent, origin, is_swapped)
    proof trails_stay(trails, @layer, old nodes, nodes)
  }

  if not spread.goes_diagonally() { return }
  var stride = origin, steps = 0
  while stride.can_go_on(@layer) {
    invariant @is_busy(nodes) and trails.are_true(@layer, nodes) and nodes.follows(old nodes)
    invariant stride.is_on(walk.trip, walk.from, walk.cost) and stride.dx == dx and stride.dy == dy
    invariant steps == walk.from.steps_to(stride.place())
      and walk.has_swept(nodes.log.costs, steps + 1)
    invariant is_open(@layer, stride.place()) and 0 <= steps < 65_535
    decreases 65_535 - steps

    spec was = nodes
    proof stride_goes_on(walk.trip, walk.from, walk.cost, stride, 1)
    next = stride.after(1)
    rest = @estimate(next.x, next.y)
    if rest == 0 or next.cost + rest > priority + max_detour {
      proof stride_is_an_offer(
        walk.trip,
        walk.from,
        walk.cost,
        next,
        dx,
        0,
        0,
        u64(turn_to(dx, dy)),
      )
      cell = Point { x: next.x, y: next.y }.cell()
      nodes.offer(@layer, cell, next.cost + rest, parent, turn_to(dx, dy))
      proof walk_stays(@layer, walk, steps + 1, trails, old nodes, was, nodes)
      break
    }

    skipped = @steps_to_skip(trails, nodes, next, priority + max_detour)
    if skipped == 0 {
      @jump_both_ways(edit nodes, parent, next, false)
      proof walk_stays(@layer, walk, steps + 1, trails, old nodes, was, nodes)
    }

    prove next.has_swept(walk.trip, nodes.log.costs, skipped)
    proof sweeps_join(
      walk.trip,
      nodes.log.costs,
      walk.from,
      dx,
      dy,
      walk.cost,
      walk.first(),
      steps + 1,
      next.cost,
      skipped + 1,
    )
    proof stride_goes_on(walk.trip, walk.from, walk.cost, next, skipped)
    (stride, steps) = (next.after(skipped), steps + 1 + skipped)
  }

  proof walk_is_done(walk, nodes.log.costs, steps + 1)
  prove can_go(@layer, walk.from, dx, dy, steps)
    and walk.trip.has_swept(nodes.log.costs, walk.from, dx, dy, walk.cost, 1, steps + 1)
  trails.leave(@layer, nodes, origin, steps)
}

// Jumps along the stride's row and then its column, unless they're swapped.
inline fn Course.jump_both_ways(
  self,
  edit nodes: Nodes,
  parent: u32,
  stride: Stride,
  is_swapped: Bool,
) {
  spec log = old nodes.log
  spec trip = (old nodes).trip(@layer)
  proved require @is_busy(nodes) and parent == log.id and stride.is_on(trip, log.from, log.cost)
  proved require not log.goal.has(stride.place())
  claim @is_busy(nodes) and nodes.follows(old nodes)
  claim trip.has_passed(nodes.log.costs, stride.place(), stride.dx, stride.dy, stride.cost)

  @jump(edit nodes, parent, stride, is_swapped)
  spec between = nodes.log.costs
  @jump(edit nodes, parent, stride, not is_swapped)
  proof falls_add_up(log.costs, between, nodes.log.costs)
}

// Offers the end of the jump along the stride's row or column, unless that's a wall.
inline fn Course.jump(self, edit nodes: Nodes, parent: u32, stride: Stride, is_column: Bool) {
  spec log = old nodes.log
  spec trip = (old nodes).trip(@layer)
  proved require @is_busy(nodes) and parent == log.id and stride.is_on(trip, log.from, log.cost)
  claim @is_busy(nodes) and nodes.follows(old nodes)
  claim if is_column {
    trip.has_run(nodes.log.costs, stride.place(), 0, stride.dy, stride.cost)
  } else {
    trip.has_run(nodes.log.costs, stride.place(), stride.dx, 0, stride.cost)
  }

  proof stride_goes_on(trip, log.from, log.cost, stride, 0)
  (dx, dy) = if is_column { (0, Int(stride.dy)) } else { (Int(stride.dx), 0) }
  length = Int(@chart.run_from(@layer, @goal, stride.x, stride.y, dx, dy))
  proof run_is_clear(@layer, log.goal, stride.place(), dx, dy)
  if length == 0 { return }

  end = Point { x: stride.x + length * dx, y: stride.y + length * dy }
  prove end.place() == stride.place().moved(dx, dy, length)
  proof open_place_is_on_map(@layer, end.place())
  turns = turns_after_jump(@layer, end, dx, dy)
  proof stride_is_an_offer(trip, log.from, log.cost, stride, dx, dy, length, u64(turns))
  priority = stride.cost + length * straight_cost + @estimate(end.x, end.y)
  nodes.offer(@layer, end.cell(), priority, parent, turns)
}

// A route may have to turn toward each wall that has just ended.
inline fn turns_after_jump(layer: Layer, end: Point, dx: Int, dy: Int) -> Turns {
  proved require is_open(layer, end.place()) and is_straight(dx, dy)
  claim result < 32
  claim if has_wall_ended(layer, end.place(), dx, dy, -1)
      or has_wall_ended(layer, end.place(), dx, dy, 1) {
    are_enough(layer, u64(result), end.place(), dx, dy)
  }

  var turns: Turns = if dx == 0 { from_column } else { 0 }
  if is_past_wall_end(layer, end.x, end.y, dx, dy, -1) { turns |= turn_to(dx, dy) }
  if is_past_wall_end(layer, end.x, end.y, dx, dy, 1) {
    turns |= if dx == 0 { turn_to(1, dy) } else { turn_to(dx, 1) }
  }

  turns
}

// How far it can go along a trail before its priority would pass `limit`.
inline fn Course.steps_to_skip(
  self,
  trails: Trails,
  nodes: Nodes,
  stride: Stride,
  limit: Int,
) -> Int {
  proved require trails.are_true(@layer, nodes) and @chart.is_drawn(@layer, @goal)
  proved require is_open(@layer, stride.place()) and stride.is_in_range()
  claim result == 0 or stride.has_swept(nodes.trip(@layer), nodes.log.costs, result)

  // The priority never falls along a diagonal, so this is a binary search. It tries the end first.
  var least = 0, most = trails.steps_from(@layer, nodes, stride)
  spec length = most
  var guess = most
  while least < most {
    invariant 0 <= least <= most <= length and (least == most or least < guess <= most)
    decreases most - least

    proof paths.going_passes(@layer, stride.place(), stride.dx, stride.dy, length, guess)
    end = stride.after(guess)
    if end.cost + @estimate(end.x, end.y) <= limit { least = guess } else { most = guess - 1 }
    guess = (least + most + 1) / 2
  }

  least
}
