// Jump point search, for units that may not cut corners.
//
// Among routes of equal cost, it only follows those that take their diagonal steps first. Such a
// route can only turn away from its heading just past the end of a wall, so those jump points are
// the nodes of an A* search. A node is reached from its parent by some diagonal steps and then some
// straight ones, and the cell where they meet needs no node of its own.
import cpu/simd512
import ./allowance { Allowance, sweep_work }
import ./bounds { Distance }
import ./chart { Chart, is_past_wall_end }
import ./diagonals {
  Diagonal, Turns, down_left, down_right, from_column, steps_of, turn_to, up_left, up_right,
}
import ./fan { Ray, lanes, turns_of }
import ./geometry {
  Cell, Coordinate, Place, Point, Side, diagonal_cost, open_cost, place_of, point_at, straight_cost,
  x_of, y_of,
}
import ./goal { Goal, Zone }
import ./layer { Layer }
import ./nodes { Nodes, expanded_node_is_known, is_offer, start_node }
import ./proofs/cheapest {
  Costs, Trip, enough_turns_miss_none, falls_add_up, followed_stays, has_cost, have_fallen,
  leads_to, swept_stays,
}
import ./proofs/jumps { are_enough, has_wall_ended, is_diagonal, is_straight, run_is_clear }
import ./proofs/paths {
  can_go, can_step, going_goes_on, going_is_a_leg, going_reaches, is_open, open_place_is_on_map,
}
import ./stride { Stride }
import ./sweep { Cost, Jumps, Swept, jump_dx, jump_dy, max_detour }
import ./trails { Trails, sweeps_join, trails_stay }

part charted, proofs/search, proofs/charted

// What stays the same throughout one search.
pub data Query { layer: read Layer, start: Cell, goal: Goal }

pub spec fn Query.trip(self) -> Trip {
  Trip { layer: @layer, start: place_of(@start), goal: @goal.zone() }
}

// The memory for one search at a time.
pub type Search { pub readonly nodes: Nodes, jumps: Jumps = Jumps {}, trails: Trails }
  claim every method {
    @nodes.width == old @nodes.width and @nodes.height == old @nodes.height
  }
  claim @trails.covers(@nodes.width, @nodes.height)

pub fn Search.new(width: Side, height: Side) -> Search {
  claim result.nodes.width == width and result.nodes.height == height

  Search { nodes: Nodes.new(width, height), trails: Trails.new(width, height) }
}

pub spec fn Search.covers(self, layer: Layer) -> Bool {
  layer.rows.length <= @nodes.width and layer.rows.count <= @nodes.height
}

// Whether the map is small enough, and the unit fits at its start and isn't at its goal already.
pub spec fn Search.can_run(self, query: Query) -> Bool {
  @covers(query.layer)
    and is_open(query.layer, place_of(query.start))
    and query.goal.suits(query.layer)
    and not query.goal.zone().has(place_of(query.start))
}

// Whether it has found a cheapest route, which ends at this node.
pub spec fn Search.has_found(self, query: Query, last: u32) -> Bool {
  @nodes.is_expanding(query.layer)
    and last == @nodes.log.id
    and @nodes.log.goal.has(@nodes.log.from)
}

// What a node follows in one diagonal's direction. Going straight is the jumps along its own row
// and column. Going diagonally is the diagonal itself, and the jumps from each cell on that.
type Spread = both | straight_only | diagonal_only

inline fn Spread.goes_straight(self) -> Bool { self is not :diagonal_only }
inline fn Spread.goes_diagonally(self) -> Bool { self is not :straight_only }

// The start jumps once in each of the eight directions, in an order that decides ties.
const first_sweeps: [(Diagonal, Spread); 5] = [
  (up_left, :both),              // Left, then up, and then the diagonal between them.
  (down_left, :diagonal_only),   // Left has been done, and down has to wait until after right.
  (down_right, :straight_only),  // Right, and then down.
  (up_right, :diagonal_only),    // Right and up have been done.
  (down_right, :diagonal_only),  // Right and down have been done.
]

// Whether it's ready for its next node.
pub spec fn Search.is_under_way(self, query: Query) -> Bool {
  log = @nodes.log
  is_busy(@nodes, query) and @nodes.trip(query.layer).is_expanded(log.costs, log.from, log.cost)
}

// Forgets the last search, and starts another. Returns false if the allowance runs out.
pub simd fn Search.begin(edit self, query: Query, edit allowance: Allowance) -> Bool {
  proved require @can_run(query)
  claim if result {
    @is_under_way(query) and @nodes.log.start == place_of(query.start)
  }

  match query.goal {
    :at(cell) => @expand_start(Query { ..query, goal: :at(cell) }, edit allowance)
    :near(targets) => @expand_start(Query { ..query, goal: :near(targets) }, edit allowance)
  }
}

inline fn Search.expand_start(edit self, query: Query, edit allowance: Allowance) -> Bool {
  proved require @can_run(query)
  claim if result {
    @is_under_way(query) and @nodes.log.start == place_of(query.start)
  }

  @nodes.restart(query.layer, query.start, query.goal)

  for i, (diagonal, spread) in first_sweeps {
    spec was = @nodes
    if not @follow_diagonal(query, start_node, diagonal, spread, edit allowance) { return false }
    prove every done in 0..i {
      has_fanned(@nodes, query.layer, first_sweeps[done].0, first_sweeps[done].1)
    } by {
      fanned_stays(was, @nodes, query.layer, first_sweeps[done].0, first_sweeps[done].1)
    }
  }

  proof start_is_expanded(@nodes, query.layer)
  true
}

// `found` holds the node where a cheapest route ends. `abandoned` means that the allowance ran out.
pub type Status = found(u32) | exhausted | unfinished | abandoned

// Expands up to `count` more nodes.
pub simd fn Search.advance(
  edit self,
  query: Query,
  count: Size,
  edit allowance: Allowance,
) -> Status {
  proved require @is_under_way(query)
  claim @nodes.has_same_task(old @nodes)
  claim match result {
    :found(id) => @has_found(query, id)
    :exhausted => @nodes.trip(query.layer).is_hopeless()
    :unfinished =>
      @is_under_way(query) and @nodes.log.unexpanded() <= old @nodes.log.unexpanded() - count
    :abandoned => true
  }

  // Each kind of goal gets its own copy of the search, so that neither slows the other down.
  match query.goal {
    :at(cell) => @expand_nodes(Query { ..query, goal: :at(cell) }, count, edit allowance)
    :near(targets) => @expand_nodes(Query { ..query, goal: :near(targets) }, count, edit allowance)
  }
}

inline fn Search.expand_nodes(
  edit self,
  query: Query,
  count: Size,
  edit allowance: Allowance,
) -> Status {
  proved require @is_under_way(query)
  claim @nodes.has_same_task(old @nodes)
  claim match result {
    :found(id) => @has_found(query, id)
    :exhausted => @nodes.trip(query.layer).is_hopeless()
    :unfinished =>
      @is_under_way(query) and @nodes.log.unexpanded() <= old @nodes.log.unexpanded() - count
    :abandoned => true
  }

  for i in 0..count {
    invariant @is_under_way(query) and @nodes.has_same_task(old @nodes)
    invariant @nodes.log.unexpanded() <= old @nodes.log.unexpanded() - i

    id = @nodes.pop(query.layer) else return :exhausted
    proof expanded_node_is_known(@nodes, query.layer)
    if query.goal.has(@nodes.cell_of(id)) { return :found(id) }
    if allowance.is_spent() or not @expand(query, id, edit allowance) { return :abandoned }
  }

  :unfinished
}

inline fn Search.expand(edit self, query: Query, id: u32, edit allowance: Allowance) -> Bool {
  spec log = old @nodes.log
  spec turns = (old @nodes).turns_of(id)
  proved require is_busy(@nodes, query) and id == log.id and @nodes.has(id)
  proved require turns < 32 and @nodes.trip(query.layer).misses_no_turn(turns, log.from, log.cost)
  claim @nodes.follows(old @nodes) and (not result or @is_under_way(query))

  var diagonals = @nodes.turns_of(id) & ~from_column
  while diagonals != 0 {
    invariant diagonals < 16 and is_busy(@nodes, query) and @nodes.follows(old @nodes)
    invariant every diagonal in 0..4 {
      not has_bit(turns, diagonal)
        or has_bit(diagonals, diagonal)
        or has_fanned(@nodes, query.layer, diagonal, :both)
    }

    decreases diagonals

    spec was = @nodes
    proof takes_lowest_bit(diagonals)
    is_followed = @follow_diagonal(query, id, diagonals.trailing_zeros(), :both, edit allowance)
    proof falls_add_up(log.costs, was.log.costs, @nodes.log.costs)
    if not is_followed { return false }
    prove every diagonal in 0..4 {
      if has_fanned(was, query.layer, diagonal, :both) {
        has_fanned(@nodes, query.layer, diagonal, :both)
      }
    } by {
      fanned_stays(was, @nodes, query.layer, diagonal, :both)
    }

    diagonals &= diagonals - 1
  }

  proof node_is_expanded(@nodes, query.layer, turns)
  true
}

// Offers all that a node can jump to from one of its diagonals. Returns false if the allowance runs
// out.
inline fn Search.follow_diagonal(
  edit self,
  query: Query,
  parent: u32,
  diagonal: Diagonal,
  spread: Spread,
  edit allowance: Allowance,
) -> Bool {
  proved require is_busy(@nodes, query) and parent == @nodes.log.id
  claim is_busy(@nodes, query) and @nodes.follows(old @nodes)
  claim if result { has_fanned(@nodes, query.layer, diagonal, spread) }

  proof expanded_node_is_known(@nodes, query.layer)
  priority = @nodes.priority_of(parent)
  origin = @nodes.cell_of(parent)
  var wanted = spread.jump_bits(), cost = i32(-query.goal.estimate(origin))
  (dx, dy) = steps_of(diagonal)
  var x = x_of(origin), y = y_of(origin)

  // A node that was reached along a column makes its jump along that first.
  var is_swapped = @nodes.turns_of(parent) & from_column != 0
  spec var walk = Walk.new(@nodes, query.layer, diagonal, spread)
  loop {
    invariant is_busy(@nodes, query) and @nodes.follows(old @nodes)
    invariant identical(walk, Walk {
      ..Walk.new(old @nodes, query.layer, diagonal, spread),
      steps: walk.steps,
    })

    invariant walk.is_at(x, y, cost)
      and wanted == walk.wanted().jump_bits()
      and walk.has_swept(@nodes.log.costs, walk.steps)
    decreases geometry.max_side - walk.steps

    proof walk_is_on_map(walk, x, y, cost)
    swept = sweep_toward(edit @jumps, query, x, y, diagonal, cost, edit allowance)
    spec (was, ray) = (@nodes, ray_toward(x, y, diagonal))
    proof sweep_makes_offers(walk, ray, cost, swept, @jumps)
    offer_jumps(
      edit @nodes,
      query.layer,
      @jumps,
      swept.found & wanted,
      is_swapped,
      parent,
      priority,
    )
    proof falls_add_up(old @nodes.log.costs, was.log.costs, @nodes.log.costs)
    proof sweep_moves_walk_on(walk, ray, cost, swept, @jumps, was.log.costs, @nodes.log.costs)
    if not swept.goes_on or not spread.goes_diagonally() { return true }
    allowance.spend(sweep_work)
    if allowance.is_spent() { return false }
    spec walk = Walk { ..walk, steps: walk.steps + lanes }
    (x, y) = (x + lanes * dx, y + lanes * dy)
    (cost, wanted, is_swapped) = (cost + lanes * diagonal_cost, Spread.both.jump_bits(), false)
  }
}

// A sweep's first two jumps go straight from the cell where it starts.
const straight_jumps: u32 = 0x0003
const diagonal_jumps: u32 = 0xfffc

// The bits for those of a sweep's jumps that it includes.
inline fn Spread.jump_bits(self) -> u32 {
  (if @goes_straight() { straight_jumps } else { 0 })
    | (if @goes_diagonally() { diagonal_jumps } else { 0 })
}

// Offers the jumps whose bits are set, in order, unless the first two are swapped.
inline fn offer_jumps(
  edit nodes: Nodes,
  layer: Layer,
  jumps: Jumps,
  chosen: u32,
  is_swapped: Bool,
  parent: u32,
  priority: Int,
) {
  spec log = old nodes.log
  spec trip = (old nodes).trip(layer)
  proved require nodes.is_expanding(layer)
    and parent == log.id
    and chosen < 1 << 16
    and 0 <= priority <= 1 << 57
  proved require every j in 0..16 {
    if has_bit(chosen, j) {
      is_jump_an_offer(trip, log.from, log.cost, jumps, j, priority)
    }
  }

  claim nodes.is_expanding(layer) and nodes.follows(old nodes)
  claim every j in 0..16 {
    if has_bit(chosen, j) { is_jump_known(nodes.log.costs, log.goal, jumps, j, priority) }
  }

  swapped = if is_swapped and chosen & straight_jumps == straight_jumps {
    straight_jumps
  } else {
    0
  }

  var found = chosen
  while found != 0 {
    invariant nodes.is_expanding(layer) and nodes.follows(old nodes)
    invariant every j in 0..16 {
      not has_bit(chosen, j)
        or has_bit(found, in_turn(j, swapped))
        or is_jump_known(nodes.log.costs, log.goal, jumps, j, priority)
    }

    decreases found

    next = found.trailing_zeros()
    proof takes_next_jump(chosen, found, swapped)
    found &= found - 1
    j = next ^ Int((swapped >> next) & 1)
    spec was = nodes.log.costs
    proof offered_jump_fits(trip, log.from, log.cost, jumps, j, priority)
    turns = u8(fan.turns_at(jumps.stops[j]))
    cell = Point { x: jumps.xs[j], y: jumps.ys[j] }.cell()
    nodes.offer(layer, cell, priority + jumps.rises[j], parent, turns)
    proof falls_add_up(log.costs, was, nodes.log.costs)
    proof known_jumps_stay(was, nodes.log.costs, log.goal, jumps, priority)
  }
}

// Each direction gets its own copy of the sweep, with dx and dy as constants. Matching on the
// diagonals' names would be slower.
inline fn sweep_toward(
  edit jumps: Jumps,
  query: Query,
  x: Coordinate,
  y: Coordinate,
  diagonal: Diagonal,
  cost: Cost,
  edit allowance: Allowance,
) -> Swept {
  proved require is_open(query.layer, Place { x, y }) and query.goal.suits(query.layer)
  claim result.tells_of(jumps, query.layer, query.goal.zone(), ray_toward(x, y, diagonal), cost)

  simd512.enable()
  (layer, goal) = (query.layer, query.goal)
  match diagonal {
    0 => jumps.sweep(layer, goal, Ray.toward(x, y, 0), cost, edit allowance)
    1 => jumps.sweep(layer, goal, Ray.toward(x, y, 1), cost, edit allowance)
    2 => jumps.sweep(layer, goal, Ray.toward(x, y, 2), cost, edit allowance)
    else => jumps.sweep(layer, goal, Ray.toward(x, y, 3), cost, edit allowance)
  }
}
