// The cells that a search has reached, and the cheapest way to each that it knows.
//
// A node's priority is the cost of that way, plus an estimate of the rest. It's reached from its
// parent by some diagonal steps and then some straight ones.
import ./diagonals { Turns }
import ./geometry { Cell, Place, Side, bend_between, open_cost, place_of, point_at, x_of, y_of }
import ./goal { Goal, Zone, estimate_is_consistent }
import ./layer { Layer }
import ./pages { Pages }
import ./proofs/cheapest {
  Costs, Trip, expanded_stays, goal_is_beyond_the_limit, has_cost, have_fallen,
}
import ./proofs/paths { can_reach, is_open, is_way, leg_goes_both_ways, open_place_is_on_map }
import ./queue { Queue }
import ./room { room_for, way_back_fits }
import ./route { Route, extended, leads, leg_extends_path, path_goes_both_ways }

part proofs/nodes

// It has room for a node in every cell, so it can't run out.
pub type Nodes {
  pub readonly width: Side,
  pub readonly height: Side,
  cells: List<Cell>,
  parents: List<u32>,
  turns: List<Turns>,
  count: u32 = start_node,
  node_at: Pages,
  queue: Queue,
  pub readonly log: ProofOnly<Log>,
}
  claim @cells.size == @width * @height + 1 and @cells.size < 1 << 32 and 1 <= @count <= @cells.size
  claim @parents.size == @cells.size
    and @turns.size == @cells.size
    and @queue.capacity() == @cells.size
  claim @queue.priority(unreached) == Int.max_value()
  claim are_indexed(@cells, @count, @node_at, @width, @height)

// Node 0 stands for every cell that hasn't been reached. Any way to a cell is better than that
// one's.
const unreached = 0
pub const start_node = 1

pub fn Nodes.new(width: Side, height: Side) -> Nodes {
  claim result.width == width and result.height == height

  capacity = width * height + 1
  var queue = Queue.new(capacity)
  queue.push(unreached, Int.max_value())
  Nodes {
    width,
    height,
    cells: List.filled(capacity, u32(0)),
    parents: List.filled(capacity, u32(0)),
    turns: List.filled(capacity, u8(0)),
    node_at: Pages.new(width, height),
    queue,
    log: proof_only(Log.new(place_of(0), :at(place_of(0)), capacity)),
  }
}

// Forgets the last search. The start is then the only node, and is the one to expand.
pub inline fn Nodes.restart(edit self, _layer: Layer, start: Cell, goal: Goal) {
  proved require _layer.rows.length <= @width
    and _layer.rows.count <= @height
    and is_open(_layer, place_of(start))
    and goal.suits(_layer)
  claim @width == old @width and @height == old @height and @is_expanding(_layer)
  claim @log.start == place_of(start) and @log.goal == goal.zone()
  claim @log.id == start_node and @log.from == place_of(start) and @log.cost == 0

  proof open_place_is_on_map(_layer, place_of(start))
  proof numbered_cells_are_listed(@cells, @count, @node_at, @width, @height)
  @node_at.clear(@cells[..@count])
  @node_at.set(start, start_node)
  @count = start_node + 1
  (@cells[start_node], @parents[start_node], @turns[start_node]) = (start, start_node, 0)
  priority = goal.estimate(start)
  @queue.reset(priority)
  @queue.push(start_node, priority)
  _ = @queue.pop()
  @log = proof_only(Log.new(place_of(start), goal.zone(), @cells.size))
  prove are_indexed(@cells, @count, @node_at, @width, @height)
  prove every id in 0..@cells.size { not @queue.has(id) }
  prove can_reach(_layer, @log.start, @log.start, 0)
  prove @is_sound(_layer, start_node) and @is_thorough(_layer, start_node, start_node)
}

pub inline fn Nodes.cell_of(self, id: u32) -> Cell {
  proved require @has(id)

  @cells[id]
}

pub inline fn Nodes.turns_of(self, id: u32) -> Turns {
  proved require @has(id)

  @turns[id]
}

pub inline fn Nodes.priority_of(self, id: u32) -> Int {
  proved require @has(id)

  @queue.priority_of(id)
}

// No route that it has yet to find costs less.
pub inline fn Nodes.lowest(self) -> Int { @queue.lowest }

// Whether each route that it has yet to find costs more than the limit, if there is one.
pub inline fn Nodes.exceeds(self, limit: Int?) -> Bool { limit is some(most) and @lowest() > most }

// Chooses the next node to expand.
pub inline fn Nodes.pop(edit self, _layer: Layer) -> u32? {
  proved require @is_expanding(_layer)
    and @trip(_layer).is_expanded(@log.costs, @log.from, @log.cost)
  claim @has_same_task(old self) and identical(@log.costs, old @log.costs)
  claim if result is some(id) {
    @is_expanding(_layer)
      and @log.id == id
      and @log.unexpanded() < old @log.unexpanded()
      and @turns_of(id) < 32
      and (@log.goal.has(@log.from)
        or @trip(_layer).misses_no_turn(@turns_of(id), @log.from, @log.cost))
  }

  claim if result is none { @trip(_layer).is_hopeless() }

  spec was = old self
  next = @queue.pop()
  @log = proof_only(if next is some(id) { was.log_after_taking(id) } else { was.log })
  proof if next is some(id) {
    popping_keeps_order(was, self, _layer, id)
  } else {
    empty_queue_means_no_route(was, _layer)
  }

  next
}

// Queues a node, unless its cell has already been reached as cheaply.
pub inline fn Nodes.offer(
  edit self,
  _layer: Layer,
  cell: Cell,
  priority: Int,
  parent: u32,
  turns: Turns,
) {
  proved require @is_expanding(_layer) and parent == @log.id
  proved require is_offer(@trip(_layer), @log.from, @log.cost, place_of(cell), priority, turns)
  claim @is_expanding(_layer) and @follows(old self)
  claim has_cost(@log.costs, place_of(cell), priority - @log.goal.estimate(place_of(cell)))

  spec was = old self
  proof offer_finds_its_node(self, _layer, cell, priority, turns)
  var id = @node_at.get(cell)
  if @queue.priority_of(id) <= priority { return }
  if id == unreached {
    id = @count
    @count += 1
    @node_at.set(cell, id)
    @cells[id] = cell
  } else {
    // It's still in the queue, since no node after it could lead to a cheaper way there.
    @queue.remove(id)
  }

  @parents[id] = parent
  @turns[id] = turns
  @queue.push(id, priority)
  @log =
    proof_only(was.log.with_cost(place_of(cell), priority - was.log.goal.estimate(place_of(cell))))
  prove are_indexed(@cells, @count, @node_at, @width, @height)
  proof offering_keeps_order(was, self, _layer, id, cell, priority, turns)
}

// Follows the parents back from the node that was last chosen.
pub fn Nodes.trace(self, _layer: Layer, last: u32, edit route: Route) {
  proved require @is_expanding(_layer) and last == @log.id and @log.goal.has(@log.from)
  proved require route.capacity() == room_for(@width, @height)
  claim route.capacity() == (old route).capacity()
  claim leads(_layer, route.waypoints(), @log.start, @log.from, route.cost)
  claim @trip(_layer).needs(route.cost) and route.cost == @lowest()

  proof first_way_to_goal_is_cheapest(self, _layer)
  var id = last
  route.begin(point_at(@cells[id]), @queue.priority_of(id))
  while @parents[id] != id {
    invariant leads(_layer, route.waypoints(), @log.from, @place(id), @log.cost - @cost(id))
    decreases @cost(id)

    proof way_back_to_parent(self, _layer, id)
    spec so_far = @log.cost - @cost(id)
    end = point_at(@cells[id])
    id = @parents[id]
    start = point_at(@cells[id])
    bend = bend_between(start, end)
    proof leg_extends_path(_layer, route.waypoints(), @log.from, end.place(), so_far, bend)
    proof way_to_goal_fits(self, _layer, extended(route.waypoints(), bend))
    route.extend_to(bend)
    proof leg_extends_path(
      _layer,
      route.waypoints(),
      @log.from,
      bend.place(),
      so_far + open_cost(end.place(), bend.place()),
      start,
    )
    proof way_to_goal_fits(self, _layer, extended(route.waypoints(), start))
    route.extend_to(start)
  }

  proof path_goes_both_ways(_layer, route.waypoints(), @log.from, @log.start, route.cost)
  route.reverse()
}
