// Jump point search, for units that may not cut corners.
//
// Among routes of equal cost, it only follows those that take their diagonal steps first. Such a
// route can only turn away from its heading just past the end of a wall, so those jump points are
// the nodes of an A* search. A node is reached from its parent by some diagonal steps and then some
// straight ones, and the cell where they meet needs no node of its own.
import cpu/simd512
import ./fan { Ray, Turns, from_column, lanes }
import ./geometry {
  Cell, Coordinate, Point, Side, bend_between, diagonal_cost, estimate, point_at, x_of, y_of,
}
import ./layer { Layer }
import ./pages { Pages }
import ./queue { Queue }
import ./route { Route }
import ./sweep { Cost, Jumps, Swept }

// What stays the same throughout one search.
pub data Query { layer: read Layer, goal: Cell }

// The memory for one search at a time. It has room for a node in every cell, so it can't run out.
//
// A node is a cell that the search has reached, and the cheapest way there that it knows. Its
// priority is the cost of that way, plus an estimate of the rest.
pub type Search {
  cells: List<Cell>,
  parents: List<u32>,
  turns: List<Turns>,
  node_count: u32 = 0,
  node_at: Pages,
  queue: Queue,
  jumps: Jumps = Jumps {},
}

// Node 0 stands for every cell that hasn't been reached. Any way to a cell is better than that
// one's.
const unreached = 0
const start_node = 1

pub fn Search.new(width: Side, height: Side) -> Search {
  capacity = width * height + 1
  var queue = Queue.new(capacity)
  queue.push(unreached, Int.max_value())
  Search {
    cells: List.filled(capacity, u32(0)),
    parents: List.filled(capacity, u32(0)),
    turns: List.filled(capacity, u8(0)),
    node_at: Pages.new(width, height),
    queue,
  }
}

// Forgets the last search, and starts another. The start and the goal have to be open, and differ.
pub simd fn Search.begin(edit self, query: Query, start: Cell) {
  @node_at.clear(@cells[..@node_count])
  @node_count = start_node
  priority = estimate(start, query.goal)
  @queue.reset(priority)
  @offer(start, priority, start_node, 0)

  // The start jumps in all eight directions. Their order decides between routes that tie.
  _ = @queue.pop()
  for (diagonal, wanted) in [
    (0, all_jumps),
    (1, ~straight_jumps),
    (3, straight_jumps),
    (2, all_jumps),
    (3, all_jumps),
  ] {
    @follow_diagonal(query, start_node, diagonal, wanted)
  }
}

// Which of a sweep's jumps to make. The first two go straight from the cell where it starts.
const all_jumps: u32 = 0xffff
const straight_jumps: u32 = 3

// `found` holds the goal's node.
pub type Progress = found(u32) | exhausted | unfinished

// Expands up to `count` more nodes.
pub simd fn Search.advance(edit self, query: Query, count: Size) -> Progress {
  for _ in 0..count {
    id = @queue.pop() else return :exhausted
    if @cells[id] == query.goal { return :found(id) }

    var diagonals = @turns[id] & ~from_column
    while diagonals != 0 {
      @follow_diagonal(query, id, diagonals.trailing_zeros(), all_jumps)
      diagonals &= diagonals - 1
    }
  }

  :unfinished
}

// Follows the parents back from the goal's node.
pub fn Search.trace(self, last: u32, edit route: Route) {
  var id = last
  route.begin(point_at(@cells[id]), @queue.priority_of(id))
  while @parents[id] != id {
    end = point_at(@cells[id])
    id = @parents[id]
    start = point_at(@cells[id])
    route.extend_to(bend_between(start, end))
    route.extend_to(start)
  }

  route.reverse()
}

// Offers all that a node can jump to from one of its diagonals, which are numbered as the bits of
// Turns are.
inline fn Search.follow_diagonal(
  edit self,
  query: Query,
  parent: u32,
  diagonal: Int,
  first_jumps: u32,
) {
  priority = @queue.priority_of(parent)
  var wanted = first_jumps, cost = i32(-estimate(@cells[parent], query.goal))
  var x = x_of(@cells[parent]), y = y_of(@cells[parent])

  // A node that was reached along a column makes its jump along that first.
  var swapped = if @turns[parent] & from_column != 0 { straight_jumps } else { 0 }
  loop {
    swept = sweep_toward(edit @jumps, query, x, y, diagonal, cost)
    var found = swept.found & wanted
    if found & straight_jumps != straight_jumps { swapped = 0 }
    while found != 0 {
      next = found.trailing_zeros()
      found &= found - 1
      j = next ^ Int((swapped >> next) & 1)
      turns = u8(fan.turns_at(@jumps.stops[j]))
      cell = Point { x: @jumps.xs[j], y: @jumps.ys[j] }.cell()
      @offer(cell, priority + @jumps.rises[j], parent, turns)
    }

    if not swept.goes_on or wanted == straight_jumps { return }
    (x, y) = (x + lanes * ((diagonal & 2) - 1), y + lanes * ((diagonal & 1) * 2 - 1))
    (cost, wanted, swapped) = (cost + lanes * diagonal_cost, all_jumps, 0)
  }
}

// Each direction gets its own copy of the sweep, with dx and dy as constants.
inline fn sweep_toward(
  edit jumps: Jumps,
  query: Query,
  x: Coordinate,
  y: Coordinate,
  diagonal: Int,
  cost: Cost,
) -> Swept {
  simd512.enable()
  Query { layer, goal } = query
  match diagonal {
    0 => jumps.sweep(layer, goal, Ray { x, y, dx: -1, dy: -1 }, cost)
    1 => jumps.sweep(layer, goal, Ray { x, y, dx: -1, dy: 1 }, cost)
    2 => jumps.sweep(layer, goal, Ray { x, y, dx: 1, dy: -1 }, cost)
    else => jumps.sweep(layer, goal, Ray { x, y, dx: 1, dy: 1 }, cost)
  }
}

// Queues a node, unless its cell has already been reached as cheaply.
inline fn Search.offer(edit self, cell: Cell, priority: Int, parent: u32, turns: Turns) {
  var id = @node_at.get(cell)
  if @queue.priority_of(id) <= priority { return }
  if id == unreached {
    id = @node_count
    @node_count += 1
    @node_at.set(cell, id)
    @cells[id] = cell
  } else {
    // It's still in the queue, since no node after it could lead to a cheaper way there.
    @queue.remove(id)
  }

  @parents[id] = parent
  @turns[id] = turns
  @queue.push(id, priority)
}
