// Jump point search, for units that may not cut corners.
//
// Among routes of equal cost, it only follows those that take their diagonal steps first. Such a
// route can only turn away from its heading just past the end of a wall, so those jump points are
// the nodes of an A* search. A node is reached from its parent by some diagonal steps and then some
// straight ones, and the cell where they meet needs no node of its own.
import cpu/simd512
import ./fan { Ray, Turns, from_column, lanes }
import ./geometry { Cell, Point, Side, diagonal_cost, estimate, point_at, x_of, y_of }
import ./layer { Layer }
import ./queue { Queue }
import ./route { Route }
import ./sweep { Jumps, Swept }

// A cell that the search has reached, and the cheapest way there that it knows. The start is its
// own parent.
type Node { priority: Int, parent: u32, cell: Cell, turns: Turns }

// What stays the same throughout one search.
pub data Query { layer: read Layer, goal: Cell }

// The memory for one search at a time. It has room for a node in every cell, so it can't run out.
pub type Search {
  width: Side,
  nodes: List<Node>,
  node_count: u32 = 0,
  // A bit for each cell that has a node. It's small enough to stay in the cache, unlike node_at,
  // which is only read where a bit is set and so never needs clearing.
  reached: List<u64>,
  node_at: List<u32>,
  queue: Queue,
  jumps: Jumps = Jumps {},
}

pub fn Search.new(width: Side, height: Side) -> Search {
  cells = width * height
  Search {
    width,
    nodes: List.filled(cells, Node { priority: 0, parent: 0, cell: 0, turns: 0 }),
    reached: List.filled(cells.ceil_div(64), u64(0)),
    node_at: List.filled(cells, u32(0)),
    queue: Queue.new(cells),
  }
}

// Forgets the last search, and starts another. Both the start and the goal have to be open.
pub fn Search.begin(edit self, query: Query, start: Cell) {
  for node in @nodes[..@node_count] { @reached[@cell_number(node) >> 6] = 0 }
  @node_count = 0
  priority = estimate(start, query.goal)
  @queue.reset(priority)
  @offer(Node { priority, parent: 0, cell: start, turns: 0 })
  if start == query.goal { return }

  // The start jumps in all eight directions. Their order decides between routes that tie.
  _ = @queue.pop()
  for (diagonal, wanted) in [
    (0, all_jumps),
    (1, ~straight_jumps),
    (3, straight_jumps),
    (2, all_jumps),
    (3, all_jumps),
  ] {
    @follow_diagonal(query, 0, diagonal, wanted)
  }
}

// Which of a sweep's jumps to make. The first two go straight from the cell where it starts.
const all_jumps: u32 = 0xffff
const straight_jumps: u32 = 3

inline fn Search.cell_number(self, node: Node) -> Int { y_of(node.cell) * @width + x_of(node.cell) }

// `found` holds the goal's node.
pub type Progress = found(u32) | exhausted | unfinished

// Expands up to `count` more nodes.
pub fn Search.advance(edit self, query: Query, count: Size) -> Progress {
  for _ in 0..count {
    id = @queue.pop() else return :exhausted
    if @nodes[id].cell == query.goal { return :found(id) }

    var diagonals = @nodes[id].turns & ~from_column
    while diagonals != 0 {
      @follow_diagonal(query, id, diagonals.trailing_zeros(), all_jumps)
      diagonals &= diagonals - 1
    }
  }

  :unfinished
}

// Follows the parents back from the goal's node.
pub fn Search.trace(self, last: u32, edit route: Route) {
  var id = last
  route.begin(point_at(@nodes[id].cell), @nodes[id].priority)
  while @nodes[id].parent != id {
    end = point_at(@nodes[id].cell)
    id = @nodes[id].parent
    start = point_at(@nodes[id].cell)
    route.extend_to(bend_between(start, end))
    route.extend_to(start)
  }

  route.reverse()
}

// Where the diagonal steps from a node's parent end, and the straight ones begin.
fn bend_between(start: Point, end: Point) -> Point {
  steps = min((end.x - start.x).abs(), (end.y - start.y).abs())
  Point {
    x: start.x + (end.x - start.x).sign() * steps,
    y: start.y + (end.y - start.y).sign() * steps,
  }
}

inline fn Search.follow_diagonal(
  edit self,
  query: Query,
  parent: u32,
  diagonal: Int,
  first_jumps: u32,
) {
  node = @nodes[parent]
  var wanted = first_jumps, cell = node.cell, cost = i32(-estimate(node.cell, query.goal))

  // A node that was reached along a column makes its jump along that first.
  var swapped = if node.turns & from_column != 0 { straight_jumps } else { 0 }
  loop {
    swept = sweep_toward(edit @jumps, query.layer, query.goal, cell, diagonal, cost)
    var found = swept.found & wanted
    if found & straight_jumps != straight_jumps { swapped = 0 }
    while found != 0 {
      next = found.trailing_zeros()
      found &= found - 1
      j = next ^ Int((swapped >> next) & 1)
      turns = u8(fan.turns_at(@jumps.stops[j]))
      @offer(Node {
        priority: node.priority + @jumps.rises[j],
        parent,
        cell: @jumps.cells[j],
        turns,
      })
    }

    if not swept.goes_on or wanted == straight_jumps { return }
    cell +%= strides[diagonal]
    (cost, wanted, swapped) = (cost + lanes * diagonal_cost, all_jumps, 0)
  }
}

// What a whole sweep adds to a cell, for each diagonal.
const strides = [stride(-1, -1), stride(-1, 1), stride(1, -1), stride(1, 1)]

fn stride(dx: Int, dy: Int) -> u32 { u32.wrap(lanes * (dy * 65_536 + dx)) }

// Each direction gets its own copy of the sweep, with dx and dy as constants.
simd fn sweep_toward(
  edit jumps: Jumps,
  layer: Layer,
  goal: Cell,
  cell: Cell,
  diagonal: Int,
  cost: i32,
) -> Swept {
  simd512.enable()
  (x, y) = (x_of(cell), y_of(cell))
  match diagonal {
    0 => jumps.sweep(layer, goal, Ray { x, y, dx: -1, dy: -1 }, cost)
    1 => jumps.sweep(layer, goal, Ray { x, y, dx: -1, dy: 1 }, cost)
    2 => jumps.sweep(layer, goal, Ray { x, y, dx: 1, dy: -1 }, cost)
    else => jumps.sweep(layer, goal, Ray { x, y, dx: 1, dy: 1 }, cost)
  }
}

// Queues a node, unless its cell has already been reached as cheaply.
inline fn Search.offer(edit self, node: Node) {
  cell = @cell_number(node)
  bit = u64(1) << (cell & 63)
  var id = @node_count
  if @reached[cell >> 6] & bit != 0 {
    id = @node_at[cell]
    if @nodes[id].priority <= node.priority { return }

    // It's still in the queue, since no node after it could lead to a cheaper way there.
    @queue.remove(id)
  } else {
    @node_count += 1
    @reached[cell >> 6] |= bit
    @node_at[cell] = id
  }

  @nodes[id] = node
  @queue.push(id, node.priority)
}
