// Jump point search, for units that may not cut corners.
//
// Among routes of equal cost, it only follows those that take their diagonal steps first. Such a
// route can only turn away from its heading just past the end of a wall, so those jump points are
// the nodes of an A* search. A node is reached from its parent by some diagonal steps and then some
// straight ones, and the cell where they meet needs no node of its own.
import ./geometry { Point, Side }
import ./layer { Layer }
import ./lines { Lines }
import ./queue { Queue }
import ./route { Route }

// 99 / 70 is within 0.01% of the square root of 2. The search's pruning relies on a diagonal step
// costing more than one straight step, and less than two.
pub const straight_cost = 70
pub const diagonal_cost = 99

// How much a diagonal may add to a route's estimate before it's put off. This only affects speed:
// without it, every search on open ground would scan the whole map.
const max_detour = 14 * straight_cost

// A cell that the search has reached, and the cheapest way there that it knows. dx and dy are that
// way's last step. The start has no last step, and is its own parent.
type Node { cost: Int, parent: u32, x: u16, y: u16, dx: i8, dy: i8 }

// What stays the same throughout one search.
pub data Query { layer: read Layer, goal: Point }

// The memory for one search at a time. It has room for a node in every cell, so it can't run out.
pub type Search {
  width: Side,
  nodes: List<Node>,
  node_count: u32 = 0,
  // A bit for each cell that has a node. It's small enough to stay in the cache, unlike node_at,
  // which is only read where a bit is set and so never needs clearing.
  reached: List<u64>,
  node_at: List<u32>,
  queue: Queue,
}

pub fn Search.new(width: Side, height: Side) -> Search {
  cells = width * height
  Search {
    width,
    nodes: List.filled(cells, Node { cost: 0, parent: 0, x: 0, y: 0, dx: 0, dy: 0 }),
    reached: List.filled(cells.ceil_div(64), u64(0)),
    node_at: List.filled(cells, u32(0)),
    queue: Queue.new(cells),
  }
}

// Forgets the last search, and starts another. Both the start and the goal have to be open.
pub fn Search.begin(edit self, query: Query, start: Point) {
  for node in @nodes[..@node_count] { @reached[@cell_number(node) >> 6] = 0 }
  @node_count = 0
  @queue.reset(query.estimate(start.x, start.y))
  @offer(query, Node { cost: 0, parent: 0, x: u16(start.x), y: u16(start.y), dx: 0, dy: 0 })
}

inline fn Search.cell_number(self, node: Node) -> Int { Int(node.y) * @width + node.x }

// `found` holds the goal's node.
pub type Progress = found(u32) | exhausted | unfinished

// Expands up to `count` more nodes.
pub fn Search.advance(edit self, query: Query, count: Size) -> Progress {
  for _ in 0..count {
    id = @queue.pop() else return :exhausted
    if query.is_goal(@nodes[id].x, @nodes[id].y) { return :found(id) }
    @expand(query, id)
  }

  :unfinished
}

// Follows the parents back from the goal's node.
pub fn Search.trace(self, last: u32, edit route: Route) {
  var id = last
  route.begin(@nodes[id].cell(), @nodes[id].cost)
  while @nodes[id].parent != id {
    end = @nodes[id].cell()
    id = @nodes[id].parent
    start = @nodes[id].cell()
    route.extend_to(bend_between(start, end))
    route.extend_to(start)
  }

  route.reverse()
}

fn Node.cell(self) -> Point { Point { x: @x, y: @y } }

// Where the diagonal steps from a node's parent end, and the straight ones begin.
fn bend_between(start: Point, end: Point) -> Point {
  steps = min((end.x - start.x).abs(), (end.y - start.y).abs())
  Point {
    x: start.x + (end.x - start.x).sign() * steps,
    y: start.y + (end.y - start.y).sign() * steps,
  }
}

// Jumps from a node in each direction that a cheapest route through it could need.
inline fn Search.expand(edit self, query: Query, id: u32) {
  node = @nodes[id]
  here = Trail { parent: id, cost: node.cost, x: node.x, y: node.y }
  dx = Int(node.dx)
  dy = Int(node.dy)
  if dx == 0 and dy == 0 {
    for step in [-1, 1] {
      @jump_across(query, here, step)
      @jump_down(query, here, step)
      @jump_diagonally(query, here, step, -1)
      @jump_diagonally(query, here, step, 1)
    }
  } else if dy == 0 {
    @jump_across(query, here, dx)
    for side in [-1, 1] {
      if wall_has_ended(query.layer.rows, here.x, here.y + side, dx) {
        @jump_down(query, here, side)
        @jump_diagonally(query, here, dx, side)
      }
    }
  } else if dx == 0 {
    @jump_down(query, here, dy)
    for side in [-1, 1] {
      if wall_has_ended(query.layer.columns, here.y, here.x + side, dy) {
        @jump_across(query, here, side)
        @jump_diagonally(query, here, side, dy)
      }
    }
  } else {
    @jump_across(query, here, dx)
    @jump_down(query, here, dy)
    @jump_diagonally(query, here, dx, dy)
  }
}

inline fn wall_has_ended(lines: Lines, x: Int, y: Int, step: Int) -> Bool {
  lines.is_blocked(x - step, y) & (not lines.is_blocked(x, y))
}

// How far a jump has got from the node `parent`, and the whole cost of getting there.
type Trail { parent: u32, cost: Int, x: Int, y: Int }

inline fn Trail.moved(self, dx: Int, dy: Int, steps: Int) -> Trail {
  step_cost = if dx == 0 or dy == 0 { straight_cost } else { diagonal_cost }
  Trail { parent: @parent, cost: @cost + steps * step_cost, x: @x + dx * steps, y: @y + dy * steps }
}

inline fn Trail.node(self, dx: Int, dy: Int) -> Node {
  Node { cost: @cost, parent: @parent, x: u16(@x), y: u16(@y), dx: i8(dx), dy: i8(dy) }
}

inline fn Search.jump_across(edit self, query: Query, trail: Trail, dx: Int) {
  steps = jump(query.layer.rows, trail.x, trail.y, dx, query.goal.x, query.goal.y) else return
  @offer(query, trail.moved(dx, 0, steps).node(dx, 0))
}

inline fn Search.jump_down(edit self, query: Query, trail: Trail, dy: Int) {
  steps = jump(query.layer.columns, trail.y, trail.x, dy, query.goal.y, query.goal.x) else return
  @offer(query, trail.moved(0, dy, steps).node(0, dy))
}

// The number of steps along a line to the goal or a jump point, or none if a wall comes first.
inline fn jump(lines: Lines, x: Int, y: Int, step: Int, goal_x: Int, goal_y: Int) -> Int? {
  stop = if step > 0 { lines.scan_forward(x, y) } else { lines.scan_backward(x, y) }
  steps_to_goal = (goal_x - x) * step
  if y == goal_y and 0 < steps_to_goal < stop.distance { return steps_to_goal }
  if stop.is_wall { none } else { stop.distance }
}

// Walks a diagonal, and jumps along the row and the column of each cell on it. If it strays far
// from the goal, it leaves a node from which to carry on, should the search ever need to.
fn Search.jump_diagonally(edit self, query: Query, start: Trail, dx: Int, dy: Int) {
  // Each direction gets its own copy of the loop, with dx and dy as constants.
  match (dx > 0, dy > 0) {
    (true, true) => @walk_diagonal(query, start, 1, 1)
    (true, false) => @walk_diagonal(query, start, 1, -1)
    (false, true) => @walk_diagonal(query, start, -1, 1)
    (false, false) => @walk_diagonal(query, start, -1, -1)
  }
}

inline fn Search.walk_diagonal(edit self, query: Query, start: Trail, dx: Int, dy: Int) {
  limit = start.cost + query.estimate(start.x, start.y) + max_detour
  var trail = start
  while query.layer.can_step_diagonally(trail.x, trail.y, dx, dy) {
    trail = trail.moved(dx, dy, 1)
    rest = query.estimate(trail.x, trail.y)
    if rest == 0 or trail.cost + rest > limit {
      @offer(query, trail.node(dx, dy))
      return
    }

    @jump_across(query, trail, dx)
    @jump_down(query, trail, dy)
  }
}

// Queues a node, unless its cell has already been reached as cheaply.
fn Search.offer(edit self, query: Query, node: Node) {
  cell = @cell_number(node)
  bit = u64(1) << (cell & 63)
  var id = @node_count
  if @reached[cell >> 6] & bit != 0 {
    id = @node_at[cell]
    if @nodes[id].cost <= node.cost { return }

    // It's still in the queue, since no node after it could lead to a cheaper way there.
    @queue.remove(id)
  } else {
    @node_count += 1
    @reached[cell >> 6] |= bit
    @node_at[cell] = id
  }

  @nodes[id] = node
  @queue.push(id, node.cost + query.estimate(node.x, node.y))
}

inline fn Query.is_goal(self, x: Int, y: Int) -> Bool { (x == @goal.x) & (y == @goal.y) }

// What the rest of a route would cost if nothing were in its way.
inline fn Query.estimate(self, x: Int, y: Int) -> Int {
  across = (@goal.x - x).abs()
  down = (@goal.y - y).abs()
  max(across, down) * straight_cost + min(across, down) * (diagonal_cost - straight_cost)
}
