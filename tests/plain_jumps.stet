// Jump point search, a cell at a time and with no shortcuts. Dijkstra's search says what a route
// has to cost, and this says which of the cheapest routes is given. It uses none of the package's
// code.
import ./plain { PlainMap, step_cost }

type Cell = (Int, Int)

// The cheapest known way to a cell. Visits are numbered as they're queued.
type Visit { cost: Int, parent: Cell, dx: Int, dy: Int, number: Int = 0 }

type Search {
  map: read PlainMap,
  size: Int,
  goal: Cell,
  visits: Map<Cell, Visit> = Map(),
  queue: Heap<(Int, Int, Cell)> = Heap(),  // The lowest priority is first, and then the newest.
  queued: Int = 0,
  lowest: Int,
}

// Returns the start, each turn and the goal, or nothing if there's no route.
pub fn waypoints(
  map: PlainMap,
  start: (Int, Int),
  goal: (Int, Int),
  size: Int,
) -> List<(Int, Int)> {
  var search = Search { map, size, goal, lowest: open_cost(start, goal) }
  search.offer(start, Visit { cost: 0, parent: start, dx: 0, dy: 0 })
  while search.queue.pop((a, b) => a < b) is some((priority, age, cell)) {
    visit = search.visits[cell]
    if visit.number != -age { continue }
    search.lowest = priority
    if priority < visit.cost + open_cost(cell, goal) {
      search.enqueue(cell, visit)
    } else if cell == goal {
      return search.trace()
    } else {
      search.expand(cell, visit)
    }
  }

  []
}

fn open_cost(start: Cell, end: Cell) -> Int {
  (across, down) = ((end.0 - start.0).abs(), (end.1 - start.1).abs())
  min(across, down) * step_cost(1, 1) + (across - down).abs() * step_cost(1, 0)
}

fn Search.offer(edit self, cell: Cell, visit: Visit) {
  if @visits.get(cell) is some(known) and known.cost <= visit.cost { return }
  @enqueue(cell, visit)
}

// A priority that's far ahead is reached in stages, which counts when ties are broken.
fn Search.enqueue(edit self, cell: Cell, visit: Visit) {
  @queued += 1
  @visits[cell] = Visit { ..visit, number: @queued }
  priority = min(visit.cost + open_cost(cell, @goal), @lowest + 4_095)
  @queue.push((priority, -@queued, cell), (a, b) => a < b)
}

fn Search.expand(edit self, cell: Cell, visit: Visit) {
  (dx, dy) = (visit.dx, visit.dy)
  var steps: List<(Int, Int)> = [(dx, dy)]
  if dx == 0 and dy == 0 {
    steps = [(-1, 0), (0, -1), (-1, -1), (-1, 1), (1, 0), (0, 1), (1, -1), (1, 1)]
  } else if dx != 0 and dy != 0 {
    steps = [(dx, 0), (0, dy), (dx, dy)]
  } else {
    for side in [-1, 1] {
      (side_x, side_y) = (side * dy.abs(), side * dx.abs())
      if @has_wall_ended(cell, dx, dy, side) {
        steps.extend([(side_x, side_y), (dx + side_x, dy + side_y)])
      }
    }
  }

  for (step_x, step_y) in steps {
    @jump(cell, Visit { cost: visit.cost, parent: cell, dx: step_x, dy: step_y })
  }
}

fn Search.has_wall_ended(self, cell: Cell, dx: Int, dy: Int, side: Int) -> Bool {
  (x, y) = (cell.0 + side * dy.abs(), cell.1 + side * dx.abs())
  @map.fits(x, y, @size) and not @map.fits(x - dx, y - dy, @size)
}

fn Search.jump(edit self, start: Cell, way: Visit) {
  (dx, dy) = (way.dx, way.dy)
  is_diagonal = dx != 0 and dy != 0
  limit = way.cost + open_cost(start, @goal) + 14 * step_cost(1, 0)
  var cell = start, cost = way.cost
  while @map.can_step(cell.0, cell.1, dx, dy, @size) {
    (cell, cost) = ((cell.0 + dx, cell.1 + dy), cost + step_cost(dx, dy))
    is_node = if is_diagonal {
      cost + open_cost(cell, @goal) > limit
    } else {
      @has_wall_ended(cell, dx, dy, -1) or @has_wall_ended(cell, dx, dy, 1)
    }

    if is_node or cell == @goal {
      @offer(cell, Visit { ..way, cost })
      return
    }

    if is_diagonal {
      @jump(cell, Visit { ..way, cost, dy: 0 })
      @jump(cell, Visit { ..way, cost, dx: 0 })
    }
  }
}

// Walks back from the goal, and notes each cell where the step changes. Going that way, the
// straight steps to a parent come before the diagonal ones.
fn Search.trace(self) -> List<Cell> {
  var turns = List<Cell>(), cell = @goal, parent = @visits[@goal].parent, last_step = (0, 0)
  while cell != parent {
    (across, down) = (parent.0 - cell.0, parent.1 - cell.1)
    longer = max(across.abs(), down.abs())
    step = (across / longer, down / longer)
    if step != last_step { turns.push(cell) }
    (cell, last_step) = ((cell.0 + step.0, cell.1 + step.1), step)
    if cell == parent { parent = @visits[cell].parent }
  }

  turns.push(cell)
  turns.reversed()
}
