// The slow and obvious version that the package is tested against. It's written from the spec's
// words, and uses none of the package's code.

pub type PlainMap { pub readonly width: Int, pub readonly height: Int, blocked: List<Bool> }

pub fn PlainMap.new(width: Int, height: Int) -> PlainMap {
  PlainMap { width, height, blocked: List.filled(width * height, false) }
}

pub fn PlainMap.filled_by(width: Int, height: Int, is_blocked: fn(Int, Int) -> Bool) -> PlainMap {
  blocked = List.filled_by(width * height, i => is_blocked(i % width, i / width))
  PlainMap { width, height, blocked }
}

pub fn PlainMap.is_blocked(self, x: Int, y: Int) -> Bool {
  x < 0 or y < 0 or x >= @width or y >= @height or @blocked[y * @width + x]
}

pub fn PlainMap.fill(edit self, x: Int, y: Int, width: Int, height: Int, is_blocked: Bool) {
  for row in y..y + height {
    for column in x..x + width { @blocked[row * @width + column] = is_blocked }
  }
}

pub fn PlainMap.fits(self, x: Int, y: Int, size: Int) -> Bool { @is_open(x, y, size, size) }

fn PlainMap.is_open(self, x: Int, y: Int, width: Int, height: Int) -> Bool {
  for row in y..y + height {
    for column in x..x + width {
      if @is_blocked(column, row) { return false }
    }
  }

  true
}

// A step is allowed if the whole rectangle around the unit's two positions is open.
pub fn PlainMap.can_step(self, x: Int, y: Int, dx: Int, dy: Int, size: Int) -> Bool {
  @is_open(min(x, x + dx), min(y, y + dy), size + dx.abs(), size + dy.abs())
}

pub fn step_cost(dx: Int, dy: Int) -> Int {
  if dx != 0 and dy != 0 { 99 } else { 70 }
}

// Dijkstra's search. Returns the cost of reaching each cell, row by row.
pub fn PlainMap.costs_from(self, start_x: Int, start_y: Int, size: Int) -> List<Int?> {
  var costs = List<Int?>.filled(@width * @height, none), queue = Heap<(Int, Int, Int)>()
  if @fits(start_x, start_y, size) { queue.push((0, start_x, start_y), (a, b) => a.0 < b.0) }
  while queue.pop((a, b) => a.0 < b.0) is some((cost, x, y)) {
    if costs[y * @width + x] is not none { continue }
    costs[y * @width + x] = cost
    for dy in -1..=1 {
      for dx in -1..=1 {
        if @can_step(x, y, dx, dy, size) and costs[(y + dy) * @width + x + dx] is none {
          queue.push((cost + step_cost(dx, dy), x + dx, y + dy), (a, b) => a.0 < b.0)
        }
      }
    }
  }

  costs
}

// Walks from each waypoint to the next, a step at a time, and returns what that costs. Returns none
// if a step isn't allowed, or if the unit would pass a waypoint without turning.
pub fn PlainMap.walk(self, waypoints: [(Int, Int)], size: Int) -> Int? {
  var cost = 0, last_step = (0, 0)
  for i in 1..waypoints.size {
    var x = waypoints[i - 1].0, y = waypoints[i - 1].1
    (end_x, end_y) = waypoints[i]
    (dx, dy) = ((end_x - x).sign(), (end_y - y).sign())
    if (dx, dy) == (0, 0) or (dx, dy) == last_step { return none }
    while x != end_x or y != end_y {
      if not @can_step(x, y, dx, dy, size) { return none }
      (x, y, cost) = (x + dx, y + dy, cost + step_cost(dx, dy))
    }

    last_step = (dx, dy)
  }

  cost
}
