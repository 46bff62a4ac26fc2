// The answer to a search, in a buffer that each search reuses, or else the reason why there's none.
import ./geometry { Place, Point, open_cost }
import ./layer { Layer }
import ./proofs/paths { going_goes_on, is_leg, is_path, leg_goes_both_ways, path_cost }

part proofs/route

// Why a search found nothing. A start or a goal is blocked if the unit doesn't fit there.
pub type NoRoute = start_blocked | goal_blocked | unreachable

NoRoute is Shown {
  fn text(self) -> Text {
    match self {
      :start_blocked => "the unit doesn't fit at its start"
      :goal_blocked => "the unit doesn't fit at its goal"
      :unreachable => "the unit can't get from its start to its goal"
    }
  }
}

// This is unique so that nobody copies the whole buffer by accident. To keep a route, copy its
// waypoints.
pub unique type Route { pub readonly cost: Int = 0, buffer: List<Point>, count: Size = 0 }
  where count <= buffer.size, buffer.size > 0

// The start, each cell where the unit turns, and the goal. Each is in line with the one before it:
// across, down or diagonally. If the start is the goal, there's only one.
pub fn Route.waypoints(self) -> [Point] { @buffer[..@count] }

internal fn Route.capacity(self) -> Size { @buffer.size }

internal fn Route.new(capacity: Size) -> Route {
  require capacity > 0
  claim result.capacity() == capacity

  Route { buffer: List.filled(capacity, Point { x: 0, y: 0 }) }
}

internal fn Route.begin(edit self, cell: Point, cost: Int) {
  claim @waypoints() == [cell] and @cost == cost and @capacity() == (old self).capacity()

  @buffer[0] = cell
  @count = 1
  @cost = cost
}

// Adds a straight leg. One that carries on from the last only moves the last waypoint.
internal fn Route.extend_to(edit self, cell: Point) {
  proved require @waypoints().size > 0 and extended(@waypoints(), cell).size <= @capacity()
  claim @waypoints() == extended((old self).waypoints(), cell) and @cost == old @cost
  claim @capacity() == (old self).capacity()

  end = @buffer[@count - 1]
  if cell == end { return }
  if @count == 1 or heading(@buffer[@count - 2], end) != heading(end, cell) { @count += 1 }

  @buffer[@count - 1] = cell
}

internal fn Route.reverse(edit self) {
  claim @waypoints() == (old self).waypoints().reversed() and @cost == old @cost
  claim @capacity() == (old self).capacity()

  @buffer[..@count].reverse()
}

fn heading(start: Point, end: Point) -> (Int, Int) {
  (Int(end.x > start.x) - Int(end.x < start.x), Int(end.y > start.y) - Int(end.y < start.y))
}
