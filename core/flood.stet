// Finds out how near a unit can get to its targets, by visiting every position that it can walk to.
// It only takes straight steps, since a diagonal step needs room for those too.
import ./bounds { Distance, max_distance }
import ./distances { Distances }
import ./geometry { Cell, Point, Side, point_at }
import ./layer { Layer }
import ./table { Table }

pub type Flood {
  cells: List<Cell>,  // Those that it has reached, in order.
  count: Size = 0,
  numbers: Table<u32>,  // Each cell's place in that list, from 1 up, or else 0.
}

pub fn Flood.new(width: Side, height: Side) -> Flood {
  Flood { cells: List.filled(width * height, u32(0)), numbers: Table.new(width, height, u32(0)) }
}

pub fn Flood.least_distance(
  edit self,
  layer: Layer,
  start: Point,
  distances: Distances,
) -> Distance {
  @numbers.fill(layer.rows.length, layer.rows.count, 0)
  @count = 0
  @reach(layer, start.x, start.y)
  var least: Distance = max_distance, visited = 0
  while visited < @count {
    Point { x, y } = point_at(@cells[visited])
    least = min(least, distances.get(x, y))
    @reach(layer, x - 1, y)
    @reach(layer, x + 1, y)
    @reach(layer, x, y - 1)
    @reach(layer, x, y + 1)
    visited += 1
  }

  least
}

// Adds a cell to the list, unless it's blocked or is there already.
inline fn Flood.reach(edit self, layer: Layer, x: Int, y: Int) {
  if layer.rows.is_blocked(x, y) or @numbers.get(x, y) != 0 { return }
  @cells[@count] = Point { x, y }.cell()
  @count += 1
  @numbers.set(x, y, u32(@count))
}
