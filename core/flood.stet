// Finds out how near a unit can get to its targets, by visiting every position that it can walk to.
// It only takes straight steps, since a diagonal step needs room for those too.
import ./bounds { Distance }
import ./distances { Distances }
import ./geometry { Cell, Place, Point, Side, place_of, point_at }
import ./layer { Layer }
import ./nodes { cells_fit_the_map }
import ./proofs/cheapest { Budget }
import ./proofs/jumps { is_straight }
import ./proofs/paths { can_reach, can_step, is_direction, is_open, step_cost, step_reaches }
import ./scout { Visit }
import ./table { Table }
import ./targets { Vicinity }

part proofs/flood

pub type Flood {
  cells: List<Cell>,  // Those that it has reached, in order.
  count: Size = 0,
  numbers: Table<u32>,  // Each cell's place in that list, from 1 up, or else 0.
}
  claim @cells.size == @numbers.width * @numbers.height

pub fn Flood.has_size(self, width: Int, height: Int) -> Bool {
  @numbers.width == width and @numbers.height == height
}

pub fn Flood.new(width: Side, height: Side) -> Flood {
  claim result.has_size(width, height)

  Flood { cells: List.filled(width * height, u32(0)), numbers: Table.new(width, height, u32(0)) }
}

// The least distance that a unit can get to, and a place that's that near.
pub data Nearest { distance: Distance, best: ProofOnly<Visit> }

pub fn Flood.find_nearest(
  edit self,
  layer: Layer,
  start: Point,
  distances: Distances,
  near: ProofOnly<Vicinity>,
) -> Nearest {
  proved require @covers(layer) and is_open(layer, start.place())
  proved require distances.are_to(near, layer.rows.length, layer.rows.count)
  claim @is_like(old self)
  claim result.is_right(layer, start.place(), near)

  @numbers.fill(layer.rows.length, layer.rows.count, 0)
  @count = 0
  @reach(layer, proof_only(start.place()), start.x, start.y)
  var nearest = Nearest {
    distance: distances.get(start.x, start.y),
    best: proof_only(Visit { place: start.place(), cost: 0 }),
  }

  var visited: Size = 0
  while visited < @count {
    // The unit can get to each cell on the list, and none is there twice.
    invariant @is_listed(layer, start.place())
    invariant nearest.is_reached(layer, start.place(), near)
    invariant @has_visited(layer, near, visited, nearest.distance)
    decreases @cells.size - visited

    Point { x, y } = point_at(@cells[visited])
    spec was = self
    spec least = nearest.distance
    proof neighbors_are_reached(self, layer, start.place(), visited)
    if distances.get(x, y) < nearest.distance {
      spec best = Visit { place: Place { x, y }, cost: 70 * visited }
      nearest = Nearest { distance: distances.get(x, y), best: proof_only(best) }
    }

    @reach(layer, proof_only(start.place()), x - 1, y)
    @reach(layer, proof_only(start.place()), x + 1, y)
    @reach(layer, proof_only(start.place()), x, y - 1)
    @reach(layer, proof_only(start.place()), x, y + 1)
    proof one_more_is_visited(
      was,
      self,
      layer,
      start.place(),
      near,
      visited,
      least,
      nearest.distance,
    )
    visited += 1
  }

  prove every place: Place {
    every budget: Budget {
      if can_reach(layer, start.place(), place, budget.cost) {
        near.distance(place) >= nearest.distance
      }
    }
  } by {
    flood_misses_nothing(self, layer, start.place(), near, nearest.distance, place, budget.cost)
  }

  nearest
}

// Adds a cell to the list, unless it's blocked or is there already.
inline fn Flood.reach(edit self, layer: Layer, start: ProofOnly<Place>, x: Int, y: Int) {
  spec place = Place { x, y }
  proved require @is_listed(layer, start)
    and -1 <= x <= layer.rows.length
    and -1 <= y <= layer.rows.count
  proved require not is_open(layer, place) or is_within_steps(layer, start, place, @count)
  claim @is_like(old self)
  claim @is_listed(layer, start) and @extends(old self, layer)
  claim not is_open(layer, place) or @has(layer, place)

  if layer.rows.is_blocked(x, y) { return }
  if @numbers.get(x, y) != 0 { return }
  proof new_cell_has_room(self, layer, start, Point { x, y }.cell())
  @cells[@count] = Point { x, y }.cell()
  @count += 1
  @numbers.set(x, y, u32(@count))
}
