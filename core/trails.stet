// Where a search by a chart has already followed a diagonal, so that it can skip that part the next
// time.
import ./geometry { Place, Side }
import ./layer { Layer }
import ./nodes { Nodes }
import ./proofs/cheapest { Costs, Trip, swept_stays }
import ./proofs/paths { can_go, can_step, is_open, open_place_is_on_map }
import ./stride { Stride }
import ./table { Table }

part proofs/trails

pub type Trails { table: Table<Trail> }

// Says that a diagonal came to a cell for this cost, and jumped from there and the next `steps`
// cells.
data Trail { cost: Int = 0, steps: u16 = 0, dx: i8 = 0, dy: i8 = 0 }

// To save memory, trails are only left in every eighth column.
const trail_spacing = 8

pub fn Trails.new(width: Side, height: Side) -> Trails {
  claim result.covers(width, height)

  Trails { table: Table.new(width.ceil_div(trail_spacing), height, Trail {}) }
}

pub fn Trails.clear(edit self, layer: Layer, _nodes: Nodes) {
  proved require @covers(layer.rows.length, layer.rows.count)
  claim @is_like(old self) and @are_true(layer, _nodes)

  @table.fill(layer.rows.length.ceil_div(trail_spacing), layer.rows.count, Trail {})
}

// Notes how far a diagonal went from each cell that it didn't skip, so the next can skip it all at
// once.
pub inline fn Trails.leave(edit self, layer: Layer, nodes: Nodes, origin: Stride, steps: Int) {
  spec trip = nodes.trip(layer)
  proved require @are_true(layer, nodes) and origin.is_in_range() and 0 <= steps < 65_535
  proved require can_go(layer, origin.place(), origin.dx, origin.dy, steps)
  proved require trip.has_swept(
    nodes.log.costs,
    origin.place(),
    origin.dx,
    origin.dy,
    origin.cost,
    1,
    steps + 1,
  )
  claim @are_true(layer, nodes) and @is_like(old self)

  var done = 1
  while done < steps {
    decreases steps - done

    proof rest_is_swept(trip, nodes.log.costs, origin, steps, done)
    stride = origin.after(done)
    skipped = @steps_from(layer, nodes, stride)
    @leave_one(layer, nodes, stride, steps - done)
    done += 1 + skipped
  }
}

inline fn Trails.leave_one(edit self, _layer: Layer, _nodes: Nodes, stride: Stride, steps: Int) {
  proved require @are_true(_layer, _nodes) and is_open(_layer, stride.place()) and steps < 65_535
  proved require stride.has_swept(_nodes.trip(_layer), _nodes.log.costs, steps)
  claim @are_true(_layer, _nodes) and @is_like(old self)

  if stride.x % trail_spacing != 0 { return }
  trail = Trail { cost: stride.cost, steps: u16(steps), dx: i8(stride.dx), dy: i8(stride.dy) }
  @table.set(stride.x / trail_spacing, stride.y, trail)
}

// How many steps an earlier diagonal went on from here, if it came as cheaply, or else 0.
pub inline fn Trails.steps_from(self, _layer: Layer, _nodes: Nodes, stride: Stride) -> Int {
  proved require @are_true(_layer, _nodes) and is_open(_layer, stride.place())
  claim 0 <= result <= 65_535
  claim result == 0 or stride.has_swept(_nodes.trip(_layer), _nodes.log.costs, result)

  proof open_place_is_on_map(_layer, stride.place())
  if stride.x % trail_spacing != 0 { return 0 }
  trail = @table.get(stride.x / trail_spacing, stride.y)
  if trail.dx != stride.dx or trail.dy != stride.dy or trail.cost > stride.cost { return 0 }
  proof if trail.steps > 0 {
    sweeps_join(
      _nodes.trip(_layer),
      _nodes.log.costs,
      stride.place(),
      stride.dx,
      stride.dy,
      stride.cost,
      0,
      0,
      trail.cost,
      trail.steps + 1,
    )
  }

  trail.steps
}
