import random
import ../bench/hazards { Hazard }
import ../tests/helpers { plain_targets }
import ../tests/plain { PlainMap }
import ../tests/plain_near
import ./geometry { Area }
import ./grid { Grid }
import ./room { room_for }
import ./route { Route }
import ./targets { Targets }

fn Search.run_by_scans(edit self, query: Query) -> Status {
  var allowance = Allowance { left: 1 << 56 }
  expect @begin(query, edit allowance)
  @advance(query, @nodes.width * @nodes.height, edit allowance)
}

test "a search finds the cheapest way into reach of any target, if there is one" (seed: u32) {
  var rng = random.new(seed)
  (width, height) = if rng.chance(0.5) { (90, 16) } else { (16, 90) }
  share = if rng.chance(0.5) { 0.5 * rng.float() } else { 0.02 }
  walls = List.filled_by(width * height, i => i != 500 and rng.chance(share))
  plain = PlainMap.filled_by(width, height, (x, y) => walls[y * width + x])
  grid = Grid.filled_by(width, height, cell => plain.is_blocked(cell.x, cell.y))
  start = Point { x: 500 % width, y: 500 / width }
  areas = List.filled_by(rng.between(1, 3), _ => {
    Area { x: rng.below(width - 2), y: rng.below(height - 1), width: 3, height: 2 }
  })

  targets = plain_targets(areas)
  reach = rng.below(500)
  best = plain_near.best(plain, plain.costs_from(start.x, start.y, 1), 1, targets, reach)
  if best.has_arrived and best.cost == 0 { return }  // That needs no search.

  query = Query {
    layer: grid.layer(1),
    start: start.cell(),
    goal: :near(Targets { areas, unit_size: 1, reach }),
  }

  var search = Search.new(width, height)
  match search.run_by_scans(query) {
    :found(id) => {
      end = search.nodes.cell_of(id)
      expect best.has_arrived and best.ends.has((x_of(end), y_of(end)))
      expect search.nodes.priority_of(id) == best.cost
    }
    else => expect not best.has_arrived
  }
}

// Every node that a search has made, in order, with its priority.
fn Search.nodes_made(self, count: Int) -> List<(Cell, Int)> {
  List.filled_by(count, i => (@nodes.cell_of(u32(i + 1)), @nodes.priority_of(u32(i + 1))))
}

fn Search.way_to(self, layer: Layer, last: u32) -> List<Point> {
  var way = Route.new(room_for(@nodes.width, @nodes.height))
  @nodes.trace(layer, last, edit way)
  copy way.waypoints()
}

test "a search by a chart makes the same nodes as one by scans, and takes the same way" (
  seed: u32,
) {
  var rng = random.new(seed)
  (width, height) = (rng.between(10, 110), rng.between(10, 110))
  var grid = hazards.draw(Hazard.all[rng.below(Hazard.all.size)], width, height, edit rng)
  hazards.add_wall(edit grid, rng.below(width), rng.below(9))
  var scanned = Search.new(width, height), charted = Search.new(width + rng.below(9), height + 1)
  var chart = Chart.new(charted.nodes.width, charted.nodes.height)
  for _ in 0..4 {
    areas =
      List.filled_by(rng.between(2, 5), _ => Area { x: rng.below(width), y: rng.below(height) })
    (start, end) = (Point { x: areas[0].x, y: areas[0].y }, Point { x: areas[1].x, y: areas[1].y })
    grid.open(areas[0])
    grid.open(areas[1])
    goal: Goal = if rng.chance(0.5) {
      :at(end.cell())
    } else {
      :near(Targets { areas: areas[1..], unit_size: 1, reach: rng.below(300) })
    }

    if goal.has(start.cell()) { continue }
    query = Query { layer: grid.layer(1), start: start.cell(), goal }
    chart.draw(query.layer, goal)
    found = charted.run_by_chart(query, chart)
    if scanned.run_by_scans(query) is :found(id) {
      expect found == id and charted.nodes_made(id) == scanned.nodes_made(id)
      expect charted.way_to(query.layer, id) == scanned.way_to(query.layer, id)
    } else {
      expect found is none
    }
  }
}
