import random
import ../tests/plain { PlainMap }
import ../tests/plain_near { Target }
import ./geometry { Area }
import ./grid { Grid }
import ./targets { Targets }

test "a search finds the cheapest way into reach of any target, if there is one" (seed: u32) {
  var rng = random.new(seed)
  (width, height) = if rng.chance(0.5) { (90, 16) } else { (16, 90) }
  share = if rng.chance(0.5) { 0.5 * rng.float() } else { 0.02 }
  walls = List.filled_by(width * height, i => i != 500 and rng.chance(share))
  plain = PlainMap.filled_by(width, height, (x, y) => walls[y * width + x])
  grid = Grid.filled_by(width, height, cell => plain.is_blocked(cell.x, cell.y))
  start = Point { x: 500 % width, y: 500 / width }
  areas = List.filled_by(rng.between(1, 3), _ => {
    Area { x: rng.below(width - 2), y: rng.below(height - 1), width: 3, height: 2 }
  })

  targets = areas.map(area => Target { x: area.x, y: area.y, width: 3, height: 2 })
  reach = rng.below(500)
  best = plain_near.best(plain, plain.costs_from(start.x, start.y, 1), 1, targets, reach)
  if best.has_arrived and best.cost == 0 { return }  // That needs no search.

  query = Query { layer: grid.layer(1), goal: :near(Targets { areas, unit_size: 1, reach }) }
  var search = Search.new(width, height)
  search.begin(query, start.cell())
  match search.advance(query, width * height) {
    :found(id) => {
      end = search.nodes.cell_of(id)
      expect best.has_arrived and best.ends.has((x_of(end), y_of(end)))
      expect search.nodes.priority_of(id) == best.cost
    }
    else => expect not best.has_arrived
  }
}
