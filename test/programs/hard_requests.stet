// Draws hard maps, and times hard requests on each against a plain search.
//
// Usage: hard_requests [SIDE [SEED]]
import bitpaths { Area, Finder, Grid, Point }
import random
import ../../bench/hazards { Hazard }
import ../../tests/answers { Order }
import ./pace { Pace }

// A wall down the map has a gap at its far end, or none.
type Barrier = no_wall | detour | cut_off

// A position near this cell, in a row and a column that a narrow maze leaves open.
fn open_near(grid: Grid, x: Int, y: Int) -> Point {
  var position = Point { x: x | 1, y: y | 1 }
  while grid.is_blocked(position) { position.y += 1 }
  position
}

type Errand =
  | click_on_a_wall
  | few_cells
  | many_cells
  | many_walls
  | large_areas
  | slanted_row
  | long_reach

// They're all in the last quarter of the map, beyond any wall. Only the long reach crosses that.
fn order_for(errand: Errand, grid: Grid, edit rng: random.Rng) -> Order {
  left = grid.width * 3 / 4 + 1
  cells = List.filled_by(200_000, _ => {
    Area { x: rng.between(left + 2, grid.width - 1), y: rng.below(grid.height) }
  })

  walls = cells.filter(cell => grid.is_blocked(Point { x: cell.x, y: cell.y }))
  match errand {
    :click_on_a_wall => Order { targets: copy walls.first_items(1), reach: 0 }
    :few_cells => Order { targets: copy cells[..50], reach: 0 }
    :many_cells => Order { targets: cells, reach: 70 }
    :many_walls => Order { targets: walls, reach: 0 }
    :large_areas => {
      targets =
        cells.map(cell => Area { ..cell, width: grid.width - cell.x, height: grid.height - cell.y })
      Order { targets, reach: 0 }
    }
    // A diagonal gets nearer to these at almost the rate that it costs, so it's followed a long
    // way.
    :slanted_row => {
      count = min(grid.height, (grid.width - left) * 5 / 2)
      Order {
        targets: List.filled_by(count, y => Area { x: grid.width - 1 - y * 2 / 5, y }),
        reach: 0,
      }
    }
    // Each target is a little nearer than the last, or as near.
    :long_reach => {
      (far, count) = (max(grid.width, grid.height) / 8, cells.size)
      targets = List.filled_by(count, i => {
        less = i * far / count
        if grid.width > grid.height {
          Area { x: grid.width - 1 - less, y: grid.height - 1 }
        } else {
          Area { x: grid.width - 1, y: grid.height - 1 - less }
        }
      })

      Order { targets, reach: far * 400 + rng.below(70) }
    }
  }
}

fn time_map(edit pace: Pace, name: Str, grid: Grid, edit rng: random.Rng) {
  var finder = Finder.new(grid)
  start = open_near(grid, 0, 0)
  for row in [0, grid.height * 3 / 4] {
    goal = open_near(grid, grid.width - 4, row)
    pace.time("{name}, a route to row {row}", grid, 1, () => {
      _ = finder.find(grid, start, goal).cost catch _ { 0 }
    })
  }

  for errand in Errand.all {
    Order { targets, reach } = order_for(errand, grid, edit rng)
    if targets.is_empty() { continue }  // A narrow map may have no walls beyond the barrier.
    pace.time("{name}, {errand.name}", grid, targets.size, () => {
      _ = finder.find_near(grid, start, targets, reach: reach).distance
    })
  }
}

fn main() -> u8 {
  args = Env.args()
  side = args.get(0)?.to_int() else 1_024
  var pace = Pace.new(), rng = random.new(args.get(1)?.to_int() else 1)
  longest = min(side * side / 32, 65_535)
  shortest = side * side / longest
  for (width, height) in [(side, side), (longest, shortest), (shortest, longest)] {
    for hazard in Hazard.all {
      var grid = hazards.draw(hazard, width, height, edit rng)
      for barrier in Barrier.all {
        match barrier {
          :no_wall => {}
          :detour => hazards.add_wall(edit grid, width * 3 / 4, 8)
          :cut_off => hazards.add_wall(edit grid, width * 3 / 4, 0)
        }

        time_map(edit pace, "{width} by {height}, {hazard.name}, {barrier.name}", grid, edit rng)
      }
    }
  }

  u8(pace.failures > 0)
}
