// Draws hard maps, and times hard requests on each against a plain search.
//
// Usage: hard_requests [SIDE [SEED]]
import bitpaths { Area, Finder, Grid, Point }
import random
import ../../bench/hazards { Hazard }
import ./pace { Pace }

// A wall down the map has a gap at its far end, or none.
type Barrier = no_wall | detour | cut_off

// A position near this cell, in a row and a column that a narrow maze leaves open.
fn open_near(grid: Grid, x: Int, y: Int) -> Point {
  var position = Point { x: x | 1, y: y | 1 }
  while grid.is_blocked(position) { position.y += 1 }
  position
}

fn time_map(edit pace: Pace, name: Str, grid: Grid) {
  var finder = Finder.new(grid)
  start = open_near(grid, 0, 0)
  for row in [0, grid.height * 3 / 4] {
    goal = open_near(grid, grid.width - 4, row)
    pace.time("{name}, a route to row {row}", grid, 1, () => {
      _ = finder.find(grid, start, goal).cost catch _ { 0 }
    })
  }
}

fn main() -> u8 {
  args = Env.args()
  side = args.get(0)?.to_int() else 1_024
  var pace = Pace.new(), rng = random.new(args.get(1)?.to_int() else 1)
  longest = min(side * side / 32, 65_535)
  for (width, height) in [(side, side), (longest, side * side / longest)] {
    for hazard in Hazard.all {
      var grid = hazards.draw(hazard, width, height, edit rng)
      for barrier in Barrier.all {
        match barrier {
          :no_wall => {}
          :detour => hazards.add_wall(edit grid, width * 3 / 4, 8)
          :cut_off => hazards.add_wall(edit grid, width * 3 / 4, 0)
        }

        time_map(edit pace, "{width} by {height}, {hazard.name}, {barrier.name}", grid)
      }
    }
  }

  u8(pace.failures > 0)
}
