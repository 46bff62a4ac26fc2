// Requests that once froze a game, with the answers that they gave.
import bitpaths { Area, Finder, Grid, Point }
import ../../bench/hazards
import ./pace { Pace }

fn at(x: Int, y: Int) -> Point { Point { x, y } }

fn go_round_a_wall(edit pace: Pace) {
  for (spacing, start, size) in [(4, at(0, 0), 1), (8, at(2, 2), 2)] {
    var grid = hazards.orchard(2_048, 2_048, spacing), finder = Finder.new(grid)
    hazards.add_wall(edit grid, 1_536, 40)
    pace.time("a route among trees {spacing} apart", grid, 1, () => {
      route = finder.find(grid, start, at(2_046, 1_536), size)
      if route.cost != 234_533 { panic("the cost is wrong") }
    })

    if size > 1 { continue }
    pace.time("going near the same cell", grid, 1, () => {
      answer = finder.find_near(grid, start, [Area { x: 2_046, y: 1_536 }], size)
      if (answer.has_arrived, answer.distance, answer.route.cost) != (true, 0, 234_533) {
        panic("the answer is wrong")
      }
    })
  }
}

fn main() -> u8 {
  var pace = Pace.new()
  go_round_a_wall(edit pace)
  u8(pace.failures > 0)
}
