// Requests that once froze a game, with the answers that they gave. A game may replay its requests,
// so those include a checksum of the waypoints.
import bitpaths { Area, Finder, Grid, Point, Route }
import random
import ../../bench/hazards
import ../../tests/helpers { Outcome, arrives, at, falls_short }
import ./pace { Pace }

fn checksum(route: Route) -> Int {
  var sum = 0
  for point in route.waypoints() { sum = (sum * 31 + point.y * 4_096 + point.x) % 1_000_003 }
  sum
}

fn confirm<T: Equal + Shown>(found: T, expected: T) {
  if found == expected { return }
  Console.print("{found}, and not {expected}")
  panic("the answer is wrong")
}

fn go_round_a_wall(edit pace: Pace) {
  for (spacing, start, size, waypoints) in [(4, at(0, 0), 1, 673_945), (8, at(2, 2), 2, 803_231)] {
    var grid = hazards.orchard(2_048, 2_048, spacing), finder = Finder.new(grid)
    hazards.add_wall(edit grid, 1_536, 40)
    pace.time("a route among trees {spacing} apart", grid, 1, () => {
      route = finder.find(grid, start, at(2_046, 1_536), size)
      confirm((route.cost, checksum(route)), (234_533, waypoints))
    })

    if size > 1 { continue }
    pace.time("going near the same cell", grid, 1, () => {
      answer = finder.find_near(grid, start, [Area { x: 2_046, y: 1_536 }], size)
      confirm((answer.has_arrived, answer.distance), (true, 0))
      confirm((answer.route.cost, checksum(answer.route)), (234_533, waypoints))
    })
  }
}

// Returns the outcome, and the checksum of its route.
fn go_near(
  edit pace: Pace,
  name: Str,
  grid: Grid,
  start: Point,
  targets: [Area],
  reach: Int,
) -> (Outcome, Int) {
  var finder = Finder.new(grid), found: (Outcome, Int)? = none
  pace.time(name, grid, targets.size, () => {
    answer = finder.find_near(grid, start, targets, reach: reach)
    found = (Outcome.of(answer), checksum(answer.route))
  })

  found else panic("the request wasn't made")
}

fn click_on_a_wall(edit pace: Pace) {
  grid = hazards.winding(1_024, 1_024)
  for reach in [0, 70] {
    name = "a click on a winding corridor's wall, with a reach of {reach}"
    found = go_near(edit pace, name, grid, at(0, 0), [Area { x: 1_014, y: 1_013 }], reach)
    outcome = arrives(at(1_014, 1_012), cost: 25_637_563, distance: 70)
    confirm(found, (Outcome { ..outcome, has_arrived: reach == 70 }, 326_068))
  }

  var rng = random.new(1)
  maze = hazards.narrow_maze(2_049, 2_049, edit rng)
  found =
    go_near(edit pace, "a click on a maze's wall", maze, at(1, 1), [Area { x: 2_046, y: 2_046 }], 0)
  confirm(found, (falls_short(at(2_047, 2_046), cost: 20_106_170, distance: 70), 48_086))
}

fn go_to_a_list_that_is_cut_off(edit pace: Pace) {
  var grid = hazards.winding(1_024, 1_024)
  for x in 0..1_024 { grid.block(Area { x, y: 1_023 - x }) }
  for (count, spacing) in [(50, 20), (1_000, 1)] {
    targets = List.filled_by(count, i => Area { x: 10 + i * spacing, y: 1_015 - i * spacing })
    found = go_near(edit pace, "{count} targets that are cut off", grid, at(0, 0), targets, 0)
    confirm(found, (falls_short(at(8, 1_014), cost: 12_720_350, distance: 169), 583_636))
  }
}

fn go_round_to_a_long_list(edit pace: Pace) {
  var grid = Grid.filled_by(1_024, 1_024, cell => {
    (x, y) = (cell.x, cell.y)
    (x * x + 3 * y * y + x * y + 7 * x) % 1_009 < 50
  })

  hazards.add_wall(edit grid, 700, 24)
  targets = List.filled_by(20_000, i => Area { x: 720 + i % 100 * 3, y: i / 100 * 2 })
  found = go_near(edit pace, "20,000 targets beyond a wall", grid, at(650, 100), targets, 70)
  confirm(found, (arrives(at(723, 399), cost: 107_484, distance: 70, target: 19_901), 653_063))
}

fn main() -> u8 {
  var pace = Pace.new()
  go_round_a_wall(edit pace)
  click_on_a_wall(edit pace)
  go_to_a_list_that_is_cut_off(edit pace)
  go_round_to_a_long_list(edit pace)
  u8(pace.failures > 0)
}
