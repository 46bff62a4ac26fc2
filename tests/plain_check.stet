// The slow and obvious way to check a kept route. It follows the rules in README.md and NOTES.md,
// and uses none of the package's code.
import ./plain { PlainMap, step_cost }

pub type Verdict = bad_waypoints | start_blocked | clear(Stop) | cut_short(Stop)

pub data Stop { x: Int, y: Int, cost: Int }

pub fn check(map: PlainMap, waypoints: [(Int, Int)], size: Int) -> Verdict {
  if waypoints.is_empty() { return :bad_waypoints }
  for i in 1..waypoints.size {
    across = i128(waypoints[i].0) - waypoints[i - 1].0
    down = i128(waypoints[i].1) - waypoints[i - 1].1
    if across != 0 and down != 0 and across != down and across != -down { return :bad_waypoints }
  }

  var x = waypoints[0].0, y = waypoints[0].1, cost = 0
  if map.is_blocked(x, y) or not map.fits(x, y, size) { return :start_blocked }
  for (end_x, end_y) in waypoints {
    while x != end_x or y != end_y {
      (dx, dy) = (step_toward(x, end_x), step_toward(y, end_y))
      if not map.can_step(x, y, dx, dy, size) { return :cut_short(Stop { x, y, cost }) }
      (x, y, cost) = (x + dx, y + dy, cost + step_cost(dx, dy))
    }
  }

  :clear(Stop { x, y, cost })
}

fn step_toward(start: Int, end: Int) -> Int {
  if end > start { 1 } else if end < start { -1 } else { 0 }
}

test "the plain check stops at a wall, a corner, a narrow gap and the map's edge" {
  map = PlainMap.filled_by(5, 3, (x, y) => x == 2 and y != 1)
  expect check(map, [(0, 1), (1, 1), (1, 1), (3, 1), (4, 0)], 1)
    == :clear(Stop { x: 4, y: 0, cost: 3 * 70 + 99 })
  expect check(map, [(0, 0), (4, 0)], 1) == :cut_short(Stop { x: 1, y: 0, cost: 70 })
  expect check(map, [(1, 0), (2, 1)], 1) == :cut_short(Stop { x: 1, y: 0, cost: 0 })
  expect check(map, [(0, 1), (3, 1)], 2) == :cut_short(Stop { x: 0, y: 1, cost: 0 })
  expect check(map, [(3, 1), (9, 1)], 1) == :cut_short(Stop { x: 4, y: 1, cost: 70 })
}

test "the plain check refuses bad waypoints, and then a blocked start" {
  map = PlainMap.filled_by(5, 3, (x, _) => x == 2)
  expect check(map, [], 1) == :bad_waypoints
  expect check(map, [(2, 0), (4, 1)], 1) == :bad_waypoints
  expect check(map, [(2, 0), (4, 0)], 1) == :start_blocked
}
