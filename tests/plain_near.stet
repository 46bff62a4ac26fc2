// The slow and obvious way to go near some targets. It follows the rules in README.md, and uses
// none of the package's code.
import ./plain { PlainMap, step_cost }

pub data Target { x: Int, y: Int, width: Int, height: Int }

// What any right answer has to say. Its route may end at any of `ends`.
pub data Best { cost: Int, has_arrived: Bool, ends: List<(Int, Int)> }

// The least cost from any cell under the unit to any cell of the target, if nothing is blocked.
pub fn distance(x: Int, y: Int, size: Int, target: Target) -> Int {
  across = least_steps(x, size, target.x, target.width)
  down = least_steps(y, size, target.y, target.height)
  min(across, down) * step_cost(1, 1) + (across - down).abs() * step_cost(1, 0)
}

fn least_steps(start: Int, size: Int, target_start: Int, target_size: Int) -> Int {
  var least = Int.max_value()
  for under in start..start + size {
    for cell in target_start..target_start + target_size {
      least = min(least, (cell - under).abs())
    }
  }

  least
}

// The number of the first target that's nearest, and its distance.
pub fn nearest(x: Int, y: Int, size: Int, targets: [Target]) -> (Int, Int) {
  var found = (0, Int.max_value())
  for i, target in targets {
    if distance(x, y, size, target) < found.1 { found = (i, distance(x, y, size, target)) }
  }

  found
}

// Tries every position that the unit can walk to. `costs` are the map's, from the unit's start.
pub fn best(map: PlainMap, costs: [Int?], size: Int, targets: [Target], reach: Int) -> Best {
  var walks = List<Walk>()
  for i, known in costs {
    cost = known else continue
    (x, y) = (i % map.width, i / map.width)
    walks.push(Walk { x, y, cost, distance: nearest(x, y, size, targets).1 })
  }

  least = walks.map(walk => walk.distance).min() else panic("the unit doesn't fit at its start")
  has_arrived = least <= reach
  good =
    walks.filter(walk => if has_arrived { walk.distance <= reach } else { walk.distance == least })
  cost = good.map(walk => walk.cost).min() else panic("the nearest position was lost")
  Best {
    cost,
    has_arrived,
    ends: good.filter(walk => walk.cost == cost).map(walk => (walk.x, walk.y)),
  }
}

type Walk { x: Int, y: Int, cost: Int, distance: Int }

// Overlapping, side by side, and corner to corner.
expect distance(1, 1, 2, Target { x: 2, y: 2, width: 2, height: 2 }) == 0
expect distance(0, 2, 2, Target { x: 2, y: 2, width: 2, height: 2 }) == 70
expect distance(4, 4, 2, Target { x: 2, y: 2, width: 2, height: 2 }) == 99
