import random
import ../tests/plain { PlainMap }
import ../tests/plain_near { Target }
import ./grid { Grid }

fn send_scout(grid: Grid, start: Point, target: Bounds) -> Scout {
  var allowance = Allowance.new(grid.layer(1))
  var scout = Scout.new(grid.layer(1), start, target, edit allowance)
  while scout.verdict is :unknown { scout.advance(grid.layer(1), 3, edit allowance) }
  scout
}

fn expect_plain_verdicts(width: Int, height: Int, walls: [Bool], starts: [Int]) {
  plain = PlainMap.filled_by(width, height, (x, y) => walls[y * width + x])
  grid = Grid.filled_by(width, height, cell => plain.is_blocked(cell.x, cell.y))
  for first in starts {
    if walls[first] { continue }
    start = Point { x: first % width, y: first / width }
    for last, cost in plain.costs_from(start.x, start.y, 1) {
      if walls[last] { continue }
      target = Bounds.of(Point { x: last % width, y: last / width })
      scout = send_scout(grid, start, target)
      expect scout.verdict == if cost is none { Verdict.cut_off } else { Verdict.joined }
    }
  }
}

test "a scout agrees with the plain search on every map of twelve cells" {
  (width, height) = each((4, 3), (3, 4))
  cells = List.filled_by(12, i => i)
  for walls in 0..1 << 12 {
    expect_plain_verdicts(width, height, cells.map(i => (walls >> i) & 1 == 1), cells)
  }
}

// With about 40% of its cells blocked, a map breaks into ragged pieces, some inside others.
test "a scout agrees with the plain search on tangled maps" (seed: u32) {
  var rng = random.new(seed)
  (width, height) = if rng.chance(0.5) { (70, 14) } else { (14, 70) }
  share = 0.2 + 0.25 * rng.float()
  walls = List.filled_by(width * height, _ => rng.chance(share))
  expect_plain_verdicts(width, height, walls, [rng.below(walls.size), rng.below(walls.size)])
}

test "a scout gets as near to a rectangle as any walk does" (seed: u32) {
  var rng = random.new(seed)
  share = 0.1 + 0.35 * rng.float()
  walls = List.filled_by(70 * 14, i => i != 500 and rng.chance(share))
  plain = PlainMap.filled_by(70, 14, (x, y) => walls[y * 70 + x])
  grid = Grid.filled_by(70, 14, cell => plain.is_blocked(cell.x, cell.y))
  start = Point { x: 500 % 70, y: 500 / 70 }
  costs = plain.costs_from(start.x, start.y, 1)
  for _ in 0..5 {
    (x, y) = (rng.below(66), rng.below(10))
    target = Target { x, y, width: rng.between(1, 5), height: rng.between(1, 5) }
    bounds = Bounds { left: x, top: y, right: x + target.width - 1, bottom: y + target.height - 1 }
    scout = send_scout(grid, start, bounds)
    (end_x, end_y) = plain_near.best(plain, costs, 1, [target], 0).ends[0]
    expect scout.nearest == plain_near.distance(end_x, end_y, 1, target)
  }
}
