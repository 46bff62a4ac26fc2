import random
import ../tests/plain { PlainMap }
import ./grid { Grid }

fn expect_plain_verdicts(width: Int, height: Int, walls: [Bool], starts: [Int]) {
  plain = PlainMap.filled_by(width, height, (x, y) => walls[y * width + x])
  grid = Grid.filled_by(width, height, cell => plain.is_blocked(cell.x, cell.y))
  for first in starts {
    if walls[first] { continue }
    start = Point { x: first % width, y: first / width }
    for last, cost in plain.costs_from(start.x, start.y, 1) {
      if walls[last] { continue }
      var scout = Scout.new(grid.layer(1), start, Point { x: last % width, y: last / width })
      while scout.verdict is :unknown { scout.advance(grid.layer(1), 3) }
      expect scout.verdict == if cost is none { Verdict.cut_off } else { Verdict.joined }
    }
  }
}

test "a scout agrees with the plain search on every map of twelve cells" {
  (width, height) = each((4, 3), (3, 4))
  cells = List.filled_by(12, i => i)
  for walls in 0..1 << 12 {
    expect_plain_verdicts(width, height, cells.map(i => (walls >> i) & 1 == 1), cells)
  }
}

// With about 40% of its cells blocked, a map breaks into ragged pieces, some inside others.
test "a scout agrees with the plain search on tangled maps" (seed: u32) {
  var rng = random.new(seed)
  (width, height) = if rng.chance(0.5) { (70, 14) } else { (14, 70) }
  share = 0.2 + 0.25 * rng.float()
  walls = List.filled_by(width * height, _ => rng.chance(share))
  expect_plain_verdicts(width, height, walls, [rng.below(walls.size), rng.below(walls.size)])
}
