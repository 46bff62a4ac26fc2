import random
import ../tests/plain_near { Target }

fn plain_distance(start: Point, end: Point) -> Int {
  plain_near.distance(start.x, start.y, 1, Target { x: end.x, y: end.y, width: 1, height: 1 })
}

test "of the cheapest ends in a long reach, the one in the row nearest the target is chosen" (
  seed: u32,
) {
  var rng = random.new(seed)
  (width, height) = [(200, 200), (400, 100), (100, 400)][rng.below(3)]
  cells = List.filled_by(width * height, i => Point { x: i % width, y: i / width })
  (start, target) = (cells[rng.below(cells.size)], cells[rng.below(cells.size)])
  reach = rng.below(plain_distance(start, target) + 200)
  in_reach = cells.filter(cell => plain_distance(cell, target) <= reach)
  expected = in_reach.min_by(cell => (plain_distance(start, cell), (cell.y - target.y).abs()))

  targets = Targets { areas: [Area { x: target.x, y: target.y }], unit_size: 1, reach }
  expect expected == targets.cheapest_end(Layer.new(width, height), start)
}
