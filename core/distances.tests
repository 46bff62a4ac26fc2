import random
import ../tests/helpers { plain_targets }
import ../tests/plain_near
import ./geometry { Area }

test "each cell's distance is that of its nearest target, on a table that's reused" (seed: u32) {
  var rng = random.new(seed), distances = Distances.new(20, 20)
  for _ in 0..3 {
    (width, height, size) = (rng.between(1, 20), rng.between(1, 20), rng.between(1, 3))
    areas = List.filled_by(rng.between(1, 6), _ => {
      (x, y) = (rng.below(width), rng.below(height))
      Area {
        x,
        y,
        width: rng.between(1, min(width - x, 6)),
        height: rng.between(1, min(height - y, 6)),
      }
    })

    plain = plain_targets(areas)
    distances.measure(width, height, Targets { areas, unit_size: size, reach: 0 })
    for y in 0..height {
      for x in 0..width {
        expect distances.get(x, y) == plain_near.nearest(x, y, size, plain).1
      }
    }
  }
}
