import ./plain { PlainMap }
import ./plain_near { Best, Target }

test "the plain version stops in reach, or else as near as it can get" {
  plain = PlainMap.filled_by(6, 1, (x, _) => x == 3)
  (costs, targets) = (plain.costs_from(0, 0, 1), [Target { x: 5, y: 0, width: 1, height: 1 }])
  expect plain_near.best(plain, costs, 1, targets, 280)
    == Best { cost: 70, has_arrived: true, ends: [(1, 0)] }
  expect plain_near.best(plain, costs, 1, targets, 209)
    == Best { cost: 140, has_arrived: false, ends: [(2, 0)] }
}
