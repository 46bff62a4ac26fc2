// Compares find_near with the plain version on maps of a game's size, on the longest allowed, and
// with a great many targets.
import bitpaths { Area, Finder, Grid, Point }
import random
import ../bench/game { Game }
import ../bench/worlds { Terrain }
import ../tests/answers { Order, compare_near }

// The district's gate is shut, and so are half of the huts.
fn compare_game(terrain: Terrain, size: Int) {
  world = Game.new(terrain, 1_024, 3)
  var finder = Finder.new(world.grid), rng = random.new(size), huts = world.huts()
  rng.shuffle(edit huts)
  insides = huts.map(hut => Area { x: hut.x + 4, y: hut.y + 7 })
  district = insides.filter(area => world.is_in_district(Point { x: area.x, y: area.y }))
  orders = [
    Order { targets: [huts[0]], reach: 70 },
    Order { targets: [insides[1]], reach: 0 },
    Order { targets: [insides[2]], reach: rng.below(20_000) },
    Order { targets: [Area { x: huts[3].x, y: huts[3].y + 5 }], reach: 0 },
    Order { targets: copy insides[..9], reach: 99 },
    Order { targets: copy district[..8], reach: 70 },
  ]

  arrivals = compare_near(edit finder, world.grid, Point { x: 337, y: 237 }, orders, size)
  Console.print("{terrain.name}: {arrivals} of {orders.size} arrived, as they should")
}

// The slalom turns in every other cell of its length, and is shut just before its far end.
fn compare_longest(is_tall: Bool) {
  (width, height) = if is_tall { (4, 65_535) } else { (65_535, 4) }
  slalom = Grid.filled_by(width, height, cell => {
    (along, across) = if is_tall { (cell.y, cell.x) } else { (cell.x, cell.y) }
    along % 4 == 1 and across > 0 or along % 4 == 3 and across < 3 or along == 65_531
  })

  targets: List<Area> = [Area { x: width - 1, y: height - 1 }]
  orders = [0, 300, 2_000_000, Int.max_value()].map(reach => Order { targets, reach })
  var finder = Finder.new(slalom)
  for (grid, arrivals) in [(Grid.new(width, height), 4), (slalom, 3)] {
    if compare_near(edit finder, grid, Point { x: 0, y: 0 }, orders, 1) != arrivals {
      panic("the wrong number arrived")
    }
  }
}

// They're all behind a wall, which first has a gap at its far end, and then none.
fn compare_crowd(count: Int) {
  var grid = Grid.new(24, 24), finder = Finder.new(grid), rng = random.new(4)
  targets = List.filled_by(count, _ => Area { x: rng.between(14, 23), y: rng.below(12) })
  orders = [Order { targets, reach: 70 }]
  for (length, arrivals) in [(23, 1), (24, 0)] {
    grid.block(Area { x: 12, y: 0, height: length })
    if compare_near(edit finder, grid, Point { x: 0, y: 0 }, orders, 1) != arrivals {
      panic("the wrong number arrived")
    }
  }
}

fn main() {
  for i, terrain in Terrain.all { compare_game(terrain, 1 + i % 3) }
  compare_longest(false)
  compare_longest(true)
  compare_crowd(200_000)
}
