// Compares the package with the plain search on maps of a game's size, and on the longest allowed.
import bitpaths { Area, Finder, Grid, Point }
import random
import ../bench/worlds { Terrain }
import ../tests/answers { compare }
import ../tests/helpers { plain_copy }

// Each size of unit gets a frame of 500 routes, and the map changes between frames.
fn compare_frames(terrain: Terrain) {
  var rng = random.new(2)
  var grid = worlds.build(terrain, 1_024, edit rng)
  var finder = Finder.new(grid), found = 0
  for size in 1..=worlds.max_unit_size {
    for _ in 0..100 {
      grid.open(Area { x: rng.below(1_020), y: rng.below(1_020), width: 4, height: 4 })
      grid.block(Area { x: rng.below(1_020), y: rng.below(1_020), width: 4 })
    }

    requests = worlds.requests(grid, 1_500, 1_024, edit rng).filter(each => each.unit_size == size)

    // The plain search is slow, so many goals share a start. A start may be in a sealed room.
    for group in requests.chunks(250) {
      goals = group.map(each => each.goal)
      found += compare(edit finder, grid, plain_copy(grid), group[0].start, goals, size)
    }
  }

  Console.print("{terrain.name}: {found} routes agree")
  if found < 1_000 { panic("too few goals had a route for this to test much") }
}

// The slalom has a wall in every other cell of its length, so its route turns 65,000 times.
fn compare_longest(width: Int, height: Int) {
  open = Grid.new(width, height)
  slalom = Grid.filled_by(width, height, cell => {
    (along, across) = if width > height { (cell.x, cell.y) } else { (cell.y, cell.x) }
    along % 4 == 1 and across > 0 or along % 4 == 3 and across < 3
  })

  var finder = Finder.new(open)
  ends = [Point { x: 0, y: 0 }, Point { x: width - 1, y: height - 1 }]
  for grid in [open, slalom] {
    for start in ends {
      if compare(edit finder, grid, plain_copy(grid), start, ends, 1) != 2 {
        panic("an end wasn't reached")
      }
    }
  }
}

fn main() {
  for terrain in Terrain.all { compare_frames(terrain) }
  compare_longest(65_535, 4)
  compare_longest(4, 65_535)
}
