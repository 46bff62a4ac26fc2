// Maps and requests of the size that a game would have.
import bitpaths { Area, Grid, Point, Side }
import random

pub type Terrain = empty | town | rooms | maze | rubble

pub data Request { start: Point, goal: Point, unit_size: Side }

pub const max_unit_size = 3

pub fn build(terrain: Terrain, side: Side, edit rng: random.Rng) -> Grid {
  var grid = Grid.new(side, side, max_unit_size)
  match terrain {
    :empty => {}
    :town => scatter(edit grid, side * side / 2_000, 32, edit rng)
    :rooms => divide_into_rooms(edit grid, edit rng)
    :maze => carve_maze(edit grid, edit rng)
    :rubble => scatter(edit grid, side * side / 20, 1, edit rng)
  }

  grid
}

fn scatter(edit grid: Grid, count: Int, longest: Int, edit rng: random.Rng) {
  for _ in 0..count {
    (width, height) = (1 + rng.below(longest), 1 + rng.below(longest))
    x = rng.below(grid.width - width + 1)
    grid.block(Area { x, y: rng.below(grid.height - height + 1), width, height })
  }
}

// Each wall has a door that's 1 to 6 cells wide, so wide units are shut out of a few rooms.
fn divide_into_rooms(edit grid: Grid, edit rng: random.Rng) {
  for y in 0..=grid.height - 32 by 32 {
    for x in 0..=grid.width - 32 by 32 {
      grid.block(Area { x, y, width: 32 })
      grid.block(Area { x, y, height: 32 })
      grid.open(Area { x: x + 1 + rng.below(26), y, width: 1 + rng.below(6) })
      grid.open(Area { x, y: y + 1 + rng.below(26), height: 1 + rng.below(6) })
    }
  }
}

// Each block of 8 by 8 cells opens to the one above it or the one on its left.
fn carve_maze(edit grid: Grid, edit rng: random.Rng) {
  for y in 0..=grid.height - 8 by 8 {
    for x in 0..=grid.width - 8 by 8 {
      grid.block(Area { x, y })
      opens_up = x == 0 or (y > 0 and rng.chance(0.5))
      grid.block(if opens_up { Area { x, y, height: 8 } } else { Area { x, y, width: 8 } })
    }
  }
}

// Units of mixed sizes, each with a goal that's up to `reach` cells away in each direction.
pub fn requests(grid: Grid, count: Size, reach: Int, edit rng: random.Rng) -> List<Request> {
  var found = List<Request>()
  while found.size < count {
    unit_size = 1 + found.size % max_unit_size
    start = Point { x: rng.below(grid.width), y: rng.below(grid.height) }
    goal = Point {
      x: start.x + rng.between(-reach, reach),
      y: start.y + rng.between(-reach, reach),
    }

    if grid.fits(start, unit_size) and grid.fits(goal, unit_size) {
      found.push(Request { start, goal, unit_size })
    }
  }

  found
}
