// Maps that are hard on a jump point search, or on a scout that follows walls.
import bitpaths { Area, Grid, Point }
import random

// Trees that are evenly spaced leave long, clear lanes and diagonals between them.
pub fn orchard(width: Int, height: Int, spacing: Int) -> Grid {
  Grid.filled_by(width, height, cell => cell.x % spacing == 1 and cell.y % spacing == 1, 2)
}

// Blocks a column from the top of the map, and leaves a gap at the bottom.
pub fn add_wall(edit grid: Grid, x: Int, gap: Int) {
  grid.block(Area { x, y: 0, height: grid.height - gap })
}

// One corridor winds between diagonal walls, so a scout has to turn at every cell.
pub fn winding(width: Int, height: Int) -> Grid {
  Grid.filled_by(width, height, cell => {
    (x, y) = (cell.x, cell.y)
    (x + y) % 8 == 3 and x > 3 and y < height - 4 or (x + y) % 8 == 7 and y > 3 and x < width - 4
  }, 2)
}

// A depth-first maze, whose corridors are one cell wide.
pub fn narrow_maze(width: Int, height: Int, edit rng: random.Rng) -> Grid {
  var grid = Grid.filled_by(width, height, _ => true, 2)
  var stack: List<(Int, Int)> = [(1, 1)]
  grid.open(Area { x: 1, y: 1 })
  while stack.last() is some((x, y)) {
    ways = [(x - 2, y), (x + 2, y), (x, y - 2), (x, y + 2)].filter(
      ((a, b)) => 0 < a < width - 1 and 0 < b < height - 1 and grid.is_blocked(Point { x: a, y: b })
    )
    if ways.is_empty() {
      _ = stack.pop()
      continue
    }

    (a, b) = ways[rng.below(ways.size)]
    grid.open(Area {
      x: min(x, a),
      y: min(y, b),
      width: (x - a).abs() + 1,
      height: (y - b).abs() + 1,
    })

    stack.push((a, b))
  }

  grid
}

pub type Hazard = orchard | staggered_trees | shelves | rubble | winding | narrow_maze | serpentine

pub fn draw(hazard: Hazard, width: Int, height: Int, edit rng: random.Rng) -> Grid {
  spacing = [3, 4, 4, 5, 6, 8][rng.below(6)]
  match hazard {
    :orchard => orchard(width, height, spacing)
    :staggered_trees => Grid.filled_by(width, height, cell => {
      cell.y % spacing == 1 and (cell.x + cell.y) % (2 * spacing) == 2
    }, 2)
    // Each row of pillars has a long wall beside it, which a scan can't skip.
    :shelves => Grid.filled_by(width, height, cell => {
      row = cell.y % (spacing + 3)
      row == 2 and cell.x % spacing == 1 or row == spacing + 2 and cell.x > 3
    }, 2)
    :rubble => Grid.filled_by(width, height, _ => rng.below(spacing * spacing) == 0, 2)
    :winding => winding(width, height)
    :narrow_maze => narrow_maze(width, height, edit rng)
    :serpentine => Grid.filled_by(width, height, cell => {
      cell.y % 4 == 1 and cell.x > 0 or cell.y % 4 == 3 and cell.x < width - 1
    }, 2)
  }
}
