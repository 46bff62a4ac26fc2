// Maps that are hard on a jump point search, or on a scout that follows walls.
import bitpaths { Area, Grid }

// Trees that are evenly spaced leave long, clear lanes and diagonals between them.
pub fn orchard(width: Int, height: Int, spacing: Int) -> Grid {
  Grid.filled_by(width, height, cell => cell.x % spacing == 1 and cell.y % spacing == 1, 2)
}

// Blocks a column from the top of the map, and leaves a gap at the bottom.
pub fn add_wall(edit grid: Grid, x: Int, gap: Int) {
  grid.block(Area { x, y: 0, height: grid.height - gap })
}
