// This file is only here for its proofs, and the package's users can't import it. Finder.find lends
// its route, so it can't have claims of its own. They're made here, of a caller.
import ./bitpaths { Finder, Grid, Point, Side }

pub fn count_waypoints(
  edit finder: Finder,
  grid: Grid,
  start: Point,
  goal: Point,
  size: Side,
) -> Size {
  require size <= grid.max_unit_size
  claim never allocates

  route = finder.find(grid, start, goal, size)
  route.waypoints().size
}
