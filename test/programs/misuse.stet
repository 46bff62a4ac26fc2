// Makes the mistake that its argument names, so that test/misuse.stet can read the panic.
import bitpaths { Area, Finder, Grid, Point, check_route }

fn main() {
  [mistake] = Env.args() else panic("name one mistake")
  (grid, wider, taller) = (Grid.new(5, 5), Grid.new(6, 5), Grid.new(5, 6))
  (start, goal, targets) = (Point { x: 0, y: 0 }, Point { x: 1, y: 1 }, [Area { x: 1, y: 1 }])
  var finder = Finder.new(grid), other = Finder.new(wider)

  // The compiler would refuse a mistake that it could see.
  one = Env.args().size
  match "{mistake}" {
    "find_wide_unit" => _ = finder.find(grid, start, goal, 2).cost
    "near_wide_unit" => _ = finder.find_near(grid, start, targets, 2).distance
    "check_wide_unit" => _ = check_route(grid, [start], 2)
    "find_wider_map" => _ = finder.find(wider, start, goal).cost
    "near_wider_map" => _ = finder.find_near(wider, start, targets).distance
    "find_taller_map" => _ = finder.find(taller, start, goal).cost
    "near_taller_map" => _ = finder.find_near(taller, start, targets).distance
    "fits_wide_unit" => _ = grid.fits(start, one + 1)
    "no_size" => _ = finder.find(grid, start, goal, one - 1).cost
    "negative_reach" => _ = finder.find_near(grid, start, targets, reach: -one).distance
    "negative_width" => _ = Area { x: 0, y: 0, width: -one }
    "swapped_routes" =>
      swap(edit finder.find(grid, start, goal), edit other.find(grid, start, goal))
    else => panic("no such mistake")
  }
}
