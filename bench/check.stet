// Times checking 500 kept routes against finding them again, on one core. It prints what was
// answered, which every build has to agree on, and logs the times.
import bitpaths { Area, Finder, Grid, Point, check_route }
import random
import ./timing { best_time }
import ./worlds { Request, Terrain }

const characters = 500

data Kept { request: Request, waypoints: List<Point> }

fn time_routes(name: Str, grid: Grid, requests: [Request]) {
  var finder = Finder.new(grid), routes = List<Kept>()
  for request in requests {
    route = finder.find(grid, request.start, request.goal, request.unit_size) catch _ { continue }
    routes.push(Kept { request, waypoints: copy route.waypoints() })
  }

  var found_cost = 0, checked_cost = 0
  finding = best_time(() => {
    found_cost = 0
    for Kept { request, .. } in routes {
      found_cost += finder.find(grid, request.start, request.goal, request.unit_size).cost
    }
  })

  checking = best_time(() => {
    checked_cost = 0
    for kept in routes {
      checked_cost += check_route(grid, kept.waypoints, kept.request.unit_size).cost
    }
  })

  Console.print("{name}: {routes.size} routes, found for {found_cost}, checked for {checked_cost}")
  Log.line("{name}: {checking} to check, and {finding} to find")
}

// A search skips the open ground on a very long map, so a check mustn't read it all either. Each
// route goes round a pillar that's just before its goal.
fn time_long_map(length: Int) {
  var grid = Grid.new(65_535, 4 * characters), requests = List<Request>()
  for y in 1..grid.height by 4 {
    grid.block(Area { x: length - 2, y })
    requests.push(Request { start: Point { x: 0, y }, goal: Point { x: length, y }, unit_size: 1 })
  }

  time_routes("a long map, for {length} cells", grid, requests)
}

fn main() {
  for terrain in Terrain.all {
    var rng = random.new(1)
    grid = worlds.build(terrain, 1_024, edit rng)
    for range in [4, 64, 1_024] {
      requests = worlds.requests(grid, characters, range, edit rng)
      time_routes("{terrain.name}, within {range}", grid, requests)
    }
  }

  time_long_map(10)
  time_long_map(65_534)
}
