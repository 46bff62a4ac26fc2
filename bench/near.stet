// Times a frame in which 500 characters each ask to go near some targets, on one core. It prints
// what was answered, which every build has to agree on, and logs the times.
//
// Usage: near [TERRAIN [ERRAND]]
import bitpaths { Area, Finder, Grid, Point, Side, straight_cost }
import random
import ./game { Game }
import ./timing { best_time }
import ./worlds { Request, Terrain }

const characters = 500

type Errand = one_building | nearest_of_50 | shut_door | click_on_a_wall | one_of_50_walls

fn Errand.has_50_targets(self) -> Bool { self is :nearest_of_50 | :one_of_50_walls }

data Order { start: Point, targets: List<Area>, unit_size: Side, reach: Int }

// Each starts outside the huts. Unless it has 50 targets, its hut is on its own side of the
// district's wall, and within `range` cells.
fn orders_for(world: Game, errand: Errand, range: Int, edit rng: random.Rng) -> List<Order> {
  var orders = List<Order>(), huts = world.huts()
  while orders.size < characters {
    unit_size = 1 + orders.size % worlds.max_unit_size
    start = Point { x: rng.below(world.grid.width), y: rng.below(world.grid.height) }
    if not world.grid.fits(start, unit_size) or world.hut_at(start) is not none { continue }

    hut = huts[rng.below(huts.size)]
    inside = Point { x: hut.x + rng.between(1, 10), y: hut.y + rng.between(1, 10) }
    if not errand.has_50_targets() {
      if max((inside.x - start.x).abs(), (inside.y - start.y).abs()) > range { continue }
      if world.is_in_district(inside) != world.is_in_district(start) { continue }
      if errand is :shut_door and not world.is_in_shut_hut(inside) { continue }
    }

    rng.shuffle(edit huts)
    targets: List<Area> = match errand {
      :one_building => [hut]
      :nearest_of_50 => copy huts[..50]
      :one_of_50_walls => huts[..50].map(each => Area { ..each, width: 1 })
      :shut_door => [Area { x: inside.x, y: inside.y }]
      :click_on_a_wall => [Area { x: hut.x, y: inside.y }]
    }

    reach = if errand is :one_building | :nearest_of_50 { straight_cost } else { 0 }
    orders.push(Order { start, targets, unit_size, reach })
  }

  orders
}

// Returns the same trips, as requests for the positions where they ended.
fn time_orders(name: Str, edit finder: Finder, grid: Grid, orders: [Order]) -> List<Request> {
  var trips = orders.map(order => Request {
    start: order.start,
    goal: order.start,
    unit_size: order.unit_size,
  })

  var total_cost = 0, arrivals = 0, checksum = 0
  time = best_time(() => {
    (total_cost, arrivals, checksum) = (0, 0, 0)
    for i, order in orders {
      answer = finder.find_near(grid, order.start, order.targets, order.unit_size, order.reach)
      total_cost += answer.route.cost
      arrivals += Int(answer.has_arrived)
      for point in answer.route.waypoints() {
        checksum = checksum *% 31 +% (point.y * 1_024 + point.x)
        trips[i].goal = point
      }
    }
  })

  Console.print("{name}: cost {total_cost}, {arrivals} arrived, waypoints {checksum}")
  Log.line("{name}: {time}")
  trips
}

fn time_trips(name: Str, edit finder: Finder, grid: Grid, trips: [Request]) {
  time = best_time(() => {
    for trip in trips {
      _ = finder.find(grid, trip.start, trip.goal, trip.unit_size).cost
    }
  })

  Log.line("{name}, by find to the same positions: {time}")
}

fn time_terrain(terrain: Terrain, errands: [Errand]) {
  world = Game.new(terrain, 1_024, 1)
  var finder = Finder.new(world.grid), rng = random.new(1)
  for errand in errands {
    for range in [64, 1_024] {
      if errand.has_50_targets() and range == 64 { continue }
      name = "{terrain.name}, {errand.name}, within {range}"
      trips = time_orders(name, edit finder, world.grid, orders_for(world, errand, range, edit rng))
      time_trips(name, edit finder, world.grid, trips)
    }
  }
}

fn main() {
  args = Env.args()
  errands = Errand.all.filter(errand => args.size < 2 or args[1] == errand.name)
  for terrain in Terrain.all {
    if args.is_empty() or args[0] == terrain.name { time_terrain(terrain, errands) }
  }
}
