// Times a frame in which 500 characters each ask for a route, on one core.
import bitpaths { Area, Finder, Grid, Point }
import random
import ./timing { best_time }
import ./worlds { Request, Terrain }

const side = 1_024
const characters = 500

fn time_frame(name: Str, grid: Grid, requests: [Request]) {
  var finder = Finder.new(grid), total_cost = 0, unreachable = 0
  time = best_time(() => {
    (total_cost, unreachable) = (0, 0)
    for request in requests {
      total_cost += finder.find(grid, request.start, request.goal, request.unit_size).cost catch _ {
        unreachable += 1
        0
      }
    }
  })

  Console.print(
    "{name.pad_end(14)}{"{time}".pad_start(10)}   cost {total_cost}, {unreachable} unreachable"
  )
}

// The worst that a door can do: everyone wants to get into a room that has just been sealed.
fn time_sealed_room() {
  var rng = random.new(1)
  var grid = worlds.build(:rooms, side, edit rng)
  grid.block(Area { x: 512, y: 512, width: 33, height: 33 })
  grid.open(Area { x: 513, y: 513, width: 31, height: 31 })
  requests = worlds.requests(grid, characters, side, edit rng)
  goal = Point { x: 520, y: 520 }
  time_frame("sealed room", grid, requests.map(request => Request { ..request, goal }))
}

fn time_doors() {
  var grid = Grid.new(side, side, worlds.max_unit_size)
  time = best_time(() => {
    for i in 0..500 {
      grid.block(Area { x: i, y: 2 * i, width: 4 })
      grid.open(Area { x: i, y: 2 * i, width: 4 })
    }
  })

  Console.print("1,000 door edits: {time}")
}

fn main() {
  for terrain in Terrain.all {
    var rng = random.new(1)
    grid = worlds.build(terrain, side, edit rng)
    time_frame("{terrain.name}, near", grid, worlds.requests(grid, characters, 64, edit rng))
    time_frame("{terrain.name}, far", grid, worlds.requests(grid, characters, side, edit rng))
  }

  time_sealed_room()
  time_doors()
}
