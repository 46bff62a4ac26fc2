// Times a game's frames on each kind of map, on one core. It prints what was answered, which every
// build has to agree on, and logs the times.
//
// Usage: frames [COUNT [TERRAIN]]
import bitpaths { Finder }
import ./game { Game }
import ./worlds { Terrain }

fn play(terrain: Terrain, frames: Int) {
  var world = Game.new(terrain, 1_024, 1)
  var finder = Finder.new(world.grid)
  var total_cost = 0, unreachable = 0, checksum = 0, time = 0s, slowest = 0s
  for _ in 0..frames {
    edits = world.next_edits()
    edits_began = Clock.monotonic()
    for change in edits {
      if change.is_shut { world.grid.block(change.door) } else { world.grid.open(change.door) }
    }

    edit_time = Clock.monotonic() - edits_began
    requests = world.requests()
    searches_began = Clock.monotonic()
    for request in requests {
      route = finder.find(world.grid, request.start, request.goal, request.unit_size) catch _ {
        unreachable += 1
        continue
      }

      total_cost += route.cost
      for point in route.waypoints() { checksum = checksum *% 31 +% (point.y * 1_024 + point.x) }
    }

    frame_time = edit_time + (Clock.monotonic() - searches_began)
    (time, slowest) = (time + frame_time, max(slowest, frame_time))
  }

  Console.print("{terrain.name}: cost {total_cost}, {unreachable} cut off, waypoints {checksum}")
  Log.line("{terrain}: {time / frames} a frame, and {slowest} at most")
}

fn main() {
  args = Env.args()
  frames = args.get(0)?.to_int() else 80
  for terrain in Terrain.all {
    if args.size < 2 or args[1] == terrain.name { play(terrain, frames) }
  }
}
