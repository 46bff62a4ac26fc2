// Compares the package with the plain searches on the benchmark's game.
import bitpaths { Finder }
import ../bench/game { Game }
import ../bench/worlds { Terrain }
import ../tests/answers { compare }
import ../tests/helpers { plain_copy }

// Checks a frame in which the district's gate is open, and the next, in which it's shut again.
fn compare_game(terrain: Terrain) {
  var world = Game.new(terrain, 1_024, 2)
  var finder = Finder.new(world.grid)
  for frame in 1..=8 {
    for change in world.next_edits() {
      if change.is_shut { world.grid.block(change.door) } else { world.grid.open(change.door) }
    }

    if frame < 7 { continue }
    requests = world.requests()
    goals = List.filled_by(20, i => requests[25 * i].goal)
    (start, size) = (requests[frame].start, requests[frame].unit_size)
    _ = compare(edit finder, world.grid, plain_copy(world.grid), start, goals, size)
  }
}

fn main() {
  for terrain in Terrain.all { compare_game(terrain) }
}
