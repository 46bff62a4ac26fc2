# bitpaths
Shortest routes on a grid that keeps changing, for square units of several sizes. Blocked cells are
stored as bits, by row and by column, and a jump point search crosses them 64 cells at a time.

Add it to a program with `stet add DIR games/bitpaths`, where DIR is this folder.

```stet
import games/bitpaths { Area, Finder, Grid, Point }

fn main() {
  var grid = Grid.new(100, 60, max_unit_size: 2)
  grid.block(Area { x: 50, y: 0, height: 60 })  // A wall,
  grid.open(Area { x: 50, y: 30, height: 2 })  // with a door that's two cells wide.

  var finder = Finder.new(grid)  // Make this once, and use it for every search.
  route = finder.find(grid, Point { x: 5, y: 5 }, Point { x: 90, y: 30 }, unit_size: 2) catch e {
    Console.print("No route: {e}")
    return
  }

  Console.print("Cost {route.cost}")  // Cost 6675
  for point in route.waypoints() { Console.print("{point.x}, {point.y}") }  // 5, 5; 30, 30; 90, 30
}
```

demo/main.stet draws some routes, and shows how a character follows one. Build it with
`stet build demo/main.stet -o tmp/demo`.

| Call | What it does |
|-|-|
| `Grid.new(width, height, max_unit_size)` | Makes an open map, up to 65,535 cells on a side. |
| `Grid.filled_by(width, height, is_blocked, max_unit_size)` | Makes one by asking your function about each cell. |
| `Grid.parse(drawing, max_unit_size)` | Makes one from lines of `.` and `#`, or fails with `BadDrawing`. |
| `grid.block(area)`, `grid.open(area)` | Edits a rectangle, or fails with `OutsideMap`. |
| `grid.is_blocked(cell)`, `grid.fits(position, unit_size)` | Reads the map. All that's outside it is blocked. |
| `Finder.new(grid)` | Sets aside all the memory that searches will need. |
| `finder.find(grid, start, goal, unit_size)` | Lends a cheapest route, or fails with `:start_blocked`, `:goal_blocked` or `:unreachable`. |
| `route.cost`, `route.waypoints()` | Its cost, and its start, turns and goal. |

- A unit is a square, and its position is its top left cell. Both kinds of size default to 1.
- A straight step costs 70 (`straight_cost`), and a diagonal one 99 (`diagonal_cost`). A diagonal
  step needs room on both sides, so a unit never touches a blocked corner.
- The finder's next search reuses the route. To keep one, store `copy route.waypoints()`.
- A search only reads the grid, so threads can share one if each has its own finder.
- It's a panic to ask about a unit that's wider than `max_unit_size`, or to use a finder on a grid
  that's wider or taller than the one it was made for.
- Your own code panics if it passes a size below 1, makes an area whose width or height is negative,
  or swaps the routes of two finders that reserved different amounts of room.

## Speed and memory
bench/frames.stet times a game's frames on a map of 1,024 by 1,024 cells. Each frame moves 20 doors
and asks for 500 routes, for units of sizes 1 to 3. Four goals in five are within 64 cells, and one
in 50 is behind a shut door. These are means, on one core of a shared 2 GHz Xeon server.

| Map | A frame | Without AVX-512 | The program's memory |
|-|-:|-:|-:|
| Open ground | 1.4 ms | 2.1 ms | 2 MB |
| Scattered buildings | 4.9 ms | 6.6 ms | 2 MB |
| 1,024 rooms with doors | 12 ms | 18 ms | 3 MB |
| A maze | 34 ms | 48 ms | 5 MB |
| One cell in 20 blocked at random | 63 ms | 84 ms | 8 MB |

Nearly all of that goes on long routes, and bench/main.stet times near and far goals apart. Time
goes with the number of corners that a search meets, so the worst case is a long detour through
scattered single cells. A frame in rubble takes 250 ms if a dozen routes go round by a distant gate.
On a map of 4,096 cells on a side, one such route can take a second, and at 16,384 nearly a minute.
A goal that's cut off is usually found out early, by following the wall around it.

Opening or shutting a door takes about 0.1 µs. A grid takes a little over 2 bits a cell for each
size of unit. A finder reserves about 41 bytes a cell so that it can't run out, but only touches the
part that its searches reach. One that's made after another was dropped may touch it all, so keep
your finder from level to level. If the system won't reserve that much, `Finder.new` ends the
program. With 24 GB of memory, it works for a map of 32,768 cells on a side, but not for 65,535.

## What's proved and what's tested
**Proved,** for every map, size of unit and request, and whatever the finder did before:
- A route's waypoints can be walked from the start to the goal, for the cost that it gives. No step
  touches a blocked corner, leaves the map or enters a gap that's narrower than the unit.
- No other way is cheaper, and `find` only fails if there's no way at all. It blames the start or the
  goal exactly when the unit doesn't fit there. That covers the answers that need no search, too.
- An edit changes the cells of its area and no others. It's refused exactly when its area leaves the
  map, and then it changes nothing.
- `fits` is true exactly when all the cells under the unit are open.
- The row and column maps always agree, for every size of unit, and so do the summaries that let a
  long scan skip open ground.
- `Grid.new` makes an open map. `Grid.parse` accepts just the rectangles of `.` and `#` that are of
  an allowed size, and gives the map that's drawn.
- Every search and edit ends. An edit never panics, and a search only does if its unit is too wide
  for the grid, or the grid is too large for its finder. A finder never runs out of room.
- A search never allocates, and nor does an edit. This isn't checked for a JavaScript build.

proved.stet has the claims about `find`, and core/rules.stet says what they mean by a walk and its
cost. The claims about the map are in core/grid.stet.

The proofs say nothing about time, or about running out of memory for a new grid or finder.

**Only tested:**
- Where routes tie, the one given is that of a plain jump point search (tests/plain_jumps.stet), on a
  used finder as on a new one, and on any thread.
- A route has no waypoint where it doesn't turn.
- Which reason `Grid.parse` gives for refusing a drawing, and `Grid.filled_by` with your own function.

The tests also compare costs with Dijkstra's search on a plain map (tests/plain.stet). They try every
route on every map of 4 by 3 cells, random maps as they're edited, and the benchmark's five maps at
full size.
