# bitpaths
Shortest routes on a grid that keeps changing, for square units of several sizes. Blocked cells are
stored as bits, by row and by column, and a jump point search crosses them 64 cells at a time.

Add it to a program with `stet add DIR games/bitpaths`, where DIR is this folder. **That takes over a
minute,** and lists some unproved guards and loops, which are [explained below](#what-stet-add-lists).

```stet
import games/bitpaths { Area, Finder, Grid, Point, check_route }

fn main() {
  var grid = Grid.new(100, 60, max_unit_size: 2)
  grid.block(Area { x: 50, y: 0, height: 60 })  // A wall,
  grid.open(Area { x: 50, y: 30, height: 2 })  // with a door that's two cells wide.

  var finder = Finder.new(grid)  // Make this once, and use it for every search.
  route = finder.find(grid, Point { x: 5, y: 5 }, Point { x: 90, y: 30 }, unit_size: 2) catch e {
    Console.print("No route: {e}")
    return
  }

  Console.print("Cost {route.cost}")  // Cost 6675
  for point in route.waypoints() { Console.print("{point.x}, {point.y}") }  // 5, 5; 30, 30; 90, 30
}
```

demo/main.stet draws some routes, and shows how a character follows one. Build it with
`stet build demo/main.stet -o tmp/demo`.

| Call | What it does |
|-|-|
| `Grid.new(width, height, max_unit_size)` | Makes an open map, up to 65,535 cells on a side. |
| `Grid.filled_by(width, height, is_blocked, max_unit_size)` | Makes one by asking your function about each cell. |
| `Grid.parse(drawing, max_unit_size)` | Makes one from lines of `.` and `#`, or fails with `BadDrawing`. |
| `grid.block(area)`, `grid.open(area)` | Edits a rectangle, or fails with `OutsideMap`. |
| `grid.is_blocked(cell)`, `grid.fits(position, unit_size)` | Reads the map. All that's outside it is blocked. |
| `Finder.new(grid)` | Sets aside all the memory that searches will need. |
| `finder.find(grid, start, goal, unit_size)` | Lends a cheapest route, or fails with `:start_blocked`, `:goal_blocked` or `:unreachable`. |
| `route.cost`, `route.waypoints()` | Its cost, and its start, turns and goal. |
| `finder.find_near(grid, start, targets, unit_size, reach)` | Lends an `Approach` to one of several areas, or fails with `BadTargets` or `:start_blocked`. |
| `check_route(grid, waypoints, unit_size)` | Gives the `Progress` that a unit can make along a kept route, or fails with `BadWaypoints` or `:start_blocked`. |

- A unit is a square, and its position is its top left cell. Both kinds of size default to 1.
  Units don't block each other, and one that a door has shut on gets no route until it's moved clear.
- A straight step costs 70 (`straight_cost`), and a diagonal one 99 (`diagonal_cost`), on any open
  ground. A diagonal step needs room on both sides, so a unit never touches a blocked corner.
- The finder's next search, of either kind, reuses the route. To keep one, store `copy route.waypoints()`.
- A search or a check only reads the grid, so threads can share one if each has its own finder.
- It's a panic to ask about a unit that's wider than `max_unit_size`, or to use a finder on a grid
  that's wider or taller than the one it was made for. The panic says which, in any build.
- Your own code panics if it passes a size below 1 or a reach below 0, makes an area whose width or
  height is negative, or swaps the answers of two finders that reserved different amounts of room.
  The panic gives your line, and names the `Side`, `Reach`, `Size` or `Finder` that isn't valid.

## Going near a target
`find_near` is for orders that name no exact open position: the nearest depot, an enemy's range, or a
click on a wall. A target is any `Area` on the map, open or blocked, and they may overlap or repeat.

```stet
var grid = Grid.new(100, 60)
depots = [Area { x: 20, y: 40, width: 6, height: 4 }, Area { x: 70, y: 10, width: 6, height: 4 }]
for depot in depots { grid.block(depot) }

var finder = Finder.new(grid)
approach = finder.find_near(grid, Point { x: 5, y: 5 }, depots, reach: 70) catch e {
  Console.print("No route: {e}")
  return
}

if approach.has_arrived { Console.print("At depot {approach.target}") }  // At depot 0
Console.print("Cost {approach.route.cost}, distance {approach.distance}")  // Cost 2815, distance 70
```

The distance to a target is the least cost from any cell under the unit to any of the target's, as if
nothing were blocked. So overlapping is 0, side by side is 70, and corner to corner is 99. A position
is in reach if its distance to some target is at most `reach`, which defaults to 0. A unit can't
overlap a solid building, so give it a reach of 70 or 99 to arrive at one. It can arrive with a wall
between it and its target.

| Field | What it holds |
|-|-|
| `approach.route` | A cheapest route into reach. If there's none, the cheapest to a position that's as near to a target as the unit can get. That may be its start. |
| `approach.has_arrived` | Whether the route ends in reach. |
| `approach.target` | The index of the target that's nearest to the route's end, or of the first if several tie. |
| `approach.distance` | The distance from there to that target. |

`BadTargets` is `:no_targets`, `:no_cells(index)` or `:outside_map(index)`, and comes before
`:start_blocked`. Nothing else fails.

## Checking a kept route
An edit doesn't touch the routes that were found before it.
`check_route` says how far a route still goes, so only the units whose routes were cut
have to ask again. It needs no finder. The first waypoint is where the unit stands, so a unit that's
partway gives its position and then the waypoints that remain.

```stet
var grid = Grid.new(100, 60), finder = Finder.new(grid)
kept = copy finder.find(grid, Point { x: 5, y: 5 }, Point { x: 90, y: 30 }).waypoints()

grid.block(Area { x: 50, y: 28, width: 6, height: 4 })  // A building goes up across it.
progress = check_route(grid, kept) catch e {
  Console.print("Can't follow it: {e}")
  return
}

if not progress.is_clear {
  Console.print("Stops at {progress.end.x}, {progress.end.y}")  // Stops at 49, 30
  Console.print("Cost {progress.cost}")  // Cost 3805
}
```

| Field | What it holds |
|-|-|
| `progress.is_clear` | Whether the unit can follow the route to its end. It needn't be the cheapest. |
| `progress.end` | The last position that the unit gets to. |
| `progress.cost` | The cost of going that far. |

The unit stops short of a position where it doesn't fit. It also stops before a diagonal step that
would touch a blocked corner, which a search wouldn't take either. A waypoint may repeat, lie where
there's no turn, or be off the map, where nothing fits.

`BadWaypoints` is `:no_waypoints`, or `:out_of_line(index)` for one that isn't across, down or
diagonal from the one before it. It comes before `:start_blocked`, and nothing else fails.

## Speed and memory
bench/frames.stet times a game's frames on a map of 1,024 by 1,024 cells. Each frame moves 20 doors
and asks for 500 routes, for units of sizes 1 to 3. Four goals in five are within 64 cells, and one
in 50 is behind a shut door. These are means, on one core of a shared 2 GHz Xeon server.

| Map | A frame | Without AVX-512 | The program's memory |
|-|-:|-:|-:|
| Open ground | 1.4 ms | 2.1 ms | 2 MB |
| Scattered buildings | 4.9 ms | 6.6 ms | 2 MB |
| 1,024 rooms with doors | 12 ms | 18 ms | 3 MB |
| A maze | 34 ms | 48 ms | 5 MB |
| One cell in 20 blocked at random | 63 ms | 84 ms | 8 MB |

Nearly all of that goes on long routes, and bench/main.stet times near and far goals apart. Time goes
with the number of corners that a search meets, so a frame in rubble takes 250 ms if a dozen routes go
round by a distant gate. A goal that's cut off is usually found out early, by following the wall
around it.

bench/near.stet times 500 calls of `find_near` on the same maps, for units of sizes 1 to 3. The
buildings are huts of 12 by 12 cells, and the reach is 70, or 0 behind a door. A pair of times is for
targets within 64 cells, and then anywhere. The 50 huts are all over the map. These are the best of
several runs, with AVX-512.

| Map | One building | `find` to the same spot | Nearest of 50 | Behind a shut door |
|-|-:|-:|-:|-:|
| Open ground | 0.04 / 3.6 ms | 0.02 / 2.1 ms | 0.6 ms | 0.9 / 6.7 ms |
| Scattered buildings | 0.5 / 12 ms | 0.3 / 9.5 ms | 2.0 ms | 1.3 / 20 ms |
| 1,024 rooms with doors | 1.6 / 36 ms | 0.8 / 28 ms | 4.6 ms | 2.7 / 48 ms |
| A maze | 8.2 / 100 ms | 6.4 / 79 ms | 30 ms | 15 / 141 ms |
| One cell in 20 blocked at random | 2.4 / 156 ms | 1.4 / 131 ms | 11 ms | 8.9 / 339 ms |

A click on a wall costs about as much as a shut door. One request for 50 targets inside a walled
district took 2 ms among scattered buildings, and 21 ms in the maze. For 20,000, both took 0.1 s.

bench/check.stet times checking 500 routes that are still clear, and finding them again. A pair of
times is for goals within 64 cells, and then anywhere, and each is the best of several runs, with
AVX-512. On open ground the two are close, since `find` only has to check the direct way.

| Map | `check_route` | `find` |
|-|-:|-:|
| Open ground | 0.023 / 0.068 ms | 0.027 / 0.072 ms |
| Scattered buildings | 0.03 / 0.2 ms | 0.3 / 6.9 ms |
| 1,024 rooms with doors | 0.1 / 0.8 ms | 1.1 / 33 ms |
| A maze | 0.5 / 0.9 ms | 15 / 74 ms |
| One cell in 20 blocked at random | 0.1 / 1.4 ms | 1.8 / 185 ms |

Opening or shutting a door takes about 0.1 µs. A grid takes a little over 2 bits a cell for each size
of unit. A finder reserves about 67 bytes a cell so that it can't run out, but only touches the part
that its searches reach, and up to 26 bytes for every cell once one needs a chart (below). One that's
made after another was dropped may touch it all, so keep your finder from level to level. If the
system won't reserve that much, `Finder.new` ends the program. With 24 GB of memory, it works for a
map of 32,768 cells on a side, but not for 65,535.

### The worst cases
A search never gives up, but
no request takes much longer than a plain search of the whole map, plus a look at each target. One
that has run for about 40 ns a cell starts again with a chart of the whole map, and gives the same
answer without repeating its work. So a request that only just needs a chart can take two or
three times as long as it would have without.

test/programs/hard_requests.stet times hard requests on seven kinds of hard map, with and without a
long wall. These are the slowest of each kind that it and freezes.stet showed, with AVX-512.

| One request | Where it was slowest | 1,024 on a side | 2,048 |
|-|-|-:|-:|
| A route | Round a wall, among evenly spaced trees | 0.13 s | 0.6 s |
| A click on a wall | In a maze whose corridors are one cell wide | 0.13 s | 0.7 s |
| 50 targets | Beyond a wall, among trees | 0.15 s | 1.0 s |
| 200,000 targets | Beyond a wall, in that maze | 0.16 s | 0.8 s |
| A plain search of an open map | | 0.35 s | 1.2 s |

The slowest of all took 1.1 times as long as the plain search. That was 1.4 s, for targets that were
cut off in rubble, on a map of 65,535 by 64. Time still goes with the map's area, so the route among
trees takes 2.6 s at 4,096 cells on a side, and 55 s and 4.5 GB at 16,384. The same detour in rubble
takes 0.6 s and 14 s.

## What's proved and what's tested
**Proved,** for every map, size of unit and request, and whatever the finder did before.

Of `find`:
- A route's waypoints can be walked from the start to the goal, for the cost that it gives. No step
  touches a blocked corner, leaves the map or enters a gap that's narrower than the unit.
- No other way is cheaper, and it only fails if there's no way at all.
- It blames the start exactly when the unit doesn't fit there. Otherwise it blames the goal exactly
  when the unit doesn't fit there.

Of `find_near`:
- Its waypoints can be walked in the same way, for the cost that it gives. No cheaper walk ends in
  reach, or as near to a target.
- It only says that a unit hasn't arrived if no walk ends in reach, and then no walk ends nearer. The
  target, distance and arrival that it reports are right for the route's end.
- It fails with `BadTargets` exactly when the list is empty, or a target has no cells or leaves the
  map. Otherwise it fails exactly when the unit doesn't fit at its start.

Of `check_route`:
- It says that a route is clear exactly when it can be walked, and then gives its end and cost.
  Otherwise the unit can follow it as far as it's told, for the cost that it's told, and its next step
  isn't allowed. Either way, the unit fits where it stops.
- A route that `find` or `find_near` has just given is clear for the same unit, at the same cost.
- It fails with `BadWaypoints` exactly when the list is empty or a waypoint is out of line. Otherwise
  it fails exactly when the unit doesn't fit at the first waypoint.
- It can't change the grid or the waypoints.

Of the map:
- An edit changes the cells of its area and no others. It's refused exactly when its area leaves the
  map, and then it changes nothing.
- `fits` is true exactly when all the cells under the unit are open.
- The row and column maps always agree, for every size of unit, so no search sees a stale map.
- `Grid.new` makes an open map. `Grid.parse` accepts just the rectangles of `.` and `#` that have 1 to
  65,535 cells on a side, and gives the map that's drawn.

Of every search, check and edit:
- It ends, and a finder never runs out of room.
- An edit never panics. A search or a check only does if its unit is too wide for the grid, or the
  grid is too large for the finder. For a check, this is proved up to a trillion waypoints.
- It never allocates, however many targets or waypoints it has. The compiler checks this when it
  builds the package by itself, but not again in your program, or for JavaScript.

All of that holds whether or not a request needs a chart. The proofs say nothing about time, or about
running out of memory.

proved.stet has the claims about `find`, `find_near` and `check_route`, and core/rules.stet says what
they mean by a walk, its cost and a distance. The claims about the map are in core/grid.stet.

**Only tested:**
- Where routes tie, `find` gives that of a plain jump point search (tests/plain_jumps.stet), and
  `find_near` the one that its first version gave. Both do so on a used finder as on a new one, and on
  any thread, and with a chart as without one.
- No request takes much longer than a plain search, plus a look at each target. test/speed.stet fails
  if any of its requests takes twice as long.
- What a panic for misuse says, in an ordinary build (test/misuse.stet).
- A route has no waypoint where it doesn't turn.
- Which case of `BadTargets` or `BadWaypoints` is given, and its index.
- Which reason `Grid.parse` gives for refusing a drawing, and `Grid.filled_by` with your own function.

The tests also compare costs with Dijkstra's search on a plain map (tests/plain.stet). They try every
route on every map of 4 by 3 cells, random maps as they're edited, and the benchmark's five maps at
full size.
`find_near` is compared with trying every position (tests/plain_near.stet), on every map of 3 by 3
cells, on random and full-size maps, and with 200,000 targets.
`check_route` is compared with taking a step at a time (tests/plain_check.stet), on every map of 3 by
3 cells, on random and full-size maps as they're edited, and with two million waypoints.

## What `stet add` lists
It says that the package has 3 calls of `panic`, 28 unproved guards and 11 loops that may not terminate.
It only makes a quick check, which leaves the package's claims unproved, and those rule out all but
the calls of `panic`.
- Two calls of `panic` are for misuse: a unit that's too wide, and a grid that's too large. The other
  is for a kept route whose cost doesn't fit in an Int, which takes over a trillion waypoints.
- A guard is a test at run time, on an index, a sum or a range. These ones rest on facts that only the
  claims know, such as that a scan always meets the wall round the map. They're proved never to fail.
- The loops are those of the searches, their queue, their scans, the walk back along a route, and the
  survey and flood that find how near a unit can get. Each is proved to end.

To check the claims for yourself, run `stet prove deps`, which takes a few minutes.
