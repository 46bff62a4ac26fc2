# bitpaths
This package finds shortest routes for a game's characters, on a grid that keeps changing. It serves
square units of several sizes, and is quick enough for hundreds of requests in one frame. It stores
blocked cells as bits, and a jump point search crosses them 64 cells at a time.

## Finding a route
Add the package to your program with `stet add DIR games/bitpaths`, where DIR is this folder. **That
can take a few minutes,** and lists some unproved guards and loops, which are
[explained below](#what-stet-add-lists). Then put this in src/main.stet, and run it with `stet run`.

```stet
import games/bitpaths { Area, Finder, Grid, Point }

fn main() {
  var grid = Grid.new(100, 60, max_unit_size: 2)
  grid.block(Area { x: 50, y: 0, height: 60 })  // A wall,
  grid.open(Area { x: 50, y: 30, height: 2 })   // with a door that's two cells wide.

  var finder = Finder.new(grid)  // Make this once, and use it for every search.
  route = finder.find(grid, Point { x: 5, y: 5 }, Point { x: 90, y: 30 }, unit_size: 2) catch e {
    Console.print("No route: {e}")
    return
  }

  Console.print("Cost {route.cost}")
  for point in route.waypoints() { Console.print("{point.x}, {point.y}") }
}
```

It prints the cost, and then the route's start, each turn and its goal.

```text
Cost 6675
5, 5
30, 30
90, 30
```

If there's no route, `find` fails with `:start_blocked`, `:goal_blocked` or `:unreachable`.
demo/main.stet draws some routes, and shows how a character follows one.

- A map has up to 65,535 cells on a side. `Grid.new` makes an open one, `Grid.filled_by` asks your
  function about each cell, and `Grid.parse` reads lines of `.` and `#` or fails with `BadDrawing`.
- `grid.block` and `grid.open` edit a rectangle, or fail with `OutsideMap`. `grid.is_blocked` and
  `grid.fits` read the map, and count all that's outside it as blocked.
- A unit is a square, and its position is its top left cell. Its size and `max_unit_size` both
  default to 1. Units don't block each other, and one that a door has shut on gets no route until
  it's moved.
- A straight step costs 70 (`straight_cost`) and a diagonal one 99 (`diagonal_cost`), on any open
  ground. A diagonal step needs room on both sides, so a unit never touches a blocked corner.
- The finder's next search, of either kind, reuses the route. To keep one, store
  `copy route.waypoints()`.
- A search or a check only reads the grid, so threads can share one if each has its own finder.
- It's a panic to ask about a unit that's wider than `max_unit_size`, or to use a finder on a grid
  that's wider or taller than the one it was made for. The panic says which, in any build.
- Your own code panics if it passes a size below 1 or a reach below 0, makes an area whose width or
  height is negative, or swaps the answers of two finders that reserved different amounts of room.
  The panic gives your line, and names the `Side`, `Reach`, `Size` or `Finder` that isn't valid.

## Going near targets
Use `find_near` for an order that names no exact open position, such as the nearest depot or a click
on a wall. A target is any `Area` on the map, open or blocked, and targets may overlap or repeat.

```stet
import games/bitpaths { Area, Finder, Grid, Point }

fn main() {
  var grid = Grid.new(100, 60), finder = Finder.new(grid)
  depots = [Area { x: 20, y: 40, width: 6, height: 4 }, Area { x: 70, y: 10, width: 6, height: 4 }]
  for depot in depots { grid.block(depot) }

  approach = finder.find_near(grid, Point { x: 5, y: 5 }, depots, unit_size: 1, reach: 70)
  if approach.has_arrived { Console.print("At depot {approach.target}") }
  Console.print("Cost {approach.route.cost}, distance {approach.distance}")
}
```

```text
At depot 0
Cost 2815, distance 70
```

The distance to a target is the least cost from any cell under the unit to any of the target's, so
overlapping is 0, side by side is 70, and corner to corner is 99. It ignores walls, so a unit can
arrive with a wall between it and its target. A position is in reach if its distance to some target
is at most `reach`, which defaults to 0. To arrive at a solid building, give a reach of 70 or 99.

You get a cheapest route into reach. If there's none, `has_arrived` is false, and you get the
cheapest route to a position that's as near as the unit can get, which may be its start. `target` is
the index of the target that's nearest to the route's end, or of the first if several tie, and
`distance` is how far away that is.

It fails with `BadTargets`, which is `:no_targets`, `:no_cells(index)` or `:outside_map(index)`, or
else with `:start_blocked`.

## Checking a kept route
An edit doesn't touch the routes that were found before it. `check_route` says how far one still
goes, so that only the units whose routes were cut have to ask again. It needs no finder. The first
waypoint is where the unit stands, so a unit that's partway gives its position and then the
waypoints that remain.

```stet
import games/bitpaths { Area, Finder, Grid, Point, check_route }

fn main() {
  var grid = Grid.new(100, 60), finder = Finder.new(grid)
  kept = copy finder.find(grid, Point { x: 5, y: 5 }, Point { x: 90, y: 30 }).waypoints()

  grid.block(Area { x: 50, y: 28, width: 6, height: 4 })  // A building goes up across it.
  progress = check_route(grid, kept, unit_size: 1)
  if not progress.is_clear {
    Console.print("Stops at {progress.end.x}, {progress.end.y}, for {progress.cost}")
  }
}
```

```text
Stops at 49, 30, for 3805
```

A route is clear if the unit can follow it to its end, even if it's no longer the cheapest.
Otherwise the unit stops short of a position where it doesn't fit, or before a diagonal step that
would touch a blocked corner. A waypoint may repeat, lie where there's no turn, or be off the map,
where nothing fits.

It fails with `BadWaypoints`, or else with `:start_blocked`. `BadWaypoints` is `:no_waypoints`, or
`:out_of_line(index)` for one that isn't across, down or diagonal from the one before it.

## What's proved and what's tested
These are **proved** for every map, size of unit and request, whatever the finder did before.

- The waypoints from `find` or `find_near` can be walked from the start, for the cost that's given.
  No step touches a blocked corner, leaves the map or enters a gap that's narrower than the unit.
- `find` ends at its goal, no other way is cheaper, and it only fails if there's no way at all. It
  blames the start, or else the goal, exactly when the unit doesn't fit there.
- No walk that's cheaper than `find_near`'s ends in reach, or as near to a target. If the unit
  hasn't arrived, no walk ends in reach or any nearer. Its target, distance and arrival are right
  for its end.
- `check_route` says that a route is clear exactly when it can be walked, and a route that has just
  been found is clear at the same cost. The unit can go as far as it's told, for the cost that it's
  told, and fits there. That's the route's end, or else its next step isn't allowed. A check changes
  neither the grid nor the waypoints.
- `find_near` and `check_route` refuse just the lists that are empty, or have a target with no
  cells, a target that leaves the map or a waypoint that's out of line. Otherwise they fail exactly
  when the unit doesn't fit at its start.
- An edit changes just the cells of its area. It's refused exactly when that leaves the map, and
  then changes nothing. The row and column maps always agree, for every size of unit, and `fits` is
  true exactly when all the cells under the unit are open.
- `Grid.new` makes an open map. `Grid.parse` accepts just the rectangles of `.` and `#` that have 1
  to 65,535 cells on a side, and gives the map that's drawn.
- Every search, check and edit ends, and a finder never runs out of room. An edit never panics. A
  search or a check only does if its unit is too wide or its grid too large, which for a check is
  proved up to a trillion waypoints.
- None of them allocates. The compiler checks this when it builds the package by itself, but not
  again in your program, or for JavaScript.

The proofs say nothing about time, or about running out of memory. The claims are in proved.stet and
core/grid.stet, and core/rules.stet says what they mean by a walk, its cost and a distance.

These are **only tested.**

- Where routes tie, `find` gives that of a plain jump point search, and `find_near` the one that its
  first version gave. That holds on a used finder, on any thread, and however long the request
  takes.
- No request takes much longer than a plain search, plus a look at each target.
- A route has no waypoint where it doesn't turn.
- A panic for misuse says which mistake was made, and `BadTargets`, `BadWaypoints` and `BadDrawing`
  give the right reason and index.
- `Grid.filled_by` gives the right map for your own function.

The tests also compare all three calls with the slow, plain versions in tests/, on every very small
map, on random maps and at full size.

## Speed and memory
These times are from one core of a shared 2 GHz server, on a map of 1,024 by 1,024 cells.
[bench/README.md](bench/README.md) has the full tables.

- A frame of 500 routes takes 1.4 ms on open ground, 12 ms among rooms and 63 ms among scattered
  single cells, or up to half as long again without AVX-512. Nearly all of that goes on long routes.
- Going near one building takes up to about twice as long as `find` does. Except on open ground,
  checking a route is usually at least ten times as quick as finding it again.
- Opening or shutting a door takes about 0.1 µs for small units, but **an edit slows down as
  `max_unit_size` grows.** One cell took 9 µs with a limit of 16, 0.13 ms with 130 and 13 ms with
  1,024.
- **For the web, build Wasm, which is far faster than JavaScript.** One run of edits, searches and
  checks took 0.3 s natively, 0.7 s as Wasm and 34 s as JavaScript.

A search never gives up, but at worst it takes about as long as a plain search of the whole map,
plus a look at each target. The worst cases are long detours among evenly spaced obstacles, clicks
on a wall in a narrow maze, and many targets beyond a wall. Each takes about 0.15 s. Time goes with
the map's area, so such a detour takes 2.6 s at 4,096 cells on a side, and 55 s and 4.5 GB at
16,384.

A grid takes a little over 2 bits a cell for each size of unit. A finder reserves about 67 bytes a
cell so that it can't run out, but only touches the part that its searches reach, and up to 26 bytes
for every cell after a hard request. The benchmark's game uses 2 to 8 MB in all. A finder that's
made after another was dropped may touch all that it reserves, so keep yours from level to level. If
the system won't reserve that much, `Finder.new` ends the program. With 24 GB of memory, it works
for a map of 32,768 cells on a side, but not for 65,535.

## What `stet add` lists
It says that the package has 3 calls of `panic`, 27 unproved guards and 10 loops that may not
terminate. Two of the panics are for misuse, and the other is for a kept route whose cost doesn't
fit in an Int, which takes over a trillion waypoints. A guard is a test at run time, such as on an
index or a sum.

`stet add` only makes a quick check, which leaves out the package's claims. Those prove that none of
the guards can fail, and that each of the loops ends. To check them for yourself, run
`stet prove deps`, which takes a few minutes.
