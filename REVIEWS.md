# Reviews
Bugs 1 to 3 below have been fixed, and README.md has today's times. NOTES.md has the owner's answers
about limiting a search, a finder that's too large, and reach through walls.

## 2027-01-07, at "Describe check_route, its times and what's proved of it"
I found no wrong answer and no panic. I found two kinds of request for which `find_near` takes a
minute or more, where seconds or less would do. The times are from `stet build`, with AVX-512.

### Bugs
**1. One click on a wall in a narrow maze takes up to minutes.** The map is an ordinary depth-first
maze, whose corridors are one cell wide. The unit is in one corner, and the only target is a cell of
wall near the opposite one.

```stet
import bitpaths { Area, Finder, Grid, Point }
import random

fn maze(n: Int, seed: Int) -> Grid {
  var grid = Grid.filled_by(2 * n + 1, 2 * n + 1, _ => true), rng = random.new(seed)
  var stack: List<(Int, Int)> = [(1, 1)]
  grid.open(Area { x: 1, y: 1 })
  while stack.last() is some((x, y)) {
    ways = [(x - 2, y), (x + 2, y), (x, y - 2), (x, y + 2)].filter(((a, b)) =>
      0 < a < 2 * n and 0 < b < 2 * n and grid.is_blocked(Point { x: a, y: b }))
    if ways.is_empty() {
      _ = stack.pop()
    } else {
      (a, b) = ways[rng.below(ways.size)]
      grid.open(Area { x: (x + a) / 2, y: (y + b) / 2 })
      grid.open(Area { x: a, y: b })
      stack.push((a, b))
    }
  }

  grid
}

fn main() {
  n = 2_048
  grid = maze(n, 1)
  var finder = Finder.new(grid)
  approach = finder.find_near(grid, Point { x: 1, y: 1 }, [Area { x: 2 * n - 2, y: 2 * n - 2 }])
  Console.print("{approach.route.cost}, {approach.distance}")  // 79547790, 70
}
```

| Cells on a side | This request | The same with `reach: 70` | tests/plain.stet, to every cell |
|-|-:|-:|-:|
| 1,025 (n = 512) | 0.9 s | 0.02 s | 0.1 s |
| 4,097 (n = 2,048) | **63 s** | 0.7 s | 2.2 s |
| 8,193 (n = 4,096) | **427 s** | 1.3 s | 8.8 s |

The answer is right, but it should take a few seconds at most. A reach of 70 gives the same cost and
distance, and even the slow model covers the whole map 30 to 50 times sooner. README.md offers
`find_near` for "a click on a wall", and only warns of long lists of targets. Seeds 2 and 3 took 52
and 46 s at 4,097. With corridors three cells wide, it took 5.4 s, against 0.08 s with a reach of 70.

**2. A list of targets behind a shut door takes over a minute, on a map of the benchmark's size.**
Take `maze(512, 1)`, and block the middle waypoint of the route from (1, 1) to (1023, 1023). Ask from
(1, 1), with a reach of 0, for open cells picked at random from those that are now cut off, as coins
might be. **50 targets took 4.4 s, and 1,000 took 82 s.** It should take a second or so: flooding all
166,030 cells that the unit can reach took 3 ms, and `find` to the spot that it chose took 0.4 ms.
README.md does call this kind of list the worst case, but its times for a maze are 19 ms for 50
targets, and 8 s for 20,000.

### For the owner to decide
- **Should a long list of targets that can be reached be this slow?** README.md says that time goes
  with their number, but gives a list that's cut off as the worst case. On the benchmark's rubble map,
  I blocked column 700 from row 0 to 999, and asked from (650, 100), with a reach of 70, for random
  cells in columns 720 to 1,019 and rows 0 to 399. 1,000 targets took 4.5 s, and 20,000 took 73 s.
  `find` to the same spot took 0.04 s.
- **Should a game be able to limit a search?** NOTES.md says that one never gives up, so a player's
  one slow click stops that thread for as long as it takes.
- **Should `Finder.new` fail, and not end the program,** on a map that `Grid.new` accepts? It ends it
  for 65,535 cells on a side, with 24 GB of memory, as README.md says.
- **Should a unit arrive through a wall?** With a reach of 140, it has arrived at a target that's on
  the far side of an unbroken wall, as NOTES.md says. That suits an archer, but not a depot.

### What else I tried
- 6,000 random maps as they were edited, with sides at the edges of a word and of a summary, and up to
  65,535 cells long. Units were of sizes 1 to 5, and the finders were made for larger maps and reused.
  52,880 routes, 25,485 approaches and 849,500 checks all matched the slow models, including ties,
  repeated targets and reaches on each side of 70 and 99. So did 300 of those maps without AVX-512.
- Areas, starts and waypoints at the ends of an Int's range, areas with no cells, and drawings with
  CR LF, blank lines, a byte order mark or other characters.
- `check_route` against `find` on open ground, for 0 to 4,000 cells. It was level or faster, once
  one noisy pair of times was run again. It stops at a blocked corner, as NOTES.md says.
- In a new program, `stet add`, README.md's three examples and `stet prove deps` do what it says.
- `stet release` passes. But in a new clone, `stet prove bitpaths.stet` gives up on four overflow
  guards in `Lines.index`, even with `--thorough`. Proving the whole project proves them.
- I didn't try a JavaScript build, or `find` in rubble at 16,384 cells on a side, which README.md says
  can take nearly a minute.

## 2027-01-07, a second look, at "Say more exactly what's proved, and group it by call"
I looked where the review above didn't, and again found no wrong answer and no panic. I found one new
bug, in the speed of `find`. The code hasn't changed since that review, so its two bugs are still open.

### Bugs
**3. One `find` round a wall takes minutes among evenly spaced obstacles,** such as an orchard's trees
or a hall's pillars. Here there's one in every fourth cell of every fourth row, and a wall that's open
at its far end.

```stet
import bitpaths { Area, Finder, Grid, Point }

fn main() {
  n = 4_096
  var grid = Grid.filled_by(n, n, cell => cell.x % 4 == 1 and cell.y % 4 == 1)
  grid.block(Area { x: n * 3 / 4, y: 0, height: n - 40 })
  var finder = Finder.new(grid)
  route = finder.find(grid, Point { x: 0, y: 0 }, Point { x: n - 2, y: n * 3 / 4 })
  Console.print("{route.cost}")  // 473125
}
```

| n | This request | With trees 8 apart | tests/plain.stet, to every cell |
|-|-:|-:|-:|
| 1,024 | 1.1 s | 0.3 s | 0.4 s |
| 2,048 | 16 s | 4.0 s | 1.7 s |
| 4,096 | **267 s** | **68 s** | 6.9 s |

The cost is right, but it should take about a second. README.md says that the worst case is a long
detour through scattered single cells, which "can take a second" at 4,096 cells on a side. The same
wall and request in the benchmark's rubble do take 0.6 s. Here, even the slow model covers the whole
map 39 times sooner, and twice the side takes about 15 times as long.

At 2,048, as many trees placed at random took 0.13 s, and the orchard with no wall under 1 ms. The
way back took 1.6 s. It's still slow with one more cell in 1,000 blocked at random (3.8 s), and for a
unit of size 2 among trees 8 apart (3.7 s). `find_near` to the same cell is as slow as `find`, at 1,024.

**A smaller map for bug 1,** to try a fix on. With n = 2,048, block each cell where `(x + y) % 4 == 3`
and `(if (x + y) % 8 == 3 { min(x, n - 1 - y) } else { min(y, n - 1 - x) }) > 3`. That makes one
corridor that winds between diagonal walls. `find_near` from (0, 0) to the wall at (2038, 2037) took
**123 s**, and 0.03 s with `reach: 70`, for the same cost and end. At n = 1,024, to (1014, 1013), it
took 15 s.

### For the owner to decide
- **Should README.md steer JavaScript users to Wasm?** It mentions a JavaScript build, but not its
  speed. One run of edits, searches and checks took 0.3 s natively, 0.7 s as Wasm and 34 s as JavaScript.
- **Should it say that an edit slows down with `max_unit_size`?** It gives 0.1 µs for a door. On a map
  of 1,024 cells on a side, one cell took 9 µs with a limit of 16, 0.13 ms with 130 and 13 ms with 1,024.

### What else I tried
- Units of 6 to 130 cells, on 800 maps as they were edited, some of them narrower than the unit. `fits`
  at every position, 8,996 routes, 6,747 approaches and 22,490 checks all matched the slow models.
- JavaScript and Wasm builds, under node. They gave the native build's costs, waypoints and checks on
  400 random maps, up to 65,535 cells long, with reaches and waypoints at the ends of an Int's range.
- Small maps copied into each corner of one that's 32,768 cells on a side. 10,000 requests gave the
  same waypoints from `find`, and the same costs from `find_near`, as on the small maps.
- A winding route whose cost is known to be 9,179,627,380, which is beyond 32 bits. `find`, `find_near`
  and `check_route` were all right about it.
- The times of both searches on 17 kinds of map at 2,048 cells on a side, with and without a long wall,
  including caves, coasts, forests, shelves, rings and fences. Only evenly spaced obstacles and the
  diagonal corridor took over half a second.
- The ticket's "same answers as fast". bench/frames.stet and bench/near.stet print what they did before
  `check_route` was added, and take about the same time. The first also prints what it did before
  `find_near`.
- A new finder for each of five levels. At 1,024 cells on a side, the program grew to 43 MB, as
  README.md warns. At 4,096 and 8,192, a level took at most 21 ms to set up.
- I didn't try an ARM build.
