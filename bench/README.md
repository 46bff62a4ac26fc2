# Benchmarks
These are the times behind the summary in [the package's README](../README.md#speed-and-memory). To
run a benchmark, build it from the package's folder, as in
`stet build bench/frames.stet -o tmp/frames`.

## A game's frames
bench/frames.stet times a game's frames on a map of 1,024 by 1,024 cells. Each frame moves 20 doors
and asks for 500 routes, for units of sizes 1 to 3. Four goals in five are within 64 cells, and one
in 50 is behind a shut door. These are means, on one core of a shared 2 GHz Xeon server.

| Map | A frame | Without AVX-512 | The program's memory |
|-|-:|-:|-:|
| Open ground | 1.4 ms | 2.1 ms | 2 MB |
| Scattered buildings | 4.9 ms | 6.6 ms | 2 MB |
| 1,024 rooms with doors | 12 ms | 18 ms | 3 MB |
| A maze | 34 ms | 48 ms | 5 MB |
| One cell in 20 blocked at random | 63 ms | 84 ms | 8 MB |

Nearly all of that goes on long routes, and bench/main.stet times near and far goals apart. Time
goes with the number of corners that a search meets, so a frame in rubble takes 250 ms if a dozen
routes go round by a distant gate. A goal that's cut off is usually found out early, by following
the wall around it.

## Going near targets
bench/near.stet times 500 calls of `find_near` on the same maps, for units of sizes 1 to 3. The
buildings are huts of 12 by 12 cells, and the reach is 70, or 0 behind a door. A pair of times is
for targets within 64 cells, and then anywhere. The 50 huts are all over the map. These are the best
of several runs, with AVX-512.

| Map | One building | `find` to the same spot | Nearest of 50 | Behind a shut door |
|-|-:|-:|-:|-:|
| Open ground | 0.04 / 3.6 ms | 0.02 / 2.1 ms | 0.6 ms | 0.9 / 6.7 ms |
| Scattered buildings | 0.5 / 12 ms | 0.3 / 9.5 ms | 2.0 ms | 1.3 / 20 ms |
| 1,024 rooms with doors | 1.6 / 36 ms | 0.8 / 28 ms | 4.6 ms | 2.7 / 48 ms |
| A maze | 8.2 / 100 ms | 6.4 / 79 ms | 30 ms | 15 / 141 ms |
| One cell in 20 blocked at random | 2.4 / 156 ms | 1.4 / 131 ms | 11 ms | 8.9 / 339 ms |

A click on a wall costs about as much as a shut door. One request for 50 targets inside a walled
district took 2 ms among scattered buildings, and 21 ms in the maze. For 20,000, both took 0.1 s.

## Checking kept routes
bench/check.stet times checking 500 routes that are still clear, and finding them again. A pair of
times is for goals within 64 cells, and then anywhere, and each is the best of several runs, with
AVX-512. On open ground the two are close, since `find` only has to check the direct way.

| Map | `check_route` | `find` |
|-|-:|-:|
| Open ground | 0.023 / 0.068 ms | 0.027 / 0.072 ms |
| Scattered buildings | 0.03 / 0.2 ms | 0.3 / 6.9 ms |
| 1,024 rooms with doors | 0.1 / 0.8 ms | 1.1 / 33 ms |
| A maze | 0.5 / 0.9 ms | 15 / 74 ms |
| One cell in 20 blocked at random | 0.1 / 1.4 ms | 1.8 / 185 ms |

## The worst cases
A request that has run for about 40 ns a cell starts again with a chart of the whole map, and gives
the same answer without repeating its work. So a request that only just needs a chart can take two
or three times as long as it would have without. test/speed.stet fails if any of its requests takes
twice as long as a plain search, plus a look at each target.

test/programs/hard_requests.stet times hard requests on seven kinds of hard map, with and without a
long wall. These are the slowest of each kind that it and freezes.stet showed, with AVX-512.

| One request | Where it was slowest | 1,024 on a side | 2,048 |
|-|-|-:|-:|
| A route | Round a wall, among evenly spaced trees | 0.13 s | 0.6 s |
| A click on a wall | In a maze whose corridors are one cell wide | 0.13 s | 0.7 s |
| 50 targets | Beyond a wall, among trees | 0.15 s | 1.0 s |
| 200,000 targets | Beyond a wall, in that maze | 0.16 s | 0.8 s |
| A plain search of an open map | | 0.35 s | 1.2 s |

The slowest of all took 1.1 times as long as the plain search. That was 1.4 s, for targets that were
cut off in rubble, on a map of 65,535 by 64. Time still goes with the map's area, so the route among
trees takes 2.6 s at 4,096 cells on a side, and 55 s and 4.5 GB at 16,384. The same detour in rubble
takes 0.6 s and 14 s.
