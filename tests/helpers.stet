// What several tests share. This isn't a .tests file, because the scripts in test/ use it too.
import bitpaths { Approach, Area, Grid, Point }
import random
import ./plain { PlainMap }
import ./plain_near { Target }

// It has a building on each side of a wall, and one door.
pub const village = """
  ......#.....
  ......#.....
  ..##..#..##.
  ..##.....##.
  ......#.....
  ......#.....
  ......#.....
  """

pub const village_door = Area { x: 6, y: 3 }

pub fn at(x: Int, y: Int) -> Point { Point { x, y } }

pub fn any_cell(edit rng: random.Rng, grid: Grid) -> Point {
  at(rng.below(grid.width), rng.below(grid.height))
}

pub fn plain_copy(grid: Grid) -> PlainMap {
  PlainMap.filled_by(grid.width, grid.height, (x, y) => grid.is_blocked(at(x, y)))
}

pub fn plain_targets(areas: [Area]) -> List<Target> {
  areas.map(area => Target { x: area.x, y: area.y, width: area.width, height: area.height })
}

// All that an approach says, apart from the way that its route goes.
pub data Outcome { end: Point, cost: Int, has_arrived: Bool, target: Int, distance: Int }

pub fn Outcome.of(approach: Approach) -> Outcome {
  Outcome {
    end: approach.route.waypoints().last() else panic("a route has no waypoints"),
    cost: approach.route.cost,
    has_arrived: approach.has_arrived,
    target: approach.target,
    distance: approach.distance,
  }
}

pub fn arrives(end: Point, cost: Int, distance: Int, target: Int = 0) -> Outcome {
  Outcome { end, cost, has_arrived: true, target, distance }
}

pub fn falls_short(end: Point, cost: Int, distance: Int, target: Int = 0) -> Outcome {
  Outcome { end, cost, has_arrived: false, target, distance }
}
