// A scout and an ogre both want to cross a yard. The ogre is two cells wide, so it's stuck until
// the gate opens.
import bitpaths { Area, Finder, Grid, Point }

const yard = """
  ............#...............
  ............#.......##......
  ....................##......
  ...####.....#.......##......
  ...####.....#...............
  ............#...............
  ............#....#####......
  ............#...............
  ............#...............
  """

const gate = Area { x: 12, y: 6, height: 2 }
const start = Point { x: 0, y: 4 }
const goal = Point { x: 25, y: 3 }

fn show_route(edit finder: Finder, grid: Grid, name: Str, size: Int) {
  route = finder.find(grid, start, goal, size) catch e {
    Console.print("{name}: {e}\n")
    return
  }

  Console.print("{name}: cost {route.cost}")
  Console.print(draw(grid, route.waypoints(), size))
}

// Shows each waypoint as 'O', and the rest of the ground that the unit covers as 'o'.
fn draw(grid: Grid, waypoints: [Point], size: Int) -> Text {
  steps = each_step(waypoints)
  var picture = ""
  for y in 0..grid.height {
    for x in 0..grid.width {
      is_covered = steps.any(step => 0 <= x - step.x < size and 0 <= y - step.y < size)
      picture.add(
        if grid.is_blocked(Point { x, y }) {
          "#"
        } else if waypoints.has(Point { x, y }) {
          "O"
        } else if is_covered {
          "o"
        } else {
          "."
        }
      )
    }

    picture.add("\n")
  }

  picture
}

// This is how a character follows a route: it steps toward each waypoint until it gets there.
fn each_step(waypoints: [Point]) -> List<Point> {
  var here = waypoints[0]
  var steps: List<Point> = [here]
  for next in waypoints {
    while here != next {
      here = Point { x: here.x + (next.x - here.x).sign(), y: here.y + (next.y - here.y).sign() }
      steps.push(here)
    }
  }

  steps
}

fn main() {
  var grid = Grid.parse(yard, max_unit_size: 2)
  var finder = Finder.new(grid)
  show_route(edit finder, grid, "Scout", 1)
  show_route(edit finder, grid, "Ogre", 2)

  grid.open(gate)
  show_route(edit finder, grid, "Ogre, with the gate open", 2)
}
