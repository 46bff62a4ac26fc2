// A rectangle that a unit heads for, and how far away it is if nothing is in the way.
import ./geometry { Coordinate, Place, Point, cost_across, diagonal_cost, max_side }

// A wide unit may overlap a target from a position that's above the map, or left of it.
type Edge = Int where -max_side <= it <= max_side

// Any two cells of a map are nearer than this.
pub const max_distance = max_side * diagonal_cost

pub type Distance = Int where 0 <= it <= max_distance

// It includes all four of its edges.
pub data Bounds { left: Edge, top: Edge, right: Coordinate, bottom: Coordinate }

pub inline fn Bounds.of(cell: Point) -> Bounds {
  proved require cell.is_in_range()

  Bounds { left: cell.x, top: cell.y, right: cell.x, bottom: cell.y }
}

pub spec fn Bounds.has_cells(self) -> Bool { @left <= @right and @top <= @bottom }

// The same cells, as the map of columns sees them.
pub inline fn Bounds.transposed(self) -> Bounds {
  Bounds { left: @top, top: @left, right: @bottom, bottom: @right }
}

pub inline fn Bounds.nearest_to(self, cell: Point) -> Point {
  Point { x: min(max(cell.x, @left), @right), y: min(max(cell.y, @top), @bottom) }
}

pub inline fn Bounds.distance_from(self, x: Coordinate, y: Coordinate) -> Distance {
  claim result == @distance(Place { x, y })

  cost_across(max(max(@left - x, x - @right), 0), max(max(@top - y, y - @bottom), 0))
}

pub spec fn Bounds.across(self, place: Place) -> Int {
  max(max(@left - place.x, place.x - @right), 0)
}

pub spec fn Bounds.down(self, place: Place) -> Int {
  max(max(@top - place.y, place.y - @bottom), 0)
}

pub spec fn Bounds.distance(self, place: Place) -> Int {
  (across, down) = (@across(place), @down(place))
  max(across, down) * 70 + min(across, down) * 29
}
