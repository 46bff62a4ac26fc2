// Finds shortest routes on a grid that keeps changing, for square units of several sizes.

pub module

must only panic explicitly
must terminate

import ./core/check
import ./core/finder
import ./core/geometry
import ./core/grid
import ./core/route

pub type Point = geometry.Point
pub type Area = geometry.Area
pub type Side = geometry.Side

pub type Grid = grid.Grid
pub type OutsideMap = grid.OutsideMap
pub type BadDrawing = grid.BadDrawing

pub type Finder = finder.Finder
pub type Route = route.Route
pub type NoRoute = route.NoRoute

pub type Approach = finder.Approach
pub type Reach = finder.Reach
pub type BadTargets = finder.BadTargets

pub type Progress = check.Progress
pub type BadWaypoints = check.BadWaypoints

pub const straight_cost = geometry.straight_cost
pub const diagonal_cost = geometry.diagonal_cost

// Follows a kept route on the map as it is now, from the first waypoint, where the unit stands. It
// stops before any step that a search wouldn't take. Its only NoRoute is :start_blocked.
pub fn check_route(grid: Grid, waypoints: [Point], unit_size: Side = 1) -> Progress
    fails BadWaypoints | NoRoute {
  check.progress_along(grid, waypoints, unit_size)
}
