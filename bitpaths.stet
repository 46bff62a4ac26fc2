// Finds shortest routes on a grid that keeps changing, for square units of several sizes.

pub module

must only panic explicitly
must terminate

import ./core/finder
import ./core/geometry
import ./core/grid
import ./core/route

pub type Point = geometry.Point
pub type Area = geometry.Area
pub type Side = geometry.Side

pub type Grid = grid.Grid
pub type OutsideMap = grid.OutsideMap
pub type BadDrawing = grid.BadDrawing

pub type Finder = finder.Finder
pub type Route = route.Route
pub type NoRoute = finder.NoRoute

pub type Approach = finder.Approach
pub type Reach = finder.Reach
pub type BadTargets = finder.BadTargets

pub const straight_cost = geometry.straight_cost
pub const diagonal_cost = geometry.diagonal_cost
