// Finds shortest routes on a grid that keeps changing, for square units of several sizes.

pub module

import ./core/geometry
import ./core/grid

pub type Point = geometry.Point
pub type Area = geometry.Area
pub type Side = geometry.Side

pub type Grid = grid.Grid
pub type OutsideMap = grid.OutsideMap
pub type BadDrawing = grid.BadDrawing
