// The distance from every cell of a map to the nearest of some targets. Measuring it takes a few
// passes over the map and one look at each target, however large they are.
import ./bounds { Distance, max_distance }
import ./geometry { Area, Place, Side, Step, diagonal_cost, straight_cost }
import ./table { Table }
import ./targets { Targets, Vicinity, distance_to, is_target }

part proofs/distances

pub type Distances { table: Table<Int> }

pub spec fn Distances.has_size(self, width: Int, height: Int) -> Bool {
  @table.width == width and @table.height == height
}

pub spec fn Distances.width(self) -> Int { @table.width }
pub spec fn Distances.height(self) -> Int { @table.height }

// Whether they've been measured for these targets, on a map of this size.
pub spec fn Distances.are_to(self, near: Vicinity, width: Int, height: Int) -> Bool {
  opaque
  @table.covers(width, height) and every place: Place {
    if place.is_within(width, height) { @table.at(place) == near.distance(place) }
  }
}

pub fn Distances.new(width: Side, height: Side) -> Distances {
  claim result.has_size(width, height)

  Distances { table: Table.new(width, height, 0) }
}

pub spec fn Distances.at(self, place: Place) -> Int { @table.at(place) }

pub inline fn Distances.get(self, x: Int, y: Int) -> Distance {
  proved require 0 <= x < @width()
    and 0 <= y < @height()
    and 0 <= @at(Place { x, y }) <= max_distance
  claim result == @at(Place { x, y })

  @table.get(x, y)
}

pub fn Distances.measure(edit self, width: Side, height: Side, targets: Targets) {
  spec near = targets.vicinity()
  proved require width <= @width()
    and height <= @height()
    and are_on_map(targets.areas, width, height)
  claim @has_size((old self).width(), (old self).height()) and @are_to(near, width, height)

  mark_corners(edit @table, width, height, targets)
  count_overlaps(edit @table, width, height, proof_only(near))
  zero_overlaps(edit @table, width, height, proof_only(near))
  spread(edit @table, width, height, 1, proof_only(near))
  spread(edit @table, width, height, -1, proof_only(near))
}

// Marks where each target starts and stops, so that the sum of the marks above and left of a
// position is the number of targets that a unit overlaps there.
fn mark_corners(edit table: Table<Int>, width: Side, height: Side, targets: Targets) {
  spec areas = targets.areas
  spec size = targets.unit_size
  proved require table.covers(width, height) and are_on_map(areas, width, height)
  claim table.is_like(old table) and are_marked(table, width, height, areas, size)

  table.fill(width, height, 0)
  for i, area in targets.areas {
    // The marks are those of the targets so far.
    invariant are_marked(table, width, height, areas[..i], size)

    bounds = targets.bounds_of(area)
    (left, top) = (max(bounds.left, 0), max(bounds.top, 0))
    (right, bottom) = (bounds.right + 1, bounds.bottom + 1)
    proof marks_are_small(table, width, height, areas[..i], size)
    table.set(left, top, table.get(left, top) + 1)
    if right < width { table.set(right, top, table.get(right, top) - 1) }
    if bottom < height { table.set(left, bottom, table.get(left, bottom) - 1) }
    if right < width and bottom < height { table.set(right, bottom, table.get(right, bottom) + 1) }
  }
}

// Replaces the marks with their sums.
fn count_overlaps(edit table: Table<Int>, width: Side, height: Side, near: ProofOnly<Vicinity>) {
  spec areas = near.areas
  spec size = near.unit_size
  proved require table.covers(width, height) and are_marked(table, width, height, areas, size)
  proved require areas.size <= 1 << 56
  claim table.is_like(old table) and are_counted(table, width, height, near, 0, height)

  for y in 0..height {
    invariant table.is_like(old table) and are_counted(table, width, height, near, 0, y)

    var in_row = 0
    for x in 0..width {
      invariant table.is_like(old table) and are_counted(table, width, height, near, x, y)
      invariant in_row == overlaps(areas, size, x - 1, y) - overlaps(areas, size, x - 1, y - 1)

      prove table.at(Place { x, y }) == mark(areas, size, Place { x, y })
      in_row += table.get(x, y)
      table.set(x, y, in_row + if y > 0 { table.get(x, y - 1) } else { 0 })
    }
  }
}

// Where a unit overlaps a target, its distance is 0. Elsewhere, that's not known yet.
fn zero_overlaps(edit table: Table<Int>, width: Side, height: Side, near: ProofOnly<Vicinity>) {
  proved require table.covers(width, height) and are_counted(table, width, height, near, 0, height)
  claim table.is_like(old table) and are_measured(table, width, height, near, 0)

  for y in 0..height {
    invariant table.is_like(old table) and are_zeroed(table, width, height, near, 0, y)

    for x in 0..width {
      invariant table.is_like(old table) and are_zeroed(table, width, height, near, x, y)

      table.set(x, y, if table.get(x, y) > 0 { 0 } else { max_distance })
    }
  }
}

// Goes through the cells in reading order, or in reverse, and lowers each one's distance to what
// it would be by way of a neighbor that it has just passed.
inline fn spread(
  edit table: Table<Int>,
  width: Side,
  height: Side,
  step: Step,
  near: ProofOnly<Vicinity>,
) {
  spec pass = if step > 0 { 1 } else { 2 }
  proved require table.covers(width, height)
    and are_on_map(near.areas, width, height)
    and near.unit_size > 0
  proved require are_measured(table, width, height, near, pass - 1)
  claim table.is_like(old table) and are_measured(table, width, height, near, pass)

  for row in 0..height {
    invariant table.is_like(old table) and are_spread(table, width, height, near, pass, 0, row)

    y = if step > 0 { row } else { height - 1 - row }
    for column in 0..width {
      x = if step > 0 { column } else { width - 1 - column }
      proof neighbors_are_enough(table, width, height, near, pass, column, row)
      var least = table.get(x, y)
      if row > 0 {
        least = min(least, table.get(x, y - step) + straight_cost)
        if x > 0 {
          least = min(least, table.get(x - 1, y - step) + diagonal_cost)
        }

        if x < width - 1 {
          least = min(least, table.get(x + 1, y - step) + diagonal_cost)
        }
      }

      if column > 0 { least = min(least, table.get(x - step, y) + straight_cost) }
      table.set(x, y, least)
    }
  }
}
