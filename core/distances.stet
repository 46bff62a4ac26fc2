// The distance from every cell of a map to the nearest of some targets. Measuring it takes a few
// passes over the map and one look at each target, however large they are.
import ./bounds { Distance, max_distance }
import ./geometry { Side, Step, diagonal_cost, straight_cost }
import ./table { Table }
import ./targets { Targets }

pub type Distances { table: Table<Int> }

pub fn Distances.new(width: Side, height: Side) -> Distances {
  Distances { table: Table.new(width, height, 0) }
}

pub inline fn Distances.get(self, x: Int, y: Int) -> Distance { @table.get(x, y) }

pub fn Distances.measure(edit self, width: Side, height: Side, targets: Targets) {
  mark_corners(edit @table, width, height, targets)
  count_overlaps(edit @table, width, height)
  for y in 0..height {
    for x in 0..width {
      @table.set(x, y, if @table.get(x, y) > 0 { 0 } else { max_distance })
    }
  }

  spread(edit @table, width, height, 1)
  spread(edit @table, width, height, -1)
}

// Marks where each target starts and stops, so that the sum of the marks above and left of a
// position is the number of targets that a unit overlaps there.
fn mark_corners(edit table: Table<Int>, width: Side, height: Side, targets: Targets) {
  table.fill(width, height, 0)
  for area in targets.areas {
    bounds = targets.bounds_of(area)
    (left, top) = (max(bounds.left, 0), max(bounds.top, 0))
    (right, bottom) = (bounds.right + 1, bounds.bottom + 1)
    table.set(left, top, table.get(left, top) + 1)
    if right < width { table.set(right, top, table.get(right, top) - 1) }
    if bottom < height { table.set(left, bottom, table.get(left, bottom) - 1) }
    if right < width and bottom < height { table.set(right, bottom, table.get(right, bottom) + 1) }
  }
}

// Replaces the marks with their sums.
fn count_overlaps(edit table: Table<Int>, width: Side, height: Side) {
  for y in 0..height {
    var in_row = 0
    for x in 0..width {
      in_row += table.get(x, y)
      table.set(x, y, in_row + if y > 0 { table.get(x, y - 1) } else { 0 })
    }
  }
}

// Goes through the cells in reading order, or in reverse, and lowers each one's distance to what
// it would be by way of a neighbor that it has just passed.
inline fn spread(edit table: Table<Int>, width: Side, height: Side, step: Step) {
  for row in 0..height {
    y = if step > 0 { row } else { height - 1 - row }
    for column in 0..width {
      x = if step > 0 { column } else { width - 1 - column }
      var least = table.get(x, y)
      if row > 0 {
        least = min(least, table.get(x, y - step) + straight_cost)
        if x > 0 {
          least = min(least, table.get(x - 1, y - step) + diagonal_cost)
        }

        if x < width - 1 {
          least = min(least, table.get(x + 1, y - step) + diagonal_cost)
        }
      }

      if column > 0 { least = min(least, table.get(x - step, y) + straight_cost) }
      table.set(x, y, least)
    }
  }
}
