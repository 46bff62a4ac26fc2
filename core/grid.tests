import random
import ../tests/plain { PlainMap }

// Compares both the rows and the columns of each layer with the plain map, and the wall around
// them.
fn expect_same(grid: Grid, plain: PlainMap) {
  for y in -1..=grid.height {
    for x in -1..=grid.width {
      expect grid.is_blocked(Point { x, y }) == plain.is_blocked(x, y)
      for size in 1..=grid.max_unit_size {
        fits = plain.fits(x, y, size)
        expect grid.layers[size - 1].rows.is_blocked(x, y) != fits
        expect grid.layers[size - 1].columns.is_blocked(y, x) != fits
        expect grid.fits(Point { x, y }, size) == fits
      }
    }
  }
}

// Most areas are the size of a door, and some are as large as the map or have no cells at all.
fn any_area(edit rng: random.Rng, grid: Grid) -> Area {
  longest = if rng.chance(0.3) { 200 } else { 3 }
  width = rng.below(min(longest, grid.width) + 1)
  height = rng.below(min(longest, grid.height) + 1)
  x = rng.below(grid.width - width + 1)
  Area { x, y: rng.below(grid.height - height + 1), width, height }
}

test "rows and columns agree with a plain map after every edit" {
  // These sides end just before, at and just after the end of a word.
  (width, height) = each((1, 1), (9, 7), (63, 5), (64, 5), (6, 65), (5, 128), (130, 6), (66, 66))
  var rng = random.new(width * height)
  var grid = Grid.new(width, height, 4), plain = PlainMap.new(width, height)
  expect_same(grid, plain)
  for _ in 0..40 {
    area = any_area(edit rng, grid)
    is_blocked = rng.chance(0.4)
    if is_blocked { grid.block(area) } else { grid.open(area) }
    plain.fill(area.x, area.y, area.width, area.height, is_blocked)
    expect_same(grid, plain)
  }
}

test "an edit that leaves the map is refused, and changes nothing" {
  area = each(
    Area { x: -1, y: 0, width: 2 },
    Area { x: 0, y: -1, height: 2 },
    Area { x: 3, y: 0, width: 2 },
    Area { x: 0, y: 2, height: 2 },
    Area { x: Int.max_value(), y: Int.min_value() },
  )
  var grid = Grid.new(4, 3, 2)
  expect grid.block(area) fails OutsideMap { .. }
  expect grid.open(area) fails OutsideMap { .. }
  expect_same(grid, PlainMap.new(4, 3))
}

test "an edit that has no cells changes nothing, but its corner has to be on the map or its edge" {
  var grid = Grid.new(4, 3)
  grid.block(Area { x: 4, y: 3, width: 0, height: 0 })
  grid.block(Area { x: 0, y: 1, width: 4, height: 0 })
  expect_same(grid, PlainMap.new(4, 3))

  beyond = Area { x: 5, y: 0, width: 0, height: 0 }
  expect grid.block(beyond) fails OutsideMap { .. }
  expect grid.open(Area { x: 0, y: -1, width: 0, height: 0 }) fails OutsideMap { .. }
  grid.block(beyond) catch e {
    expect "{e}" == "the 0 by 0 area at (5, 0) isn't all on the map"
  }
}

test "a cell far outside the map is blocked" {
  far = each(Int.min_value(), -2, 5, Int.max_value())
  grid = Grid.new(4, 3)
  expect grid.is_blocked(Point { x: far, y: 0 }) and grid.is_blocked(Point { x: 0, y: far })
}

test "a unit can be wider than a word, or than the map" {
  var grid = Grid.new(140, 70, 71)
  grid.block(Area { x: 69, y: 69 })
  expect grid.fits(Point { x: 70, y: 0 }, 70) and grid.fits(Point { x: 5, y: 0 }, 69)
  expect not grid.fits(Point { x: 0, y: 0 }, 70) and not grid.fits(Point { x: 71, y: 0 }, 70)

  grid.open(Area { x: 69, y: 69 })
  expect grid.fits(Point { x: 0, y: 0 }, 70) and not grid.fits(Point { x: 0, y: 0 }, 71)
}

test "a drawing gives the map that it shows" {
  var plain = PlainMap.new(4, 3)
  plain.fill(3, 0, 1, 2, true)
  plain.fill(0, 2, 1, 1, true)
  drawing = each("...#\n...#\n#...", "...#\r\n...#\r\n#...\r\n")
  expect_same(Grid.parse(drawing, 3), plain)
}

test "a bad drawing is refused" {
  expect Grid.parse(each("", "\n", ".".repeat(65_536))) fails :bad_size
  expect Grid.parse("..\n..\n.") fails :uneven_row(2)
  expect Grid.parse("..\n.é") fails :unknown_cell(Point { x: 1, y: 1 })
}

test "a refused drawing says what's wrong with it" {
  (drawing, reason) = each(
    ("", "a map needs 1 to 65535 rows and columns"),
    ("..\n.", "row 1 isn't as long as row 0"),
    ("..\n.x", "the cell at (1, 1) isn't '.' or '#'"),
  )
  expect ("{Grid.parse(drawing).width}" catch e { "{e}" }) == reason
}
