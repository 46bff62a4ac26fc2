// Why one bit of a wider unit's layer stands for all the cells that the unit covers.
part of grid

spec fn are_up_to_date(layers: [Layer]) -> Bool {
  opaque
  every i in 1..layers.size { layers[i].follows(layers[i - 1], no_cells) }
}

proof fn change_spreads_by_a_cell(
  was: Layer,
  now: Layer,
  wider: Layer,
  changed: Area,
  stale: Area,
) {
  require every x: Int {
    every y: Int {
      changed.has(x, y) or now.has_wall(x, y) == was.has_wall(x, y)
    }
  }

  require stale.x == max(changed.x - 1, 0), stale.x + stale.width == changed.x + changed.width
  require stale.y == max(changed.y - 1, 0), stale.y + stale.height == changed.y + changed.height
  require wider.follows(was, stale)
  claim wider.follows(now, stale)
}

proof fn layer_has_room(grid: Grid, size: Int, x: Int, y: Int) {
  require 1 <= size <= grid.max_unit_size
  claim grid.layers[size - 1].has_wall(x, y) != grid.has_room(x, y, size, size)
  decreases size

  if size > 1 {
    layer_has_room(grid, size - 1, x, y)
    layer_has_room(grid, size - 1, x + 1, y)
    layer_has_room(grid, size - 1, x, y + 1)
    layer_has_room(grid, size - 1, x + 1, y + 1)
  }
}

internal proof fn layer_shows_room(grid: Grid, size: Side, x: Int, y: Int) {
  require size <= grid.max_unit_size
  claim grid.layer(size).has_wall(x, y) != grid.has_room(x, y, size, size)

  layer_has_room(grid, size, x, y)
}
