// The panics for a caller's mistakes, which a search and a check share.
import ./geometry { Side }
import ./grid { Grid }

pub type Misuse = wide_unit | large_map

// Each has a panic of its own, since an ordinary build doesn't fill in a message's values.
pub fn misused(mistake: Misuse) -> never {
  match mistake {
    :wide_unit => panic("the unit is wider than the map allows, which is its max_unit_size")
    :large_map => panic("the map is larger than the finder was made for")
  }
}

pub inline fn check_unit_size(grid: Grid, size: Side) {
  if size > grid.max_unit_size { misused(:wide_unit) }
}
