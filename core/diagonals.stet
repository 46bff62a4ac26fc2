// The four diagonals, and sets of them. A search by scans and one by a chart have to queue the same
// nodes, so both take their numbers and directions from here.
import ./geometry { Step }

// A node follows its diagonals in this order, so changing it changes how ties are broken.
pub type Diagonal = Int where 0 <= it <= 3
pub const up_left = 0
pub const down_left = 1
pub const up_right = 2
pub const down_right = 3

// A diagonal's step across, and its step down.
pub inline fn steps_of(diagonal: Diagonal) -> (Step, Step) {
  (if diagonal >= 2 { 1 } else { -1 }, if diagonal & 1 == 1 { 1 } else { -1 })
}

// A set of diagonals that a route may turn into, with a bit for each. The next bit is set if the
// route arrives along a column.
pub type Turns = u8
pub const from_column = 16

// The turn into the diagonal that has these steps. A step of 0 counts as one of -1.
pub inline fn turn_to(dx: Int, dy: Int) -> Turns { u8(1) << (2 * Int(dx > 0) + Int(dy > 0)) }

test "each diagonal's steps are as its name says, and turning into it sets its own bit" {
  (diagonal, dx, dy) =
    each((up_left, -1, -1), (down_left, -1, 1), (up_right, 1, -1), (down_right, 1, 1))
  expect steps_of(diagonal) == (dx, dy) and turn_to(dx, dy) == 1 << diagonal
}
