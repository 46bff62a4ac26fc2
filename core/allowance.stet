// How much work a request may do by scans and scouts.
//
// Those are the quickest way to answer nearly every request, but nothing limits how often they
// cross the same ground. So a request that has spent about as much as a chart would cost starts
// again with one. The answer is the same either way, so these numbers only affect speed. Each is
// roughly in nanoseconds.
import ./layer { Layer }

const per_request = 1_000_000
const per_cell = 40

pub const sweep_work = 80   // A diagonal's first sweep is free, since a node is only expanded once.
pub const target_work = 16  // A sweep looks at every target.
pub const window_work = 30  // That's 64 more cells of a fan's lanes.
pub const corner_work = 15
pub const word_work = 2

pub data Allowance { left: Size }

pub fn Allowance.new(layer: Layer) -> Allowance {
  Allowance { left: per_request + per_cell * layer.rows.length * layer.rows.count }
}

pub inline fn Allowance.spend(edit self, work: Int) {
  proved require work >= 0

  @left = max(@left - work, 0)
}

pub inline fn Allowance.is_spent(self) -> Bool { @left == 0 }
