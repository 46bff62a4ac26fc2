// Where a search may end: at one cell, or anywhere in reach of some targets.
import ./bounds { Distance, max_distance }
import ./geometry {
  Cell, Place, cost_between, diagonal_cost, open_cost, place_of, straight_cost, x_of, y_of,
}
import ./layer { Layer }
import ./proofs/paths { is_open }
import ./targets { Targets, Vicinity, least_distance }

pub type Goal = at(Cell) | near(Targets)

pub inline fn Goal.target_count(self) -> Size {
  match self {
    :at(_) => 0
    :near(targets) => targets.areas.size
  }
}

// A goal as proofs see it.
pub spec type Zone = at(Place) | near(Vicinity)

pub spec fn Goal.zone(self) -> Zone {
  match self {
    :at(cell) => :at(place_of(cell))
    :near(targets) => :near(targets.vicinity())
  }
}

// Whether a search of this layer can look for it.
pub spec fn Goal.suits(self, layer: Layer) -> Bool {
  match self {
    :at(cell) => is_open(layer, place_of(cell))
    :near(targets) => targets.are_valid()
  }
}

// A chart also needs its targets to be on the map.
pub spec fn Goal.is_on(self, layer: Layer) -> Bool {
  @suits(layer) and if self is :near(targets) { targets.suit(layer) }
}

pub spec fn Zone.estimate(self, place: Place) -> Int {
  opaque

  claim result >= 0

  match self {
    :at(goal) => open_cost(place, goal)
    :near(vicinity) => max(vicinity.distance(place) - vicinity.reach, 0)
  }
}

pub spec fn Zone.has(self, place: Place) -> Bool { @estimate(place) == 0 }

// No way from one place to another takes more off the estimate than it costs.
pub proof fn estimate_is_consistent(zone: Zone, a: Place, b: Place) {
  claim zone.estimate(a) <= open_cost(a, b) + zone.estimate(b)
}

// No route from this cell costs less.
pub inline fn Goal.estimate(self, cell: Cell) -> Distance {
  proved require if self is :near(targets) { targets.are_valid() }
  claim result == @zone().estimate(place_of(cell))

  match self {
    :at(goal) => cost_between(cell, goal)
    :near(targets) => max(targets.distance_from(x_of(cell), y_of(cell)) - targets.reach, 0)
  }
}

pub inline fn Goal.has(self, cell: Cell) -> Bool {
  proved require if self is :near(targets) { targets.are_valid() }
  claim result == @zone().has(place_of(cell))

  if self is :at(goal) { cell == goal } else { @estimate(cell) == 0 }
}

// The ranges on these let the compiler show that no sum overflows, which it has to know to
// vectorize them well.
pub type LaneCoordinate = i32 where -(1 << 18) <= it <= 1 << 18
type Offset = i32 where 0 <= it <= 1 << 19
pub type Rest = i32 where 0 <= it <= diagonal_cost << 19

// The estimates of 16 cells at once, which needn't be on the map.
pub inline fn Goal.estimates(
  self,
  xs: [LaneCoordinate; 16],
  ys: [LaneCoordinate; 16],
) -> [Rest; 16] {
  proved require if self is :near(targets) { targets.are_valid() }
  claim every j in 0..16 { result[j] == @zone().estimate(Place { x: xs[j], y: ys[j] }) }

  var rests: [Rest; 16] = [max_distance; 16]
  match self {
    :at(goal) => {
      for j in 0..16 {
        (dx, dy) = (i32(x_of(goal)) - xs[j], i32(y_of(goal)) - ys[j])
        rests[j] = lane_cost(max(dx, -dx), max(dy, -dy))
      }
    }
    :near(targets) => {
      for i, area in targets.areas {
        invariant every j in 0..16 {
          rests[j]
            == least_distance(targets.areas[..i], targets.unit_size, Place { x: xs[j], y: ys[j] })
        }

        bounds = targets.bounds_of(area)
        for j in 0..16 {
          across = max(max(i32(bounds.left) - xs[j], xs[j] - i32(bounds.right)), 0)
          down = max(max(i32(bounds.top) - ys[j], ys[j] - i32(bounds.bottom)), 0)
          rests[j] = min(rests[j], lane_cost(across, down))
        }
      }

      for j in 0..16 { rests[j] = max(rests[j] - i32(targets.reach), 0) }
    }
  }

  rests
}

// This is geometry.cost_across, for a vector's lanes.
inline fn lane_cost(across: Offset, down: Offset) -> i32 {
  max(across, down) * straight_cost + min(across, down) * (diagonal_cost - straight_cost)
}
