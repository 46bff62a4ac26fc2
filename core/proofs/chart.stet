// What a chart has to say, in terms of single steps.
part of chart

pub spec fn Chart.is_like(self, other: Chart) -> Bool { @left.is_like(other.left) }

pub spec fn Chart.covers(self, layer: Layer) -> Bool {
  @left.covers(layer.rows.length, layer.rows.count)
}

pub spec fn Chart.is_drawn(self, layer: Layer, goal: Goal) -> Bool {
  opaque
  (zone, rows) = (goal.zone(), layer.rows.count)
  @covers(layer)
    and are_ready(@distances, layer, goal)
    and are_runs(@left, layer, zone, -1, 0, 0, rows)
    and are_runs(@right, layer, zone, 1, 0, 0, rows)
    and are_runs(@up, layer, zone, 0, -1, 0, rows)
    and are_runs(@down, layer, zone, 0, 1, 0, rows)
}

spec fn are_ready(distances: Distances, layer: Layer, goal: Goal) -> Bool {
  if goal is :near(targets) {
    distances.are_to(targets.vicinity(), layer.rows.length, layer.rows.count)
  }
}

// Whether the jump from this place has this length, or ends in a wall if that's 0.
pub spec fn is_run(layer: Layer, goal: Zone, from: Place, dx: Int, dy: Int, length: Int) -> Bool {
  opaque
  end = run_end(layer, goal, from, dx, dy)
  if not is_open(layer, end) { return length == 0 }
  length > 0 and end == from.moved(dx, dy, length) and stops_run(layer, goal, end, dx, dy)
}

// A place as measure_runs counts it, from the corner where it starts.
spec fn in_turn(layer: Layer, dx: Int, dy: Int, place: Place) -> Place {
  Place {
    x: if dx > 0 { layer.rows.length - 1 - place.x } else { place.x },
    y: if dy > 0 { layer.rows.count - 1 - place.y } else { place.y },
  }
}

// Whether the runs are right, up to this column of this row.
spec fn are_runs(
  runs: Table<u16>,
  layer: Layer,
  goal: Zone,
  dx: Int,
  dy: Int,
  column: Int,
  row: Int,
) -> Bool {
  opaque
  every place: Place {
    if place.is_within(layer.rows.length, layer.rows.count)
        and in_turn(layer, dx, dy, place).comes_before(column, row) {
      is_run(layer, goal, place, dx, dy, runs.at(place))
    }
  }
}

proof fn run_follows_from_the_next(
  runs: Table<u16>,
  layer: Layer,
  goal: Zone,
  dx: Int,
  dy: Int,
  column: Int,
  row: Int,
) {
  spec place = in_turn(layer, dx, dy, Place { x: column, y: row })
  spec next = place.moved(dx, dy, 1)
  spec rest = Int(runs.at(next))

  require is_straight(dx, dy), place.is_within(layer.rows.length, layer.rows.count)
  require are_runs(runs, layer, goal, dx, dy, column, row)

  claim if is_open(layer, next) {
    next.is_within(layer.rows.length, layer.rows.count) and rest < 65_535
  }

  claim if stops_run(layer, goal, next, dx, dy) {
    is_run(layer, goal, place, dx, dy, if is_open(layer, next) { 1 } else { 0 })
  } else {
    is_run(layer, goal, place, dx, dy, if rest == 0 { 0 } else { rest + 1 })
  }

  if not is_open(layer, next) { return }
  prove is_run(layer, goal, next, dx, dy, rest)
}
