// What stays true of a search's nodes, as they're offered and expanded.
part of nodes

// A search as proofs see it. It's expanding node `id`, which is at `from` and has this cost.
pub spec data Log {
  start: Place,
  goal: Zone,
  id: Int,
  from: Place,
  cost: Int,
  costs: Costs,
  is_taken: List<Bool>,
}

spec fn Log.new(start: Place, goal: Zone, capacity: Int) -> Log {
  costs = SpecMap<Place, Int>().with_entry(start, 0)
  is_taken = range_list(0, capacity).map(id => id == start_node)
  Log { start, goal, id: start_node, from: start, cost: 0, costs, is_taken }
}

spec fn Log.with_cost(self, place: Place, cost: Int) -> Log {
  Log { ..self, costs: @costs.with_entry(place, cost) }
}

pub spec fn Log.unexpanded(self) -> Int { @is_taken.count(is_taken => not is_taken) }

spec fn Nodes.log_after_taking(self, id: Int) -> Log {
  is_taken = if 0 <= id < @log.is_taken.size {
    @log.is_taken.with_item_at(id, true)
  } else {
    @log.is_taken
  }

  Log { ..@log, id, from: @place(id), cost: @cost(id), is_taken }
}

pub spec fn Nodes.trip(self, layer: Layer) -> Trip {
  Trip { layer, start: @log.start, goal: @log.goal }
}

pub spec fn Nodes.has(self, id: Int) -> Bool { start_node <= id < @count }
spec fn Nodes.place(self, id: Int) -> Place { place_of(@cells.get(id) else 0) }
spec fn Nodes.cost(self, id: Int) -> Int { @queue.priority(id) - @log.goal.estimate(@place(id)) }

spec fn are_indexed(cells: [Cell], count: Int, node_at: Pages, width: Int, height: Int) -> Bool {
  opaque
  count <= cells.size
    and (every cell: Cell {
      if x_of(cell) < width and y_of(cell) < height { node_at.has(cell) }
    })
    and (every id in 0..count {
      x_of(cells[id]) < width
        and y_of(cells[id]) < height
        and (id == 0 or node_at.number(cells[id]) == id)
    })
    and every cell: Cell {
      not node_at.has(cell)
        or node_at.number(cell) == 0
        or node_at.number(cell) < count and cells[node_at.number(cell)] == cell
    }
}

// No jump adds this much to a priority.
const max_rise = 1 << 24

// Whether the way to this node can be walked, for its cost.
spec fn Nodes.is_sound(self, layer: Layer, id: Int) -> Bool {
  opaque
  (place, parent) = (@place(id), @parents.get(id) else 0)
  is_open(layer, place)
    and @cost(id) >= 0
    and @queue.priority(id) <= @count * max_rise
    and (@queue.has(id) or @queue.priority(id) <= @queue.lowest)
    and @log.costs.get(place) == @cost(id)
    and if id == start_node {
      parent == id and place == @log.start and @cost(id) == 0 and not @queue.has(id)
    } else {
      @has(parent)
        and not @queue.has(parent)
        and @place(parent) != place
        and is_way(layer, @place(parent), place)
        and @cost(id) == @cost(parent) + open_cost(@place(parent), place)
    }
}

// Whether every step from this node that matters has been followed, or will be.
spec fn Nodes.is_thorough(self, layer: Layer, id: Int, busy: Int) -> Bool {
  opaque
  (trip, place, turns) = (@trip(layer), @place(id), @turns.get(id) else 0)
  trip.reaches(place, @cost(id))
    and if @queue.has(id) {
      turns < 32 and (@log.goal.has(place) or trip.misses_no_turn(turns, place, @cost(id)))
    } else {
      id == busy or trip.is_expanded(@log.costs, place, @cost(id))
    }
}

spec fn Nodes.is_logged(self) -> Bool {
  opaque
  @log.is_taken.size == @cells.size
    and (every id in 0..@cells.size {
      @log.is_taken[id] == (@has(id) and not @queue.has(id)) and (@has(id) or not @queue.has(id))
    })
    and every place, _ in @log.costs {
      any id in start_node..@count { @place(id) == place }
    }
}

pub spec fn Nodes.is_expanding(self, layer: Layer) -> Bool {
  opaque
  layer.rows.length <= @width
    and layer.rows.count <= @height
    and @is_logged()
    and @has(@log.id)
    and not @queue.has(@log.id)
    and @queue.priority(@log.id) == @queue.lowest
    and @log.from == @place(@log.id)
    and @log.cost == @cost(@log.id)
    and (every id in start_node..@count { @is_sound(layer, id) })
    and every id in start_node..@count { @is_thorough(layer, id, @log.id) }
}

pub spec fn Nodes.has_same_task(self, was: Nodes) -> Bool {
  @width == was.width
    and @height == was.height
    and @log.start == was.log.start
    and @log.goal == was.log.goal
}

// Whether it's still expanding the same node, and has forgotten no way.
pub spec fn Nodes.follows(self, was: Nodes) -> Bool {
  @has_same_task(was)
    and @log.id == was.log.id
    and @log.from == was.log.from
    and @log.cost == was.log.cost
    and @log.is_taken == was.log.is_taken
    and have_fallen(was.log.costs, @log.costs)
}

pub spec fn is_offer(
  trip: Trip,
  from: Place,
  from_cost: Int,
  place: Place,
  priority: Int,
  turns: u64,
) -> Bool {
  opaque
  cost = from_cost + open_cost(from, place)
  is_open(trip.layer, place)
    and place != from
    and is_way(trip.layer, from, place)
    and priority == cost + trip.goal.estimate(place)
    and trip.reaches(place, cost)
    and turns < 32
    and (trip.goal.has(place) or trip.misses_no_turn(turns, place, cost))
}

pub proof fn expanded_node_is_known(nodes: Nodes, layer: Layer) {
  spec (log, id) = (nodes.log, nodes.log.id)

  require nodes.is_expanding(layer)

  claim nodes.has(id)
    and id < 1 << 32
    and place_of(nodes.cell_of(u32(id))) == log.from
    and is_open(layer, log.from)
  claim nodes.priority_of(u32(id)) == log.cost + log.goal.estimate(log.from)
    and 0 <= log.cost <= 1 << 56
  claim nodes.trip(layer).reaches(log.from, log.cost) and nodes.lowest() <= 1 << 56

  prove nodes.is_sound(layer, id) and nodes.is_thorough(layer, id, id)
}

proof fn numbered_cells_are_listed(
  cells: [Cell],
  count: Int,
  node_at: Pages,
  width: Int,
  height: Int,
) {
  require 1 <= count <= cells.size, are_indexed(cells, count, node_at, width, height)
  claim every cell in cells[..count] { node_at.has(cell) }
  claim every cell: Cell {
    if node_at.has(cell) and node_at.number(cell) != 0 { cells[..count].has(cell) }
  }
}

proof fn popping_keeps_order(was: Nodes, now: Nodes, layer: Layer, id: Int) {
  require was.is_expanding(layer),
    was.trip(layer).is_expanded(was.log.costs, was.log.from, was.log.cost)
  require now.width == was.width,
    now.height == was.height,
    now.count == was.count,
    identical(now.log, was.log_after_taking(id))
  require now.cells == was.cells, now.parents == was.parents, now.turns == was.turns
  require now.queue.has_priorities_of(was.queue), now.queue.lowest >= was.queue.lowest
  require was.queue.has(id), now.queue.priority(id) == now.queue.lowest
  require every other in 0..now.cells.size {
    now.queue.has(other) == (other != id and was.queue.has(other))
  }

  claim now.is_expanding(layer) and now.log.unexpanded() < was.log.unexpanded() and now.has(id)
  claim now.turns[id] < 32
    and (now.log.goal.has(now.log.from)
      or now.trip(layer).misses_no_turn(now.turns[id], now.log.from, now.log.cost))

  prove was.is_logged() and was.has(id) and not was.log.is_taken[id]
  prove every other in 0..now.cells.size {
    now.place(other) == was.place(other) and now.cost(other) == was.cost(other)
  }

  prove now.is_logged()
  prove was.is_thorough(layer, id, was.log.id)
  prove every other in start_node..now.count { now.is_sound(layer, other) } by {
    prove was.is_sound(layer, other)
  }
}

proof fn nodes_are_settled(nodes: Nodes, layer: Layer, limit: Int) {
  spec (trip, log) = (nodes.trip(layer), nodes.log)

  require nodes.is_expanding(layer),
    limit <= nodes.queue.lowest or trip.is_expanded(log.costs, log.from, log.cost)
  require every id in start_node..nodes.count {
    if nodes.queue.has(id) { nodes.queue.priority(id) >= limit }
  }

  claim trip.is_settled(log.costs, limit)

  prove nodes.is_logged() and nodes.is_sound(layer, start_node)
  prove every id in start_node..nodes.count {
    log.costs.get(nodes.place(id)) == nodes.cost(id)
      and trip.reaches(nodes.place(id), nodes.cost(id))
      and (nodes.queue.priority(id) >= limit
        or trip.is_expanded(log.costs, nodes.place(id), nodes.cost(id)))
  } by {
    prove nodes.is_sound(layer, id) and nodes.is_thorough(layer, id, log.id)
  }

  prove every place, _ in log.costs {
    any id in start_node..nodes.count { nodes.place(id) == place }
  }
}

proof fn empty_queue_means_no_route(nodes: Nodes, layer: Layer) {
  spec (trip, log) = (nodes.trip(layer), nodes.log)

  require nodes.is_expanding(layer), trip.is_expanded(log.costs, log.from, log.cost)
  require every id in 0..nodes.cells.size { not nodes.queue.has(id) }

  claim trip.is_hopeless()

  prove every end: Place {
    every budget: cheapest.Budget {
      if log.goal.has(end) { not trip.reaches(end, budget.cost) }
    }
  } by {
    nodes_are_settled(nodes, layer, budget.cost + 1)
    goal_is_beyond_the_limit(trip, log.costs, budget.cost + 1, end, budget.cost)
  }
}

proof fn first_way_to_goal_is_cheapest(nodes: Nodes, layer: Layer) {
  spec log = nodes.log

  require nodes.is_expanding(layer), log.goal.has(log.from)

  claim nodes.trip(layer).needs(log.cost) and not nodes.trip(layer).reaches(log.from, log.cost - 1)
  claim nodes.has(log.id)
    and nodes.is_sound(layer, log.id)
    and nodes.place(log.id) == log.from
    and nodes.queue.priority(log.id) == log.cost

  nodes_are_settled(nodes, layer, log.cost)
  prove every end: Place {
    if log.goal.has(end) { not nodes.trip(layer).reaches(end, log.cost - 1) }
  } by {
    goal_is_beyond_the_limit(nodes.trip(layer), log.costs, log.cost, end, log.cost - 1)
  }
}

proof fn way_back_to_parent(nodes: Nodes, layer: Layer, id: Int) {
  spec parent = nodes.parents.get(id) else 0
  spec (start, end) = (nodes.place(parent), nodes.place(id))
  spec bend = start.bend_to(end)

  require nodes.is_expanding(layer), nodes.has(id), parent != id

  claim nodes.has(parent)
    and nodes.is_sound(layer, parent)
    and 0 <= nodes.cost(parent) < nodes.cost(id)
  claim paths.is_leg(layer, end, bend) and paths.is_leg(layer, bend, start)
  claim nodes.cost(id) == nodes.cost(parent) + open_cost(end, bend) + open_cost(bend, start)
  claim nodes.trip(layer).reaches(start, nodes.cost(parent))
    and nodes.trip(layer).reaches(bend, nodes.cost(parent) + open_cost(bend, start))

  prove nodes.is_sound(layer, id)
  unfold nodes.is_sound(layer, id)
  leg_goes_both_ways(layer, start, bend)
  prove nodes.is_thorough(layer, parent, nodes.log.id)
  paths.leg_reaches(layer, nodes.log.start, start, nodes.cost(parent), bend)
}

proof fn way_to_goal_fits(nodes: Nodes, layer: Layer, points: [geometry.Point]) {
  spec log = nodes.log

  require nodes.is_expanding(layer), room.is_way_back(layer, log.start, points, log.cost)
  require points[0].place() == log.from

  claim points.size <= room_for(nodes.width, nodes.height)

  way_back_fits(layer, log.start, points, log.cost, nodes.width, nodes.height)
}

// Each node has a cell of its own, so there's room for one more while any cell has none.
proof fn new_node_has_room(nodes: Nodes, cell: Cell) {
  require x_of(cell) < nodes.width,
    y_of(cell) < nodes.height,
    nodes.node_at.number(cell) == unreached
  claim nodes.count < nodes.cells.size

  cells = nodes.cells[..nodes.count].with_item_at(0, cell)

  cells_fit_the_map(cells, nodes.width, nodes.height)
}

pub proof fn cells_fit_the_map(cells: [Cell], width: Side, height: Side) {
  require every cell in cells { x_of(cell) < width and y_of(cell) < height }
  require every j in 0..cells.size {
    every i in 0..j { cells[i] != cells[j] }
  }

  claim cells.size <= width * height

  pigeonhole_in_range(cells, cell => y_of(cell) * width + x_of(cell), 0, width * height)
}

proof fn offer_finds_its_node(nodes: Nodes, layer: Layer, cell: Cell, priority: Int, turns: Turns) {
  spec (log, id, place) = (nodes.log, nodes.node_at.number(cell), place_of(cell))

  require nodes.is_expanding(layer),
    is_offer(nodes.trip(layer), log.from, log.cost, place, priority, turns)

  claim nodes.node_at.has(cell)
    and x_of(cell) < nodes.width
    and y_of(cell) < nodes.height
    and id < nodes.count
  claim nodes.queue.lowest <= priority <= nodes.queue.lowest + max_rise
    and nodes.queue.lowest <= nodes.count * max_rise
  claim if id == unreached {
    nodes.count < nodes.cells.size
      and not nodes.queue.has(nodes.count)
      and log.costs.get(place) is none
  } else {
    nodes.cells[id] == cell
      and log.costs.get(place) == nodes.cost(id)
      and (nodes.queue.priority(id) <= priority or nodes.queue.has(id))
  }

  claim have_fallen(log.costs, log.costs)

  prove nodes.is_logged() and nodes.is_sound(layer, log.id) and is_open(layer, log.from)
  open_place_is_on_map(layer, place)
  open_place_is_on_map(layer, log.from)
  estimate_is_consistent(log.goal, log.from, place)
  if id == unreached {
    new_node_has_room(nodes, cell)
    prove every other in start_node..nodes.count { nodes.place(other) != place }
  } else {
    prove nodes.is_sound(layer, id)
  }
}

proof fn offering_keeps_order(
  was: Nodes,
  now: Nodes,
  layer: Layer,
  id: Int,
  cell: Cell,
  priority: Int,
  turns: Turns,
) {
  spec (log, place) = (was.log, place_of(cell))
  spec cost = priority - log.goal.estimate(place)

  require was.is_expanding(layer),
    is_offer(was.trip(layer), log.from, log.cost, place, priority, turns)
  require now.width == was.width,
    now.height == was.height,
    identical(now.log, log.with_cost(place, cost))
  require was.queue.priority(was.node_at.number(cell)) > priority,
    now.queue.lowest == was.queue.lowest
  require if was.node_at.number(cell) == unreached {
    id == was.count and now.count == id + 1
  } else {
    id == was.node_at.number(cell) and now.count == was.count
  }

  require now.has(id),
    now.cells == was.cells.with_item_at(id, cell),
    now.turns == was.turns.with_item_at(id, turns)
  require now.parents[id] == log.id,
    every other in 0..now.cells.size { other == id or now.parents[other] == was.parents[other] }
  require every other in 0..now.cells.size {
    now.queue.has(other) == (other == id or was.queue.has(other))
      and now.queue.priority(other)
        == if other == id { priority } else { was.queue.priority(other) }
  }

  claim now.is_expanding(layer) and have_fallen(log.costs, now.log.costs)

  offer_finds_its_node(was, layer, cell, priority, turns)
  unfold is_offer(was.trip(layer), log.from, log.cost, place, priority, turns)
  prove was.is_logged() and was.has(log.id) and id != log.id and was.is_sound(layer, log.id)
  prove have_fallen(log.costs, now.log.costs)
  prove now.place(id) == place and now.cost(id) == cost
  prove every other in start_node..was.count {
    now.place(other) == was.place(other)
      and (other == id or now.cost(other) == was.cost(other) and was.place(other) != place)
  }

  prove now.is_logged()
  prove was.is_sound(layer, start_node) and id != start_node
  prove now.is_sound(layer, id) by { unfold now.is_sound(layer, id) }
  prove every other in start_node..now.count { now.is_sound(layer, other) } by {
    prove other != id and was.is_sound(layer, other)
    unfold was.is_sound(layer, other)
    unfold now.is_sound(layer, other)
  }

  prove now.is_thorough(layer, id, log.id) by { unfold now.is_thorough(layer, id, log.id) }
  prove every other in start_node..now.count { now.is_thorough(layer, other, log.id) } by {
    prove other != id and was.is_thorough(layer, other, log.id)
    unfold was.is_thorough(layer, other, log.id)
    unfold now.is_thorough(layer, other, log.id)
    if not was.queue.has(other) and other != log.id {
      expanded_stays(was.trip(layer), log.costs, now.log.costs, was.place(other), was.cost(other))
    }
  }
}
