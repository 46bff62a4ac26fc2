// Finds out how near a unit can get to any of its targets, by sending a scout to each in turn. If
// the scouts spend the request's allowance, a flood finds out instead.
import ./allowance { Allowance, word_work }
import ./bounds { max_distance }
import ./chart { Chart }
import ./flood { Flood, Nearest }
import ./geometry { Area, Place, Point, straight_cost }
import ./layer { Layer }
import ./lookout { Lookout }
import ./proofs/cheapest { Budget, Trip, hopeless_trip_fails }
import ./proofs/paths { can_reach, is_open, open_place_is_on_map }
import ./scout { Scout, Visit }
import ./search { Query }
import ./targets { Targets, distance_to, least_distance }

part proofs/survey

pub type Survey {
  pub readonly layer: read Layer,
  pub readonly start: Point,
  pub readonly targets: Targets,
  first: Size = 0,  // The target that looks nearest swaps places with the first in the list.
  finished: Size = 0,
  scout: Scout? = none,  // It's on its way to the target after those.
  // The least distance from a target that any scout has come back with.
  least: Int = max_distance,
  best: ProofOnly<Visit>,
}
  claim @is_true()

pub fn Survey.new(layer: Layer, start: Point, targets: Targets) -> Survey {
  proved require is_open(layer, start.place()) and targets.suit(layer)
  claim identical(result.trip(), trip_near(layer, start, targets))

  Survey { layer, start, targets, best: proof_only(Visit { place: start.place(), cost: 0 }) }
}

// The search that it takes turns with.
pub inline fn Survey.query(self) -> Query {
  proof open_place_is_on_map(@layer, @start.place())
  Query { layer: @layer, start: @start.cell(), goal: :near(@targets) }
}

// It stops early if a scout comes into reach.
fn Survey.is_over(self) -> Bool { @least <= @targets.reach or @finished == @targets.areas.size }

pub Survey is Lookout {
  spec fn trip(self) -> Trip { trip_near(@layer, @start, @targets) }

  fn rules_out(self) -> Bool {
    is_ruled_out = @least > @targets.reach and @finished == @targets.areas.size
    proof if is_ruled_out { nothing_is_in_reach(@layer, @start, @targets, @least) }
    is_ruled_out
  }

  fn advance(edit self, corners: Size, edit allowance: Allowance) {
    claim @least <= old @least

    for _ in 0..corners {
      if @is_over() or allowance.is_spent() { return }
      @step(edit allowance)
    }
  }

  // If there's no route, a flood finds that out sooner than a search by a chart would.
  fn finish(edit self, edit chart: Chart, edit flood: Flood, edit allowance: Allowance) {
    claim @is_over()

    while not @is_over() {
      decreases (@targets.areas.size - @finished, @fuel())

      if allowance.is_spent() {
        chart.measure(@layer, @targets)
        nearest =
          flood.find_nearest(@layer, @start, chart.distances, proof_only(@targets.vicinity()))
        proof flood_scouts_them_all(@layer, @start.place(), @targets, @first, nearest)
        (@least, @best) = (nearest.distance, nearest.best)
        (@scout, @finished) = (none, @targets.areas.size)
        return
      }

      @step(edit allowance)
    }
  }
}

// Makes the reach just long enough for the unit to get into it.
pub fn Survey.widen_reach(edit self) {
  spec targets = old @targets
  proved require @is_over() and @trip().is_hopeless()
  claim identical(
    @trip(),
    trip_near(old @layer, old @start, Targets { ..targets, reach: @targets.reach }),
  )
  claim targets.reach < @targets.reach < max_distance and not @trip().is_hopeless()
  claim is_nearest(@layer, @start.place(), targets.areas, targets.unit_size, @targets.reach)

  proof if @least <= @targets.reach { hopeless_trip_fails(@trip(), @best.place, @best.cost) }
  @targets.reach = @least
  proof if @trip().is_hopeless() { hopeless_trip_fails(@trip(), @best.place, @best.cost) }
}

// Turns one corner, or moves on to the next target.
fn Survey.step(edit self, edit allowance: Allowance) {
  spec start = old @start.place()
  proved require not @is_over()
  claim identical(@trip(), (old self).trip()) and @least <= old @least
  claim @finished > old @finished or @finished == old @finished and @fuel() < (old self).fuel()

  if edit @scout is some(scout) {
    if scout.verdict is :unknown and scout.nearest > @targets.reach {
      scout.advance(@layer, 1, edit allowance)
      return
    }

    proof if scout.nearest > @targets.reach {
      one_more_is_scouted(
        @layer, start, @targets.areas, @targets.unit_size, @first, @finished, @least, scout.nearest,
      )
    }

    @best = proof_only(if scout.nearest < @least { scout.best() } else { @best })
    @least = min(@least, scout.nearest)
    (@scout, @finished) = (none, @finished + 1)
    return
  }

  proof open_place_is_on_map(@layer, start)
  if @finished == 0 { @first = @targets.nearest_to(@start).0 }
  area = @targets.areas[in_turn(@first, @finished)]

  // Once the unit can get beside one target, a solid building needs no visit.
  if @least <= straight_cost
      and is_solid(@layer, area.reached_by(@targets.unit_size), edit allowance) {
    proof one_more_is_scouted(
      @layer, start, @targets.areas, @targets.unit_size, @first, @finished, @least, straight_cost,
    )
    @finished += 1
  } else {
    @scout = Scout.new(@layer, @start, @targets.bounds_of(area), edit allowance)
  }
}

inline fn is_solid(layer: Layer, area: Area, edit allowance: Allowance) -> Bool {
  proved require 0 <= area.x <= layer.rows.length - area.width
    and 0 <= area.y <= layer.rows.count - area.height
  claim if result {
    every x: Int {
      every y: Int { not area.has(x, y) or layer.rows.has_wall(x, y) }
    }
  }

  allowance.spend(((area.width >> 6) + 2) * area.height * word_work)
  layer.rows.is_solid(area)
}

fn in_turn(first: Size, turn: Size) -> Size {
  if turn == 0 { first } else if turn == first { 0 } else { turn }
}
