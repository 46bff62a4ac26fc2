// Finds out how near a unit can get to any of its targets, by sending a scout to each in turn. If
// the scouts spend the request's allowance, a flood finds out instead.
import ./allowance { Allowance, word_work }
import ./bounds { max_distance }
import ./flood { Nearest }
import ./geometry { Area, Place, Point, straight_cost }
import ./layer { Layer }
import ./proofs/cheapest { Budget }
import ./proofs/paths { can_reach, is_open, open_place_is_on_map }
import ./scout { Scout, Visit }
import ./search { Search }
import ./targets { Targets, distance_to, least_distance }

part proofs/survey

pub type Survey {
  start: Point,
  first: Size = 0,  // The target that looks nearest swaps places with the first in the list.
  finished: Size = 0,
  scout: Scout? = none,  // It's on its way to the target after those.
  // The least distance from a target that any scout has come back with.
  pub readonly least: Int = max_distance,
  pub readonly best: ProofOnly<Visit>,
}

pub fn Survey.new(_layer: Layer, start: Point, _targets: Targets) -> Survey {
  proved require is_open(_layer, start.place()) and _targets.suit(_layer)
  claim result.is_true_to(_layer, start.place(), _targets)

  Survey { start, best: proof_only(Visit { place: start.place(), cost: 0 }) }
}

// It stops early if a scout comes into reach.
fn Survey.is_over(self, targets: Targets) -> Bool {
  @least <= targets.reach or @finished == targets.areas.size
}

// Whether it has shown that the unit can't get in reach.
pub fn Survey.rules_out(self, targets: Targets) -> Bool {
  @least > targets.reach and @finished == targets.areas.size
}

// Takes up to `count` more steps.
pub fn Survey.advance(
  edit self,
  layer: Layer,
  targets: Targets,
  count: Size,
  edit allowance: Allowance,
) {
  spec start = old @start.place()
  proved require @is_true_to(layer, start, targets)
  claim @is_true_to(layer, start, targets) and @least <= old @least

  for _ in 0..count {
    if @is_over(targets) or allowance.is_spent() { return }
    @step(layer, targets, edit allowance)
  }
}

pub fn Survey.finish(
  edit self,
  edit search: Search,
  layer: Layer,
  targets: Targets,
  edit allowance: Allowance,
) {
  spec start = old @start.place()
  proved require @is_true_to(layer, start, targets)
  proved require search.covers(layer)
  claim @is_true_to(layer, start, targets) and (@least <= targets.reach or @rules_out(targets))
  claim search.nodes.width == old search.nodes.width
    and search.nodes.height == old search.nodes.height

  while not @is_over(targets) {
    decreases (targets.areas.size - @finished, @fuel())

    if allowance.is_spent() {
      nearest = search.flood_toward(layer, @start, targets)
      proof flood_scouts_them_all(layer, start, targets, @first, nearest)
      (@least, @best) = (nearest.distance, nearest.best)
      (@scout, @finished) = (none, targets.areas.size)
      return
    }

    @step(layer, targets, edit allowance)
  }
}

// Turns one corner, or moves on to the next target.
fn Survey.step(edit self, layer: Layer, targets: Targets, edit allowance: Allowance) {
  spec start = old @start.place()
  proved require @is_true_to(layer, start, targets) and not @is_over(targets)
  claim @is_true_to(layer, start, targets) and @least <= old @least
  claim @finished > old @finished or @finished == old @finished and @fuel() < (old self).fuel()

  if edit @scout is some(scout) {
    if scout.verdict is :unknown and scout.nearest > targets.reach {
      scout.advance(layer, 1, edit allowance)
      return
    }

    proof if scout.nearest > targets.reach {
      one_more_is_scouted(
        layer, start, targets.areas, targets.unit_size, @first, @finished, @least, scout.nearest,
      )
    }

    @best = proof_only(if scout.nearest < @least { scout.best() } else { @best })
    @least = min(@least, scout.nearest)
    (@scout, @finished) = (none, @finished + 1)
    return
  }

  proof open_place_is_on_map(layer, start)
  if @finished == 0 { @first = targets.nearest_to(@start).0 }
  area = targets.areas[in_turn(@first, @finished)]

  // Once the unit can get beside one target, a solid building needs no visit.
  if @least <= straight_cost
      and is_solid(layer, area.reached_by(targets.unit_size), edit allowance) {
    proof one_more_is_scouted(
      layer, start, targets.areas, targets.unit_size, @first, @finished, @least, straight_cost,
    )
    @finished += 1
  } else {
    @scout = Scout.new(layer, @start, targets.bounds_of(area), edit allowance)
  }
}

inline fn is_solid(layer: Layer, area: Area, edit allowance: Allowance) -> Bool {
  proved require 0 <= area.x <= layer.rows.length - area.width
    and 0 <= area.y <= layer.rows.count - area.height
  claim if result {
    every x: Int {
      every y: Int { not area.has(x, y) or layer.rows.has_wall(x, y) }
    }
  }

  allowance.spend(((area.width >> 6) + 2) * area.height * word_work)
  layer.rows.is_solid(area)
}

fn in_turn(first: Size, turn: Size) -> Size {
  if turn == 0 { first } else if turn == first { 0 } else { turn }
}
