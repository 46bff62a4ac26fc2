// Finds out how near a unit can get to any of its targets, by sending a scout to each in turn.
import ./bounds { max_distance }
import ./cheapest { Budget }
import ./geometry { Area, Place, Point }
import ./layer { Layer }
import ./paths { can_reach, is_open }
import ./scout { Scout, Visit, is_parted }
import ./targets { Targets, distance_to, least_distance }

part proofs/survey

pub type Survey {
  start: Point,
  scout: Scout,
  finished: Size = 0,  // The scout is on its way to the target after these.
  // The least distance from a target that any scout has come back with.
  pub readonly least: Int = max_distance,
  pub readonly best: ProofOnly<Visit>,
}

pub fn Survey.new(layer: Layer, start: Point, targets: Targets) -> Survey {
  proved require is_open(layer, start.place()) and targets.are_valid() and targets.areas.size > 0
  claim result.is_true_to(layer, start.place(), targets)

  scout = Scout.new(layer, start, targets.bounds_of(targets.areas[0]))
  Survey { start, scout, best: proof_only(Visit { place: start.place(), cost: 0 }) }
}

// It stops early if a scout comes into reach.
fn Survey.is_over(self, targets: Targets) -> Bool {
  @least <= targets.reach or @finished == targets.areas.size
}

// Whether it has shown that the unit can't get in reach.
pub fn Survey.rules_out(self, targets: Targets) -> Bool {
  @least > targets.reach and @finished == targets.areas.size
}

// Takes up to `count` more steps.
pub fn Survey.advance(edit self, layer: Layer, targets: Targets, count: Size) {
  spec start = old @start.place()
  proved require @is_true_to(layer, start, targets)
  claim @is_true_to(layer, start, targets) and @least <= old @least

  for _ in 0..count {
    invariant @is_true_to(layer, start, targets) and @least <= old @least

    if @is_over(targets) { return }
    @step(layer, targets)
  }
}

pub fn Survey.finish(edit self, layer: Layer, targets: Targets) {
  spec start = old @start.place()
  proved require @is_true_to(layer, start, targets)
  claim @is_true_to(layer, start, targets) and @is_over(targets)

  while not @is_over(targets) {
    invariant @is_true_to(layer, start, targets)
    decreases (targets.areas.size - @finished, @scout.fuel())

    @step(layer, targets)
  }
}

// Turns one corner, or moves on to the next target.
fn Survey.step(edit self, layer: Layer, targets: Targets) {
  spec start = old @start.place()
  proved require @is_true_to(layer, start, targets) and not @is_over(targets)
  claim @is_true_to(layer, start, targets) and @least <= old @least
  claim @finished > old @finished
    or @finished == old @finished and @scout.fuel() < (old @scout).fuel()

  if @scout.verdict is :unknown and @scout.nearest > targets.reach {
    @scout.advance(layer, 1)
    return
  }

  @best = proof_only(if @scout.nearest < @least { @scout.best() } else { @best })
  @least = min(@least, @scout.nearest)
  @finished += 1
  if not @is_over(targets) {
    @scout = Scout.new(layer, @start, targets.bounds_of(targets.areas[@finished]))
  }
}
