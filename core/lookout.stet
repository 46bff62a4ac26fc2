// A search that's cut off from its goal covers all the ground that it can reach before it gives up.
// So a lookout takes turns with it, to find that out sooner. One cell has a GoalScout, and targets
// have a Survey.
import ./allowance { Allowance }
import ./bounds { Bounds }
import ./chart { Chart }
import ./flood { Flood }
import ./geometry { Point }
import ./layer { Layer }
import ./proofs/cheapest { Budget, Trip }
import ./proofs/paths { can_reach, is_open }
import ./scout { Scout }

pub trait Lookout {
  spec trip(self) -> Trip

  // Whether it has shown that there's no route.
  rules_out(self) -> Bool
    claim if result { @trip().is_hopeless() }

  // Turns up to this many more corners.
  advance(edit self, corners: Size, edit allowance: Allowance)
    claim identical(@trip(), (old self).trip())

  // Takes its last turn, before the search starts again by a chart.
  finish(edit self, edit chart: Chart, edit flood: Flood, edit allowance: Allowance)
    proved require chart.covers(@trip().layer) and flood.covers(@trip().layer)
    claim identical(@trip(), (old self).trip())
      and chart.is_like(old chart)
      and flood.is_like(old flood)
}

// Its scout goes from the goal toward the start, and only sets out once it's given a turn.
pub type GoalScout { layer: read Layer, start: Point, goal: Point, scout: Scout? = none }
  claim @start.is_in_range() and @goal.is_in_range() and is_open(@layer, @goal.place())
  claim if @scout is some(scout) { scout.is_between(@layer, @goal.place(), Bounds.of(@start)) }

pub fn GoalScout.new(layer: Layer, start: Point, goal: Point) -> GoalScout {
  proved require is_open(layer, start.place()) and is_open(layer, goal.place())
  claim identical(result.trip(), Trip { layer, start: start.place(), goal: :at(goal.place()) })

  GoalScout { layer, start, goal }
}

pub GoalScout is Lookout {
  spec fn trip(self) -> Trip {
    Trip { layer: @layer, start: @start.place(), goal: :at(@goal.place()) }
  }

  fn rules_out(self) -> Bool {
    is_cut_off = @scout is some(scout) and scout.verdict is :cut_off
    proof if is_cut_off {
      // The goal is parted from all that's near the start, and so from the start itself.
      prove Bounds.of(@start).distance(@start.place()) == 0
      prove every budget: Budget {
        not can_reach(@layer, @start.place(), @goal.place(), budget.cost)
      }
    }

    is_cut_off
  }

  fn advance(edit self, corners: Size, edit allowance: Allowance) {
    if @scout is none {
      @scout = Scout.new(@layer, @goal, Bounds.of(@start), edit allowance)
    }

    if edit @scout is some(scout) { scout.advance(@layer, corners, edit allowance) }
  }

  // It leaves the rest to the search.
  fn finish(edit self, edit _chart: Chart, edit _flood: Flood, edit _allowance: Allowance) {}
}
