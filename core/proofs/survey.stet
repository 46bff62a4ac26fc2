// What a survey has found out so far.
part of survey

// Whether no place that the unit can get to is nearer to any of these targets.
pub spec fn is_nearest(
  layer: Layer,
  start: Place,
  areas: [Area],
  size: Int,
  distance: Int,
) -> Bool {
  opaque
  every place: Place {
    every budget: Budget {
      not can_reach(layer, start, place, budget.cost)
        or least_distance(areas, size, place) >= distance
    }
  }
}

// A reach of `least` is enough, and unless that's within the targets' own, no less would do for the
// ones that have been scouted.
pub spec fn Survey.is_true_to(self, layer: Layer, start: Place, targets: Targets) -> Bool {
  (areas, size) = (targets.areas, targets.unit_size)
  @start.place() == start
    and is_open(layer, start)
    and targets.suit(layer)
    and @finished <= areas.size
    and 0 <= @least <= max_distance
    and (@finished == 0) == (@least == max_distance)
    and can_reach(layer, start, @best.place, @best.cost)
    and least_distance(areas, size, @best.place) <= @least
    and (@least <= targets.reach
      or is_nearest(layer, start, areas[..@finished], size, @least)
        and if @scout is some(scout) {
          @finished < areas.size
            and scout.is_between(layer, start, targets.bounds_of(areas[@finished]))
        })
}

spec fn Survey.fuel(self) -> Int {
  if @scout is some(scout) { scout.fuel() } else { 1 << 64 }
}
