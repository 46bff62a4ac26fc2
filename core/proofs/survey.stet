// What a survey has found out so far.
part of survey

pub spec fn trip_near(layer: Layer, start: Point, targets: Targets) -> Trip {
  Trip { layer, start: start.place(), goal: :near(targets.vicinity()) }
}

// Whether no place that the unit can get to is nearer than this to any of the targets.
pub spec fn is_nearest(
  layer: Layer,
  start: Place,
  areas: [Area],
  size: Int,
  distance: Int,
) -> Bool {
  opaque
  every area in areas { is_beyond(layer, start, area, size, distance) }
}

pub spec fn is_beyond(layer: Layer, start: Place, area: Area, size: Int, distance: Int) -> Bool {
  opaque
  every place: Place {
    every budget: Budget {
      not can_reach(layer, start, place, budget.cost) or distance_to(area, size, place) >= distance
    }
  }
}

// A reach of `least` is enough. Unless the unit's own is too, no less would do for the targets that
// have been scouted.
spec fn Survey.is_true(self) -> Bool {
  (layer, start, targets) = (@layer, @start.place(), @targets)
  (areas, size) = (targets.areas, targets.unit_size)
  is_open(layer, start)
    and targets.suit(layer)
    and @first < areas.size
    and @finished <= areas.size
    and 0 <= @least <= max_distance
    and (@finished == 0) == (@least == max_distance)
    and can_reach(layer, start, @best.place, @best.cost)
    and least_distance(areas, size, @best.place) <= @least
    and (@least <= targets.reach
      or have_been_scouted(layer, start, areas, size, @first, @finished, @least)
        and if @scout is some(scout) {
          @finished < areas.size
            and scout.is_between(layer, start, targets.bounds_of(areas[in_turn(@first, @finished)]))
        })
}

spec fn have_been_scouted(
  layer: Layer,
  start: Place,
  areas: [Area],
  size: Int,
  first: Size,
  count: Size,
  least: Int,
) -> Bool {
  opaque
  every i in 0..areas.size {
    (if i == 0 { first } else if i == first { 0 } else { i }) >= count
      or is_beyond(layer, start, areas[i], size, least)
  }
}

spec fn Survey.fuel(self) -> Int {
  if @scout is some(scout) { scout.fuel() } else { 1 << 64 }
}

proof fn one_more_is_scouted(
  layer: Layer,
  start: Place,
  areas: [Area],
  size: Int,
  first: Size,
  count: Size,
  least: Int,
  distance: Int,
) {
  require first < areas.size,
    count < areas.size,
    have_been_scouted(layer, start, areas, size, first, count, least)
  require is_beyond(layer, start, areas[in_turn(first, count)], size, distance)
  claim have_been_scouted(layer, start, areas, size, first, count + 1, min(least, distance))
}

proof fn flood_scouts_them_all(
  layer: Layer,
  start: Place,
  targets: Targets,
  first: Size,
  nearest: Nearest,
) {
  spec (areas, size) = (targets.areas, targets.unit_size)

  require targets.suit(layer), nearest.is_right(layer, start, targets.vicinity())

  claim have_been_scouted(layer, start, areas, size, first, areas.size, nearest.distance)
  claim nearest.distance < max_distance
}

proof fn nothing_is_in_reach(layer: Layer, start: Point, targets: Targets, least: Int) {
  require targets.are_valid(), least > targets.reach
  require is_nearest(layer, start.place(), targets.areas, targets.unit_size, least)
  claim trip_near(layer, start, targets).is_hopeless()

  prove every place: Place {
    every budget: Budget {
      if can_reach(layer, start.place(), place, budget.cost) {
        every area in targets.areas { distance_to(area, targets.unit_size, place) >= least }
      }
    }
  }
}
