// The few targets that look nearest. A search looks at every one of its targets at each step, so it
// tries these by themselves first.
import ./bounds { max_distance }
import ./geometry { Area, Point }
import ./targets { Targets, distance_to }

// Changing this changes how some ties between routes are broken.
pub const shortlist_size = 6

// No route that costs less than `horizon` comes in reach of a target that was left out.
pub data Shortlist { areas: [Area; shortlist_size], horizon: Int }

pub fn Shortlist.new(targets: Targets, start: Point) -> Shortlist {
  proved require targets.are_valid() and targets.areas.size > shortlist_size and start.is_in_range()
  claim every area in result.areas { targets.areas.has(area) }
  claim every area in targets.areas {
    result.areas.has(area)
      or distance_to(area, targets.unit_size, start.place()) - targets.reach >= result.horizon
  }

  var areas = [targets.areas[0]; shortlist_size], distances = [0; shortlist_size]
  for slot in 0..shortlist_size {
    invariant every j in 0..slot {
      areas[j] == targets.areas[j]
        and distances[j] == distance_to(areas[j], targets.unit_size, start.place())
    }

    areas[slot] = targets.areas[slot]
    distances[slot] = targets.bounds_of(areas[slot]).distance_from(start.x, start.y)
  }

  var left_out = max_distance  // The least distance of any that isn't on the list.
  for i in shortlist_size..targets.areas.size {
    invariant 0 <= left_out <= max_distance
    invariant every j in 0..shortlist_size {
      targets.areas.has(areas[j])
        and distances[j] == distance_to(areas[j], targets.unit_size, start.place())
    }

    // Each target so far is on the list, or counts toward the horizon.
    invariant every j in 0..i {
      areas.has(targets.areas[j])
        or distance_to(targets.areas[j], targets.unit_size, start.place()) >= left_out
    }

    distance = targets.bounds_of(targets.areas[i]).distance_from(start.x, start.y)
    if distance >= left_out { continue }

    var farthest = 0
    for slot in 1..shortlist_size {
      if distances[slot] > distances[farthest] { farthest = slot }
    }

    left_out = min(left_out, max(distance, distances[farthest]))
    if distance < distances[farthest] {
      (areas[farthest], distances[farthest]) = (targets.areas[i], distance)
    }
  }

  Shortlist { areas, horizon: left_out - targets.reach }
}
