// No request may take much longer than a plain search of the whole map, plus a look at each target.
// The plain search is timed here too, so that the limit suits this machine.
import bitpaths { Grid }
import ../../tests/plain { PlainMap }

pub type Pace { per_million_cells: Duration, pub readonly failures: Int = 0 }

pub fn Pace.new() -> Pace { Pace { per_million_cells: time_plain_search() } }

fn time_plain_search() -> Duration {
  map = PlainMap.new(1_000, 1_000)
  began = Clock.monotonic()
  _ = map.costs_from(0, 0, 1)
  Clock.monotonic() - began
}

// Prints how long a request takes. A slow one gets three tries, in case the machine has become
// busy.
pub fn Pace.time<E>(edit self, name: Str, grid: Grid, targets: Int, request: fn() fails E) fails E {
  var best = 24h, plain = 0s
  for attempt in 0..3 {
    if attempt > 0 { @per_million_cells = time_plain_search() }
    plain = @per_million_cells * (grid.width * grid.height + targets) / 1_000_000
    began = Clock.monotonic()
    request()
    best = min(best, Clock.monotonic() - began)
    if best <= plain * 2 or best > plain * 6 { break }
  }

  is_slow = best > plain * 2
  @failures += Int(is_slow)
  verdict = if is_slow { "TOO SLOW: " } else { "" }
  Console.print("{verdict}{name}: {best.ms()} ms, and a plain search takes {plain.ms()}")
}
