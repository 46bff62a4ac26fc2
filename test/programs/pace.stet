// No request may take much longer than a plain search of the whole map, plus a look at each target.
// The plain search is timed here too, so that the limit suits this machine.
import bitpaths { Grid }
import ../../tests/plain { PlainMap }

pub type Pace { per_million_cells: Duration, pub readonly failures: Int = 0 }

pub fn Pace.new() -> Pace {
  map = PlainMap.new(1_000, 1_000)
  began = Clock.monotonic()
  _ = map.costs_from(0, 0, 1)
  Pace { per_million_cells: Clock.monotonic() - began }
}

// Prints how long a request takes. A slow one gets three tries, in case the machine was busy.
pub fn Pace.time<E>(edit self, name: Str, grid: Grid, targets: Int, request: fn() fails E) fails E {
  plain = @per_million_cells * (grid.width * grid.height + targets) / 1_000_000
  var best = 24h
  for _ in 0..3 {
    began = Clock.monotonic()
    request()
    best = min(best, Clock.monotonic() - began)
    if best <= plain * 2 or best > plain * 6 { break }
  }

  is_slow = best > plain * 2
  @failures += Int(is_slow)
  verdict = if is_slow { "TOO SLOW: " } else { "" }
  Console.print("{verdict}{name}: {best.ms()} ms, and a plain search takes {plain.ms()}")
}
