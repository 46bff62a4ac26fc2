// Checks what a panic for misuse says in an ordinary build, which prints less than a test does.
import exec
import io

const wide_unit = "the unit is wider than the map allows"
const large_map = "the map is larger than the finder was made for"

const mistakes: List<(Text, Text)> = [
  ("find_wide_unit", wide_unit),
  ("near_wide_unit", wide_unit),
  ("check_wide_unit", wide_unit),
  ("find_wider_map", large_map),
  ("near_wider_map", large_map),
]

fn main() -> u8 {
  io.make_folders("tmp")
  _ = exec.output("stet build test/programs/misuse.stet -o tmp/misuse")
  var failures = 0
  for (mistake, reason) in mistakes {
    run = exec.run("tmp/misuse {exec.any_argument(mistake)}")
    if run.code() != 101 or not run.error.contains(reason) {
      Console.print("{mistake} should panic with \"{reason}\": {run.error.utf8_lossy()}")
      failures += 1
    }
  }

  u8(failures > 0)
}
