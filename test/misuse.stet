// Checks what a panic for misuse says in an ordinary build, which prints less than a test does.
import exec
import io

const wide_unit = "the unit is wider than the map allows"
const large_map = "the map is larger than the finder was made for"

// These are all that README.md lists.
const mistakes: List<(Text, Text)> = [
  ("find_wide_unit", wide_unit),
  ("near_wide_unit", wide_unit),
  ("check_wide_unit", wide_unit),
  ("find_wider_map", large_map),
  ("near_wider_map", large_map),
  ("find_taller_map", large_map),
  ("near_taller_map", large_map),
  ("fits_wide_unit", "require unit_size <= @max_unit_size"),
  ("no_size", "not a valid Side"),
  ("negative_reach", "not a valid Reach"),
  ("negative_width", "not a valid Size"),
  ("swapped_routes", "not a valid Finder"),
]

// An ordinary build prints a panic's message as it's written, so none may rely on a value.
fn count_unfilled_messages() -> Int {
  var count = 0
  for name in io.list_names("core") {
    if not name.ends_with(".stet") { continue }
    for line in io.read_text("core/{name}").lines() {
      if line.cut_text("panic(\"").1 is some(rest) and rest.cut('"').0.has('{') {
        Console.print("core/{name} has a panic whose message needs a value: {line}")
        count += 1
      }
    }
  }

  count
}

fn main() -> u8 {
  io.make_folders("tmp")
  _ = exec.output("stet build test/programs/misuse.stet -o tmp/misuse")
  var failures = count_unfilled_messages()
  for (mistake, reason) in mistakes {
    run = exec.run("tmp/misuse {exec.any_argument(mistake)}")
    if run.code() != 101 or not run.error.contains(reason) {
      Console.print("{mistake} should panic with \"{reason}\": {run.error.utf8_lossy()}")
      failures += 1
    }
  }

  u8(failures > 0)
}
