// Times hard requests in an ordinary build, since a script's own isn't optimized.
import exec
import io

fn main() -> u8 {
  io.make_folders("tmp")
  var failures = 0
  for name in ["freezes", "hard_requests"] {
    (source, program) = ("test/programs/{name}.stet", "tmp/{name}")
    _ = exec.output("stet build {exec.any_argument(source)} -o {exec.any_argument(program)}")
    run = exec.run("{exec.any_program(program)}")
    Console.print("{run.unchecked_output.utf8_lossy()}{run.error.utf8_lossy()}")
    failures += Int(run.code() != 0)
  }

  u8(failures > 0)
}
