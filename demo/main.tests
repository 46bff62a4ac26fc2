import system { FakeLog, FakeStdout }

test "the ogre only gets across once the gate is open" {
  var stdout = FakeStdout.new()
  code = with Console = edit stdout, Log = FakeLog.new() { main() }
  expect code == 0
  printed = stdout.out.utf8_lossy()
  expect printed.lines().filter(line => line.contains(":")) == [
    "Scout: cost 1895",
    "Ogre: the unit can't get from its start to its goal",
    "Ogre, with the gate open: cost 1895",
  ]
}
