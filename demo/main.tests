import system { FakeLog, FakeStdout }

test "both moves stop on their last step" {
  var stdout = FakeStdout.new()
  code = with Console = edit stdout, Log = FakeLog.new() { main() }
  expect code == 0

  output = stdout.out.utf8_lossy()
  lines = output.lines()
  expect lines[0] == "9 steps: 6 up, 0 cruising, 3 down"
  expect lines[9] == "  step    9   7906 ticks  #"
  expect lines[10] == "1100 steps: 500 up, 350 cruising, 250 down"
  expect lines.last() == "  step 1100   7906 ticks  #"
}
