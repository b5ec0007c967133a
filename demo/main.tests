import system { FakeLog, FakeStdout }

test "the oven retreats once, learns its cycle, and is left too cold just after the purge" {
  var stdout = FakeStdout.new()
  code = with Console = edit stdout, Log = FakeLog.new() { main() }
  expect code == 0
  output = stdout.out.utf8_lossy()
  lines = output.lines()
  expect output.count("retreated") == 1
  expect lines[0] == "run 01  gain 0.90  baseline    error 27.0"
  expect lines[19] == "run 20  gain 0.45  steady      error 2.8"
  expect lines[22][6..8] == "vv"
}
