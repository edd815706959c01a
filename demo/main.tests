import system { FakeLog, FakeStdout }

test "the demo reaches a trillion generations, and reports a count that's too large" {
  var stdout = FakeStdout.new()
  code = with Console = edit stdout, Log = FakeLog.new() { main() }
  printed = stdout.out.utf8_lossy()
  expect code == 0
  expect printed.contains("B3/S23, generation 1,000,000,000,000: 222,222,222,476 cells\n")
  expect printed.contains("B1357/S02468, generation 893,353,197,568: 225 cells\n")
  expect printed.ends_with("the population is too large for a 64-bit integer.\n")
}
