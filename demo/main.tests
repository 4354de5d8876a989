import system { FakeLog, FakeStdout }

test "the alerts come first, and the whole report gets through" {
  var stdout = FakeStdout.new()
  code = with Console = edit stdout, Log = FakeLog.new() { main() }
  expect code == 0

  output = stdout.out.utf8_lossy()
  expect output.contains("2 of 7 texts\nAlerts:\n{alerts}\nTotals: waiting for 1 more\n")
  expect output.contains("Stock:\n{stock}\n")
}
