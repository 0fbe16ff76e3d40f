import system { FakeLog, FakeStdout }

test "the demo only fetches its gaps, and doesn't bring back the deleted message" {
  var stdout = FakeStdout.new()
  code = with Console = edit stdout, Log = FakeLog.new() { main() }
  expect code == 0

  output = stdout.out.utf8_lossy()
  expect output.count("fetching") == 3 and output.count("#30 Oops") == 1
  expect output.contains("#40 is stale(Pier)\n  (fetching [40, end))")
  expect output.ends_with("#10 is unknown\n  #30 is absent\n  #40 is present(The pier)\n")
}
