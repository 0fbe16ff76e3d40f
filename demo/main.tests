import system { FakeLog, FakeStdout }

test "the demo only fetches its gaps, and doesn't bring back the deleted message" {
  var stdout = FakeStdout.new()
  code = with Console = edit stdout, Log = FakeLog.new() { main() }
  expect code == 0

  output = stdout.out.utf8_lossy()
  expect output.count("fetching") == 3 and output.count("#30 Oops") == 1
  expect output.contains("#40 is stale(Pier)\n  (fetching [40, end))")
  expect output.ends_with("#10 is unknown\n  #30 is absent\n  #40 is present(The pier)\n")
}

// What `show_newest` prints.
fn shown(edit history: PartialMap<Int, Text>, server: Server, count: Int) -> List<Text> {
  var stdout = FakeStdout.new()
  with Console = edit stdout { show_newest(edit history, server, count) }
  stdout.out.utf8_lossy().lines().map(line => "{line.trim()}")
}

test "a server that's behind is asked once, and what's known is still shown" {
  messages: List<(Int, Text)> = [(10, "Lunch?"), (20, "Where?"), (30, "Pier")]
  var history = PartialMap<Int, Text>.new()
  history.load(Page { range: Range.everything(), revision: 2, entries: messages })
  history.mark_stale(Range.span(20, 30))

  expect shown(edit history, Server { revision: 1, messages }, 10)
    == ["(fetching [20, 30))", "(the server is behind, so try again later)", "#30 Pier"]

  expect shown(edit history, Server { revision: 2, messages }, 10)
    == ["(fetching [20, 30))", "#10 Lunch?", "#20 Where?", "#30 Pier"]
}
