import system { FakeLog, FakeStdout }
import ../cells { CellRange, small_numbers }

test "the demo only fetches its gaps, and doesn't bring back the deleted message" {
  var stdout = FakeStdout.new()
  code = with Console = edit stdout, Log = FakeLog.new() { main() }
  expect code == 0

  output = stdout.out.utf8_lossy()
  expect output.count("fetching") == 3 and output.count("#30 Oops") == 1
  expect output.contains("#40 is stale(Pier)\n  (fetching [40, end))")
  expect output.ends_with("#10 is unknown\n  #30 is absent\n  #40 is present(The pier)\n")
}

// A client that prints a line twice is going around in circles, so this stops it.
type Screen { lines: List<Text> = [] }

Screen is Console {
  fn print(edit self, line: Str) {
    if @lines.has(line.trim()) { panic("a line was repeated: {line}") }
    @lines.push(line.trim())
  }

  fn line(edit self, _message: LogLine) { panic("the demo only uses `print`") }
}

fn shown(edit history: PartialMap<Int, Text>, server: Server, count: Int) -> List<Text> {
  var screen = Screen {}
  with Console = edit screen { show_newest(edit history, server, count) }
  screen.lines
}

fn behind(revision: Int) -> Text {
  "(the server is behind revision {revision}, so try again later)"
}

test "a server that's behind is asked once, and what's known is still shown" {
  messages: List<(Int, Text)> = [(10, "Lunch?"), (20, "Where?"), (30, "Pier")]
  var history = PartialMap<Int, Text>.new()
  _ = history.load(Page { range: Range.everything(), revision: 2, entries: messages })
  history.mark_stale(Range.span(20, 30))

  expect shown(edit history, Server { revision: 1, messages }, 10)
    == ["(fetching [20, 30))", behind(2), "#30 Pier"]

  expect shown(edit history, Server { revision: 2, messages }, 10)
    == ["(fetching [20, 30))", "#10 Lunch?", "#20 Where?", "#30 Pier"]
}

test "the notice gives the greatest revision, wherever in the gap it is" {
  var history = PartialMap<Int, Text>.new()
  history.mark_changed(Range.everything(), 2)
  history.mark_changed(Range.only(each(10, 20)), 3)
  history.mark_changed(Range.only(15), 5)
  expect shown(edit history, Server { revision: 1, messages: [] }, 10)
    == ["(fetching (start, end))", behind(5)]
}

test "a page that's only partly turned away still has its messages shown" {
  messages: List<(Int, Text)> = [(10, "Lunch?"), (30, "Pier")]
  var history = PartialMap<Int, Text>.new()
  history.mark_changed(Range.span(15, 20), 2)
  expect shown(edit history, Server { revision: 1, messages }, 1)
    == ["(fetching (start, end))", "#30 Pier"]

  expect shown(edit history, Server { revision: 1, messages }, 10)
    == ["(fetching [15, 20))", behind(2), "#30 Pier"]
}

type Revision = Int where 0 <= it <= 3

// Each step loads a range at a revision, and then marks another.
test "the client fetches no gap twice, and only stops short if the server is behind" (
  steps: List<(CellRange, Revision, CellRange)>,
  revision: Revision,
) {
  messages: List<(Int, Text)> = List.filled_by(9, id => (id, "hi"))
  var history = PartialMap<Int, Text>.new()
  for (loaded, loaded_at, marked) in steps {
    _ = history.load(Server { revision: loaded_at, messages }.fetch(small_numbers.range(loaded)))
    history.mark_stale(small_numbers.range(marked))
  }

  lines = shown(edit history, Server { revision, messages }, messages.size + 1)
  notices = lines.filter(line => line.contains("behind"))
  if steps.all(step => step.1 <= revision) { expect notices.is_empty() }

  // It shows every message above the last gap that's left, and says so if there is one.
  gap = history.gaps(Range.everything()).last()
  above = Range<Int>.between(gap?.high else :start, :end)
  expect notices.size == Int(gap is not none)
  expect lines.filter(line => line.starts_with("#"))
    == messages.filter(message => above.has(message.0)).map(message => "#{message.0} hi")

  // A server that has reached the notice's revision has none of its page turned away.
  if gap is some(stuck) {
    wanted = [1, 2, 3].first_where(newer => notices[0] == behind(newer)) else panic("{notices[0]}")
    expect wanted > revision
    expect history.load(Server { revision: wanted, messages }.fetch(stuck)) == []
  }
}
