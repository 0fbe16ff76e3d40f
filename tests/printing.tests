// Prints the map's answers, as an importer would.

import partmap { Edge, Page, PartialMap, Range }
import ./helpers { Chat, Event, chat_with_first_page }

test "a neighbor prints as its case" {
  chat = chat_with_first_page()
  expect "{chat.next(:after(12))}" == "entry(15, lunch?)"
  expect "{chat.next(:after(15))}" == "gap([20, end))"
  expect "{chat.next(:end)}" == "nothing"
}

test "a view prints its entries and its gaps" {
  chat = chat_with_first_page()
  expect "{chat.query(Range.span(0, 30))}"
    == "view(entries: [(12, hi), (15, lunch?)], gaps: [[0, 10), [20, 30)])"

  expect "{chat.query(Range.span(16, 18))}" == "view(entries: [], gaps: [])"
}

test "an edge prints as its case" {
  edges: List<Edge<Text>> = [:start, :before("m"), :after("m"), :end]
  expect edges.map(edge => "{edge}") == ["start", "before(m)", "after(m)", "end"]
  expect "{Edge<Int>.before(1)} {Edge<Int>.after(-1)}" == "before(1) after(-1)"
}

test "a part that was turned away prints with its revision" {
  var words = PartialMap<Text, Text>.new()
  words.mark_changed(Range.span("a", "m"), 7)
  parts = words.load(Page { range: Range.everything(), revision: 6, entries: [] })
  expect "{parts}" == "[[a, m) at 7]"
}

test "keys and values print in an answer as they do alone" {
  var days = PartialMap<Text, Event>.new()
  entries: List<(Text, Event)> = [("may 1", Event { title: "Fair" })]
  _ = days.load(Page { range: Range.span("m", "n"), revision: 1, entries })
  expect "{days.previous(:before("n"))}" == `entry(may 1, Event { title: "Fair" })`
  expect "{days.query(Range.span("a", "n"))}"
    == `view(entries: [(may 1, Event { title: "Fair" })], gaps: [[a, m)])`

  expect "{days.save()}" == `snapshot([complete([m, n) at 1: [(may 1, Event { title: "Fair" })])])`
}

test "an answer goes in a log line as one field, whatever its texts hold" {
  var map = Chat.new()
  _ = map.load(Page { range: Range.only(1), revision: 1, entries: [(1, "a\nb")] })
  line: LogLine = "got {map.next(:before(1))} and {map.query(Range.only(1))}"
  expect Str(line) == `got "entry(1, a\x0ab)" and "view(entries: [(1, a\x0ab)], gaps: [])"`
}
