// Prints ranges, answers, snapshots and failures, as an importer would.

import partmap { BackwardRange, BadPage, BadSnapshot, Edge, Lookup, Page, PartialMap, Range }
import ./helpers { Chat, Event, chat_with_first_page, saved_chat }

test "an edge prints as its case" {
  edges: List<Edge<Text>> = [:start, :before("m"), :after("m"), :end]
  expect edges.map(edge => "{edge}") == ["start", "before(m)", "after(m)", "end"]
  expect "{Edge<Int>.before(1)} {Edge<Int>.after(-1)}" == "before(1) after(-1)"
}

test "a range prints as an interval" {
  expect "{Range.span(1, 3)} {Range.only(2)}" == "[1, 3) [2, 2]"
  expect "{Range<Int>.everything()}" == "(start, end)"
  expect "{Range<Text>.between(:after("a"), :after("m"))}" == "(a, m]"
  expect "{Range<Int>.between(:start, :start)}" == "(start, start)"
  expect "{Range<Int>.between(:end, :end)}" == "(end, end)"
}

test "a lookup prints as its case" {
  lookups: List<Lookup<Text>> = [:present("hi"), :absent, :unknown, :stale("bye")]
  expect lookups.map(lookup => "{lookup}") == ["present(hi)", "absent", "unknown", "stale(bye)"]
}

test "a neighbor prints as its case" {
  chat = chat_with_first_page()
  expect "{chat.next(:after(12))}" == "entry(15, lunch?)"
  expect "{chat.next(:after(15))}" == "gap([20, end))"
  expect "{chat.next(:end)}" == "nothing"
}

test "a view prints its entries and its gaps" {
  chat = chat_with_first_page()
  expect "{chat.query(Range.span(0, 30))}"
    == "view(entries: [(12, hi), (15, lunch?)], gaps: [[0, 10), [20, 30)])"

  expect "{chat.query(Range.span(16, 18))}" == "view(entries: [], gaps: [])"
}

test "a part that was turned away prints with its revision" {
  var words = PartialMap<Text, Text>.new()
  words.mark_changed(Range.span("a", "m"), 7)
  parts = words.load(Page { range: Range.everything(), revision: 6, entries: [] })
  expect "{parts}" == "[[a, m) at 7]"
}

test "a snapshot prints a piece for each revision and mark" {
  expect "{saved_chat().save()}"
    == "snapshot([complete([10, 15) at 7: [(12, hi)]), complete([15, 15] at 8: []), "
      + "complete((15, 24) at 7: []), marked([24, 40) at 9: [(25, old)])])"
}

test "keys and values print in an answer as they do alone" {
  var days = PartialMap<Text, Event>.new()
  entries: List<(Text, Event)> = [("may 1", Event { title: "Fair" })]
  _ = days.load(Page { range: Range.span("m", "n"), revision: 1, entries })
  expect "{days.previous(:before("n"))}" == `entry(may 1, Event { title: "Fair" })`
  expect "{days.query(Range.span("a", "n"))}"
    == `view(entries: [(may 1, Event { title: "Fair" })], gaps: [[a, m)])`

  expect "{days.save()}" == `snapshot([complete([m, n) at 1: [(may 1, Event { title: "Fair" })])])`
}

test "an answer goes in a log line as one field, whatever its texts hold" {
  var map = Chat.new()
  _ = map.load(Page { range: Range.only(1), revision: 1, entries: [(1, "a\nb")] })
  line: LogLine = "got {map.next(:before(1))} and {map.query(Range.only(1))}"
  expect Str(line) == `got "entry(1, a\x0ab)" and "view(entries: [(1, a\x0ab)], gaps: [])"`
}

test "a backward range says what's wrong with it" {
  expect "{BackwardRange {}}" == "the range ends before it starts"
}

test "a refusal says which entry is at fault, and why" {
  expect "{BadPage.outside_range(1)}" == "entry 1 of the page is outside the page's range"
  expect "{BadPage.repeated_key(2)}" == "entry 2 of the page has the key of an earlier one"
}

test "a refusal says which piece is at fault, and why" {
  expect "{BadSnapshot { piece: 1, fault: :starts_early }}"
    == "piece 1 of the snapshot starts before the previous one ends"

  expect "{BadSnapshot { piece: 1, fault: :outside_range(0) }}"
    == "entry 0 of piece 1 of the snapshot is outside the piece's range"

  expect "{BadSnapshot { piece: 0, fault: :repeated_key(2) }}"
    == "entry 2 of piece 0 of the snapshot has the key of an earlier one"
}
