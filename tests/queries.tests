// Asks a map for its entries and its gaps, as an importer would.

import partmap { Page, PartialMap, Range, View }
import ./helpers { Chat, page }

test "a key is present, absent or unknown" {
  var chat = Chat.new()
  expect chat.get(12) == :unknown

  _ = chat.load(page(10, 20, 1, [(15, "there"), (12, "hi")]))
  expect chat.get(12) == :present("hi") and chat.size() == 2
  expect chat.get(10) == :absent and chat.get(19) == :absent
  expect chat.get(9) == :unknown and chat.get(20) == :unknown
}

test "a query gives the entries and the gaps in its range" {
  var chat = Chat.new()
  _ = chat.load(page(10, 20, 1, [(19, "b"), (10, "a")]))
  _ = chat.load(page(30, 40, 1, [(30, "c"), (35, "d")]))
  expect chat.query(Range.span(5, 35)) == View {
    entries: [(10, "a"), (19, "b"), (30, "c")],
    gaps: [Range.span(5, 10), Range.span(20, 30)],
  }

  expect chat.query(Range.span(11, 19)) == View { entries: [], gaps: [] }
  expect chat.query(Range.span(25, 25)) == View { entries: [], gaps: [] }
}

test "pages that touch are joined, whatever their revisions" {
  var chat = Chat.new()
  _ = chat.load(page(0, 10, 3, []))
  _ = chat.load(page(20, 30, 1, []))
  _ = chat.load(page(10, 20, 2, []))
  expect chat.complete_ranges(Range.everything()) == [Range.span(0, 30)]
  expect chat.gaps(Range.everything())
    == [Range.between(:start, :before(0)), Range.between(:before(30), :end)]
}

test "one key between two pages is a gap" {
  var words = PartialMap<Text, Int>.new()
  _ = words.load(Page {
    range: Range.between(:start, :before("m")),
    revision: 1,
    entries: [("a", 1)],
  })

  _ = words.load(Page {
    range: Range.between(:after("m"), :end),
    revision: 1,
    entries: [("ma", 2)],
  })

  expect words.gaps(Range.everything()) == [Range.only("m")]
  expect words.get("m") == :unknown and words.get("") == :absent
}

test "ranges of whole numbers that only have neighboring keys don't touch" {
  var chat = Chat.new()
  _ = chat.load(Page { range: Range.only(5), revision: 1, entries: [] })
  _ = chat.load(Page { range: Range.only(6), revision: 1, entries: [] })
  gap = Range<Int>.between(:after(5), :before(6))
  expect chat.gaps(Range.span(5, 6)) == [gap]

  _ = chat.load(Page { range: gap, revision: 1, entries: [] })
  expect chat.gaps(Range.span(5, 6)).is_empty()
}

test "the next and previous entries stop at a gap" {
  var chat = Chat.new()
  expect chat.next(:start) == :gap(Range.everything())

  _ = chat.load(page(10, 20, 1, [(12, "a")]))
  _ = chat.load(page(30, 40, 1, [(35, "b")]))
  expect chat.next(:before(12)) == :entry(12, "a")
  expect chat.next(:after(12)) == :gap(Range.span(20, 30))
  expect chat.previous(:before(35)) == :gap(Range.span(20, 30))
  expect chat.next(:before(25)) == :gap(Range.span(25, 30))

  _ = chat.load(page(20, 30, 2, []))
  expect chat.next(:after(12)) == :entry(35, "b")
  expect chat.previous(:before(35)) == :entry(12, "a")
}

test "there's nothing more only once a page has reached the end" {
  var chat = Chat.new()
  _ = chat.load(page(10, 20, 1, [(12, "a")]))
  rest = Range<Int>.between(:before(20), :end)
  expect chat.next(:after(12)) == :gap(rest)

  _ = chat.load(Page { range: rest, revision: 1, entries: [] })
  expect chat.next(:after(12)) == :nothing and chat.previous(:end) == :entry(12, "a")
}
