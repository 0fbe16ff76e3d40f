import ./tests/helpers { Chat, deletion, first_page, page, part }

test "a key is present, absent or unknown" {
  var chat = Chat.new()
  expect chat.get(12) == :unknown

  _ = chat.load(page(10, 20, 1, [(15, "there"), (12, "hi")]))
  expect chat.get(12) == :present("hi") and chat.size() == 2
  expect chat.get(10) == :absent and chat.get(19) == :absent
  expect chat.get(9) == :unknown and chat.get(20) == :unknown
}

test "a page that isn't older replaces and deletes entries" {
  var chat = Chat.new()
  _ = chat.load(page(10, 20, 5, [(12, "hi"), (15, "typo")]))
  _ = chat.load(page(10, 20, each(5, 6), [(12, "hello")]))
  expect chat.get(12) == :present("hello") and chat.get(15) == :absent
}

test "an older page only fills in around what's newer" {
  var chat = Chat.new()
  _ = chat.load(page(10, 20, 5, [(12, "edited"), (13, "new")]))
  _ = chat.load(page(0, 30, 4, [(3, "early"), (12, "original"), (15, "deleted"), (25, "late")]))
  expect chat.get(12) == :present("edited") and chat.get(13) == :present("new")
  expect chat.get(15) == :absent
  expect chat.get(3) == :present("early") and chat.get(25) == :present("late")
  expect chat.revision_of(15) == 5 and chat.revision_of(25) == 4 and chat.revision_of(30) is none
}

test "a deletion that arrives before its page still holds" {
  var chat = Chat.new()
  _ = chat.load(deletion(15, 2))
  _ = chat.load(page(10, 20, 1, [(14, "kept"), (15, "deleted")]))
  expect chat.get(14) == :present("kept") and chat.get(15) == :absent
}

test "the least and greatest keys and revisions are like any others" {
  least = Int.min_value()
  greatest = Int.max_value()
  var chat = Chat.new()
  _ = chat.load(Page {
    range: Range.only(greatest),
    revision: greatest,
    entries: [(greatest, "new")],
  })

  _ = chat.load(Page { range: Range.everything(), revision: least, entries: [(least, "old")] })
  expect chat.get(least) == :present("old") and chat.get(greatest) == :present("new")
}

test "a bad page changes nothing" {
  var chat = Chat.new()
  _ = chat.load(page(10, 20, 1, [(12, "hi")]))
  expect chat.load(page(10, 30, 2, [(11, "a"), (30, "b")])) fails :outside_range(1)
  expect chat.load(page(10, 30, 2, [(11, "a"), (14, "b"), (11, "c")])) fails :repeated_key(2)
  expect chat.get(11) == :absent and chat.get(12) == :present("hi") and chat.get(25) == :unknown
  expect chat.revision_of(12) == 1
}

test "a query gives the entries and the gaps in its range" {
  var chat = Chat.new()
  _ = chat.load(page(10, 20, 1, [(19, "b"), (10, "a")]))
  _ = chat.load(page(30, 40, 1, [(30, "c"), (35, "d")]))
  expect chat.query(Range.span(5, 35)) == View {
    entries: [(10, "a"), (19, "b"), (30, "c")],
    gaps: [Range.span(5, 10), Range.span(20, 30)],
  }

  expect chat.query(Range.span(11, 19)) == View { entries: [], gaps: [] }
  expect chat.query(Range.span(25, 25)) == View { entries: [], gaps: [] }
}

test "pages that touch are joined, whatever their revisions" {
  var chat = Chat.new()
  _ = chat.load(page(0, 10, 3, []))
  _ = chat.load(page(20, 30, 1, []))
  _ = chat.load(page(10, 20, 2, []))
  expect chat.complete_ranges(Range.everything()) == [Range.span(0, 30)]
  expect chat.gaps(Range.everything())
    == [Range.between(:start, :before(0)), Range.between(:before(30), :end)]
}

test "one key between two pages is a gap" {
  var words = PartialMap<Text, Int>.new()
  _ = words.load(Page {
    range: Range.between(:start, :before("m")),
    revision: 1,
    entries: [("a", 1)],
  })

  _ = words.load(Page {
    range: Range.between(:after("m"), :end),
    revision: 1,
    entries: [("ma", 2)],
  })

  expect words.gaps(Range.everything()) == [Range.only("m")]
  expect words.get("m") == :unknown and words.get("") == :absent
}

test "ranges of whole numbers that only have neighboring keys don't touch" {
  var chat = Chat.new()
  _ = chat.load(Page { range: Range.only(5), revision: 1, entries: [] })
  _ = chat.load(Page { range: Range.only(6), revision: 1, entries: [] })
  gap = Range<Int>.between(:after(5), :before(6))
  expect chat.gaps(Range.span(5, 6)) == [gap]

  _ = chat.load(Page { range: gap, revision: 1, entries: [] })
  expect chat.gaps(Range.span(5, 6)).is_empty()
}

test "the next and previous entries stop at a gap" {
  var chat = Chat.new()
  expect chat.next(:start) == :gap(Range.everything())

  _ = chat.load(page(10, 20, 1, [(12, "a")]))
  _ = chat.load(page(30, 40, 1, [(35, "b")]))
  expect chat.next(:before(12)) == :entry(12, "a")
  expect chat.next(:after(12)) == :gap(Range.span(20, 30))
  expect chat.previous(:before(35)) == :gap(Range.span(20, 30))
  expect chat.next(:before(25)) == :gap(Range.span(25, 30))

  _ = chat.load(page(20, 30, 2, []))
  expect chat.next(:after(12)) == :entry(35, "b")
  expect chat.previous(:before(35)) == :entry(12, "a")
}

test "there's nothing more only once a page has reached the end" {
  var chat = Chat.new()
  _ = chat.load(page(10, 20, 1, [(12, "a")]))
  rest = Range<Int>.between(:before(20), :end)
  expect chat.next(:after(12)) == :gap(rest)

  _ = chat.load(Page { range: rest, revision: 1, entries: [] })
  expect chat.next(:after(12)) == :nothing and chat.previous(:end) == :entry(12, "a")
}

test "a forgotten range is unknown, and takes a page of any age" {
  var chat = Chat.new()
  _ = chat.load(page(0, 30, 5, [(5, "a"), (15, "b"), (25, "c")]))
  chat.forget(Range.span(10, 20))
  expect chat.get(15) == :unknown and chat.get(16) == :unknown and chat.size() == 2
  expect chat.next(:after(5)) == :gap(Range.span(10, 20))

  _ = chat.load(page(0, 30, 1, [(6, "deleted"), (15, "old")]))
  expect chat.query(Range.span(0, 30)).entries == [(5, "a"), (15, "old"), (25, "c")]
}

test "forgetting everything leaves nothing behind" {
  var chat = Chat.new()
  for n in 0..1000 { _ = chat.load(page(n * 10, n * 10 + 5, n, [(n * 10, "a")])) }
  chat.forget(Range.everything())
  expect chat.size() == 0
  expect chat.revisions.runs(Range.everything()).size == 1
  expect chat.complete.runs(Range.everything()).size == 1
}

test "a marked range is a gap that keeps its entries" {
  var chat = Chat.new()
  _ = chat.load(page(0, 30, 5, [(5, "a"), (15, "b"), (25, "c")]))
  chat.mark_stale(Range.span(10, 20))
  expect chat.get(15) == :stale("b") and chat.get(16) == :unknown
  expect chat.next(:after(5)) == :gap(Range.span(10, 20))
  expect chat.query(Range.span(8, 22)) == View { entries: [(15, "b")], gaps: [Range.span(10, 20)] }
}

test "only a page that isn't older clears a mark" {
  var chat = Chat.new()
  _ = chat.load(page(10, 20, 5, [(15, "b")]))
  chat.mark_stale(Range.everything())
  _ = chat.load(page(10, 20, 4, [(15, "old"), (16, "deleted")]))
  expect chat.get(15) == :stale("b") and chat.get(16) == :unknown

  _ = chat.load(page(10, 20, 5, [(15, "b")]))
  expect chat.get(15) == :present("b") and chat.get(16) == :absent
}

test "a page from before a change can't clear its mark" {
  var chat = Chat.new()
  _ = chat.load(page(0, 10, 5, [(5, "a")]))
  _ = chat.load(page(10, 20, 7, [(15, "b")]))
  chat.mark_changed(Range.span(0, 30), 7)
  _ = chat.load(page(0, 30, 6, [(5, "late"), (25, "late")]))
  expect chat.query(Range.span(0, 30))
    == View { entries: [(5, "a"), (15, "b")], gaps: [Range.span(0, 10), Range.span(20, 30)] }

  _ = chat.load(page(0, 30, 7, [(15, "b")]))
  expect chat.query(Range.span(0, 30)) == View { entries: [(15, "b")], gaps: [] }
}

test "a tie is accepted, and a newer deletion turns its key away" {
  var chat = Chat.new()
  expect chat.load(first_page()) == []
  expect chat.load(first_page()) == []
  expect chat.load(deletion(15, 8)) == []
  expect chat.load(first_page()) == [part(Range.only(15), 8)]
  expect chat.get(15) == :absent
}

test "a page from before a change is told which revision to wait for" {
  var chat = Chat.new()
  chat.mark_changed(Range.span(10, 20), 7)
  expect chat.load(page(0, 15, 6, [(3, "a"), (12, "b")])) == [part(Range.span(10, 15), 7)]
  expect chat.get(3) == :present("a") and chat.get(12) == :unknown
  expect chat.gaps(Range.span(0, 30)) == [Range.span(10, 30)]

  expect chat.load(page(10, 20, 7, [(12, "c")])) == []
  expect chat.gaps(Range.span(0, 30)) == [Range.span(20, 30)]
}

test "touching parts are joined just if they have one revision, marked or not" {
  var chat = Chat.new()
  _ = chat.load(page(0, 10, 5, []))
  _ = chat.load(page(10, 20, 5, []))
  _ = chat.load(page(20, 30, 9, []))
  chat.mark_stale(Range.span(5, 15))
  expect chat.load(Page { range: Range.everything(), revision: 4, entries: [] })
    == [part(Range.span(0, 20), 5), part(Range.span(20, 30), 9)]

  expect chat.gaps(Range.everything()) == [Range.span(5, 15)]
}

test "a part may hold no key, but is never empty" {
  var chat = Chat.new()
  keyless = Range<Int>.between(:after(5), :before(6))
  _ = chat.load(Page { range: keyless, revision: 9, entries: [] })
  expect chat.load(page(0, 10, 3, [])) == [part(keyless, 9)]

  empty = Range<Int>.between(:after(5), :after(5))
  expect chat.load(Page { range: empty, revision: 1, entries: [] }) == []

  chat.forget(keyless)
  expect chat.load(page(0, 10, 3, [])) == []
}

test "a bad page fails, however old it is" {
  var chat = Chat.new()
  _ = chat.load(page(10, 20, 7, []))
  expect chat.load(page(10, 20, 1, [(25, "x")])) fails :outside_range(0)
}

test "a page with a wrongly huge revision is named by each later load, until it's forgotten" {
  var chat = Chat.new()
  _ = chat.load(page(10, 20, Int.max_value(), []))
  expect chat.load(page(0, 30, Int.min_value(), [])) == [part(Range.span(10, 20), Int.max_value())]

  chat.forget(Range.span(10, 20))
  expect chat.load(page(0, 30, Int.min_value(), [])) == []
}
