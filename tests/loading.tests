// Loads pages, as an importer would.

import partmap { Page, Range }
import ./helpers {
  Chat, chat_with_first_page, complete, deletion, first_page, page, part, snapshot,
}

test "a page that isn't older replaces and deletes entries" {
  var chat = Chat.new()
  _ = chat.load(page(10, 20, 5, [(12, "hi"), (15, "typo")]))
  _ = chat.load(page(10, 20, each(5, 6), [(12, "hello")]))
  expect chat.get(12) == :present("hello") and chat.get(15) == :absent
}

test "an older page only fills in around what's newer" {
  var chat = Chat.new()
  _ = chat.load(page(10, 20, 5, [(12, "edited"), (13, "new")]))
  _ = chat.load(page(0, 30, 4, [(3, "early"), (12, "original"), (15, "deleted"), (25, "late")]))
  expect chat.get(12) == :present("edited") and chat.get(13) == :present("new")
  expect chat.get(15) == :absent
  expect chat.get(3) == :present("early") and chat.get(25) == :present("late")
  expect chat.revision_of(15) == 5 and chat.revision_of(25) == 4 and chat.revision_of(30) is none
}

test "a deletion that arrives before its page still holds" {
  var chat = Chat.new()
  _ = chat.load(deletion(15, 2))
  _ = chat.load(page(10, 20, 1, [(14, "kept"), (15, "deleted")]))
  expect chat.get(14) == :present("kept") and chat.get(15) == :absent
}

test "the least and greatest keys and revisions are like any others" {
  least = Int.min_value()
  greatest = Int.max_value()
  var chat = Chat.new()
  _ = chat.load(Page {
    range: Range.only(greatest),
    revision: greatest,
    entries: [(greatest, "new")],
  })

  _ = chat.load(Page { range: Range.everything(), revision: least, entries: [(least, "old")] })
  expect chat.get(least) == :present("old") and chat.get(greatest) == :present("new")
}

test "a tie is accepted, and a newer deletion turns its key away" {
  var chat = Chat.new()
  expect chat.load(first_page()) == []
  expect chat.load(first_page()) == []
  expect chat.load(deletion(15, 8)) == []
  expect chat.load(first_page()) == [part(Range.only(15), 8)]
  expect chat.get(15) == :absent
}

test "only a page wins a tie" {
  var chat = chat_with_first_page()
  chat.mark_stale(Range.span(14, 20))
  before = "snapshot([complete([10, 14) at 7: [(12, hi)]), marked([14, 20) at 7: [(15, lunch?)])])"

  chat.mark_changed(Range.span(10, 20), 7)
  expect "{chat.save()}" == before

  chat.catch_up(Range.span(10, 20), 7)
  expect "{chat.save()}" == before

  for as_marked in [false, true] {
    chat.restore(snapshot([complete(10, 20, 7, [(13, "x")])]), as_marked)
    expect "{chat.save()}" == before
  }

  _ = chat.load(page(10, 20, 7, [(13, "x")]))
  expect "{chat.save()}" == "snapshot([complete([10, 20) at 7: [(13, x)])])"
}

test "a known limit: a page that ties can undo a deletion" {
  var chat = chat_with_first_page()
  _ = chat.load(deletion(15, 7))
  expect chat.get(15) == :absent

  expect chat.load(first_page()) == []
  expect chat.get(15) == :present("lunch?")
}

test "a page from before a change is told which revision to wait for" {
  var chat = Chat.new()
  chat.mark_changed(Range.span(10, 20), 7)
  expect chat.load(page(0, 15, 6, [(3, "a"), (12, "b")])) == [part(Range.span(10, 15), 7)]
  expect chat.get(3) == :present("a") and chat.get(12) == :unknown
  expect chat.gaps(Range.span(0, 30)) == [Range.span(10, 30)]

  expect chat.load(page(10, 20, 7, [(12, "c")])) == []
  expect chat.gaps(Range.span(0, 30)) == [Range.span(20, 30)]
}

test "touching parts are joined just if they have one revision, marked or not" {
  var chat = Chat.new()
  _ = chat.load(page(0, 10, 5, []))
  _ = chat.load(page(10, 20, 5, []))
  _ = chat.load(page(20, 30, 9, []))
  chat.mark_stale(Range.span(5, 15))
  expect chat.load(Page { range: Range.everything(), revision: 4, entries: [] })
    == [part(Range.span(0, 20), 5), part(Range.span(20, 30), 9)]

  expect chat.gaps(Range.everything()) == [Range.span(5, 15)]
}

test "a part may hold no key, but is never empty" {
  var chat = Chat.new()
  keyless = Range<Int>.between(:after(5), :before(6))
  _ = chat.load(Page { range: keyless, revision: 9, entries: [] })
  expect chat.load(page(0, 10, 3, [])) == [part(keyless, 9)]

  empty = Range<Int>.between(:after(5), :after(5))
  expect chat.load(Page { range: empty, revision: 1, entries: [] }) == []

  chat.forget(keyless)
  expect chat.load(page(0, 10, 3, [])) == []
}

test "a page with a wrongly huge revision is named by each later load, until it's forgotten" {
  var chat = Chat.new()
  _ = chat.load(page(10, 20, Int.max_value(), []))
  expect chat.load(page(0, 30, Int.min_value(), [])) == [part(Range.span(10, 20), Int.max_value())]

  chat.forget(Range.span(10, 20))
  expect chat.load(page(0, 30, Int.min_value(), [])) == []
}

test "a bad page changes nothing" {
  var chat = Chat.new()
  _ = chat.load(page(10, 20, 1, [(12, "hi")]))
  expect chat.load(page(10, 30, 2, [(11, "a"), (30, "b")])) fails :outside_range(1)
  expect chat.load(page(10, 30, 2, [(11, "a"), (14, "b"), (11, "c")])) fails :repeated_key(2)
  expect chat.get(11) == :absent and chat.get(12) == :present("hi") and chat.get(25) == :unknown
  expect chat.revision_of(12) == 1
}

test "a bad page fails, however old it is" {
  var chat = Chat.new()
  _ = chat.load(page(10, 20, 7, []))
  expect chat.load(page(10, 20, 1, [(25, "x")])) fails :outside_range(0)
}
