// Forgets ranges and marks them for reloading, as an importer would.

import partmap { Range, View }
import ./helpers { Chat, page }

test "a forgotten range is unknown, and takes a page of any age" {
  var chat = Chat.new()
  _ = chat.load(page(0, 30, 5, [(5, "a"), (15, "b"), (25, "c")]))
  chat.forget(Range.span(10, 20))
  expect chat.get(15) == :unknown and chat.get(16) == :unknown and chat.size() == 2
  expect chat.next(:after(5)) == :gap(Range.span(10, 20))

  _ = chat.load(page(0, 30, 1, [(6, "deleted"), (15, "old")]))
  expect chat.query(Range.span(0, 30)).entries == [(5, "a"), (15, "old"), (25, "c")]
}

test "a marked range is a gap that keeps its entries" {
  var chat = Chat.new()
  _ = chat.load(page(0, 30, 5, [(5, "a"), (15, "b"), (25, "c")]))
  chat.mark_stale(Range.span(10, 20))
  expect chat.get(15) == :stale("b") and chat.get(16) == :unknown
  expect chat.next(:after(5)) == :gap(Range.span(10, 20))
  expect chat.query(Range.span(8, 22)) == View { entries: [(15, "b")], gaps: [Range.span(10, 20)] }
}

test "only a page that isn't older clears a mark" {
  var chat = Chat.new()
  _ = chat.load(page(10, 20, 5, [(15, "b")]))
  chat.mark_stale(Range.everything())
  _ = chat.load(page(10, 20, 4, [(15, "old"), (16, "deleted")]))
  expect chat.get(15) == :stale("b") and chat.get(16) == :unknown

  _ = chat.load(page(10, 20, 5, [(15, "b")]))
  expect chat.get(15) == :present("b") and chat.get(16) == :absent
}

test "a page from before a change can't clear its mark" {
  var chat = Chat.new()
  _ = chat.load(page(0, 10, 5, [(5, "a")]))
  _ = chat.load(page(10, 20, 7, [(15, "b")]))
  chat.mark_changed(Range.span(0, 30), 7)
  _ = chat.load(page(0, 30, 6, [(5, "late"), (25, "late")]))
  expect chat.query(Range.span(0, 30))
    == View { entries: [(5, "a"), (15, "b")], gaps: [Range.span(0, 10), Range.span(20, 30)] }

  _ = chat.load(page(0, 30, 7, [(15, "b")]))
  expect chat.query(Range.span(0, 30)) == View { entries: [(15, "b")], gaps: [] }
}
