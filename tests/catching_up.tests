// Catches ranges up to a revision, as an importer would.

import partmap { Page, Range }
import ./helpers { Chat, chat_with_first_page, deletion, page, part }

// A page of history, and then a deletion and a new message from the feed.
fn followed_chat() -> Chat {
  var chat = chat_with_first_page()
  _ = chat.load(deletion(15, 8))
  _ = chat.load(page(20, 21, 9, [(20, "ok")]))
  chat
}

test "a range that's caught up saves as one piece" {
  var chat = followed_chat()
  expect chat.save().pieces.size == 4

  // The second time changes nothing.
  for _ in 0..2 {
    chat.catch_up(Range.span(10, 21), 9)
    expect "{chat.save()}" == "snapshot([complete([10, 21) at 9: [(12, hi), (20, ok)])])"
    expect chat.size() == 2 and chat.get(12) == :present("hi")
    expect chat.get(15) == :absent and chat.revision_of(15) == 9
    for key in [9, 21] {
      expect chat.get(key) == :unknown and chat.revision_of(key) is none
    }
  }
}

test "the revision that's caught up to counts as a page's does" {
  var chat = followed_chat()
  chat.catch_up(Range.span(10, 21), 9)
  expect chat.load(page(10, 20, 8, [(12, "old"), (15, "lunch?")])) == [part(Range.span(10, 20), 9)]

  expect chat.get(12) == :present("hi") and chat.get(15) == :absent

  chat.mark_changed(Range.span(10, 21), 9)
  expect chat.gaps(Range.span(10, 21)) == []

  expect chat.load(Page { range: Range.only(12), revision: 9, entries: [(12, "hello")] }) == []
  expect chat.get(12) == :present("hello")
}

test "catching up spares a part that's newer" {
  var chat = followed_chat()
  chat.catch_up(Range.span(10, 21), 8)
  expect "{chat.save()}"
    == "snapshot([complete([10, 20) at 8: [(12, hi)]), complete([20, 21) at 9: [(20, ok)])])"
}

test "catching up stops at the ends of its range" {
  var chat = followed_chat()
  chat.catch_up(Range.span(12, 18), 11)
  expect "{chat.save()}"
    == "snapshot([complete([10, 12) at 7: []), complete([12, 18) at 11: [(12, hi)]), "
      + "complete([18, 20) at 7: []), complete([20, 21) at 9: [(20, ok)])])"
}

test "catching up to an older revision, or in an empty range, does nothing" {
  var chat = followed_chat()
  chat.catch_up(Range.span(10, 21), 6)
  chat.catch_up(Range.span(12, 12), 50)
  expect chat.save() == followed_chat().save()
}

test "everything can be caught up" {
  var chat = Chat.new()
  _ = chat.load(Page {
    range: Range.between(:start, :before(0)),
    revision: 1,
    entries: [(-5, "a")],
  })

  _ = chat.load(Page { range: Range.between(:before(0), :end), revision: 2, entries: [(5, "b")] })
  chat.catch_up(Range.everything(), 3)
  expect "{chat.save()}" == "snapshot([complete((start, end) at 3: [(-5, a), (5, b)])])"
}

test "what was never loaded, or was forgotten, is still to be fetched after catching up" {
  var chat = followed_chat()
  chat.forget(Range.span(11, 14))
  chat.catch_up(Range.span(0, 21), 10)
  expect chat.get(5) == :unknown and chat.get(12) == :unknown
  expect chat.next(:before(10)) == :gap(Range.span(11, 14))
  expect "{chat.save()}"
    == "snapshot([marked([0, 10) at 10: []), complete([10, 11) at 10: []), "
      + "marked([11, 14) at 10: []), complete([14, 21) at 10: [(20, ok)])])"
}

test "catching up doesn't clear a mark" {
  var chat = followed_chat()
  chat.mark_stale(Range.span(11, 14))
  chat.mark_changed(Range.span(20, 21), 10)
  chat.catch_up(Range.span(10, 21), each(9, 10, 11))
  expect chat.get(12) == :stale("hi") and chat.get(13) == :unknown and chat.get(20) == :stale("ok")
  expect chat.gaps(Range.span(10, 21)) == [Range.span(11, 14), Range.span(20, 21)]
}

test "catching up doesn't close a gap that holds no key" {
  var chat = Chat.new()
  for id in [5, 6] {
    _ = chat.load(Page { range: Range.only(id), revision: id, entries: [] })
  }

  chat.catch_up(Range.span(5, 6), 9)
  expect chat.gaps(Range.span(5, 6)) == [Range.between(:after(5), :before(6))]
}

// Otherwise a page that was on its way could miss a change, and the next catching up would hide it.
test "a gap that's caught up is only filled by a page that isn't older" {
  var chat = followed_chat()
  chat.catch_up(Range.span(0, 21), 9)
  expect chat.load(page(0, 10, 8, [(5, "old")])) == [part(Range.span(0, 10), 9)]

  expect chat.load(page(0, 10, 9, [(5, "new")])) == []
  expect "{chat.save()}" == "snapshot([complete([0, 21) at 9: [(5, new), (12, hi), (20, ok)])])"
}

test "catching up to the least or the greatest revision is like any other" {
  var chat = followed_chat()
  chat.catch_up(Range.everything(), Int.min_value())
  expect chat.revision_of(5) == Int.min_value() and chat.revision_of(12) == 7

  chat.catch_up(Range.everything(), Int.max_value())
  expect chat.revision_of(5) == Int.max_value() and chat.revision_of(12) == Int.max_value()
}
