// Saves and restores maps, as an importer would.

import partmap { BadSnapshot, Page, PartialMap, Piece, Range, Snapshot }
import ./helpers { Chat, chat_with_first_page, complete, first_page, page, saved_chat, snapshot }

test "pieces are cut off at the ends of the saved range" {
  expect saved_chat().save(Range.span(12, 26)).pieces.map(piece => "{piece.range}")
    == ["[12, 15)", "[15, 15]", "(15, 24)", "[24, 26)"]

  expect "{saved_chat().save(Range.span(50, 60))}" == "snapshot([])"
  expect "{saved_chat().save(Range.span(12, 12))}" == "snapshot([])"
}

test "a place with no key is saved too" {
  var chat = Chat.new()
  chat.mark_changed(Range.between(:after(5), :before(6)), 3)
  expect "{chat.save()}" == "snapshot([marked((5, 6) at 3: [])])"
}

test "a new map that restores a range knows nothing outside it" {
  var chat = Chat.new()
  chat.restore(saved_chat().save(Range.span(12, 26)))
  for key in [11, 26] {
    expect chat.get(key) == :unknown and chat.revision_of(key) is none
  }

  expect chat.gaps(Range.span(0, 50)) == [Range.span(0, 12), Range.span(24, 50)]
}

test "each place is settled by itself, and a snapshot loses a tie" {
  var chat = Chat.new()
  _ = chat.load(page(0, 14, 6, [(3, "a"), (11, "b")]))
  _ = chat.load(page(14, 22, 7, [(15, "x"), (18, "y")]))
  _ = chat.load(page(24, 28, 8, [(26, "z")]))
  _ = chat.load(page(38, 45, 10, [(39, "w")]))
  chat.mark_stale(Range.span(18, 22))

  chat.restore(saved_chat().save())
  expect chat.get(3) == :present("a") and chat.get(12) == :present("hi")
  expect chat.get(39) == :present("w")
  expect chat.get(11) == :absent and chat.get(15) == :absent
  expect chat.get(18) == :stale("y") and chat.get(25) == :unknown
  expect chat.get(26) == :stale("z") and chat.revision_of(26) == 9
  expect chat.gaps(Range.span(0, 50))
    == [Range.span(18, 22), Range.span(24, 38), Range.span(45, 50)]

  before = chat.save()
  chat.restore(saved_chat().save())
  expect chat.save() == before
}

test "a snapshot that's restored as marked vouches for nothing" {
  var chat = Chat.new()
  _ = chat.load(page(20, 22, 9, [(21, "new")]))
  chat.restore(saved_chat().save(), as_marked: true)
  expect chat.get(12) == :stale("hi") and chat.get(21) == :present("new")
  expect chat.get(15) == :unknown and chat.revision_of(15) == 8
  expect chat.gaps(Range.span(10, 40)) == [Range.span(10, 20), Range.span(22, 40)]
}

fn newer_piece() -> Piece<Int, Text> { complete(10, 20, 8, [(12, "hello"), (16, "new")]) }

test "a complete piece that's restored as marked replaces an older page, whichever comes first" {
  var chat = Chat.new()
  is_page_first = each(true, false)
  if is_page_first { _ = chat.load(first_page()) }
  chat.restore(snapshot([newer_piece()]), as_marked: true)
  if not is_page_first { _ = chat.load(first_page()) }

  expect "{chat.save()}" == "snapshot([marked([10, 20) at 8: [(12, hello), (16, new)])])"
  expect chat.get(16) == :stale("new") and chat.size() == 2
  expect chat.get(15) == :unknown and chat.revision_of(15) == 8
}

test "a piece that was saved as marked leaves the map's own entries" {
  var chat = chat_with_first_page()
  chat.restore(
    snapshot([Piece { ..newer_piece(), is_complete: false }]),
    as_marked: each(false, true),
  )
  expect "{chat.save()}" == "snapshot([marked([10, 20) at 8: [(12, hi), (15, lunch?)])])"
}

test "restoring as marked settles each place by itself" {
  var chat = Chat.new()
  _ = chat.load(page(0, 10, 7, [(3, "a")]))
  _ = chat.load(page(10, 20, 8, [(12, "b")]))
  _ = chat.load(page(20, 30, 9, [(25, "c")]))
  chat.mark_changed(Range.span(30, 40), 7)

  piece = complete(0, 50, 8, [(4, "v"), (13, "w"), (26, "x"), (35, "y"), (45, "z")])
  chat.restore(snapshot([piece]), as_marked: true)
  expect "{chat.save()}"
    == "snapshot([marked([0, 10) at 8: [(4, v)]), complete([10, 20) at 8: [(12, b)]), "
      + "complete([20, 30) at 9: [(25, c)]), marked([30, 50) at 8: [(35, y), (45, z)])])"
}

test "a mark that's made before restoring loses the saved entries, or is lost itself" {
  var changed = Chat.new(), stale = Chat.new()
  changed.mark_changed(Range.span(10, 20), 8)
  changed.restore(saved_chat().save())
  expect changed.get(12) == :unknown

  stale.mark_stale(Range.span(10, 20))
  stale.restore(saved_chat().save())
  expect stale.get(12) == :present("hi")
}

test "a bad snapshot changes nothing, and its first bad piece is named" {
  var chat = Chat.new()
  first = complete(0, 10, 1, [(3, "a")])
  expect chat.restore(snapshot([first, complete(9, 20, 1, [])])) fails BadSnapshot {
    piece: 1,
    fault: :starts_early,
  }

  expect chat.restore(snapshot([first, complete(10, 20, 1, [(25, "x")])])) fails BadSnapshot {
    piece: 1,
    fault: :outside_range(0),
  }

  repeating = complete(10, 20, 1, [(12, "x"), (11, "y"), (12, "z")])
  expect chat.restore(snapshot([first, repeating, first])) fails BadSnapshot {
    piece: 1,
    fault: :repeated_key(2),
  }

  // An empty range has to be in order too, or it would hide that its neighbors overlap.
  expect chat.restore(snapshot([
    first,
    complete(5, 5, 1, []),
    complete(5, 20, 1, []),
  ])) fails BadSnapshot { piece: 1, fault: :starts_early }

  expect chat.get(3) == :unknown and chat.save().pieces.is_empty()
}

test "a bad piece is refused however old it is, and also as marked" {
  var chat = saved_chat()
  expect chat.restore(
    snapshot([complete(10, 20, 1, [(20, "x")])]),
    as_marked: each(false, true),
  ) fails BadSnapshot { piece: 0, fault: :outside_range(0) }
}

test "touching pieces are accepted, and saved as one" {
  var chat = Chat.new()
  chat.restore(snapshot([complete(0, 10, 1, [(3, "a")]), complete(10, 20, 1, [])]))
  expect "{chat.save()}" == "snapshot([complete([0, 20) at 1: [(3, a)])])"
}

test "empty ranges and entries in any order are accepted" {
  var chat = Chat.new()
  chat.restore(snapshot([complete(0, 10, 1, [(7, "b"), (3, "a")]), complete(10, 10, 2, [])]))
  expect "{chat.save()}" == "snapshot([complete([0, 10) at 1: [(3, a), (7, b)])])"
}

test "a mark that's made between two snapshots is only kept if the newer is restored first" {
  var chat = chat_with_first_page()
  older = chat.save()
  chat.mark_stale(Range.span(10, 20))
  newer = chat.save()

  var newest_first = Chat.new(), oldest_first = Chat.new()
  for saved in [newer, older] { newest_first.restore(saved) }
  expect newest_first.get(12) == :stale("hi")
  expect newest_first.gaps(Range.span(10, 20)) == [Range.span(10, 20)]

  for saved in [older, newer] { oldest_first.restore(saved) }
  expect oldest_first.get(12) == :present("hi")
}

test "a known limit: an older snapshot brings a forgotten range back" {
  var chat = chat_with_first_page(), restored = Chat.new()
  older = chat.save()
  chat.forget(Range.span(14, 20))
  restored.restore(chat.save())
  expect restored.get(15) == :unknown and restored.revision_of(15) is none

  restored.restore(older)
  expect "{restored.save()}" == "snapshot([complete([10, 20) at 7: [(12, hi), (15, lunch?)])])"
}
