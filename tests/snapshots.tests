// Saves and restores maps, as an importer would.

import partmap { Page, PartialMap, Range }

type Chat = PartialMap<Int, Text>

fn page(first: Int, limit: Int, revision: Int, take entries: List<(Int, Text)>) -> Page<Int, Text> {
  Page { range: Range.span(first, limit), revision, entries }
}

// It has entries, a deletion, a stale entry, and a change where nothing was loaded.
fn saved_chat() -> Chat {
  var chat = Chat.new()
  _ = chat.load(page(10, 20, 7, [(12, "hi"), (15, "lunch?")]))
  _ = chat.load(Page { range: Range.only(15), revision: 8, entries: [] })
  _ = chat.load(page(20, 30, 7, [(25, "old")]))
  chat.mark_changed(Range.span(24, 40), 9)
  chat
}

test "a snapshot prints a piece for each revision and mark" {
  expect "{saved_chat().save()}"
    == "snapshot([complete([10, 15) at 7: [(12, hi)]), complete([15, 15] at 8: []), "
      + "complete((15, 24) at 7: []), marked([24, 40) at 9: [(25, old)])])"
}

test "pieces are cut off at the ends of the saved range" {
  expect saved_chat().save(Range.span(12, 26)).pieces.map(piece => "{piece.range}")
    == ["[12, 15)", "[15, 15]", "(15, 24)", "[24, 26)"]

  expect "{saved_chat().save(Range.span(50, 60))}" == "snapshot([])"
  expect "{saved_chat().save(Range.span(12, 12))}" == "snapshot([])"
}

test "a place with no key is saved too" {
  var chat = Chat.new()
  chat.mark_changed(Range.between(:after(5), :before(6)), 3)
  expect "{chat.save()}" == "snapshot([marked((5, 6) at 3: [])])"
}
