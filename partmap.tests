// Looks at the map's private fields. The tests of what an importer sees are in tests/.

import ./tests/helpers { Chat, page }

test "forgetting everything leaves nothing behind" {
  var chat = Chat.new()
  for n in 0..1000 { _ = chat.load(page(n * 10, n * 10 + 5, n, [(n * 10, "a")])) }
  chat.forget(Range.everything())
  expect chat.size() == 0
  expect chat.revisions.runs(Range.everything()).size == 1
  expect chat.complete.runs(Range.everything()).size == 1
}
