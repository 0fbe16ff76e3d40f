// The maps, pages and types that several files of tests use.

import partmap { Page, PartialMap, Piece, Range, Snapshot, TurnedAway }

pub type Chat = PartialMap<Int, Text>

pub fn page(
  first: Int,
  limit: Int,
  revision: Int,
  take entries: List<(Int, Text)>,
) -> Page<Int, Text> {
  Page { range: Range.span(first, limit), revision, entries }
}

pub fn first_page() -> Page<Int, Text> { page(10, 20, 7, [(12, "hi"), (15, "lunch?")]) }

pub fn deletion(key: Int, revision: Int) -> Page<Int, Text> {
  Page { range: Range.only(key), revision, entries: [] }
}

pub fn part(take range: Range<Int>, revision: Int) -> TurnedAway<Int> {
  TurnedAway { range, revision }
}

pub fn complete(
  first: Int,
  limit: Int,
  revision: Int,
  take entries: List<(Int, Text)>,
) -> Piece<Int, Text> {
  Piece { range: Range.span(first, limit), revision, is_complete: true, entries }
}

pub fn snapshot(take pieces: List<Piece<Int, Text>>) -> Snapshot<Int, Text> { Snapshot { pieces } }

pub fn chat_with_first_page() -> Chat {
  var chat = Chat.new()
  _ = chat.load(first_page())
  chat
}

// It has entries, a deletion, a stale entry, and a change where nothing was loaded. json.tests has
// the file that the first version saved for it, so don't change it.
pub fn saved_chat() -> Chat {
  var chat = chat_with_first_page()
  _ = chat.load(deletion(15, 8))
  _ = chat.load(page(20, 30, 7, [(25, "old")]))
  chat.mark_changed(Range.span(24, 40), 9)
  chat
}

// A calendar's key and value, which are types of the caller's own.
pub data Slot { starts: Moment, id: Int }
Slot is Ordered

pub data Event { title: Text }

pub fn slot(hours: Int, id: Int = 0) -> Slot { Slot { starts: Moment.epoch() + 1h * hours, id } }
