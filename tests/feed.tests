// Follows a feed of changes, both by README.md's rules and against them.

import partmap { Page, PartialMap, Range, View }
import ./helpers { Chat, chat_with_first_page, deletion, first_page, page, part }

// Message 15 was deleted at 8, and then its range was forgotten.
fn forgetful_chat() -> Chat {
  var chat = chat_with_first_page()
  _ = chat.load(deletion(15, 8))
  chat.forget(Range.span(10, 20))
  chat
}

// This is a known limit, and not what a caller wants. Forgetting drops the revision that would have
// turned the late page away. README.md tells a caller to mark the range, as the next test does.
test "a known limit: a late page can undo a deletion that was forgotten and not marked" {
  var chat = forgetful_chat()
  expect chat.load(first_page()) == []
  chat.catch_up(Range.span(10, 20), 9)
  expect chat.get(15) == :present("lunch?") and chat.gaps(Range.span(10, 20)) == []
}

test "marking what's forgotten keeps a late page from bringing a deleted message back" {
  var chat = forgetful_chat()
  chat.mark_changed(Range.span(10, 20), 8)
  expect chat.load(first_page()) == [part(Range.span(10, 20), 8)]

  chat.catch_up(Range.span(10, 20), 9)
  expect chat.get(15) == :unknown and chat.gaps(Range.span(10, 20)) == [Range.span(10, 20)]

  expect chat.load(page(10, 20, 9, [(12, "hi")])) == []
  expect chat.get(15) == :absent
}

test "a caller who joins a feed partway marks everything, which keeps older pages out" {
  var chat = Chat.new()
  chat.mark_changed(Range.everything(), 8)
  expect chat.load(first_page()) == [part(Range.span(10, 20), 8)]
  expect chat.get(15) == :unknown

  _ = chat.load(page(10, 20, 8, [(12, "hi")]))
  expect chat.get(15) == :absent
  expect "{chat.save()}"
    == "snapshot([marked((start, 10) at 8: []), complete([10, 20) at 8: [(12, hi)]), "
      + "marked([20, end) at 8: [])])"
}

test "a caller who saved only a part marks the rest after a restart, which keeps older pages out" {
  var chat = chat_with_first_page(), restarted = Chat.new()
  _ = chat.load(page(20, 30, 7, [(25, "x")]))
  _ = chat.load(deletion(25, 8))
  restarted.restore(chat.save(Range.span(10, 20)))
  restarted.mark_changed(Range.between(:start, :before(10)), 8)
  restarted.mark_changed(Range.between(:before(20), :end), 8)

  late = page(10, 30, 7, [(12, "hi"), (15, "lunch?"), (25, "x")])
  expect restarted.load(late) == [part(Range.span(20, 30), 8)]
  expect restarted.get(25) == :unknown
  expect restarted.get(12) == :present("hi") and restarted.revision_of(12) == 7
}

test "a change that an early catch-up turned away is lost, until its part is marked stale" {
  var chat = chat_with_first_page()
  chat.catch_up(Range.span(10, 20), 9)
  parts = chat.load(Page { range: Range.only(13), revision: 8, entries: [(13, "x")] })
  expect parts == [part(Range.only(13), 9)]
  expect chat.get(13) == :absent and chat.gaps(Range.span(10, 20)) == []

  chat.mark_stale(parts[0].range)
  expect chat.get(13) == :unknown and chat.gaps(Range.span(10, 20)) == [Range.only(13)]

  expect chat.load(Page { range: Range.only(13), revision: 9, entries: [(13, "x")] }) == []
  expect chat.get(13) == :present("x")
}

fn catch_up_complete_ranges(edit chat: Chat, revision: Int) {
  for range in chat.complete_ranges(Range.everything()) { chat.catch_up(range, revision) }
}

test "catching up everything turns away a page that's on its way to a gap" {
  var chat = chat_with_first_page()
  chat.catch_up(Range.everything(), 8)
  expect chat.load(page(0, 10, 7, [(3, "old")])) == [part(Range.span(0, 10), 8)]

  expect chat.get(3) == :unknown
}

test "catching up only the complete ranges lets that page in" {
  var chat = chat_with_first_page()
  catch_up_complete_ranges(edit chat, 8)
  expect chat.load(page(0, 10, 7, [(3, "old")])) == []
  expect chat.get(3) == :present("old")
}

test "catching up only the complete ranges keeps gaps from adding pieces" {
  var chat = Chat.new()
  for n in 0..1000 {
    _ = chat.load(Page { range: Range.only(n), revision: n + 1, entries: [(n, "hi")] })
  }

  catch_up_complete_ranges(edit chat, 1000)
  pieces = chat.save().pieces
  expect pieces.size == 1000 and pieces.all(piece => piece.is_complete and piece.revision == 1000)
}

// The rest of this file compares a generated client with the source's own history.

const id_count = 3

type Id = Int where 0 <= it < id_count
type Lag = Int where 0 <= it <= 3

// A step's range is from one id through another.
type Step =
  | change_source(Id, Bool)
  | load_next_change
  | load_page(Id, Id, Lag)
  | catch_up(Id, Id, Lag)
  | forget(Id, Id)

fn through(one: Int, other: Int) -> Range<Int> { Range.span(min(one, other), max(one, other) + 1) }

// The change at index n has revision n + 1. It writes its revision as an id's value, or deletes it.
data Source { changes: List<(Int, Bool)> = [] }

fn Source.revision(self, lag: Int = 0) -> Int { max(@changes.size - lag, 0) }

fn Source.page(self, range: Range<Int>, revision: Int) -> Page<Int, Int> {
  var entries = List<(Int, Int)>()
  for id in 0..id_count {
    at = @changes[..revision].find_last_where(change => change.0 == id) else continue
    if range.has(id) and @changes[at].1 { entries.push((id, at + 1)) }
  }

  Page { range, revision, entries }
}

type Client { map: PartialMap<Int, Int>, last_from_feed: Int = 0 }

fn Client.load_next_change(edit self, source: Source) {
  (id, _) = source.changes.get(@last_from_feed) else return
  @last_from_feed += 1
  for part in @map.load(source.page(Range.only(id), @last_from_feed)) {
    @map.mark_stale(part.range)
  }
}

test "a client that catches up too early loses nothing, if it marks what's turned away" (
  steps: List<Step>,
) {
  var source = Source {}, client = Client { map: PartialMap.new() }
  for step in steps {
    match step {
      :change_source(id, is_written) => source.changes.push((id, is_written))
      :load_next_change => client.load_next_change(source)
      :load_page(one, other, lag) => {
        _ = client.map.load(source.page(through(one, other), source.revision(lag)))
      }
      :catch_up(one, other, lag) => client.map.catch_up(through(one, other), source.revision(lag))
      :forget(one, other) => {
        client.map.forget(through(one, other))
        client.map.mark_changed(through(one, other), client.last_from_feed)
      }
    }
  }

  while client.last_from_feed < source.revision() { client.load_next_change(source) }
  for gap in client.map.gaps(Range.everything()) {
    expect client.map.load(source.page(gap, source.revision())) == []
  }

  entries = source.page(Range.everything(), source.revision()).entries
  expect client.map.query(Range.everything()) == View { entries, gaps: [] }
}
