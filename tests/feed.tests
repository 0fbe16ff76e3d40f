// Compares a client that follows a feed with the source's own history.

import partmap { Page, PartialMap, Range, View }

const id_count = 3

type Id = Int where 0 <= it < id_count
type Lag = Int where 0 <= it <= 3

// A step's range is from one id through another.
type Step =
  | change_source(Id, Bool)
  | load_next_change
  | load_page(Id, Id, Lag)
  | catch_up(Id, Id, Lag)
  | forget(Id, Id)

fn through(one: Int, other: Int) -> Range<Int> { Range.span(min(one, other), max(one, other) + 1) }

// The change at index n has revision n + 1. It writes its revision as an id's value, or deletes it.
data Source { changes: List<(Int, Bool)> = [] }

fn Source.revision(self, lag: Int = 0) -> Int { max(@changes.size - lag, 0) }

fn Source.page(self, range: Range<Int>, revision: Int) -> Page<Int, Int> {
  var entries = List<(Int, Int)>()
  for id in 0..id_count {
    at = @changes[..revision].find_last_where(change => change.0 == id) else continue
    if range.has(id) and @changes[at].1 { entries.push((id, at + 1)) }
  }

  Page { range, revision, entries }
}

type Client { map: PartialMap<Int, Int>, last_from_feed: Int = 0 }

fn Client.load_next_change(edit self, source: Source) {
  (id, _) = source.changes.get(@last_from_feed) else return
  @last_from_feed += 1
  for part in @map.load(source.page(Range.only(id), @last_from_feed)) {
    @map.mark_stale(part.range)
  }
}

test "a client that catches up too early loses nothing, if it marks what's turned away" (
  steps: List<Step>,
) {
  var source = Source {}, client = Client { map: PartialMap.new() }
  for step in steps {
    match step {
      :change_source(id, is_written) => source.changes.push((id, is_written))
      :load_next_change => client.load_next_change(source)
      :load_page(one, other, lag) => {
        _ = client.map.load(source.page(through(one, other), source.revision(lag)))
      }
      :catch_up(one, other, lag) => client.map.catch_up(through(one, other), source.revision(lag))
      :forget(one, other) => {
        client.map.forget(through(one, other))
        client.map.mark_changed(through(one, other), client.last_from_feed)
      }
    }
  }

  while client.last_from_feed < source.revision() { client.load_next_change(source) }
  for gap in client.map.gaps(Range.everything()) {
    expect client.map.load(source.page(gap, source.revision())) == []
  }

  entries = source.page(Range.everything(), source.revision()).entries
  expect client.map.query(Range.everything()) == View { entries, gaps: [] }
}
