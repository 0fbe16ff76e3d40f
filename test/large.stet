// Runs each operation on a map of a million entries, checks the answers and prints the times.

import json
import partmap { Edge, Page, PartialMap, Range, Snapshot }
import random

const entry_count = 1_000_000
const page_size = 50
const page_count = entry_count / page_size
const page_width = page_size * 2  // Only the even keys have entries.

data WrongAnswer { step: Text }

fn page_at(index: Int, revision: Int) -> Page<Int, Int> {
  first = index * page_width
  entries = List.filled_by(page_size, i => (first + i * 2, revision))
  Page { range: Range.span(first, first + page_width), revision, entries }
}

fn time_step<E>(step: Str, is_right: fn() -> Bool fails E) {
  start = Clock.monotonic()
  if not is_right() { fail WrongAnswer { step } }
  Console.print("{step}: {(Clock.monotonic() - start).ms()} ms")
}

fn main() {
  var map = PartialMap<Int, Int>.new(), rng = random.new(1)
  var order = List.filled_by(page_count, index => index)
  rng.shuffle(edit order)
  loaded = Range.span(0, page_count * page_width)

  time_step("load 20,000 pages in random order, each with its own revision", () => {
    for index in order { _ = map.load(page_at(index, index)) }
    map.size() == entry_count and map.complete_ranges(Range.everything()) == [loaded]
  })

  time_step("look up 2,000,000 keys", () => {
    var present = 0
    for key in 0..entry_count * 2 {
      if map.get(key) is :present(_) { present += 1 }
    }

    present == entry_count
  })

  time_step("step through every entry", () => {
    var edge: Edge<Int> = :before(0), seen = 0
    while map.next(edge) is :entry(key, _) {
      edge = :after(key)
      seen += 1
    }

    seen == entry_count
  })

  time_step("query everything", () => map.query(loaded).entries.size == entry_count)

  var restored = PartialMap<Int, Int>.new()
  time_step("save everything, write it as JSON, read it and restore it, in under 10 s", () => {
    start = Clock.monotonic()
    restored.restore(json.decode_saved<Snapshot<Int, Int>>(json.encode(map.save())))
    Clock.monotonic() - start < 10s
  })

  time_step("compare their snapshots", () => {
    saved = map.save()
    saved.pieces.size == page_count and restored.save() == saved
  })

  // This would take minutes if each call took time for the whole map.
  time_step("save each page's range, and restore it as newer", () => {
    for index in order {
      var saved = map.save(page_at(index, 0).range)
      saved.pieces[0].revision += 1
      restored.restore(saved)
    }

    restored.size() == entry_count and restored.revision_of(0) == 1
  })

  time_step("restore everything as marked, over older entries, in under 10 s", () => {
    var older = copy map
    start = Clock.monotonic()
    older.restore(restored.save(), as_marked: true)
    Clock.monotonic() - start < 10s
      and older.size() == entry_count
      and older.gaps(loaded) == [loaded]
  })

  time_step("mark and reload every page", () => {
    for index in order {
      page = page_at(index, page_count + index)
      map.mark_changed(page.range, page.revision)
      _ = map.load(page)
    }

    map.size() == entry_count and map.gaps(loaded).is_empty()
  })

  time_step("delete every entry, one at a time", () => {
    for index in order {
      for (key, _) in page_at(index, 0).entries {
        _ = map.load(Page { range: Range.only(key), revision: page_count * 2, entries: [] })
      }
    }

    map.size() == 0
  })

  time_step("save the 1,000,000 deletions as JSON, and restore them over their entries", () => {
    restored.restore(json.decode_saved<Snapshot<Int, Int>>(json.encode(map.save())))
    restored.size() == 0
  })

  time_step("load an older page over the 1,000,000 deletions", () => {
    entries = List.filled_by(entry_count, i => (i * 2, 0))
    parts = map.load(Page { range: loaded, revision: page_count * 2 - 1, entries })
    map.size() == 0
      and parts.size == entry_count
      and parts.all(part => part.revision == page_count * 2)
  })

  time_step("load a newer page of 1,000,000 entries", () => {
    entries = List.filled_by(entry_count, i => (i * 2, 0))
    parts = map.load(Page { range: loaded, revision: page_count * 2, entries })
    map.size() == entry_count and parts.is_empty()
  })

  time_step("print every entry", () => "{map.query(loaded)}".ends_with("(1999998, 0)], gaps: [])"))

  time_step("forget everything", () => {
    map.forget(Range.everything())
    map.size() == 0 and map.gaps(loaded) == [loaded]
  })

  follow_a_feed()
}

fn follow_a_feed() {
  var chat = PartialMap<Int, Text>.new()
  followed = Range.span(0, entry_count)

  time_step("load 1,000,000 messages, each with its own revision", () => {
    for n in 0..entry_count {
      _ = chat.load(Page { range: Range.span(n, n + 1), revision: n + 1, entries: [(n, "hi")] })
    }

    chat.size() == entry_count
  })

  // This would take minutes if each call took time for the whole map.
  time_step("catch up 20,000 pairs of them, in under 10 s", () => {
    var paired = copy chat
    start = Clock.monotonic()
    for n in 0..entry_count by page_size { paired.catch_up(Range.span(n, n + 2), n + 2) }
    Clock.monotonic() - start < 10s and paired.save().pieces.size == entry_count - page_count
  })

  time_step("catch them all up, in under 10 s", () => {
    start = Clock.monotonic()
    chat.catch_up(followed, entry_count)
    Clock.monotonic() - start < 10s
  })

  time_step("save them as one piece", () => {
    [piece] = chat.save().pieces else return false
    piece.range == followed
      and piece.revision == entry_count
      and piece.is_complete
      and piece.entries.size == entry_count
  })
}
