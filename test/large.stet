// Runs each operation on a map of a million entries, checks the answers and prints the times.

import json
import partmap { Edge, Page, PartialMap, Range, Snapshot }
import random

const entry_count = 1_000_000
const page_size = 50
const page_count = entry_count / page_size
const page_width = page_size * 2  // Only the even keys have entries.
const key_count = page_count * page_width

// README.md promises this much.
const promised_time = 10s

type Numbers = PartialMap<Int, Int>

data WrongAnswer { step: Text }
data TooSlow { step: Text, took: Duration, limit: Duration }

fn time_step<E>(step: Str, limit: Duration? = none, is_right: fn() -> Bool fails E) {
  start = Clock.monotonic()
  if not is_right() { fail WrongAnswer { step } }
  took = Clock.monotonic() - start
  Console.print("{step}: {took.ms()} ms")
  if limit is some(allowed) and took >= allowed { fail TooSlow { step, took, limit: allowed } }
}

// Each group of steps leaves `full` as it was, and edits only its own copies.
fn main() {
  full = load_every_page()
  read_everything(full)
  save_and_restore(full)
  mark_and_reload(full)
  delete_and_replace(full)
  follow_a_feed()
}

fn all_pages() -> Range<Int> { Range.span(0, key_count) }

fn page_at(index: Int, revision: Int) -> Page<Int, Int> {
  first = index * page_width
  entries = List.filled_by(page_size, i => (first + i * 2, revision))
  Page { range: Range.span(first, first + page_width), revision, entries }
}

fn page_of_everything(revision: Int) -> Page<Int, Int> {
  Page { range: all_pages(), revision, entries: List.filled_by(entry_count, i => (i * 2, 0)) }
}

fn shuffled_indexes() -> List<Int> {
  var indexes = List.filled_by(page_count, index => index), rng = random.new(1)
  rng.shuffle(edit indexes)
  indexes
}

fn through_json(saved: Snapshot<Int, Int>) -> Snapshot<Int, Int> {
  json.decode_saved<Snapshot<Int, Int>>(json.encode(saved))
}

// Each page's revision is its index, so all are below `page_count`.
fn load_every_page() -> Numbers {
  var map = Numbers.new()
  time_step("load 20,000 pages in random order, each with its own revision", () => {
    for index in shuffled_indexes() { _ = map.load(page_at(index, index)) }
    map.size() == entry_count and map.complete_ranges(Range.everything()) == [all_pages()]
  })

  map
}

fn read_everything(full: Numbers) {
  time_step("look up 2,000,000 keys", () => {
    var present = 0
    for key in 0..key_count {
      if full.get(key) is :present(_) { present += 1 }
    }

    present == entry_count
  })

  time_step("step through every entry", () => {
    var edge: Edge<Int> = :before(0), seen = 0
    while full.next(edge) is :entry(key, _) {
      edge = :after(key)
      seen += 1
    }

    seen == entry_count
  })

  time_step("query everything", () => full.query(all_pages()).entries.size == entry_count)
}

fn save_and_restore(full: Numbers) {
  var restored = Numbers.new()
  time_step("save everything, write it as JSON, read it and restore it", promised_time, () => {
    restored.restore(through_json(full.save()))
    restored.size() == entry_count
  })

  time_step("compare their snapshots", () => {
    saved = full.save()
    saved.pieces.size == page_count and restored.save() == saved
  })

  // This would take minutes if each call took time for the whole map.
  time_step("save each page's range, and restore it as newer", () => {
    for index in shuffled_indexes() {
      var saved = full.save(page_at(index, 0).range)
      saved.pieces[0].revision += 1
      restored.restore(saved)
    }

    restored.size() == entry_count and restored.revision_of(0) == 1
  })

  var older = copy full
  time_step("restore all of that as marked, over older entries", promised_time, () => {
    older.restore(restored.save(), as_marked: true)
    older.size() == entry_count and older.gaps(all_pages()) == [all_pages()]
  })
}

fn mark_and_reload(full: Numbers) {
  var map = copy full
  time_step("mark and reload every page", () => {
    for index in shuffled_indexes() {
      page = page_at(index, page_count + index)
      map.mark_changed(page.range, page.revision)
      _ = map.load(page)
    }

    map.size() == entry_count and map.gaps(all_pages()).is_empty()
  })
}

fn delete_and_replace(full: Numbers) {
  deleted_at = page_count * 2
  var map = copy full
  time_step("delete every entry, one at a time", () => {
    for index in shuffled_indexes() {
      for (key, _) in page_at(index, 0).entries {
        _ = map.load(Page { range: Range.only(key), revision: deleted_at, entries: [] })
      }
    }

    map.size() == 0
  })

  var outdated = copy full
  time_step("save the 1,000,000 deletions as JSON, and restore them over their entries", () => {
    outdated.restore(through_json(map.save()))
    outdated.size() == 0
  })

  time_step("load an older page over the 1,000,000 deletions", () => {
    parts = map.load(page_of_everything(deleted_at - 1))
    map.size() == 0 and parts.size == entry_count and parts.all(part => part.revision == deleted_at)
  })

  time_step("load a page of 1,000,000 entries that ties with them", () => {
    parts = map.load(page_of_everything(deleted_at))
    map.size() == entry_count and parts.is_empty()
  })

  time_step("print every entry", () => {
    "{map.query(all_pages())}".ends_with("(1999998, 0)], gaps: [])")
  })

  time_step("forget everything", () => {
    map.forget(Range.everything())
    map.size() == 0 and map.gaps(all_pages()) == [all_pages()]
  })
}

fn follow_a_feed() {
  var chat = PartialMap<Int, Text>.new()
  followed = Range.span(0, entry_count)

  time_step("load 1,000,000 messages, each with its own revision", () => {
    for n in 0..entry_count {
      _ = chat.load(Page { range: Range.span(n, n + 1), revision: n + 1, entries: [(n, "hi")] })
    }

    chat.size() == entry_count
  })

  // This would take minutes if each call took time for the whole map.
  var paired = copy chat
  time_step("catch up 20,000 pairs of them, and save them", promised_time, () => {
    for n in 0..entry_count by page_size { paired.catch_up(Range.span(n, n + 2), n + 2) }
    paired.save().pieces.size == entry_count - page_count
  })

  time_step("catch them all up, and save them as one piece", promised_time, () => {
    chat.catch_up(followed, entry_count)
    [piece] = chat.save().pieces else return false
    piece.range == followed
      and piece.revision == entry_count
      and piece.is_complete
      and piece.entries.size == entry_count
  })
}
