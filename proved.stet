// Rules about whole histories of calls. This file is only here for its proofs, and the package's
// users can't import it. Its keys are Text, so that the package is proved for those as well as Int.

import ./partmap { Edge, Neighbor, Page, PartialMap, Range, View }

pub type Words = PartialMap<Text, Text>

pub type Change =
  | load(Page<Text, Text>)
  | forget(Range<Text>)
  | mark_stale(Range<Text>)
  | mark_changed(Range<Text>, Int)

fn apply(edit map: Words, change: Change) {
  match change {
    :load(page) => map.load(page) catch _ {}
    :forget(range) => map.forget(range)
    :mark_stale(range) => map.mark_stale(range)
    :mark_changed(range, revision) => map.mark_changed(range, revision)
  }
}

// A key is absent only if some page covered it and left it out, and it hasn't since been forgotten
// or marked stale.
pub fn absence_has_a_page(changes: [Change], key: Text) -> Words {
  claim if result.get(key) is :absent { was_left_out(changes, key) }

  var map = Words.new()
  for index, change in changes {
    invariant if map.get(key) is :absent { was_left_out(changes[..index], key) }

    apply(edit map, change)
  }

  map
}

spec fn was_left_out(changes: [Change], key: Text) -> Bool {
  last = changes.last() else return false
  earlier = was_left_out(changes[..changes.size - 1], key)
  match last {
    :load(page) => earlier or (page.range.has(key) and not page.has_entry(key))
    :forget(range) | :mark_stale(range) => earlier and not range.has(key)
    :mark_changed(_, _) => earlier
  }
}

// Once a page has been accepted for a key, the map keeps to that page until the key is forgotten
// or a page that isn't older covers it. Older pages can't change its entry, or give it one.
pub fn older_pages_do_no_harm(edit map: Words, page: Page<Text, Text>, later: [Change], key: Text) {
  spec is_accepted = (old map).accepts(page, key)

  claim if succeeds
      and is_accepted
      and later.all(change => is_outranked(change, page.revision, key)) {
    keeps_to(map, page, key)
  }

  map.load(page)
  for index, change in later {
    invariant if is_accepted
        and later[..index].all(done => is_outranked(done, page.revision, key)) {
      keeps_to(map, page, key) and map.revision_of(key) is some(known) and known >= page.revision
    }

    apply(edit map, change)
  }
}

spec fn keeps_to(map: Words, page: Page<Text, Text>, key: Text) -> Bool {
  value = map.get(key).held() else return not page.has_entry(key)
  page.entries.has((key, value))
}

spec fn is_outranked(change: Change, revision: Int, key: Text) -> Bool {
  match change {
    :load(page) => page.revision < revision or not page.range.has(key)
    :forget(range) => not range.has(key)
    :mark_stale(_) | :mark_changed(_, _) => true
  }
}

// The package's claims are in terms of `Range.has`, so this says what that means.
pub proof fn ranges_have_their_keys(first: Text, last: Text, key: Text) {
  claim Range<Text>.everything().has(key)
  claim Range.only(first).has(key) == (key == first)
  claim if first <= last { Range.span(first, last).has(key) == (first <= key < last) }
  claim if first < last {
    Range<Text>.between(:after(first), :after(last)).has(key) == (first < key <= last)
  }
}

// A generic function is only proved for the types that it's called with.
pub fn read_words(map: Words, range: Range<Text>) -> (View<Text, Text>, List<Range<Text>>) {
  (map.query(range), map.complete_ranges(range))
}

pub fn neighbors(map: Words, edge: Edge<Text>) -> (Neighbor<Text, Text>, Neighbor<Text, Text>) {
  (map.previous(edge), map.next(edge))
}
