// Rules about whole histories of calls, and the types that the package is proved for. This file is
// only here for its proofs, and the package's users can't import it.

import ./partmap { Edge, Page, PartialMap, Range }

// A generic function is only proved for the types that it's called with. These are a chat's, a
// dictionary's and a calendar's.
pub fn prove_for_numbers(inputs: Inputs<Int, Text>) { call_everything(inputs) }

pub fn prove_for_texts(inputs: Inputs<Text, Text>) { call_everything(inputs) }

pub fn prove_for_records(inputs: Inputs<Slot, Event>) { call_everything(inputs) }

pub data Slot { starts: Moment, id: Int }
Slot is Ordered

pub data Event { title: Text }

pub data Inputs<K: Ordered + Copy, V> {
  changes: List<Change<K, V>>,
  page: Page<K, V>,
  edge: Edge<K>,
  key: K,
}

// Every public function and every rule below has to be reached from here.
fn call_everything<K: Key + Ordered + Copy + Owned, V: Copy + Owned>(inputs: Inputs<K, V>) {
  Inputs { changes, page, edge, key } = inputs
  ranges_have_their_keys(key, key, key)

  var map = absence_has_a_page(changes, key)
  older_pages_do_no_harm(edit map, page, changes, key)
  _ = (map.size(), map.get(key), map.revision_of(key), map.next(edge), map.previous(edge))
  _ = (map.query(page.range), map.gaps(page.range), map.complete_ranges(page.range))
}

pub type Change<K: Ordered + Copy, V> =
  | load(Page<K, V>)
  | forget(Range<K>)
  | mark_stale(Range<K>)
  | mark_changed(Range<K>, Int)

fn apply<K: Key + Ordered + Copy + Owned, V: Copy + Owned>(
  edit map: PartialMap<K, V>,
  change: Change<K, V>,
) {
  match change {
    :load(page) => map.load(page) catch _ {}
    :forget(range) => map.forget(range)
    :mark_stale(range) => map.mark_stale(range)
    :mark_changed(range, revision) => map.mark_changed(range, revision)
  }
}

// A key is absent only if some page covered it and left it out, and it hasn't since been forgotten
// or marked stale.
fn absence_has_a_page<K: Key + Ordered + Copy + Owned, V: Copy + Owned>(
  changes: [Change<K, V>],
  key: K,
) -> PartialMap<K, V> {
  claim if result.get(key) is :absent { was_left_out(changes, key) }

  var map = PartialMap<K, V>.new()
  for index, change in changes {
    invariant if map.get(key) is :absent { was_left_out(changes[..index], key) }

    apply(edit map, change)
  }

  map
}

spec fn was_left_out<K: Ordered + Copy, V>(changes: [Change<K, V>], key: K) -> Bool {
  last = changes.last() else return false
  earlier = was_left_out(changes[..changes.size - 1], key)
  match last {
    :load(page) => earlier or (page.range.has(key) and not page.has_entry(key))
    :forget(range) | :mark_stale(range) => earlier and not range.has(key)
    :mark_changed(_, _) => earlier
  }
}

// Once a page has been accepted for a key, the map keeps to that page until the key is forgotten
// or a page that isn't older covers it. Older pages can't change its entry, or give it one.
fn older_pages_do_no_harm<K: Key + Ordered + Copy + Owned, V: Copy + Owned>(
  edit map: PartialMap<K, V>,
  page: Page<K, V>,
  later: [Change<K, V>],
  key: K,
) {
  spec is_accepted = (old map).accepts(page, key)

  claim if succeeds
      and is_accepted
      and later.all(change => is_outranked(change, page.revision, key)) {
    keeps_to(map, page, key)
  }

  map.load(page)
  for index, change in later {
    invariant if is_accepted
        and later[..index].all(done => is_outranked(done, page.revision, key)) {
      keeps_to(map, page, key) and map.revision_of(key) is some(known) and known >= page.revision
    }

    apply(edit map, change)
  }
}

spec fn keeps_to<K: Key + Ordered + Copy + Owned, V: Copy + Owned>(
  map: PartialMap<K, V>,
  page: Page<K, V>,
  key: K,
) -> Bool {
  value = map.get(key).held() else return not page.has_entry(key)
  any entry in page.entries { entry.0 == key and identical(entry.1, value) }
}

spec fn is_outranked<K: Ordered + Copy, V>(change: Change<K, V>, revision: Int, key: K) -> Bool {
  match change {
    :load(page) => page.revision < revision or not page.range.has(key)
    :forget(range) => not range.has(key)
    :mark_stale(_) | :mark_changed(_, _) => true
  }
}

// The package's claims are in terms of `Range.has`, so this says what that means. It isn't a lemma,
// since a generic one is only proved for the types at which a proof uses it.
fn ranges_have_their_keys<K: Ordered + Copy>(first: K, last: K, key: K) {
  claim Range<K>.everything().has(key)
  claim Range.only(first).has(key) == (key == first)
  claim if first <= last { Range.span(first, last).has(key) == (first <= key < last) }
  claim if first < last {
    Range<K>.between(:after(first), :after(last)).has(key) == (first < key <= last)
  }
}
