// An ordered map for data that's loaded in pieces, such as a chat history or a calendar. It tells
// apart the keys that are present, those that are known to be absent, and those that are unknown.

// There's no `must only panic explicitly` here. It would make each importer's release redo the
// proofs for its own key type. Each call claims that it doesn't panic instead.
pub module

part snapshots, overwriting, vocabulary, proofs/partmap

import json { Json }
import sorted { SortedMap }
import ./range as ranges
import ./range_map { RangeMap, Run }
import ./slices { first_in, last_in, out_of_room, pairs_in, put_in, remove_in }

pub type Edge<K> = ranges.Edge<K>
pub type Range<K: Ordered + Copy> = ranges.Range<K>
pub type BackwardRange = ranges.BackwardRange

// Everything that the source had in a range, at one revision. A greater revision is newer. The
// entries can be in any order.
pub data Page<K: Ordered + Copy, V> { range: Range<K>, revision: Int, entries: List<(K, V)> }

// A part of a page's range that the page was too old for, and the newer revision that's remembered
// there. That's the oldest at which a page would be accepted in this part.
pub data TurnedAway<K: Ordered + Copy> { range: Range<K>, revision: Int }

TurnedAway<K: Ordered + Copy + Shown> is Shown {
  fn text(self) -> Text { "{@range} at {@revision}" }
}

// Why a page was refused, with the index of the entry that's at fault.
pub type BadPage = outside_range(Int) | repeated_key(Int)

BadPage is Shown {
  fn text(self) -> Text {
    match self {
      :outside_range(index) => "entry {index} of the page is outside the page's range"
      :repeated_key(index) => "entry {index} of the page has the key of an earlier one"
    }
  }
}

// What the map knows about one key. `stale` holds the last value of a key that's marked for
// reloading, which may since have been changed or deleted.
pub type Lookup<V> = present(V) | absent | unknown | stale(V)

Lookup<V: Shown> is Shown {
  fn text(self) -> Text {
    match self {
      :present(value) => "present({value})"
      :absent => "absent"
      :unknown => "unknown"
      :stale(value) => "stale({value})"
    }
  }
}

// The entries that the map has in a range, and the parts of that range that it can't vouch for.
// Both are in ascending order. An entry that lies in a gap is stale.
pub data View<K: Ordered + Copy, V> { entries: List<(K, V)>, gaps: List<Range<K>> }

View<K: Ordered + Copy + Shown, V: Shown> is Shown {
  fn text(self) -> Text { "view(entries: [{entries_text(@entries)}], gaps: {@gaps})" }
}

// A list of tuples would print its texts in quotes, which the other answers don't.
fn entries_text<K: Shown, V: Shown>(entries: [(K, V)]) -> Text {
  entries.map(((key, value)) => "({key}, {value})").join(", ")
}

// What comes first on one side of an edge. `nothing` means that the source is known to have no more
// entries on that side.
pub type Neighbor<K: Ordered + Copy, V> = entry(K, V) | gap(Range<K>) | nothing

Neighbor<K: Ordered + Copy + Shown, V: Shown> is Shown {
  fn text(self) -> Text {
    match self {
      :entry(key, value) => "entry({key}, {value})"
      :gap(range) => "gap({range})"
      :nothing => "nothing"
    }
  }
}

pub type PartialMap<K: Key + Ordered + Copy + Owned, V: Copy + Owned> {
  entries: SortedMap<K, V>,

  // The oldest revision that may still be loaded, or none where nothing is remembered. It covers
  // whole ranges and not just entries, so a deleted entry needs no tombstone.
  revisions: RangeMap<K, Int?>,

  // Where the map can vouch for its entries. It's kept apart from the revisions so that any number
  // of touching pages are one run.
  complete: RangeMap<K, Bool>,
}
  claim @entries.is_valid()

  // Nothing is known where no revision is remembered, so a snapshot can leave those places out.
  claim every edge: Edge<K> {
    if edge is not :end and @complete.value_above(edge) { @revisions.value_above(edge) is not none }
  }

  claim every key: K {
    if @entries.value_of(key) is not none { @revisions.get(key) is not none }
  }

// Returns a map in which every key is unknown.
pub fn PartialMap.new() -> PartialMap<K, V> {
  claim never panics
  claim terminates
  claim every key: K {
    result.get(key) is :unknown and result.revision_of(key) is none
  }

  claim every edge: Edge<K> { result.status_above(edge) == Status {} }

  PartialMap {
    entries: SortedMap.new(),
    revisions: RangeMap.new(none),
    complete: RangeMap.new(false),
  }
}

// The number of entries that the map holds.
pub fn PartialMap.size(self) -> Int {
  claim never panics
  claim terminates
  claim result == @query(Range.everything()).entries.size

  @entries.size
}

pub fn PartialMap.get(self, key: K) -> Lookup<V> {
  claim never panics
  claim terminates

  is_complete = @complete.get(key)
  value = @entries.get(key) else return if is_complete { :absent } else { :unknown }
  if is_complete { :present(value) } else { :stale(value) }
}

// The revision that's remembered for a key, whether or not it has an entry. An older page can't
// change that key.
pub fn PartialMap.revision_of(self, key: K) -> Int? {
  claim never panics
  claim terminates

  @revisions.get(key)
}

pub fn PartialMap.query(self, range: Range<K>) -> View<K, V> {
  claim never panics
  claim terminates
  claim every (key, value) in result.entries {
    range.has(key) and identical(@get(key).held(), some(value))
  }

  claim every key: K {
    if range.has(key) and @get(key).held() is not none { has_entry(result.entries, key) }
  }

  claim every j in 0..result.entries.size {
    every i in 0..j { result.entries[i].0 < result.entries[j].0 }
  }

  claim if range == Range.everything() { result.entries.size == @entries.size }
  claim result.gaps == @gaps(range)

  View { entries: pairs_in(@entries, range), gaps: @gaps(range) }
}

// The parts of a range that are still to be fetched, in ascending order. No two of them touch.
pub fn PartialMap.gaps(self, range: Range<K>) -> List<Range<K>> {
  claim never panics
  claim terminates
  claim every key: K {
    (any gap in result { gap.has(key) }) == (range.has(key) and not @get(key).is_known())
  }

  // That leaves out the gaps that have no key, so this says where each one starts and ends.
  claim every edge: Edge<K> {
    (any gap in result { gap.has_above(edge) })
      == (range.has_above(edge) and not @status_above(edge).is_complete)
  }

  claim ranges.ranges_are_joined(result)

  @complete.ranges_with(range, false)
}

// The parts of a range that aren't gaps, in ascending order. No two of them touch.
pub fn PartialMap.complete_ranges(self, range: Range<K>) -> List<Range<K>> {
  claim never panics
  claim terminates
  claim every key: K {
    (any part in result { part.has(key) }) == (range.has(key) and @get(key).is_known())
  }

  claim every edge: Edge<K> {
    (any part in result { part.has_above(edge) })
      == (range.has_above(edge) and @status_above(edge).is_complete)
  }

  claim ranges.ranges_are_joined(result)

  @complete.ranges_with(range, true)
}

// The first entry above an edge, as in `next(:after(key))`, unless a gap comes before it.
pub fn PartialMap.next(self, edge: Edge<K>) -> Neighbor<K, V> {
  claim never panics
  claim terminates
  claim @really_has(result)
  claim match result {
    :entry(key, _) => edge.is_below_key(key) and @is_absent_between(edge, :before(key))
    :gap(gap) => not gap.low.is_below(edge) and @is_absent_between(edge, gap.low)
    :nothing => @is_absent_between(edge, :end)
  }

  // It doesn't pass over a gap that has no key either, and a gap is as long as it can be.
  claim match result {
    :entry(key, _) => @is_complete_between(edge, :after(key))
    :gap(gap) => @is_complete_between(edge, gap.low) and every high: Edge<K> {
      if gap.high.is_below(high) { not @is_gap_between(gap.low, high) }
    }
    :nothing => @is_complete_between(edge, :end)
  }

  if edge is :end { return :nothing }
  run = @complete.run_above(edge)
  if not run.value { return :gap(run.range) }
  if first_in(@entries, run.range) is some(entry) { return :entry(entry.key, entry.value) }

  // Touching ranges are joined, so whatever follows a complete run is a gap.
  if run.range.high is :end { :nothing } else { :gap(@complete.run_above(run.range.high).range) }
}

// The last entry below an edge, as in `previous(:before(key))`, unless a gap comes after it.
pub fn PartialMap.previous(self, edge: Edge<K>) -> Neighbor<K, V> {
  claim never panics
  claim terminates
  claim @really_has(result)
  claim match result {
    :entry(key, _) => not edge.is_below_key(key) and @is_absent_between(:after(key), edge)
    :gap(gap) => not edge.is_below(gap.high) and @is_absent_between(gap.high, edge)
    :nothing => @is_absent_between(:start, edge)
  }

  claim match result {
    :entry(key, _) => @is_complete_between(:before(key), edge)
    :gap(gap) => @is_complete_between(gap.high, edge) and every low: Edge<K> {
      if low.is_below(gap.low) { not @is_gap_between(low, gap.high) }
    }
    :nothing => @is_complete_between(:start, edge)
  } by {
    if result is :gap(gap) { gap_stops_at(self, gap.low) }
  }

  if edge is :start { return :nothing }
  run = @complete.run_below(edge)
  if not run.value { return :gap(run.range) }
  if last_in(@entries, run.range) is some(entry) { return :entry(entry.key, entry.value) }
  if run.range.low is :start { :nothing } else { :gap(@complete.run_below(run.range.low).range) }
}

// Replaces what the map has in the page's range, except where it remembers a newer revision.
// Returns those parts, in ascending order. Two of them touch only if their revisions differ.
pub fn PartialMap.load(edit self, take page: Page<K, V>) -> List<TurnedAway<K>> fails BadPage {
  spec given = old page

  claim never panics except [out_of_room]
  claim terminates
  claim succeeds == is_well_formed(given)
  claim if fails { identical(self, old self) }
  claim if fails BadPage(fault) { is_first_fault(given.range, given.entries, fault) }

  // An older page changes nothing, and nor does any page outside its range.
  claim every key: K {
    if not (old self).accepts(given, key) { @agrees_with(old self, key) }
  }

  // Everywhere else, the map now has just the page's entries.
  claim if succeeds {
    every key: K {
      if (old self).accepts(given, key) {
        @revision_of(key) == given.revision
          and (has_entry(given.entries, key) or @get(key) is :absent)
      }
    }
  }

  claim if succeeds {
    every entry in given.entries {
      if (old self).accepts(given, entry.0) {
        @get(entry.0) is :present(value) and identical(value, entry.1)
      }
    }
  }

  // The page leaves no gap where it's accepted, even between neighboring keys.
  claim every edge: Edge<K> {
    @status_above(edge)
      == if succeeds and (old self).accepts_above(given, edge) {
        Status { is_complete: true, revision: given.revision }
      } else {
        (old self).status_above(edge)
      }
  }

  // The answer has just the places that the page was too old for, even those between keys.
  claim if succeeds {
    every edge: Edge<K> {
      is_named(result, edge)
        == (given.range.has_above(edge) and not (old self).accepts_above(given, edge))
    }
  }

  claim if succeeds {
    every part in result { (old self).remembers(part) }
  }

  claim if succeeds { parts_are_joined(result) }

  check_entries(page.range, page.entries)

  Page { range, revision, entries } = take page
  turned_away = @overwrite(range, revision, :page)

  // Any key of the page that has another revision now has a newer one.
  put_all(edit @entries, entries.into_filtered(entry => @revisions.get(entry.0) == revision))
  turned_away
}

// Drops all that the map has in a range, to save memory. That includes its revisions, so a page of
// any age can then be loaded there. If you follow a feed, call `mark_changed` straight afterward,
// with the last revision that you had from it.
pub fn PartialMap.forget(edit self, range: Range<K>) {
  claim never panics except [out_of_room]
  claim terminates
  claim every key: K {
    if range.has(key) {
      @get(key) is :unknown and @revision_of(key) is none
    } else {
      @agrees_with(old self, key)
    }
  }

  claim every edge: Edge<K> {
    @status_above(edge)
      == if range.has_above(edge) { Status {} } else { (old self).status_above(edge) }
  }

  remove_in(edit @entries, range)
  @revisions.set(range, none)
  @complete.set(range, false)
}

// Marks a range for reloading. It becomes a gap, but keeps its entries and its revisions.
pub fn PartialMap.mark_stale(edit self, range: Range<K>) {
  claim never panics except [out_of_room]
  claim terminates
  claim every key: K {
    if range.has(key) {
      is_marked((old self).get(key), @get(key)) and @revision_of(key) == (old self).revision_of(key)
    } else {
      @agrees_with(old self, key)
    }
  }

  claim every edge: Edge<K> {
    before = (old self).status_above(edge)
    @status_above(edge)
      == if range.has_above(edge) { Status { ..before, is_complete: false } } else { before }
  }

  @complete.set(range, false)
}

// Marks a range for reloading because the source changed it at this revision. Unlike `mark_stale`,
// it keeps a page that was already on its way from clearing the mark, and it spares any part that
// already has the change.
pub fn PartialMap.mark_changed(edit self, range: Range<K>, revision: Int) {
  claim never panics except [out_of_room]
  claim terminates
  claim every key: K {
    if range.has(key) and not is_at_least((old self).revision_of(key), revision) {
      is_marked((old self).get(key), @get(key)) and @revision_of(key) == revision
    } else {
      @agrees_with(old self, key)
    }
  }

  claim every edge: Edge<K> {
    before = (old self).status_above(edge)
    @status_above(edge)
      == if range.has_above(edge) and not is_at_least(before.revision, revision) {
        Status { is_complete: false, revision }
      } else {
        before
      }
  }

  _ = @overwrite(range, revision, :change)
}

// Says that the map has had every change to a range up to this revision. The range takes the
// revision, except where it has the same one or a newer one. A gap stays a gap, since having had
// the changes says nothing of the entries that were never fetched, or were forgotten or marked.
// It does take the revision, so while pages are on their way, catch up only the complete ranges.
pub fn PartialMap.catch_up(edit self, range: Range<K>, revision: Int) {
  claim never panics except [out_of_room]
  claim terminates
  claim every key: K { identical(@get(key), (old self).get(key)) }
  claim every key: K {
    before = (old self).revision_of(key)
    @revision_of(key) == if range.has(key) { max(before else revision, revision) } else { before }
  }

  claim every edge: Edge<K> {
    before = (old self).status_above(edge)
    @status_above(edge)
      == if range.has_above(edge) {
        Status { ..before, revision: max(before.revision else revision, revision) }
      } else {
        before
      }
  }

  _ = @overwrite(range, revision, :catching_up)
}

// An entry outside the range would have no revision to protect it, and a repeated key has no one
// value.
fn check_entries<K: Key + Ordered + Copy + Owned, V>(range: Range<K>, entries: [(K, V)])
    fails BadPage {
  claim succeeds == are_well_placed(range, entries)
  claim if fails BadPage(fault) { is_first_fault(range, entries, fault) }

  var seen = Set<K>()
  for index, (key, _) in entries {
    invariant every key_seen in seen {
      any j in 0..index { entries[j].0 == key_seen }
    }

    if not range.has(key) { fail :outside_range(index) }
    if seen.has(key) { fail :repeated_key(index) }
    seen.add(key)
  }
}
