// The types that the package is proved for, and the calls that reach every claim. This file and its
// parts in laws/ are only here for their proofs, and the package's users can't import them.
//
// A claim about one call is on that call, in partmap.stet or snapshots.stet. A law is a claim about
// several calls, or about the harm that one could do. These are the claims for NOTES.md's rules:
//
//    1  laws/absence      a_key_is_absent_just_when_left_out, absence_is_never_in_doubt
//    2  partmap           next, previous
//    3  laws/loading      a_page_stands_until_it_is_replaced
//    4  laws/loading      no_page_is_lost_in_silence, and partmap's load
//    5  partmap           query, gaps
//    6  partmap           load, forget, mark_stale, mark_changed, catch_up, and snapshots' restore
//    7  proved            call_everything
//    8  laws/loading      waiting_for_a_part_is_just_enough
//    9  laws/catching_up  catching_up_hides_nothing
//   10  laws/restoring    a_new_map_knows_what_was_saved
//   11  laws/restoring    restoring_changes_only_older_places
//   12  laws/restoring    a_marked_piece_vouches_for_nothing, restoring_as_marked_loses_nothing
//   13  laws/saved_form   numbers_read_back, texts_read_back, records_read_back
//   14  laws/feed         a_follower_agrees_with_the_source

part laws/history, laws/absence, laws/loading, laws/restoring, laws/saved_form
part laws/catching_up, laws/feed, laws/ranges

import json
import ./partmap {
  Edge, Page, PartialMap, Piece, Range, Snapshot, Status, TurnedAway, are_restorable, has_entry,
  is_at_least, is_named, is_well_formed, value_in,
}
import ./slices { out_of_room }

// A generic function is only proved for the types that it's called with. These are a chat's, a
// dictionary's and a calendar's.
pub fn prove_for_numbers(inputs: Inputs<Int, Text>) { call_everything(inputs) }

pub fn prove_for_texts(inputs: Inputs<Text, Text>) { call_everything(inputs) }

pub fn prove_for_records(inputs: Inputs<Slot, Event>) { call_everything(inputs) }

pub data Slot { starts: Moment, id: Int }
Slot is Ordered

pub data Event { title: Text }

pub data Inputs<K: Ordered + Copy, V> {
  changes: List<Change<K, V>>,
  source: Source<K, V>,
  steps: List<Step<K, V>>,
  page: Page<K, V>,
  retry: Page<K, V>,
  snapshot: Snapshot<K, V>,
  as_marked: Bool,
  edge: Edge<K>,
  key: K,
  other_key: K,
}

// Every public function and every law has to be reached from here.
fn call_everything<K: Key + Ordered + Copy + Owned, V: Copy + Owned>(inputs: Inputs<K, V>) {
  claim never panics except [out_of_room]
  claim before out_of_room(size) { size >= 1 << 48 }
  claim terminates

  Inputs { changes, source, steps, page, retry, snapshot, as_marked, edge, key, other_key } = inputs
  _ = (Range.only(key), Range<K>.everything(), page.range.has(key), page.range.is_empty())
  _ = (Range.span(key, other_key), Range.between(edge, page.range.high))
  ranges_have_their_keys(key, other_key, key)
  edges_are_in_order(edge, page.range.low, page.range.high, key)
  _ = absence_is_never_in_doubt(changes, key)
  _ = a_follower_agrees_with_the_source(source, steps, key)

  var map = a_key_is_absent_just_when_left_out(changes, key)
  a_page_stands_until_it_is_replaced(edit map, page, changes, key)
  _ = no_page_is_lost_in_silence(edit map, page, key, edge)
  _ = waiting_for_a_part_is_just_enough(edit map, page, retry, edge)
  _ = (map.size(), map.get(key), map.revision_of(key), map.next(edge), map.previous(edge))
  _ = (map.query(page.range), map.gaps(page.range), map.complete_ranges(page.range))
  _ = a_new_map_knows_what_was_saved(map, page.range, key, edge)
  _ = restoring_newest_first_loses_nothing(edit map, page.range, changes, retry.range, key)
  restoring_changes_only_older_places(edit map, snapshot, as_marked, key, edge)
  a_marked_piece_vouches_for_nothing(edit map, snapshot, as_marked, key)
  _ = restoring_as_marked_loses_nothing(map, snapshot, key, edge)
  catching_up_hides_nothing(edit map, page.range, page.revision, key, edge)
  _ = a_caught_up_range_is_one_piece(edit map, page.range, page.revision)
  catching_up_complete_ranges_spares_the_gaps(edit map, page.range, page.revision, edge)
}
