// Rules about whole histories of calls, and the types that the package is proved for. This file is
// only here for its proofs, and the package's users can't import it.

import json
import ./partmap {
  Edge, Page, PartialMap, Piece, Range, Snapshot, Status, TurnedAway, are_restorable, has_entry,
  is_at_least, is_named, is_well_formed, value_in,
}
import ./slices { out_of_room }

// A generic function is only proved for the types that it's called with. These are a chat's, a
// dictionary's and a calendar's.
pub fn prove_for_numbers(inputs: Inputs<Int, Text>) { call_everything(inputs) }

pub fn prove_for_texts(inputs: Inputs<Text, Text>) { call_everything(inputs) }

pub fn prove_for_records(inputs: Inputs<Slot, Event>) { call_everything(inputs) }

// These also give `stet accept proved.stet` the types whose saved form it records.
pub fn numbers_read_back(snapshot: Snapshot<Int, Text>) -> Snapshot<Int, Text> {
  claim succeeds and result == snapshot

  json.decode_saved<Snapshot<Int, Text>>(json.encode(snapshot))
}

pub fn texts_read_back(snapshot: Snapshot<Text, Text>) -> Snapshot<Text, Text> {
  claim succeeds and result == snapshot

  json.decode_saved<Snapshot<Text, Text>>(json.encode(snapshot))
}

pub fn records_read_back(snapshot: Snapshot<Slot, Event>) -> Snapshot<Slot, Event> {
  claim succeeds and result == snapshot

  json.decode_saved<Snapshot<Slot, Event>>(json.encode(snapshot))
}

pub data Slot { starts: Moment, id: Int }
Slot is Ordered

pub data Event { title: Text }

pub data Inputs<K: Ordered + Copy, V> {
  changes: List<Change<K, V>>,
  source: Source<K, V>,
  steps: List<Step<K, V>>,
  page: Page<K, V>,
  retry: Page<K, V>,
  snapshot: Snapshot<K, V>,
  as_marked: Bool,
  edge: Edge<K>,
  key: K,
  other_key: K,
}

// Every public function and every rule below has to be reached from here.
fn call_everything<K: Key + Ordered + Copy + Owned, V: Copy + Owned>(inputs: Inputs<K, V>) {
  claim never panics except [out_of_room]
  claim before out_of_room(size) { size >= 1 << 48 }
  claim terminates

  Inputs { changes, source, steps, page, retry, snapshot, as_marked, edge, key, other_key } = inputs
  _ = (Range.only(key), Range<K>.everything(), page.range.has(key), page.range.is_empty())
  _ = (Range.span(key, other_key), Range.between(edge, page.range.high))
  ranges_have_their_keys(key, other_key, key)
  edges_are_in_order(edge, page.range.low, page.range.high, key)
  _ = absence_is_never_in_doubt(changes, key)
  _ = a_follower_agrees_with_the_source(source, steps, key)

  var map = a_key_is_absent_just_when_left_out(changes, key)
  a_page_stands_until_it_is_replaced(edit map, page, changes, key)
  _ = no_page_is_lost_in_silence(edit map, page, key, edge)
  _ = waiting_for_a_part_is_just_enough(edit map, page, retry, edge)
  _ = (map.size(), map.get(key), map.revision_of(key), map.next(edge), map.previous(edge))
  _ = (map.query(page.range), map.gaps(page.range), map.complete_ranges(page.range))
  _ = a_new_map_knows_what_was_saved(map, page.range, key, edge)
  _ = restoring_newest_first_loses_nothing(edit map, page.range, changes, retry.range, key)
  restoring_changes_only_older_places(edit map, snapshot, as_marked, key, edge)
  a_marked_piece_vouches_for_nothing(edit map, snapshot, as_marked, key)
  _ = restoring_as_marked_loses_nothing(map, snapshot, key, edge)
  catching_up_hides_nothing(edit map, page.range, page.revision, key, edge)
  _ = a_caught_up_range_is_one_piece(edit map, page.range, page.revision)
  catching_up_complete_ranges_spares_the_gaps(edit map, page.range, page.revision, edge)
}

pub type Change<K: Ordered + Copy, V> =
  | load(Page<K, V>)
  | forget(Range<K>)
  | mark_stale(Range<K>)
  | mark_changed(Range<K>, Int)
  | catch_up(Range<K>, Int)
  | restore(Snapshot<K, V>, Bool)

fn apply<K: Key + Ordered + Copy + Owned, V: Copy + Owned>(
  edit map: PartialMap<K, V>,
  change: Change<K, V>,
) {
  match change {
    :load(page) => {
      _ = map.load(page) catch _ {}
    }
    :forget(range) => map.forget(range)
    :mark_stale(range) => map.mark_stale(range)
    :mark_changed(range, revision) => map.mark_changed(range, revision)
    :catch_up(range, revision) => map.catch_up(range, revision)
    :restore(snapshot, as_marked) => try_to_restore(edit map, snapshot, as_marked)
  }
}

// This restates `restore` for one key at a time, which is how the histories below look at it.
fn try_to_restore<K: Key + Ordered + Copy + Owned, V: Copy + Owned>(
  edit map: PartialMap<K, V>,
  snapshot: Snapshot<K, V>,
  as_marked: Bool,
) {
  claim every key: K {
    if piece_for(snapshot, key) is some(piece) {
      map.has_settled_key(old map, piece, as_marked, key)
    } else {
      map.agrees_with(old map, key)
    }
  }

  map.restore(snapshot, as_marked) catch _ {}
}

// Says just when a key is absent after a history of changes to a new map.
fn a_key_is_absent_just_when_left_out<K: Key + Ordered + Copy + Owned, V: Copy + Owned>(
  changes: [Change<K, V>],
  key: K,
) -> PartialMap<K, V> {
  claim (result.get(key) is :absent) == was_left_out(changes, key)
  claim result.revision_of(key) == newest_revision(changes, key)

  var map = PartialMap<K, V>.new()
  for index, change in changes {
    invariant (map.get(key) is :absent) == was_left_out(changes[..index], key)
    invariant map.revision_of(key) == newest_revision(changes[..index], key)
    invariant if map.get(key) is :absent { map.revision_of(key) is not none }

    apply(edit map, change)
  }

  map
}

// Whether the last page or complete piece that was accepted for a key left it out, and it hasn't
// since been forgotten or marked. Neither is accepted if it's refused or too old, and nor is a
// piece that ties.
spec fn was_left_out<K: Ordered + Copy, V>(changes: [Change<K, V>], key: K) -> Bool {
  last = changes.last() else return false
  before = changes[..changes.size - 1]
  earlier = was_left_out(before, key)
  newest = newest_revision(before, key)
  match last {
    :load(page) => if speaks_for(page, key) and (newest else page.revision) <= page.revision {
      not has_entry(page.entries, key)
    } else {
      earlier
    }
    :forget(range) | :mark_stale(range) => earlier and not range.has(key)
    :mark_changed(range, revision) =>
      earlier and not (range.has(key) and (newest else revision) < revision)
    :catch_up(_, _) => earlier
    :restore(snapshot, as_marked) => if piece_for(snapshot, key) is some(piece)
        and not is_at_least(newest, piece.revision) {
      leaves_out(piece, as_marked, key)
    } else {
      earlier
    }
  }
}

// The greatest revision that's been given for a key since it was last forgotten.
spec fn newest_revision<K: Ordered + Copy, V>(changes: [Change<K, V>], key: K) -> Int? {
  last = changes.last() else return none
  if forgets(last, key) { return none }
  earlier = newest_revision(changes[..changes.size - 1], key)
  given = revision_given(last, key) else return earlier
  if earlier is some(known) and known > given { earlier } else { some(given) }
}

spec fn revision_given<K: Ordered + Copy, V>(change: Change<K, V>, key: K) -> Int? {
  match change {
    :load(page) if speaks_for(page, key) => some(page.revision)
    :mark_changed(range, revision) | :catch_up(range, revision) if range.has(key) => some(revision)
    :restore(snapshot, _) => piece_for(snapshot, key)?.revision
    else => none
  }
}

spec fn forgets<K: Ordered + Copy, V>(change: Change<K, V>, key: K) -> Bool {
  change is :forget(range) and range.has(key)
}

// Whether a page covers a key, and isn't refused.
spec fn speaks_for<K: Ordered + Copy, V>(page: Page<K, V>, key: K) -> Bool {
  is_well_formed(page) and page.range.has(key)
}

// The piece that covers a key, unless the snapshot is refused.
spec fn piece_for<K: Ordered + Copy, V>(snapshot: Snapshot<K, V>, key: K) -> read Piece<K, V>? {
  opaque
  if not are_restorable(snapshot.pieces) { return none }
  snapshot.pieces.first_where(piece => piece.range.has(key))
}

// Whether a piece that covers a key vouches that it has no entry.
spec fn leaves_out<K: Ordered + Copy, V>(piece: Piece<K, V>, as_marked: Bool, key: K) -> Bool {
  piece.is_complete and not as_marked and not has_entry(piece.entries, key)
}

// The harm in calling a key absent is that the user never fetches an entry that exists. So some
// page or piece has to have left it out, and nothing that the map was told may put that in doubt.
fn absence_is_never_in_doubt<K: Key + Ordered + Copy + Owned, V: Copy + Owned>(
  changes: [Change<K, V>],
  key: K,
) -> PartialMap<K, V> {
  claim if result.get(key) is :absent {
    any at in 0..changes.size {
      is_witness(changes, at, key) and stands_at(changes, at, key) == result.revision_of(key)
    }
  }

  // So it isn't older than anything that came before it either, unless that was forgotten.
  claim every at in 0..changes.size {
    if revision_given(changes[at], key) is some(revision)
        and every later in at..changes.size { not forgets(changes[later], key) } {
      is_at_least(result.revision_of(key), revision)
    }
  }

  var map = PartialMap<K, V>.new()
  spec var witness = 0
  for index, change in changes {
    invariant if map.get(key) is :absent {
      0 <= witness < index
        and is_witness(changes[..index], witness, key)
        and stands_at(changes[..index], witness, key) == map.revision_of(key)
    }

    invariant every at in 0..index {
      if revision_given(changes[at], key) is some(revision)
          and every later in at..index { not forgets(changes[later], key) } {
        is_at_least(map.revision_of(key), revision)
      }
    }

    spec witness = match change {
      :load(page) if is_well_formed(page) and map.accepts(page, key) => index
      :restore(snapshot, _)
        if piece_for(snapshot, key) is some(piece)
          and not is_at_least(map.revision_of(key), piece.revision) => index
      else => witness
    }

    apply(edit map, change)
  }

  map
}

// Whether this change has a page or a piece that left the key out, and no later one puts it in
// doubt.
spec fn is_witness<K: Ordered + Copy, V>(changes: [Change<K, V>], at: Int, key: K) -> Bool {
  change = changes.get(at) else return false
  is_left_out = match change {
    :load(page) => speaks_for(page, key) and not has_entry(page.entries, key)
    :restore(snapshot, as_marked) =>
      piece_for(snapshot, key) is some(piece) and leaves_out(piece, as_marked, key)
    else => false
  }

  is_left_out and every later in at + 1..changes.size {
    stands_at(changes[..later], at, key) is some(revision)
      and not puts_in_doubt(changes[later], revision, key)
  }
}

// The revision that one change gave a key, or the greatest that the key has since been caught up
// to.
spec fn stands_at<K: Ordered + Copy, V>(changes: [Change<K, V>], at: Int, key: K) -> Int? {
  last = changes.last() else return none
  if at >= changes.size - 1 { return revision_given(last, key) }
  earlier = stands_at(changes[..changes.size - 1], at, key) else return none
  if last is :catch_up(range, revision) and range.has(key) {
    some(max(earlier, revision))
  } else {
    some(earlier)
  }
}

// Whether a change suggests that a key may exist, though it didn't at this revision.
spec fn puts_in_doubt<K: Ordered + Copy, V>(change: Change<K, V>, revision: Int, key: K) -> Bool {
  match change {
    :load(page) =>
      is_well_formed(page) and has_entry(page.entries, key) and page.revision >= revision
    :forget(range) | :mark_stale(range) => range.has(key)
    :mark_changed(range, changed_at) => range.has(key) and changed_at > revision
    :catch_up(_, _) => false
    :restore(snapshot, as_marked) => piece_for(snapshot, key) is some(piece)
      and piece.revision > revision
      and not leaves_out(piece, as_marked, key)
  }
}

// Once a page has been accepted for a key, the map keeps to that page until the key is forgotten
// or it's covered by a page that isn't older, or by a complete piece that's newer. Nothing else can
// change its entry, or give it one.
fn a_page_stands_until_it_is_replaced<K: Key + Ordered + Copy + Owned, V: Copy + Owned>(
  edit map: PartialMap<K, V>,
  page: Page<K, V>,
  later: [Change<K, V>],
  key: K,
) {
  spec is_accepted = (old map).accepts(page, key)

  claim succeeds == is_well_formed(page)
  claim if succeeds
      and is_accepted
      and later.all(change => spares_entry(change, page.revision, key)) {
    map.keeps_to(page.entries, key)
  }

  _ = map.load(page)
  for index, change in later {
    invariant if is_accepted
        and later[..index].all(done => spares_entry(done, page.revision, key)) {
      map.keeps_to(page.entries, key) and is_at_least(map.revision_of(key), page.revision)
    }

    apply(edit map, change)
  }
}

// Whether a change has no right to replace or drop the entry that a page at this revision gave a
// key. Marking and catching up never have, however new they are, since they bring no entries. Nor
// has a marked piece, whose entries may be older than its revision.
spec fn spares_entry<K: Ordered + Copy, V>(change: Change<K, V>, revision: Int, key: K) -> Bool {
  match change {
    :load(page) => page.revision < revision or not speaks_for(page, key)
    :forget(range) => not range.has(key)
    :mark_stale(_) | :mark_changed(_, _) | :catch_up(_, _) => true
    :restore(snapshot, _) => not (piece_for(snapshot, key) is some(piece)
      and piece.is_complete
      and piece.revision > revision)
  }
}

// The harm in a silent load is that the caller takes old entries for the page's, or fetches a gap
// without end. So wherever no part is named, the map has the page's entries and no gap.
fn no_page_is_lost_in_silence<K: Key + Ordered + Copy + Owned, V: Copy + Owned>(
  edit map: PartialMap<K, V>,
  page: Page<K, V>,
  key: K,
  edge: Edge<K>,
) -> List<TurnedAway<K>> {
  claim succeeds == is_well_formed(page)
  claim if succeeds and page.range.has(key) and not is_named(result, :before(key)) {
    map.get(key).is_known() and map.keeps_to(page.entries, key)
  }

  claim if succeeds and any gap in map.gaps(page.range) { gap.has_above(edge) } {
    is_named(result, edge)
  }

  map.load(page)
}

// The harm in a wrong revision is that the caller waits for it and is turned away again, or waits
// longer than it has to. This returns the parts of both loads.
fn waiting_for_a_part_is_just_enough<K: Key + Ordered + Copy + Owned, V: Copy + Owned>(
  edit map: PartialMap<K, V>,
  page: Page<K, V>,
  retry: Page<K, V>,
  edge: Edge<K>,
) -> (List<TurnedAway<K>>, List<TurnedAway<K>>) {
  claim succeeds == (is_well_formed(page) and is_well_formed(retry))
  claim if succeeds and retry.range.has_above(edge) {
    every part in result.0 {
      if part.range.has_above(edge) { is_named(result.1, edge) == (retry.revision < part.revision) }
    }
  }

  first = map.load(page)
  (first, map.load(retry))
}

// What was saved is never refused, and it tells a new map all that was known of the range, and
// nothing else.
fn a_new_map_knows_what_was_saved<K: Key + Ordered + Copy + Owned, V: Copy + Owned>(
  saved: PartialMap<K, V>,
  range: Range<K>,
  key: K,
  edge: Edge<K>,
) -> PartialMap<K, V> {
  claim succeeds
    and if range.has(key) {
      result.agrees_with(saved, key)
    } else {
      result.get(key) is :unknown and result.revision_of(key) is none
    }

  claim succeeds
    and result.status_above(edge)
      == if range.has_above(edge) { saved.status_above(edge) } else { Status {} }

  var map = PartialMap<K, V>.new()
  snapshot = saved.save(range)
  spec pieces = snapshot.pieces
  map.restore(snapshot)

  prove every piece in pieces {
    if piece.range.has(key) {
      saved.status_above(:before(key))
          == Status { is_complete: piece.is_complete, revision: piece.revision }
        and identical(map.get(key).held(), saved.get(key).held())
    }
  }

  map
}

// The harm in keeping several snapshots is that an older one undoes what happened since, such as a
// mark. This saves before and after some changes, and restores both into a new map, newest first.
fn restoring_newest_first_loses_nothing<K: Key + Ordered + Copy + Owned, V: Copy + Owned>(
  edit map: PartialMap<K, V>,
  older_range: Range<K>,
  changes: [Change<K, V>],
  newer_range: Range<K>,
  key: K,
) -> PartialMap<K, V> {
  claim succeeds
  claim if newer_range.has(key) and not changes.any(change => forgets(change, key)) {
    succeeds and result.agrees_with(map, key)
  }

  older = map.save(older_range)
  for index, change in changes {
    invariant if (old map).revision_of(key) is some(was)
        and not changes[..index].any(done => forgets(done, key)) {
      is_at_least(map.revision_of(key), was)
    }

    apply(edit map, change)
  }

  // This saves the newer snapshot, and restores it into a new map.
  var restored = a_new_map_knows_what_was_saved(map, newer_range, key, :before(key))
  restored.restore(older)
  restored
}

// The harm in restoring is that old news from the disk undoes what was just fetched. So a place
// only changes if a piece that covers it is newer than what's remembered there.
fn restoring_changes_only_older_places<K: Key + Ordered + Copy + Owned, V: Copy + Owned>(
  edit map: PartialMap<K, V>,
  snapshot: Snapshot<K, V>,
  as_marked: Bool,
  key: K,
  edge: Edge<K>,
) {
  claim if (old map).revision_of(key) is some(known) and not map.agrees_with(old map, key) {
    any piece in snapshot.pieces { piece.range.has(key) and piece.revision > known }
  }

  claim if (old map).status_above(edge).revision is some(known)
      and map.status_above(edge) != (old map).status_above(edge) {
    any piece in snapshot.pieces { piece.range.has_above(edge) and piece.revision > known }
  }

  map.restore(snapshot, as_marked)
}

// The harm in trusting a marked piece is that the user never reloads it. So a key that's present or
// absent afterward is as it was, unless a complete piece covers it.
fn a_marked_piece_vouches_for_nothing<K: Key + Ordered + Copy + Owned, V: Copy + Owned>(
  edit map: PartialMap<K, V>,
  snapshot: Snapshot<K, V>,
  as_marked: Bool,
  key: K,
) {
  claim if map.get(key).is_known() and not map.agrees_with(old map, key) {
    not as_marked and any piece in snapshot.pieces { piece.range.has(key) and piece.is_complete }
  }

  map.restore(snapshot, as_marked)
}

// The harm in distrusting a snapshot is that the user is left with other entries or revisions than
// if they'd trusted it. This returns the map both ways.
fn restoring_as_marked_loses_nothing<K: Key + Ordered + Copy + Owned, V: Copy + Owned>(
  map: PartialMap<K, V>,
  snapshot: Snapshot<K, V>,
  key: K,
  edge: Edge<K>,
) -> (PartialMap<K, V>, PartialMap<K, V>) {
  claim succeeds == are_restorable(snapshot.pieces)
  claim if succeeds {
    identical(result.0.get(key).held(), result.1.get(key).held())
  }

  claim if succeeds {
    result.0.status_above(edge).revision == result.1.status_above(edge).revision
  }

  var trusted = copy map, marked = copy map
  trusted.restore(snapshot)
  marked.restore(snapshot, as_marked: true)
  (trusted, marked)
}

// The harm in catching up is that the user never fetches what's missing, loses an entry, or has an
// old page accepted that would have been turned away.
fn catching_up_hides_nothing<K: Key + Ordered + Copy + Owned, V: Copy + Owned>(
  edit map: PartialMap<K, V>,
  range: Range<K>,
  revision: Int,
  key: K,
  edge: Edge<K>,
) {
  claim (any gap in map.gaps(Range.everything()) { gap.has_above(edge) })
    == any gap in (old map).gaps(Range.everything()) { gap.has_above(edge) }

  claim identical(map.get(key).held(), (old map).get(key).held()) and map.size() == (old map).size()
  claim if (old map).status_above(edge).revision is some(was) {
    is_at_least(map.status_above(edge).revision, was)
  }

  claim if not range.has(key) { map.agrees_with(old map, key) }

  map.catch_up(range, revision)
}

// What catching up is for: a range with no gap and nothing newer then saves as one piece.
fn a_caught_up_range_is_one_piece<K: Key + Ordered + Copy + Owned, V: Copy + Owned>(
  edit map: PartialMap<K, V>,
  range: Range<K>,
  revision: Int,
) -> Snapshot<K, V> {
  spec is_ready = not range.is_empty() and every edge: Edge<K> {
    before = (old map).status_above(edge)
    if range.has_above(edge) {
      before.is_complete and (before.revision else revision) <= revision
    }
  }

  claim if is_ready {
    result.pieces is [piece]
      and piece.range == range
      and piece.revision == revision
      and piece.is_complete
  }

  map.catch_up(range, revision)
  snapshot = map.save(range)
  spec pieces = snapshot.pieces

  // The pieces are all alike, so none can start where the first one ends.
  prove every piece in pieces {
    piece.range.has_above(piece.range.low) and range.has_above(piece.range.low)
  }

  prove if is_ready {
    every piece in pieces { piece.revision == revision and piece.is_complete }
  }

  prove if is_ready {
    any piece in pieces { piece.range.has_above(range.low) }
  }

  prove if is_ready { pieces.size > 0 and pieces[0].range.low == range.low }
  prove if is_ready {
    every piece in pieces { not piece.range.has_above(pieces[0].range.high) }
  }

  prove if is_ready { not range.has_above(pieces[0].range.high) }
  prove if is_ready { not pieces[0].range.has_above(range.high) }
  prove if is_ready { pieces[0].range == range }
  prove if is_ready and pieces.size > 1 { not range.has_above(pieces[1].range.low) }

  snapshot
}

// The harm in catching up a gap is that the page that's on its way there is turned away, or that
// the gap starts to save as a piece. Neither happens if only the complete ranges are caught up.
fn catching_up_complete_ranges_spares_the_gaps<K: Key + Ordered + Copy + Owned, V: Copy + Owned>(
  edit map: PartialMap<K, V>,
  range: Range<K>,
  revision: Int,
  edge: Edge<K>,
) {
  spec before = (old map).status_above(edge)

  claim if not before.is_complete { map.status_above(edge) == before }

  for part in map.complete_ranges(range) {
    invariant if not before.is_complete { map.status_above(edge) == before }

    map.catch_up(part, revision)
  }
}

// The true history of a collection: the entries that it started with, and each change since.
pub data Source<K: Ordered + Copy, V> { original: List<(K, V)>, feed: List<Page<K, V>> }

// What a caller who follows a feed does next.
pub type Step<K: Ordered + Copy, V> = load_next_change | call(Change<K, V>)

// The harm in following a feed is that a wrong key is vouched for, and so is never fetched again.
// This caller keeps to README.md's rules. Its pages and snapshots are true, but can be of any age.
fn a_follower_agrees_with_the_source<K: Key + Ordered + Copy + Owned, V: Copy + Owned>(
  source: Source<K, V>,
  steps: [Step<K, V>],
  key: K,
) -> PartialMap<K, V> {
  spec is_truthful = source.is_in_order(key) and every step in steps {
    if step is :call(change) { source.bears_out(change, key) }
  }

  claim if is_truthful { source.is_mirrored_in(result, key) }

  feed = source.feed
  var map = PartialMap<K, V>.new(), loaded = 0
  for step in steps {
    invariant 0 <= loaded <= feed.size
    invariant if is_truthful { source.is_mirrored_in(map, key) }
    invariant if is_truthful {
      every at in 0..loaded {
        if feed[at].range.has(key) { is_at_least(map.revision_of(key), feed[at].revision) }
      }
    }

    match step {
      :load_next_change => if loaded < feed.size {
        proof a_change_is_true(source, loaded, key)
        apply_truth(edit map, :load(feed[loaded]), source, key)
        loaded += 1
      }
      :call(:forget(range)) => {
        map.forget(range)
        if loaded > 0 { map.mark_changed(range, feed[loaded - 1].revision) }
      }
      :call(:catch_up(range, revision)) => {
        if loaded < feed.size and feed[loaded].revision <= revision { continue }  // It's too early.
        proof a_quiet_key_stays(source, map.revision_of(key) else revision, revision, key)
        map.catch_up(range, revision)
      }
      :call(change) => apply_truth(edit map, change, source, key)
    }
  }

  map
}

// Only catching up can make the map wrong, and only forgetting can lower a revision.
fn apply_truth<K: Key + Ordered + Copy + Owned, V: Copy + Owned>(
  edit map: PartialMap<K, V>,
  change: Change<K, V>,
  source: Source<K, V>,
  key: K,
) {
  proved require change is not :forget(_) | :catch_up(_, _)
  claim if source.is_mirrored_in(old map, key) and source.bears_out(change, key) {
    source.is_mirrored_in(map, key)
  }

  claim if (old map).revision_of(key) is some(was) { is_at_least(map.revision_of(key), was) }

  claim if revision_given(change, key) is some(given) { is_at_least(map.revision_of(key), given) }

  apply(edit map, change)

  // These two steps say which entry the key now has, which saves a long search.
  prove if change is :load(page) and is_well_formed(page) and (old map).accepts(page, key) {
    map.keeps_to(page.entries, key)
  }

  prove if change is :restore(snapshot, _)
      and piece_for(snapshot, key) is some(piece)
      and piece.is_complete
      and not is_at_least((old map).revision_of(key), piece.revision) {
    map.keeps_to(piece.entries, key)
  }
}

proof fn a_change_is_true<K: Ordered + Copy, V>(source: Source<K, V>, at: Int, key: K) {
  require 0 <= at < source.feed.size
  claim if source.is_in_order(key) { source.bears_out(:load(source.feed[at]), key) }
}

proof fn a_quiet_key_stays<K: Ordered + Copy, V>(
  source: Source<K, V>,
  early: Int,
  late: Int,
  key: K,
) {
  claim if early <= late
      and not source.feed.any(change => change.range.has(key) and early < change.revision <= late) {
    identical(source.value_at(early, key), source.value_at(late, key))
  }
}

// Whether no change is bad or older than an earlier one, and no two of this key's share a revision.
spec fn Source.is_in_order(self, key: K) -> Bool {
  every j, later in @feed {
    is_well_formed(later) and every i in 0..j {
      @feed[i].revision < later.revision
        or (@feed[i].revision == later.revision
          and not (@feed[i].range.has(key) and later.range.has(key)))
    }
  }
}

// The value that a key had at a revision, or none if it had no entry.
spec fn Source.value_at(self, revision: Int, key: K) -> V? {
  last = @feed.last_where(change => change.range.has(key) and change.revision <= revision)
  if last is some(change) { value_in(change.entries, key) } else { value_in(@original, key) }
}

// Whether any page or complete piece that a call has for a key is true at its own revision.
spec fn Source.bears_out(self, change: Change<K, V>, key: K) -> Bool {
  match change {
    :load(page) if speaks_for(page, key) =>
      identical(value_in(page.entries, key), @value_at(page.revision, key))
    :restore(snapshot, _) if piece_for(snapshot, key) is some(piece) and piece.is_complete =>
      identical(value_in(piece.entries, key), @value_at(piece.revision, key))
    else => true
  }
}

// Whether a key, if it's present or absent, is as the source had it at that key's revision.
spec fn Source.is_mirrored_in<K: Key + Ordered + Copy + Owned, V: Copy + Owned>(
  self,
  map: PartialMap<K, V>,
  key: K,
) -> Bool {
  not map.get(key).is_known()
    or (map.revision_of(key) is some(revision)
      and identical(map.get(key).held(), @value_at(revision, key)))
}

// The package's claims are in terms of `Range.has`, so this says what that means. It isn't a lemma,
// since a generic one is only proved for the types at which a proof uses it.
fn ranges_have_their_keys<K: Ordered + Copy>(first: K, last: K, key: K) {
  claim Range<K>.everything().has(key)
  claim Range.only(first).has(key) == (key == first)
  claim if first <= last { Range.span(first, last).has(key) == (first <= key < last) }
  claim if first < last {
    Range<K>.between(:after(first), :after(last)).has(key) == (first < key <= last)
  }

  claim Range<K>.between(:start, :before(last)).has(key) == (key < last)
  claim Range<K>.between(:after(first), :end).has(key) == (first < key)
}

// The claims and the code also share `Edge.is_below`. It puts the edges in one order, which is that
// of the keys.
fn edges_are_in_order<K: Ordered + Copy>(a: Edge<K>, b: Edge<K>, c: Edge<K>, key: K) {
  claim Int(a.is_below(b)) + Int(a == b) + Int(b.is_below(a)) == 1
  claim if a.is_below(b) and b.is_below(c) { a.is_below(c) }
  claim a.is_below(:after(key)) == a.is_below_key(key)
  claim Edge<K>.before(key).is_below(a) == not a.is_below_key(key)
  claim not a.is_below(:start) and not Edge<K>.end.is_below(a)
}
