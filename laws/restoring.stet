// What restoring a snapshot gives back, and what it must never undo.
part of proved

// What was saved is never refused, and it tells a new map all that was known of the range, and
// nothing else.
fn a_new_map_knows_what_was_saved<K: Key + Ordered + Copy + Owned, V: Copy + Owned>(
  saved: PartialMap<K, V>,
  range: Range<K>,
  key: K,
  edge: Edge<K>,
) -> PartialMap<K, V> {
  claim succeeds
    and if range.has(key) {
      result.agrees_with(saved, key)
    } else {
      result.get(key) is :unknown and result.revision_of(key) is none
    }

  claim succeeds
    and result.status_above(edge)
      == if range.has_above(edge) { saved.status_above(edge) } else { Status {} }

  var map = PartialMap<K, V>.new()
  snapshot = saved.save(range)
  spec pieces = snapshot.pieces
  map.restore(snapshot)

  prove every piece in pieces {
    if piece.range.has(key) {
      saved.status_above(:before(key))
          == Status { is_complete: piece.is_complete, revision: piece.revision }
        and identical(map.get(key).held(), saved.get(key).held())
    }
  }

  map
}

// The harm in keeping several snapshots is that an older one undoes what happened since, such as a
// mark. This saves before and after some changes, and restores both into a new map, newest first.
fn restoring_newest_first_loses_nothing<K: Key + Ordered + Copy + Owned, V: Copy + Owned>(
  edit map: PartialMap<K, V>,
  older_range: Range<K>,
  changes: [Change<K, V>],
  newer_range: Range<K>,
  key: K,
) -> PartialMap<K, V> {
  claim succeeds
  claim if newer_range.has(key) and not changes.any(change => forgets(change, key)) {
    succeeds and result.agrees_with(map, key)
  }

  older = map.save(older_range)
  for index, change in changes {
    invariant if (old map).revision_of(key) is some(was)
        and not changes[..index].any(done => forgets(done, key)) {
      is_at_least(map.revision_of(key), was)
    }

    apply(edit map, change)
  }

  // This saves the newer snapshot, and restores it into a new map.
  var restored = a_new_map_knows_what_was_saved(map, newer_range, key, :before(key))
  restored.restore(older)
  restored
}

// The harm in restoring is that old news from the disk undoes what was just fetched. So a place
// only changes if a piece that covers it is newer than what's remembered there.
fn restoring_changes_only_older_places<K: Key + Ordered + Copy + Owned, V: Copy + Owned>(
  edit map: PartialMap<K, V>,
  snapshot: Snapshot<K, V>,
  as_marked: Bool,
  key: K,
  edge: Edge<K>,
) {
  claim if (old map).revision_of(key) is some(known) and not map.agrees_with(old map, key) {
    any piece in snapshot.pieces { piece.range.has(key) and piece.revision > known }
  }

  claim if (old map).status_above(edge).revision is some(known)
      and map.status_above(edge) != (old map).status_above(edge) {
    any piece in snapshot.pieces { piece.range.has_above(edge) and piece.revision > known }
  }

  map.restore(snapshot, as_marked)
}

// The harm in trusting a marked piece is that the user never reloads it. So a key that's present or
// absent afterward is as it was, unless a complete piece covers it.
fn a_marked_piece_vouches_for_nothing<K: Key + Ordered + Copy + Owned, V: Copy + Owned>(
  edit map: PartialMap<K, V>,
  snapshot: Snapshot<K, V>,
  as_marked: Bool,
  key: K,
) {
  claim if map.get(key).is_known() and not map.agrees_with(old map, key) {
    not as_marked and any piece in snapshot.pieces { piece.range.has(key) and piece.is_complete }
  }

  map.restore(snapshot, as_marked)
}

// The harm in distrusting a snapshot is that the user is left with other entries or revisions than
// if they'd trusted it. This returns the map both ways.
fn restoring_as_marked_loses_nothing<K: Key + Ordered + Copy + Owned, V: Copy + Owned>(
  map: PartialMap<K, V>,
  snapshot: Snapshot<K, V>,
  key: K,
  edge: Edge<K>,
) -> (PartialMap<K, V>, PartialMap<K, V>) {
  claim succeeds == are_restorable(snapshot.pieces)
  claim if succeeds {
    identical(result.0.get(key).held(), result.1.get(key).held())
  }

  claim if succeeds {
    result.0.status_above(edge).revision == result.1.status_above(edge).revision
  }

  var trusted = copy map, marked = copy map
  trusted.restore(snapshot)
  marked.restore(snapshot, as_marked: true)
  (trusted, marked)
}
