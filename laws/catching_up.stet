// What catching up is for, and what it must never hide.
part of proved

// The harm in catching up is that the user never fetches what's missing, loses an entry, or has an
// old page accepted that would have been turned away.
fn catching_up_hides_nothing<K: Key + Ordered + Copy + Owned, V: Copy + Owned>(
  edit map: PartialMap<K, V>,
  range: Range<K>,
  revision: Int,
  key: K,
  edge: Edge<K>,
) {
  claim (any gap in map.gaps(Range.everything()) { gap.has_above(edge) })
    == any gap in (old map).gaps(Range.everything()) { gap.has_above(edge) }

  claim identical(map.get(key).held(), (old map).get(key).held()) and map.size() == (old map).size()
  claim if (old map).status_above(edge).revision is some(was) {
    is_at_least(map.status_above(edge).revision, was)
  }

  claim if not range.has(key) { map.agrees_with(old map, key) }

  map.catch_up(range, revision)
}

// What catching up is for: a range with no gap and nothing newer then saves as one piece.
fn a_caught_up_range_is_one_piece<K: Key + Ordered + Copy + Owned, V: Copy + Owned>(
  edit map: PartialMap<K, V>,
  range: Range<K>,
  revision: Int,
) -> Snapshot<K, V> {
  spec is_ready = not range.is_empty() and every edge: Edge<K> {
    before = (old map).status_above(edge)
    if range.has_above(edge) {
      before.is_complete and (before.revision else revision) <= revision
    }
  }

  claim if is_ready {
    result.pieces is [piece]
      and piece.range == range
      and piece.revision == revision
      and piece.is_complete
  }

  map.catch_up(range, revision)
  snapshot = map.save(range)
  spec pieces = snapshot.pieces

  // The pieces are all alike, so none can start where the first one ends.
  prove every piece in pieces {
    piece.range.has_above(piece.range.low) and range.has_above(piece.range.low)
  }

  prove if is_ready {
    every piece in pieces { piece.revision == revision and piece.is_complete }
  }

  prove if is_ready {
    any piece in pieces { piece.range.has_above(range.low) }
  }

  prove if is_ready { pieces.size > 0 and pieces[0].range.low == range.low }
  prove if is_ready {
    every piece in pieces { not piece.range.has_above(pieces[0].range.high) }
  }

  prove if is_ready { not range.has_above(pieces[0].range.high) }
  prove if is_ready { not pieces[0].range.has_above(range.high) }
  prove if is_ready { pieces[0].range == range }
  prove if is_ready and pieces.size > 1 { not range.has_above(pieces[1].range.low) }

  snapshot
}

// The harm in catching up a gap is that the page that's on its way there is turned away, or that
// the gap starts to save as a piece. Neither happens if only the complete ranges are caught up.
fn catching_up_complete_ranges_spares_the_gaps<K: Key + Ordered + Copy + Owned, V: Copy + Owned>(
  edit map: PartialMap<K, V>,
  range: Range<K>,
  revision: Int,
  edge: Edge<K>,
) {
  spec before = (old map).status_above(edge)

  claim if not before.is_complete { map.status_above(edge) == before }

  for part in map.complete_ranges(range) {
    invariant if not before.is_complete { map.status_above(edge) == before }

    map.catch_up(part, revision)
  }
}
