// A history is a list of changes to a map. Most of the other laws apply one, and use these terms
// for what it says of a key.
part of proved

pub type Change<K: Ordered + Copy, V> =
  | load(Page<K, V>)
  | forget(Range<K>)
  | mark_stale(Range<K>)
  | mark_changed(Range<K>, Int)
  | catch_up(Range<K>, Int)
  | restore(Snapshot<K, V>, Bool)

fn apply<K: Key + Ordered + Copy + Owned, V: Copy + Owned>(
  edit map: PartialMap<K, V>,
  change: Change<K, V>,
) {
  match change {
    :load(page) => {
      _ = map.load(page) catch _ {}
    }
    :forget(range) => map.forget(range)
    :mark_stale(range) => map.mark_stale(range)
    :mark_changed(range, revision) => map.mark_changed(range, revision)
    :catch_up(range, revision) => map.catch_up(range, revision)
    :restore(snapshot, as_marked) => try_to_restore(edit map, snapshot, as_marked)
  }
}

// This restates `restore` for one key at a time, which is how the laws look at it.
fn try_to_restore<K: Key + Ordered + Copy + Owned, V: Copy + Owned>(
  edit map: PartialMap<K, V>,
  snapshot: Snapshot<K, V>,
  as_marked: Bool,
) {
  claim every key: K {
    if piece_for(snapshot, key) is some(piece) {
      map.has_settled_key(old map, piece, as_marked, key)
    } else {
      map.agrees_with(old map, key)
    }
  }

  map.restore(snapshot, as_marked) catch _ {}
}

spec fn revision_given<K: Ordered + Copy, V>(change: Change<K, V>, key: K) -> Int? {
  match change {
    :load(page) if speaks_for(page, key) => some(page.revision)
    :mark_changed(range, revision) | :catch_up(range, revision) if range.has(key) => some(revision)
    :restore(snapshot, _) => piece_for(snapshot, key)?.revision
    else => none
  }
}

spec fn forgets<K: Ordered + Copy, V>(change: Change<K, V>, key: K) -> Bool {
  change is :forget(range) and range.has(key)
}

// Whether a page covers a key, and isn't refused.
spec fn speaks_for<K: Ordered + Copy, V>(page: Page<K, V>, key: K) -> Bool {
  is_well_formed(page) and page.range.has(key)
}

// The piece that covers a key, unless the snapshot is refused.
spec fn piece_for<K: Ordered + Copy, V>(snapshot: Snapshot<K, V>, key: K) -> read Piece<K, V>? {
  opaque
  if not are_restorable(snapshot.pieces) { return none }
  snapshot.pieces.first_where(piece => piece.range.has(key))
}
