// When a key is called absent, after any history of calls.
part of proved

// Says just when a key is absent after a history of changes to a new map.
fn a_key_is_absent_just_when_left_out<K: Key + Ordered + Copy + Owned, V: Copy + Owned>(
  changes: [Change<K, V>],
  key: K,
) -> PartialMap<K, V> {
  claim (result.get(key) is :absent) == was_left_out(changes, key)
  claim result.revision_of(key) == newest_revision(changes, key)

  var map = PartialMap<K, V>.new()
  for index, change in changes {
    invariant (map.get(key) is :absent) == was_left_out(changes[..index], key)
    invariant map.revision_of(key) == newest_revision(changes[..index], key)
    invariant if map.get(key) is :absent { map.revision_of(key) is not none }

    apply(edit map, change)
  }

  map
}

// Whether the last page or complete piece that was accepted for a key left it out, and it hasn't
// since been forgotten or marked. Neither is accepted if it's refused or too old, and nor is a
// piece that ties.
spec fn was_left_out<K: Ordered + Copy, V>(changes: [Change<K, V>], key: K) -> Bool {
  last = changes.last() else return false
  before = changes[..changes.size - 1]
  earlier = was_left_out(before, key)
  newest = newest_revision(before, key)
  match last {
    :load(page) => if speaks_for(page, key) and (newest else page.revision) <= page.revision {
      not has_entry(page.entries, key)
    } else {
      earlier
    }
    :forget(range) | :mark_stale(range) => earlier and not range.has(key)
    :mark_changed(range, revision) =>
      earlier and not (range.has(key) and (newest else revision) < revision)
    :catch_up(_, _) => earlier
    :restore(snapshot, as_marked) => if piece_for(snapshot, key) is some(piece)
        and not is_at_least(newest, piece.revision) {
      leaves_out(piece, as_marked, key)
    } else {
      earlier
    }
  }
}

// The greatest revision that's been given for a key since it was last forgotten.
spec fn newest_revision<K: Ordered + Copy, V>(changes: [Change<K, V>], key: K) -> Int? {
  last = changes.last() else return none
  if forgets(last, key) { return none }
  earlier = newest_revision(changes[..changes.size - 1], key)
  given = revision_given(last, key) else return earlier
  if earlier is some(known) and known > given { earlier } else { some(given) }
}

// Whether a piece that covers a key vouches that it has no entry.
spec fn leaves_out<K: Ordered + Copy, V>(piece: Piece<K, V>, as_marked: Bool, key: K) -> Bool {
  piece.is_complete and not as_marked and not has_entry(piece.entries, key)
}

// The harm in calling a key absent is that the user never fetches an entry that exists. So some
// page or piece has to have left it out, and nothing that the map was told may put that in doubt.
fn absence_is_never_in_doubt<K: Key + Ordered + Copy + Owned, V: Copy + Owned>(
  changes: [Change<K, V>],
  key: K,
) -> PartialMap<K, V> {
  claim if result.get(key) is :absent {
    any at in 0..changes.size {
      is_witness(changes, at, key) and stands_at(changes, at, key) == result.revision_of(key)
    }
  }

  // So it isn't older than anything that came before it either, unless that was forgotten.
  claim every at in 0..changes.size {
    if revision_given(changes[at], key) is some(revision)
        and every later in at..changes.size { not forgets(changes[later], key) } {
      is_at_least(result.revision_of(key), revision)
    }
  }

  var map = PartialMap<K, V>.new()
  spec var witness = 0
  for index, change in changes {
    invariant if map.get(key) is :absent {
      0 <= witness < index
        and is_witness(changes[..index], witness, key)
        and stands_at(changes[..index], witness, key) == map.revision_of(key)
    }

    invariant every at in 0..index {
      if revision_given(changes[at], key) is some(revision)
          and every later in at..index { not forgets(changes[later], key) } {
        is_at_least(map.revision_of(key), revision)
      }
    }

    spec witness = match change {
      :load(page) if is_well_formed(page) and map.accepts(page, key) => index
      :restore(snapshot, _)
        if piece_for(snapshot, key) is some(piece)
          and not is_at_least(map.revision_of(key), piece.revision) => index
      else => witness
    }

    apply(edit map, change)
  }

  map
}

// Whether this change has a page or a piece that left the key out, and no later one puts it in
// doubt.
spec fn is_witness<K: Ordered + Copy, V>(changes: [Change<K, V>], at: Int, key: K) -> Bool {
  change = changes.get(at) else return false
  is_left_out = match change {
    :load(page) => speaks_for(page, key) and not has_entry(page.entries, key)
    :restore(snapshot, as_marked) =>
      piece_for(snapshot, key) is some(piece) and leaves_out(piece, as_marked, key)
    else => false
  }

  is_left_out and every later in at + 1..changes.size {
    stands_at(changes[..later], at, key) is some(revision)
      and not puts_in_doubt(changes[later], revision, key)
  }
}

// The revision that one change gave a key, or the greatest that the key has since been caught up
// to.
spec fn stands_at<K: Ordered + Copy, V>(changes: [Change<K, V>], at: Int, key: K) -> Int? {
  last = changes.last() else return none
  if at >= changes.size - 1 { return revision_given(last, key) }
  earlier = stands_at(changes[..changes.size - 1], at, key) else return none
  if last is :catch_up(range, revision) and range.has(key) {
    some(max(earlier, revision))
  } else {
    some(earlier)
  }
}

// Whether a change suggests that a key may exist, though it didn't at this revision.
spec fn puts_in_doubt<K: Ordered + Copy, V>(change: Change<K, V>, revision: Int, key: K) -> Bool {
  match change {
    :load(page) =>
      is_well_formed(page) and has_entry(page.entries, key) and page.revision >= revision
    :forget(range) | :mark_stale(range) => range.has(key)
    :mark_changed(range, changed_at) => range.has(key) and changed_at > revision
    :catch_up(_, _) => false
    :restore(snapshot, as_marked) => piece_for(snapshot, key) is some(piece)
      and piece.revision > revision
      and not leaves_out(piece, as_marked, key)
  }
}
