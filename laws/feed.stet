// A caller who follows a feed, checked against the source's own history.
part of proved

// The true history of a collection: the entries that it started with, and each change since.
pub data Source<K: Ordered + Copy, V> { original: List<(K, V)>, feed: List<Page<K, V>> }

// What a caller who follows a feed does next.
pub type Step<K: Ordered + Copy, V> = load_next_change | call(Change<K, V>)

// The harm in following a feed is that a wrong key is vouched for, and so is never fetched again.
// This caller keeps to README.md's rules. Its pages and snapshots are true, but can be of any age.
fn a_follower_agrees_with_the_source<K: Key + Ordered + Copy + Owned, V: Copy + Owned>(
  source: Source<K, V>,
  steps: [Step<K, V>],
  key: K,
) -> PartialMap<K, V> {
  spec is_truthful = source.is_in_order(key) and every step in steps {
    if step is :call(change) { source.bears_out(change, key) }
  }

  claim if is_truthful { source.is_mirrored_in(result, key) }

  feed = source.feed
  var map = PartialMap<K, V>.new(), loaded = 0
  for step in steps {
    invariant 0 <= loaded <= feed.size
    invariant if is_truthful { source.is_mirrored_in(map, key) }
    invariant if is_truthful {
      every at in 0..loaded {
        if feed[at].range.has(key) { is_at_least(map.revision_of(key), feed[at].revision) }
      }
    }

    match step {
      :load_next_change => if loaded < feed.size {
        proof a_change_is_true(source, loaded, key)
        apply_truth(edit map, :load(feed[loaded]), source, key)
        loaded += 1
      }
      :call(:forget(range)) => {
        map.forget(range)
        if loaded > 0 { map.mark_changed(range, feed[loaded - 1].revision) }
      }
      :call(:catch_up(range, revision)) => {
        if loaded < feed.size and feed[loaded].revision <= revision { continue }  // It's too early.
        proof a_quiet_key_stays(source, map.revision_of(key) else revision, revision, key)
        map.catch_up(range, revision)
      }
      :call(change) => apply_truth(edit map, change, source, key)
    }
  }

  map
}

// Whether a key, if it's present or absent, is as the source had it at that key's revision.
spec fn Source.is_mirrored_in<K: Key + Ordered + Copy + Owned, V: Copy + Owned>(
  self,
  map: PartialMap<K, V>,
  key: K,
) -> Bool {
  not map.get(key).is_known()
    or (map.revision_of(key) is some(revision)
      and identical(map.get(key).held(), @value_at(revision, key)))
}

// Whether no change is bad or older than an earlier one, and no two of this key's share a revision.
spec fn Source.is_in_order(self, key: K) -> Bool {
  every j, later in @feed {
    is_well_formed(later) and every i in 0..j {
      @feed[i].revision < later.revision
        or (@feed[i].revision == later.revision
          and not (@feed[i].range.has(key) and later.range.has(key)))
    }
  }
}

// Whether any page or complete piece that a call has for a key is true at its own revision.
spec fn Source.bears_out(self, change: Change<K, V>, key: K) -> Bool {
  match change {
    :load(page) if speaks_for(page, key) =>
      identical(value_in(page.entries, key), @value_at(page.revision, key))
    :restore(snapshot, _) if piece_for(snapshot, key) is some(piece) and piece.is_complete =>
      identical(value_in(piece.entries, key), @value_at(piece.revision, key))
    else => true
  }
}

// The value that a key had at a revision, or none if it had no entry.
spec fn Source.value_at(self, revision: Int, key: K) -> V? {
  last = @feed.last_where(change => change.range.has(key) and change.revision <= revision)
  if last is some(change) { value_in(change.entries, key) } else { value_in(@original, key) }
}

// Only catching up can make the map wrong, and only forgetting can lower a revision.
fn apply_truth<K: Key + Ordered + Copy + Owned, V: Copy + Owned>(
  edit map: PartialMap<K, V>,
  change: Change<K, V>,
  source: Source<K, V>,
  key: K,
) {
  proved require change is not :forget(_) | :catch_up(_, _)
  claim if source.is_mirrored_in(old map, key) and source.bears_out(change, key) {
    source.is_mirrored_in(map, key)
  }

  claim if (old map).revision_of(key) is some(was) { is_at_least(map.revision_of(key), was) }

  claim if revision_given(change, key) is some(given) { is_at_least(map.revision_of(key), given) }

  apply(edit map, change)

  // These two steps say which entry the key now has, which saves a long search.
  prove if change is :load(page) and is_well_formed(page) and (old map).accepts(page, key) {
    map.keeps_to(page.entries, key)
  }

  prove if change is :restore(snapshot, _)
      and piece_for(snapshot, key) is some(piece)
      and piece.is_complete
      and not is_at_least((old map).revision_of(key), piece.revision) {
    map.keeps_to(piece.entries, key)
  }
}

proof fn a_change_is_true<K: Ordered + Copy, V>(source: Source<K, V>, at: Int, key: K) {
  require 0 <= at < source.feed.size
  claim if source.is_in_order(key) { source.bears_out(:load(source.feed[at]), key) }
}

proof fn a_quiet_key_stays<K: Ordered + Copy, V>(
  source: Source<K, V>,
  early: Int,
  late: Int,
  key: K,
) {
  claim if early <= late
      and not source.feed.any(change => change.range.has(key) and early < change.revision <= late) {
    identical(source.value_at(early, key), source.value_at(late, key))
  }
}
