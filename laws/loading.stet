// What becomes of a page that's loaded, and of the parts that it's too old for.
part of proved

// Once a page has been accepted for a key, the map keeps to that page until the key is forgotten
// or it's covered by a page that isn't older, or by a complete piece that's newer. Nothing else can
// change its entry, or give it one.
fn a_page_stands_until_it_is_replaced<K: Key + Ordered + Copy + Owned, V: Copy + Owned>(
  edit map: PartialMap<K, V>,
  page: Page<K, V>,
  later: [Change<K, V>],
  key: K,
) {
  spec is_accepted = (old map).accepts(page, key)

  claim succeeds == is_well_formed(page)
  claim if succeeds
      and is_accepted
      and later.all(change => spares_entry(change, page.revision, key)) {
    map.keeps_to(page.entries, key)
  }

  _ = map.load(page)
  for index, change in later {
    invariant if is_accepted
        and later[..index].all(done => spares_entry(done, page.revision, key)) {
      map.keeps_to(page.entries, key) and is_at_least(map.revision_of(key), page.revision)
    }

    apply(edit map, change)
  }
}

// Whether a change has no right to replace or drop the entry that a page at this revision gave a
// key. Marking and catching up never have, however new they are, since they bring no entries. Nor
// has a marked piece, whose entries may be older than its revision.
spec fn spares_entry<K: Ordered + Copy, V>(change: Change<K, V>, revision: Int, key: K) -> Bool {
  match change {
    :load(page) => page.revision < revision or not speaks_for(page, key)
    :forget(range) => not range.has(key)
    :mark_stale(_) | :mark_changed(_, _) | :catch_up(_, _) => true
    :restore(snapshot, _) => not (piece_for(snapshot, key) is some(piece)
      and piece.is_complete
      and piece.revision > revision)
  }
}

// The harm in a silent load is that the caller takes old entries for the page's, or fetches a gap
// without end. So wherever no part is named, the map has the page's entries and no gap.
fn no_page_is_lost_in_silence<K: Key + Ordered + Copy + Owned, V: Copy + Owned>(
  edit map: PartialMap<K, V>,
  page: Page<K, V>,
  key: K,
  edge: Edge<K>,
) -> List<TurnedAway<K>> {
  claim succeeds == is_well_formed(page)
  claim if succeeds and page.range.has(key) and not is_named(result, :before(key)) {
    map.get(key).is_known() and map.keeps_to(page.entries, key)
  }

  claim if succeeds and any gap in map.gaps(page.range) { gap.has_above(edge) } {
    is_named(result, edge)
  }

  map.load(page)
}

// The harm in a wrong revision is that the caller waits for it and is turned away again, or waits
// longer than it has to. This returns the parts of both loads.
fn waiting_for_a_part_is_just_enough<K: Key + Ordered + Copy + Owned, V: Copy + Owned>(
  edit map: PartialMap<K, V>,
  page: Page<K, V>,
  retry: Page<K, V>,
  edge: Edge<K>,
) -> (List<TurnedAway<K>>, List<TurnedAway<K>>) {
  claim succeeds == (is_well_formed(page) and is_well_formed(retry))
  claim if succeeds and retry.range.has_above(edge) {
    every part in result.0 {
      if part.range.has_above(edge) { is_named(result.1, edge) == (retry.revision < part.revision) }
    }
  }

  first = map.load(page)
  (first, map.load(retry))
}
