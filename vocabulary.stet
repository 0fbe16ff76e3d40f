// The definitions that partmap's claims are written in. They're never compiled. Some look like the
// code that they check, but keep them apart from it, or one slip would change both.
part of partmap

// What a map knows of one key, or of one place.

pub spec fn Lookup.is_known(self) -> Bool { self is :present(_) | :absent }

pub spec fn Lookup.held(self) -> V? {
  match self {
    :present(value) | :stale(value) => some(value)
    :absent | :unknown => none
  }
}

// Whether the map holds just what these entries give a key, though that may be stale.
pub spec fn PartialMap.keeps_to(self, entries: [(K, V)], key: K) -> Bool {
  identical(@get(key).held(), value_in(entries, key))
}

// Whether a key has kept any value that it had, but is no longer vouched for.
pub spec fn is_marked<V>(before: Lookup<V>, after: Lookup<V>) -> Bool {
  match before {
    :present(value) | :stale(value) => after is :stale(kept) and identical(kept, value)
    :absent | :unknown => after is :unknown
  }
}

pub spec fn PartialMap.agrees_with(self, other: PartialMap<K, V>, key: K) -> Bool {
  identical(@get(key), other.get(key)) and @revision_of(key) == other.revision_of(key)
}

// What the map knows of a place, which needn't be a key (see `Range.has_above`).
pub spec data Status { is_complete: Bool = false, revision: Int? = none }

// There's no place above `:end`, so nothing is known there.
pub spec fn PartialMap.status_above(self, edge: Edge<K>) -> Status {
  if edge is :end { return Status {} }
  Status { is_complete: @complete.value_above(edge), revision: @revisions.value_above(edge) }
}

// Whether what's remembered is this revision or a newer one.
pub spec fn is_at_least(remembered: Int?, revision: Int) -> Bool {
  remembered is some(known) and known >= revision
}

// What lies between two edges.

pub spec fn PartialMap.is_absent_between(self, low: Edge<K>, high: Edge<K>) -> Bool {
  every key: K {
    if low.is_below_key(key) and not high.is_below_key(key) { @get(key) is :absent }
  }
}

pub spec fn PartialMap.is_complete_between(self, low: Edge<K>, high: Edge<K>) -> Bool {
  every edge: Edge<K> {
    if not edge.is_below(low) and edge.is_below(high) { @status_above(edge).is_complete }
  }
}

pub spec fn PartialMap.is_gap_between(self, low: Edge<K>, high: Edge<K>) -> Bool {
  every edge: Edge<K> {
    if not edge.is_below(low) and edge.is_below(high) { not @status_above(edge).is_complete }
  }
}

// Whether an entry really is present, or a gap really is one.
pub spec fn PartialMap.really_has(self, neighbor: Neighbor<K, V>) -> Bool {
  match neighbor {
    :entry(key, value) => @get(key) is :present(found) and identical(found, value)
    :gap(gap) => not gap.is_empty() and @is_gap_between(gap.low, gap.high) and every key: K {
      if gap.has(key) { not @get(key).is_known() }
    }
    :nothing => true
  }
}

// Pages and their entries.

pub spec fn has_entry<K: Ordered + Copy, V>(entries: [(K, V)], key: K) -> Bool {
  any entry in entries { entry.0 == key }
}

// The value that some entries give a key, or none if they leave it out. Proofs are much quicker
// from its claims than from its body.
pub spec fn value_in<K: Ordered + Copy, V>(entries: [(K, V)], key: K) -> V? {
  opaque

  claim (result is not none) == has_entry(entries, key)
  claim if result is some(value) {
    any entry in entries { entry.0 == key and identical(entry.1, value) }
  }

  at = entries.find_where(entry => entry.0 == key) else return none
  some(entries[at].1)
}

pub spec fn is_well_formed<K: Ordered + Copy, V>(page: Page<K, V>) -> Bool {
  are_well_placed(page.range, page.entries)
}

// Whether each entry is in the range, and has a key of its own.
pub spec fn are_well_placed<K: Ordered + Copy, V>(range: Range<K>, entries: [(K, V)]) -> Bool {
  every i, entry in entries {
    range.has(entry.0) and every j in 0..i { entries[j].0 != entry.0 }
  }
}

// Whether an entry has the fault that it's blamed for, and no earlier one has any.
pub spec fn is_first_fault<K: Ordered + Copy, V>(
  range: Range<K>,
  entries: [(K, V)],
  fault: BadPage,
) -> Bool {
  at = match fault {
    :outside_range(index) | :repeated_key(index) => index
  }

  (key, _) = entries.get(at) else return false
  is_at_fault = match fault {
    :outside_range(_) => not range.has(key)
    :repeated_key(_) => any j in 0..at { entries[j].0 == key }
  }

  is_at_fault and every i in 0..at {
    range.has(entries[i].0) and every j in 0..i { entries[j].0 != entries[i].0 }
  }
}

// Whether a page covers a key, and isn't older than what's remembered of it.
pub spec fn PartialMap.accepts(self, page: Page<K, V>, key: K) -> Bool {
  page.range.has(key) and (@revision_of(key) else page.revision) <= page.revision
}

pub spec fn PartialMap.accepts_above(self, page: Page<K, V>, edge: Edge<K>) -> Bool {
  page.range.has_above(edge) and (@status_above(edge).revision else page.revision) <= page.revision
}

// Whether one of these parts has the place above an edge.
pub spec fn is_named<K: Ordered + Copy>(parts: [TurnedAway<K>], edge: Edge<K>) -> Bool {
  any part in parts { part.range.has_above(edge) }
}

// Whether a part's revision is the one that's remembered all through it.
pub spec fn PartialMap.remembers(self, part: TurnedAway<K>) -> Bool {
  every edge: Edge<K> {
    if part.range.has_above(edge) { @status_above(edge).revision == part.revision }
  }
}

// As `ranges_are_joined`, but two parts may touch if their revisions differ.
pub spec fn parts_are_joined<K: Ordered + Copy>(parts: [TurnedAway<K>]) -> Bool {
  every j, later in parts {
    not later.range.is_empty() and every i in 0..j {
      parts[i].range.precedes(later.range, parts[i].revision != later.revision)
    }
  }
}

// Saving and restoring.

// Whether a piece has the map's state all through its range, and just its entries there, in order.
pub spec fn PartialMap.is_copied_in(self, piece: Piece<K, V>) -> Bool {
  (every edge: Edge<K> {
    if piece.range.has_above(edge) {
      @status_above(edge) == Status { is_complete: piece.is_complete, revision: piece.revision }
    }
  })
    and (every (key, value) in piece.entries {
      piece.range.has(key) and identical(@get(key).held(), some(value))
    })
    and (every key: K {
      if piece.range.has(key) and @get(key).held() is not none { has_entry(piece.entries, key) }
    })
    and every j in 0..piece.entries.size {
      every i in 0..j { piece.entries[i].0 < piece.entries[j].0 }
    }
}

// As `ranges_are_joined`, but two pieces may touch if their revisions or their marks differ.
pub spec fn pieces_are_joined<K: Ordered + Copy, V>(pieces: [Piece<K, V>]) -> Bool {
  every j, later in pieces {
    not later.range.is_empty() and every i in 0..j {
      differ = pieces[i].revision != later.revision or pieces[i].is_complete != later.is_complete
      pieces[i].range.precedes(later.range, differ)
    }
  }
}

pub spec fn are_restorable<K: Ordered + Copy, V>(pieces: [Piece<K, V>]) -> Bool {
  every at in 0..pieces.size { is_restorable(pieces, at) }
}

// Whether a piece has no bad entry, and no earlier piece ends after it starts.
pub spec fn is_restorable<K: Ordered + Copy, V>(pieces: [Piece<K, V>], at: Int) -> Bool {
  piece = pieces.get(at) else return false
  are_well_placed(piece.range, piece.entries)
    and every i in 0..at { not piece.range.low.is_below(pieces[i].range.high) }
}

// Whether a piece has the fault that it's blamed for, and no earlier one has any.
pub spec fn is_first_bad_piece<K: Ordered + Copy, V>(
  pieces: [Piece<K, V>],
  bad: BadSnapshot,
) -> Bool {
  piece = pieces.get(bad.piece) else return false
  is_at_fault = match bad.fault {
    :starts_early => bad.piece > 0 and piece.range.low.is_below(pieces[bad.piece - 1].range.high)
    :outside_range(index) => is_first_fault(piece.range, piece.entries, :outside_range(index))
    :repeated_key(index) => is_first_fault(piece.range, piece.entries, :repeated_key(index))
  }

  is_at_fault and every at in 0..bad.piece { is_restorable(pieces, at) }
}

// Whether each place in a piece is as restoring should leave it.
pub spec fn PartialMap.has_settled(
  self,
  before: PartialMap<K, V>,
  piece: Piece<K, V>,
  as_marked: Bool,
) -> Bool {
  (every key: K {
    if piece.range.has(key) { @has_settled_key(before, piece, as_marked, key) }
  })
    and every edge: Edge<K> {
      if piece.range.has_above(edge) {
        was = before.status_above(edge)
        @status_above(edge)
          == if is_at_least(was.revision, piece.revision) {
            was
          } else {
            Status { is_complete: piece.is_complete and not as_marked, revision: piece.revision }
          }
      }
    }
}

pub spec fn PartialMap.has_settled_key(
  self,
  before: PartialMap<K, V>,
  piece: Piece<K, V>,
  as_marked: Bool,
  key: K,
) -> Bool {
  match before.revision_of(key) {
    remembered if is_at_least(remembered, piece.revision) => @agrees_with(before, key)
    some(_) if not piece.is_complete =>
      @revision_of(key) == piece.revision and is_marked(before.get(key), @get(key))
    else => @revision_of(key) == piece.revision
      and @get(key).is_known() == (piece.is_complete and not as_marked)
      and @keeps_to(piece.entries, key)
  }
}
