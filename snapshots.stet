// Saves what a map knows, so that it can be taken back after a restart.
part of partmap

// What a map knew of a range.
pub data Snapshot<K: Ordered + Copy, V> { pieces: List<Piece<K, V>> }

// The names of these types' fields, and those of Range and Edge, are in people's saved files.
pub Snapshot<K: Ordered + Copy + Json, V: Json> is Json { is_saved = true }

Snapshot<K: Ordered + Copy + Shown, V: Shown> is Shown {
  fn text(self) -> Text { "snapshot([{@pieces.map(piece => "{piece}").join(", ")}])" }
}

// A range that has one revision. If it isn't complete, it's marked, and its entries are stale.
pub data Piece<K: Ordered + Copy, V> {
  range: Range<K>,
  revision: Int,
  is_complete: Bool,
  entries: List<(K, V)>,
}

pub Piece<K: Ordered + Copy + Json, V: Json> is Json

Piece<K: Ordered + Copy + Shown, V: Shown> is Shown {
  fn text(self) -> Text {
    state = if @is_complete { "complete" } else { "marked" }
    "{state}({@range} at {@revision}: [{entries_text(@entries)}])"
  }
}

// Why a snapshot was refused, with the index of the first piece that's at fault.
pub data BadSnapshot { piece: Int, fault: PieceFault }

// The last two have the index of the entry that's at fault.
pub type PieceFault = starts_early | outside_range(Int) | repeated_key(Int)

BadSnapshot is Shown {
  fn text(self) -> Text {
    piece = "piece {@piece} of the snapshot"
    match @fault {
      :starts_early => "{piece} starts before the previous one ends"
      :outside_range(index) => "entry {index} of {piece} is outside the piece's range"
      :repeated_key(index) => "entry {index} of {piece} has the key of an earlier one"
    }
  }
}

// Copies the places in a range where a revision is remembered. Pieces and entries are in ascending
// order, and two pieces touch only if their revisions or their marks differ.
pub fn PartialMap.save(self, range: Range<K> = Range.everything()) -> Snapshot<K, V> {
  claim never panics
  claim terminates
  claim every edge: Edge<K> {
    (any piece in result.pieces { piece.range.has_above(edge) })
      == (range.has_above(edge) and @status_above(edge).revision is not none)
  }

  claim every piece in result.pieces { @is_copied_in(piece) }
  claim pieces_are_joined(result.pieces)

  var pieces = List<Piece<K, V>>()
  runs = @revisions.runs(range)
  for index, remembered in runs {
    invariant every edge: Edge<K> {
      (any piece in pieces { piece.range.has_above(edge) })
        == any done in runs[..index] { done.range.has_above(edge) and done.value is not none }
    }

    invariant every piece in pieces { @is_copied_in(piece) }
    invariant pieces_are_joined(pieces)
    invariant every piece in pieces {
      every later in runs[index..] {
        Run { range: piece.range, value: some(piece.revision) }.precedes(later)
      }
    }

    revision = remembered.value else continue
    pieces.append(@pieces_at(remembered.range, revision))
  }

  Snapshot { pieces }
}

// Splits a range that has one revision into its complete and its marked pieces.
fn PartialMap.pieces_at(self, range: Range<K>, revision: Int) -> List<Piece<K, V>> {
  proved require every edge: Edge<K> {
    if range.has_above(edge) { @revisions.value_above(edge) == revision }
  }

  claim every edge: Edge<K> {
    (any piece in result { piece.range.has_above(edge) }) == range.has_above(edge)
  }

  claim every piece in result {
    piece.revision == revision
      and not piece.range.low.is_below(range.low)
      and not range.high.is_below(piece.range.high)
  }

  claim every piece in result { @is_copied_in(piece) }
  claim pieces_are_joined(result)

  @complete.runs(range).map(run => Piece<K, V> {
    range: run.range,
    revision,
    is_complete: run.value,
    entries: pairs_in(@entries, run.range),
  })
}

// Takes a snapshot back, except where the map remembers the same revision or a newer one. With
// `as_marked`, the map gets the same entries and revisions, but each place that changes is marked.
// Restore several snapshots newest first, since the one that's restored first wins a tie.
pub fn PartialMap.restore(edit self, take snapshot: Snapshot<K, V>, as_marked: Bool = false)
    fails BadSnapshot {
  spec given = (old snapshot).pieces

  claim never panics except [out_of_room]
  claim terminates
  claim succeeds == are_restorable(given)
  claim if fails { identical(self, old self) }
  claim if fails BadSnapshot(bad) { is_first_bad_piece(given, bad) }

  // Each place in a piece is settled by itself, even one between keys.
  claim if succeeds {
    every piece in given { @has_settled(old self, piece, as_marked) }
  }

  // Nothing changes outside the pieces.
  claim every key: K {
    if not given.any(piece => piece.range.has(key)) { @agrees_with(old self, key) }
  }

  claim every edge: Edge<K> {
    if not any piece in given { piece.range.has_above(edge) } {
      @status_above(edge) == (old self).status_above(edge)
    }
  }

  check_pieces(snapshot.pieces)
  for index, piece in take snapshot.pieces {
    invariant every done in given[..index] { @has_settled(old self, done, as_marked) }

    invariant every key: K {
      if not given[..index].any(done => done.range.has(key)) { @agrees_with(old self, key) }
    }

    invariant every edge: Edge<K> {
      if not any done in given[..index] { done.range.has_above(edge) } {
        @status_above(edge) == (old self).status_above(edge)
      }
    }

    @restore_piece(piece, as_marked)
  }
}

fn PartialMap.restore_piece(edit self, take piece: Piece<K, V>, as_marked: Bool) {
  spec given = old piece

  proved require are_well_placed(piece.range, piece.entries)
  claim @has_settled(old self, given, as_marked)
  claim every key: K {
    if not given.range.has(key) { @agrees_with(old self, key) }
  }

  claim every edge: Edge<K> {
    if not given.range.has_above(edge) { @status_above(edge) == (old self).status_above(edge) }
  }

  Piece { range, revision, is_complete, entries } = take piece
  cause: Cause = match (is_complete, as_marked) {
    (true, false) => :trusted_piece
    (true, true) => :distrusted_piece
    (false, _) => :change
  }

  // A marked piece's entries may be older than its revision, and so older than the map's own.
  accepted = entries.into_filtered(entry => {
    remembered = @revisions.get(entry.0)
    if is_complete { cause.beats(revision, remembered) } else { remembered is none }
  })

  _ = @overwrite(range, revision, cause)
  put_all(edit @entries, accepted)
}

// Pieces that overlap would give a place two states.
fn check_pieces<K: Key + Ordered + Copy + Owned, V>(pieces: [Piece<K, V>]) fails BadSnapshot {
  claim succeeds == are_restorable(pieces)
  claim if fails BadSnapshot(bad) { is_first_bad_piece(pieces, bad) }

  for index, piece in pieces {
    invariant every j in 0..index { is_restorable(pieces, j) }

    if index > 0 and piece.range.low.is_below(pieces[index - 1].range.high) {
      fail BadSnapshot { piece: index, fault: :starts_early }
    }

    check_entries(piece.range, piece.entries) catch bad {
      fault: PieceFault = match bad {
        :outside_range(entry) => :outside_range(entry)
        :repeated_key(entry) => :repeated_key(entry)
      }

      fail BadSnapshot { piece: index, fault }
    }
  }
}
