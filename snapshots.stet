// Saves what a map knows, so that it can be taken back after a restart.
part of partmap

// What a map knew of a range.
pub data Snapshot<K: Ordered + Copy, V> { pieces: List<Piece<K, V>> }

// The names of these types' fields, and those of Range and Edge, are in people's saved files.
pub Snapshot<K: Ordered + Copy + Json, V: Json> is Json { is_saved = true }

Snapshot<K: Ordered + Copy + Shown, V: Shown> is Shown {
  fn text(self) -> Text { "snapshot([{@pieces.map(piece => "{piece}").join(", ")}])" }
}

// A range that has one revision. If it isn't complete, it's marked, and its entries are stale.
pub data Piece<K: Ordered + Copy, V> {
  range: Range<K>,
  revision: Int,
  is_complete: Bool,
  entries: List<(K, V)>,
}

pub Piece<K: Ordered + Copy + Json, V: Json> is Json

Piece<K: Ordered + Copy + Shown, V: Shown> is Shown {
  fn text(self) -> Text {
    state = if @is_complete { "complete" } else { "marked" }
    "{state}({@range} at {@revision}: {entries_text(@entries)})"
  }
}

// Why a snapshot was refused, with the index of the first piece that's at fault.
pub data BadSnapshot { piece: Int, fault: PieceFault }

// The last two have the index of the entry that's at fault.
pub type PieceFault = starts_early | outside_range(Int) | repeated_key(Int)

BadSnapshot is Shown {
  fn text(self) -> Text {
    piece = "piece {@piece} of the snapshot"
    match @fault {
      :starts_early => "{piece} starts before the previous one ends"
      :outside_range(index) => "entry {index} of {piece} is outside the piece's range"
      :repeated_key(index) => "entry {index} of {piece} has the key of an earlier one"
    }
  }
}

// Copies the places in a range where a revision is remembered. Pieces and entries are in ascending
// order, and two pieces touch only if their revisions or their marks differ.
pub fn PartialMap.save(self, range: Range<K> = Range.everything()) -> Snapshot<K, V> {
  var pieces = List<Piece<K, V>>()
  for remembered in @revisions.runs(range) {
    revision = remembered.value else continue
    for run in @complete.runs(remembered.range) {
      entries = pairs_in(@entries, run.range)
      pieces.push(Piece { range: run.range, revision, is_complete: run.value, entries })
    }
  }

  Snapshot { pieces }
}

// Takes a snapshot back, except where the map remembers the same revision or a newer one. With
// `as_marked`, every piece is restored as if it were marked.
pub fn PartialMap.restore(edit self, take snapshot: Snapshot<K, V>, as_marked: Bool = false)
    fails BadSnapshot {
  check_pieces(snapshot.pieces)
  for piece in take snapshot.pieces {
    is_complete = piece.is_complete and not as_marked
    @restore_piece(Piece { ..piece, is_complete })
  }
}

fn PartialMap.restore_piece(edit self, take piece: Piece<K, V>) {
  Piece { range, revision, is_complete, entries } = take piece

  // The entries go first, since the old revisions say where they belong.
  for run in @revisions.runs(range) {
    if replaces_entries(run.value, revision, is_complete) { remove_in(edit @entries, run.range) }
  }

  for (key, value) in take entries {
    if replaces_entries(@revisions.get(key), revision, is_complete) {
      put_in(edit @entries, key, value)
    }
  }

  advance(edit @revisions, edit @complete, range, revision, is_complete)
}

// A marked piece's entries may be older than its revision, and so older than the map's own.
fn replaces_entries(remembered: Int?, revision: Int, is_complete: Bool) -> Bool {
  known = remembered else return true
  is_complete and known < revision
}

// Pieces that overlap would give a place two states.
fn check_pieces<K: Key + Ordered + Copy + Owned, V>(pieces: [Piece<K, V>]) fails BadSnapshot {
  for index, piece in pieces {
    if index > 0 and piece.range.low.is_below(pieces[index - 1].range.high) {
      fail BadSnapshot { piece: index, fault: :starts_early }
    }

    check_entries(piece.range, piece.entries) catch bad {
      fault: PieceFault = match bad {
        :outside_range(entry) => :outside_range(entry)
        :repeated_key(entry) => :repeated_key(entry)
      }

      fail BadSnapshot { piece: index, fault }
    }
  }
}
