// Saves what a map knows, so that it can be taken back after a restart.
part of partmap

// What a map knew of a range.
pub data Snapshot<K: Ordered + Copy, V> { pieces: List<Piece<K, V>> }

Snapshot<K: Ordered + Copy + Shown, V: Shown> is Shown {
  fn text(self) -> Text { "snapshot([{@pieces.map(piece => "{piece}").join(", ")}])" }
}

// A range that has one revision. If it isn't complete, it's marked, and its entries are stale.
pub data Piece<K: Ordered + Copy, V> {
  range: Range<K>,
  revision: Int,
  is_complete: Bool,
  entries: List<(K, V)>,
}

Piece<K: Ordered + Copy + Shown, V: Shown> is Shown {
  fn text(self) -> Text {
    state = if @is_complete { "complete" } else { "marked" }
    "{state}({@range} at {@revision}: {entries_text(@entries)})"
  }
}

// Copies the places in a range where a revision is remembered. Pieces and entries are in ascending
// order, and two pieces touch only if their revisions or their marks differ.
pub fn PartialMap.save(self, range: Range<K> = Range.everything()) -> Snapshot<K, V> {
  var pieces = List<Piece<K, V>>()
  for remembered in @revisions.runs(range) {
    revision = remembered.value else continue
    for run in @complete.runs(remembered.range) {
      entries = pairs_in(@entries, run.range)
      pieces.push(Piece { range: run.range, revision, is_complete: run.value, entries })
    }
  }

  Snapshot { pieces }
}
