// Compares the map with a model that keeps a separate record for each cell of a small world.

import partmap { Lookup, Neighbor, Page, PartialMap, Piece, Range, Snapshot, TurnedAway, View }
import ../cells { Border, CellRange, World, cell_count, small_numbers }
import ./helpers { Slot, slot }

// With so few, pages often tie or arrive out of order.
type Revision = Int where 0 <= it <= 3

type Step =
  | load(CellRange, Revision, [Bool; cell_count])
  | forget(CellRange)
  | mark_stale(CellRange)
  | mark_changed(CellRange, Revision)
  | catch_up(CellRange, Revision)
  | restore(Draft)

// A snapshot that isn't refused. It has a piece between each border and the next one up, unless
// that's left out.
data Draft { parts: [DraftPart; 4], has_entry: [Bool; cell_count], as_marked: Bool }
data DraftPart { border: Border, revision: Revision, is_complete: Bool, is_left_out: Bool }

fn Draft.pieces(self) -> List<(CellRange, DraftPart)> {
  parts = @parts.sorted_by(part => part.border)
  all = List.filled_by(parts.size - 1, i => {
    (CellRange { one: parts[i].border, other: parts[i + 1].border }, parts[i])
  })

  all.filter(((_, part)) => not part.is_left_out)
}

data Cell { value: Int? = none, revision: Int? = none, is_complete: Bool = false }

fn Cell.lookup(self) -> Lookup<Int> {
  match (@value, @is_complete) {
    (some(value), true) => :present(value)
    (none, true) => :absent
    (some(value), false) => :stale(value)
    (none, false) => :unknown
  }
}

// A map and its model, which take the same steps.
type Pair<K: Key + Ordered + Copy + Owned> {
  world: World<K>,
  map: PartialMap<K, Int>,
  model: List<Cell>,
}

// The entries of a page or a piece have its step's number as their value.
fn Pair.entries_for(self, cells: CellRange, has_entry: [Bool], number: Int) -> List<(K, Int)> {
  keys = cells.list().filter(cell => has_entry[cell]).filter_map(cell => @world.keys[cell])
  keys.map(key => (key, number))
}

fn Pair.value_for(self, cell: Int, has_entry: [Bool], number: Int) -> Int? {
  if has_entry[cell] and @world.keys[cell] is not none { number } else { none }
}

// The model hasn't taken the step yet.
fn Pair.apply_to_map(edit self, step: Step, number: Int) {
  match step {
    :load(cells, revision, has_entry) => {
      entries = @entries_for(cells, has_entry, number)
      parts = @map.load(Page { range: @world.range(cells), revision, entries })
      expect parts == @newer_stretches(cells.list(), revision)
    }
    :forget(cells) => @map.forget(@world.range(cells))
    :mark_stale(cells) => @map.mark_stale(@world.range(cells))
    :mark_changed(cells, revision) => @map.mark_changed(@world.range(cells), revision)
    :catch_up(cells, revision) => @map.catch_up(@world.range(cells), revision)
    :restore(draft) => {
      pieces = draft.pieces().map(((cells, part)) => Piece<K, Int> {
        range: @world.range(cells),
        revision: part.revision,
        is_complete: part.is_complete,
        entries: @entries_for(cells, draft.has_entry, number).reversed(),
      })

      @map.restore(Snapshot { pieces }, draft.as_marked)
    }
  }
}

fn Pair.apply_to_model(edit self, step: Step, number: Int) {
  match step {
    :load(cells, revision, has_entry) => for cell in cells.list() {
      if @model[cell].revision is some(remembered) and revision < remembered { continue }
      value = @value_for(cell, has_entry, number)
      @model[cell] = Cell { value, revision, is_complete: true }
    }
    :forget(cells) => for cell in cells.list() { @model[cell] = Cell {} }
    :mark_stale(cells) => for cell in cells.list() { @model[cell].is_complete = false }
    :mark_changed(cells, revision) => for cell in cells.list() {
      has_change = @model[cell].revision is some(remembered) and revision <= remembered
      if not has_change {
        @model[cell] = Cell { ..@model[cell], revision, is_complete: false }
      }
    }
    // It's a page with the entries that are held, except that it can't vouch for a gap.
    :catch_up(cells, revision) => for cell in cells.list() {
      held = @model[cell]
      if held.revision is some(remembered) and revision <= remembered { continue }
      @model[cell] = Cell { value: held.value, revision, is_complete: held.is_complete }
    }
    :restore(draft) => for (cells, part) in draft.pieces() {
      for cell in cells.list() {
        saved = Cell {
          value: @value_for(cell, draft.has_entry, number),
          revision: part.revision,
          is_complete: part.is_complete and not draft.as_marked,
        }

        @model[cell] = match @model[cell].revision {
          none => saved
          some(remembered) if remembered >= part.revision => @model[cell]
          some(_) if part.is_complete => saved
          some(_) => Cell { ..saved, value: @model[cell].value }
        }
      }
    }
  }
}

fn Pair.expect_same_keys(self) {
  expect @map.size() == @model.count(cell => cell.value is not none)
  for index, cell in @model {
    key = @world.keys[index] else continue
    expect @map.get(key) == cell.lookup()
    expect @map.revision_of(key) == cell.revision
  }
}

// The longest stretches of these cells that are complete, or that aren't.
fn Pair.stretches(self, cells: [Int], is_complete: Bool) -> List<Range<K>> {
  var ranges = List<Range<K>>()
  for run in cells.chunks_by(cell => @model[cell].is_complete) {
    if @model[run[0]].is_complete == is_complete {
      ranges.push(@world.range(CellRange.around(run)))
    }
  }

  ranges
}

// The longest stretches of these cells that have one revision, where that's newer than a page's.
fn Pair.newer_stretches(self, cells: [Int], page_revision: Int) -> List<TurnedAway<K>> {
  var parts = List<TurnedAway<K>>()
  for run in cells.chunks_by(cell => @model[cell].revision) {
    if @model[run[0]].revision is some(revision) and page_revision < revision {
      parts.push(TurnedAway { range: @world.range(CellRange.around(run)), revision })
    }
  }

  parts
}

fn Pair.entry(self, cell: Int) -> (K, Int)? {
  value = try @model[cell].value
  (@world.key(cell), value)
}

// A piece for each of the longest stretches of these cells that have one revision and one mark.
fn Pair.pieces(self, cells: [Int]) -> List<Piece<K, Int>> {
  var pieces = List<Piece<K, Int>>()
  for run in cells.chunks_by(cell => (@model[cell].revision, @model[cell].is_complete)) {
    pieces.push(Piece {
      range: @world.range(CellRange.around(run)),
      revision: @model[run[0]].revision else continue,
      is_complete: @model[run[0]].is_complete,
      entries: run.filter_map(cell => @entry(cell)),
    })
  }

  pieces
}

fn Pair.expect_same_ranges(self) {
  for low in 0..=cell_count {
    for high in low..=cell_count {
      cells = CellRange { one: low, other: high }
      entries = cells.list().filter_map(cell => @entry(cell))
      gaps = @stretches(cells.list(), false)
      expect @map.query(@world.range(cells)) == View { entries, gaps }
      expect @map.complete_ranges(@world.range(cells)) == @stretches(cells.list(), true)
      expect @map.save(@world.range(cells)) == Snapshot { pieces: @pieces(cells.list()) }
    }
  }
}

// What's met first when these cells are visited in order.
fn Pair.first_met(self, cells: [Int]) -> Neighbor<K, Int> {
  for index, cell in cells {
    if not @model[cell].is_complete {
      gap = cells[index..].chunks_by(other => @model[other].is_complete)[0].sorted()
      return :gap(@world.range(CellRange.around(gap)))
    }

    if @entry(cell) is some((key, value)) { return :entry(key, value) }
  }

  :nothing
}

fn Pair.expect_same_neighbors(self) {
  cells = List.filled_by(cell_count, cell => cell)
  for border in 0..=cell_count {
    expect @map.next(@world.edge(border)) == @first_met(cells[border..])
    expect @map.previous(@world.edge(border)) == @first_met(cells[..border].reversed())
  }
}

fn expect_agreement<K: Key + Ordered + Copy + Owned>(world: World<K>, steps: [Step]) {
  var pair = Pair<K> { world, map: PartialMap.new(), model: List.filled(cell_count, Cell {}) }
  for number, step in steps {
    pair.apply_to_map(step, number)
    pair.apply_to_model(step, number)
    pair.expect_same_keys()
    pair.expect_same_neighbors()
  }

  pair.expect_same_ranges()

  // The model also has to fit a new map that restores what was saved.
  saved = pair.map.save()
  pair.map = PartialMap.new()
  pair.map.restore(saved)
  pair.expect_same_keys()
  pair.expect_same_neighbors()
}

test "the map agrees with the model" (steps: List<Step>) { expect_agreement(small_numbers, steps) }

test "it agrees for the least and greatest numbers" (steps: List<Step>) {
  least = Int.min_value()
  greatest = Int.max_value()
  world = World<Int> {
    keys: [none, least, none, least + 1, -1, 0, 1, greatest - 1, none, greatest, none],
  }

  expect_agreement(world, steps)
}

// No text is less than "", and none lies between a text and itself with a zero byte added.
test "it agrees for texts" (steps: List<Step>) {
  world = World<Text> { keys: [none, "", "A", "a", none, "a\0", "aa", "b", "z", "é", "éa"] }
  expect_agreement(world, steps)
}

test "it agrees for a calendar's records, which may share a time or an id" (steps: List<Step>) {
  world = World<Slot> {
    keys: [
      slot(-1, 9),
      slot(0, 1),
      none,
      slot(0, 2),
      slot(0, 9),
      slot(1, 1),
      slot(1, 2),
      slot(2, -1),
      none,
      slot(2, 0),
      slot(3, 0),
    ],
  }

  expect_agreement(world, steps)
}
