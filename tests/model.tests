// Compares the map with a model that keeps a separate record for each key.

import partmap { Lookup, Neighbor, Page, PartialMap, Range, View }
import ../cells { CellRange, cell_count, edge_at_cell }

// With so few, pages often tie or arrive out of order.
type Revision = Int where 0 <= it <= 3

type Step =
  | load(CellRange, Revision, [Bool; cell_count])
  | forget(CellRange)
  | mark_stale(CellRange)
  | mark_changed(CellRange, Revision)

data Cell { value: Int? = none, revision: Int? = none, is_complete: Bool = false }

fn Cell.lookup(self) -> Lookup<Int> {
  match (@value, @is_complete) {
    (some(value), true) => :present(value)
    (none, true) => :absent
    (some(value), false) => :stale(value)
    (none, false) => :unknown
  }
}

// Each page's entries have its step's number as their value.
fn apply_to_map(edit map: PartialMap<Int, Int>, step: Step, number: Int) {
  match step {
    :load(cells, revision, has_entry) => {
      entries = cells.list().filter(key => has_entry[key]).map(key => (key, number))
      map.load(Page { range: cells.range(), revision, entries })
    }
    :forget(cells) => map.forget(cells.range())
    :mark_stale(cells) => map.mark_stale(cells.range())
    :mark_changed(cells, revision) => map.mark_changed(cells.range(), revision)
  }
}

fn apply_to_model(edit model: [Cell], step: Step, number: Int) {
  match step {
    :load(cells, revision, has_entry) => for key in cells.list() {
      if model[key].revision is some(remembered) and revision < remembered { continue }
      value: Int? = if has_entry[key] { number } else { none }
      model[key] = Cell { value, revision, is_complete: true }
    }
    :forget(cells) => for key in cells.list() { model[key] = Cell {} }
    :mark_stale(cells) => for key in cells.list() { model[key].is_complete = false }
    :mark_changed(cells, revision) => for key in cells.list() {
      has_change = model[key].revision is some(remembered) and revision <= remembered
      if not has_change {
        model[key] = Cell { ..model[key], revision, is_complete: false }
      }
    }
  }
}

fn expect_same_keys(map: PartialMap<Int, Int>, model: [Cell]) {
  expect map.size() == model.count(cell => cell.value is not none)
  for key, cell in model {
    expect map.get(key) == cell.lookup()
    expect map.revision_of(key) == cell.revision
  }
}

// The longest stretches of these keys that are complete, or that aren't.
fn stretches(model: [Cell], keys: [Int], is_complete: Bool) -> List<Range<Int>> {
  var ranges = List<Range<Int>>()
  for run in keys.chunks_by(key => model[key].is_complete) {
    if model[run[0]].is_complete == is_complete {
      ranges.push(CellRange { one: run[0], other: run[run.size - 1] + 1 }.range())
    }
  }

  ranges
}

fn expect_same_ranges(map: PartialMap<Int, Int>, model: [Cell]) {
  for low in 0..=cell_count {
    for high in low..=cell_count {
      cells = CellRange { one: low, other: high }
      entries = cells.list().filter_map(key => model[key].value.map(value => (key, value)))
      gaps = stretches(model, cells.list(), false)
      expect map.query(cells.range()) == View { entries, gaps }
      expect map.complete_ranges(cells.range()) == stretches(model, cells.list(), true)
    }
  }
}

// What's met first when these keys are visited in order.
fn first_met(model: [Cell], keys: [Int]) -> Neighbor<Int, Int> {
  for index, key in keys {
    if not model[key].is_complete {
      gap = keys[index..].chunks_by(other => model[other].is_complete)[0].sorted()
      return :gap(CellRange { one: gap[0], other: gap[gap.size - 1] + 1 }.range())
    }

    if model[key].value is some(value) { return :entry(key, value) }
  }

  :nothing
}

fn expect_same_neighbors(map: PartialMap<Int, Int>, model: [Cell]) {
  keys = List.filled_by(cell_count, key => key)
  for border in 0..=cell_count {
    expect map.next(edge_at_cell(border)) == first_met(model, keys[border..])
    expect map.previous(edge_at_cell(border)) == first_met(model, keys[..border].reversed())
  }
}

test "the map agrees with the model" (steps: List<Step>) {
  var map = PartialMap<Int, Int>.new(), model = List.filled(cell_count, Cell {})
  for number, step in steps {
    apply_to_map(edit map, step, number)
    apply_to_model(edit model, step, number)
    expect_same_keys(map, model)
    expect_same_neighbors(map, model)
  }

  expect_same_ranges(map, model)
}
