// Small worlds for the tests' models, which keep something for each of a row of cells.
//
// Each odd cell is one key, and ranges only have edges beside those. Each even cell is all that
// lies between its neighbors. That may be no key at all, as between 3 and 4.

import ./range { Edge, Range }

pub const cell_count = 11

// A key in each cell, or none where no key exists.
pub data World<K: Ordered + Copy> { keys: [K?; cell_count] }

pub const small_numbers = World<Int> { keys: [0, 1, 2, 3, none, 4, none, 5, 6, 7, 8] }

// Border n lies between the cells n - 1 and n.
pub type Border = Int where 0 <= it <= cell_count

// The cells between two borders, which can be in either order.
pub data CellRange { one: Border, other: Border }

pub fn CellRange.list(self) -> List<Int> {
  List.filled_by((@one - @other).abs(), i => min(@one, @other) + i)
}

// From the first of these cells through the last.
pub fn CellRange.around(cells: [Int]) -> CellRange {
  CellRange { one: cells[0], other: cells[cells.size - 1] + 1 }
}

pub fn World.edge(self, border: Int) -> Edge<K> {
  if border == 0 { return :start }
  if border == cell_count { return :end }
  if border % 2 == 1 { :before(@key(border)) } else { :after(@key(border - 1)) }
}

pub fn World.key(self, cell: Int) -> K { @keys[cell] else panic("this cell has no key") }

pub fn World.range(self, cells: CellRange) -> Range<K> {
  Range { low: @edge(min(cells.one, cells.other)), high: @edge(max(cells.one, cells.other)) }
}
