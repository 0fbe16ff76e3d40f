// A small world for the tests' models, which keep something for each of the keys 0 to 8.
//
// Ranges only have edges beside the odd keys. So each even key stands for all that lies between its
// neighbors, and every range that isn't empty has a key in it.

import ./range { Edge, Range }

pub const cell_count = 9

// Border n lies between the keys n - 1 and n.
pub type Border = Int where 0 <= it <= cell_count

// The keys between two borders, which can be in either order.
pub data CellRange { one: Border, other: Border }

pub fn edge_at_cell(border: Int) -> Edge<Int> {
  if border == 0 { return :start }
  if border == cell_count { return :end }
  if border % 2 == 1 { :before(border) } else { :after(border - 1) }
}

pub fn CellRange.list(self) -> List<Int> {
  List.filled_by((@one - @other).abs(), i => min(@one, @other) + i)
}

pub fn CellRange.range(self) -> Range<Int> {
  Range { low: edge_at_cell(min(@one, @other)), high: edge_at_cell(max(@one, @other)) }
}
