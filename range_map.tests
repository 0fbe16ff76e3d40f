import ./cells { CellRange, cell_count, edge_at_cell }

type Color = red | green | blue

test "touching ranges with one value are stored as one" {
  var map = RangeMap<Int, Color>.new(:red)
  map.set(Range.span(0, 10), :blue)
  map.set(Range.span(20, 30), :blue)
  map.set(Range.span(10, 20), :blue)
  expect map.changes.size == 2

  map.set(Range.everything(), :green)
  expect map.changes.size == 0 and map.get(15) == :green
}

test "it agrees with a list of cells" (steps: List<(CellRange, Color)>, window: CellRange) {
  var map = RangeMap<Int, Color>.new(:red), model = List.filled(cell_count, Color.red)
  for (cells, color) in steps {
    map.set(cells.range(), color)
    for cell in cells.list() { model[cell] = color }
    for key, color_of_key in model { expect map.get(key) == color_of_key }
  }

  expected = window.list().chunks_by(cell => model[cell]).map(run => Run {
    range: Range { low: edge_at_cell(run[0]), high: edge_at_cell(run[run.size - 1] + 1) },
    value: model[run[0]],
  })

  expect map.runs(window.range()) == expected
}
