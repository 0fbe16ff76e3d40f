import ./cells { CellRange, cell_count, small_numbers }

type Color = red | green | blue

test "touching ranges with one value are stored as one" {
  var map = RangeMap<Int, Color>.new(:red)
  map.set(Range.span(0, 10), :blue)
  map.set(Range.span(20, 30), :blue)
  map.set(Range.span(10, 20), :blue)
  expect map.changes.size == 2

  map.set(Range.everything(), :green)
  expect map.changes.size == 0 and map.get(15) == :green
}

test "it agrees with a list of cells" (steps: List<(CellRange, Color)>, window: CellRange) {
  var map = RangeMap<Int, Color>.new(:red), model = List.filled(cell_count, Color.red)
  for (cells, color) in steps {
    map.set(small_numbers.range(cells), color)
    for cell in cells.list() { model[cell] = color }
    for cell, key in small_numbers.keys {
      if key is some(found) { expect map.get(found) == model[cell] }
    }
  }

  expected = window.list()
    .chunks_by(cell => model[cell])
    .map(run => Run { range: small_numbers.range(CellRange.around(run)), value: model[run[0]] })

  expect map.runs(small_numbers.range(window)) == expected
}
