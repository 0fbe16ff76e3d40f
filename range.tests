const edges_in_order: List<Edge<Int>> = [:start, :before(1), :after(1), :before(2), :after(2), :end]

fn keys_in(range: Range<Int>) -> List<Int> { [0, 1, 2, 3].filter(key => range.has(key)) }

test "edges are ordered along the keys" {
  i = each(0..edges_in_order.size)
  j = each(0..edges_in_order.size)
  expect edges_in_order[i].is_below(edges_in_order[j]) == (i < j)
}

test "a range has the keys between its edges" {
  expect keys_in(Range.span(1, 3)) == [1, 2]
  expect keys_in(Range.only(2)) == [2]
  expect keys_in(Range.everything()) == [0, 1, 2, 3]
  expect keys_in(Range.between(:after(1), :end)) == [2, 3]
  expect keys_in(Range.between(:start, :after(1))) == [0, 1]
}

test "a range may be empty, but not backward" {
  expect Range.span(2, 2).is_empty() and not Range.only(2).is_empty()
  expect Range.span(3, 2) fails BackwardRange {}
  expect Range<Int>.between(:after(2), :before(2)) fails BackwardRange {}
}
