import ./range { Edge }

const edges: List<Edge<Int>> = [
  :start,
  :before(1),
  :after(1),
  :before(2),
  :after(3),
  :after(9),
  :end,
]

test "a slice has just the keys in its range" {
  range = Range<Int>.between(edges[each(0..edges.size)], edges[each(0..edges.size)]) catch _ {
    return
  }

  keys = [0, 1, 3, 4]
  var map = SortedMap<Int, ()>.new()
  for key in keys { _ = map.put(key, ()) }

  inside = keys.filter(key => range.has(key))
  expect first_in(map, range)?.key == inside.first()
  expect last_in(map, range)?.key == inside.last()
  remove_in(edit map, range)
  expect map.keys() == keys.filter(key => not range.has(key))
}
