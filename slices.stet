// Reads and removes the part of a SortedMap that lies in a Range.

import sorted { Entry, Iter, SortedMap }
import ./range { Range }

// The entries in a range, in ascending order.
pub fn entries_in<K: Key + Ordered + Copy, V>(
  map: SortedMap<K, V>,
  range: Range<K>,
) -> Iter<K, V>? {
  from map

  rest = match range.low {
    :start => map.iter()
    :before(key) => map.iter().at_least(key)
    :after(key) => map.iter().greater_than(key)
    :end => return none
  }

  match range.high {
    :start => none
    :before(key) => rest.less_than(key)
    :after(key) => rest.at_most(key)
    :end => rest
  }
}

pub fn first_in<K: Key + Ordered + Copy, V>(
  map: SortedMap<K, V>,
  range: Range<K>,
) -> read Entry<K, V>? {
  from map

  var entries = try entries_in(map, range)
  entries.next()
}

pub fn last_in<K: Key + Ordered + Copy, V>(
  map: SortedMap<K, V>,
  range: Range<K>,
) -> read Entry<K, V>? {
  from map

  var entries = (try entries_in(map, range)).descending()
  entries.next()
}

// SortedMap's own remove_range takes time for the whole map, however little it removes.
pub fn remove_in<K: Key + Ordered + Copy + Owned, V>(edit map: SortedMap<K, V>, range: Range<K>) {
  entries = entries_in(map, range) else return
  keys: List<K> = entries.descending().map((key, _) => key)
  for key in keys { _ = map.remove(key) }
}
