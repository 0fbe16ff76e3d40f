// Reads and removes the part of a SortedMap that lies in a Range.

import sorted { Entry, Iter, SortedMap, has_entry }
import ./range { Range }

// The entries in a range, in ascending order.
fn entries_in<K: Key + Ordered + Copy, V>(map: SortedMap<K, V>, range: Range<K>) -> Iter<K, V>? {
  from map
  claim if map.is_valid() and result is some(found) {
    found.is_valid()
      and not found.is_reversed()
      and (every entry in found.entries() {
        range.has(entry.key) and has_entry(map.entries(), entry)
      })
      and every entry in map.entries() {
        if range.has(entry.key) { has_entry(found.entries(), entry) }
      }
  }

  claim if result is none {
    every key: K { not range.has(key) }
  }

  claim if map.is_valid() and range == Range.everything() {
    result is some(found) and found.entries().size == map.size
  }

  rest = match range.low {
    :start => map.iter()
    :before(key) => map.iter().at_least(key)
    :after(key) => map.iter().greater_than(key)
    :end => return none
  }

  match range.high {
    :start => none
    :before(key) => rest.less_than(key)
    :after(key) => rest.at_most(key)
    :end => rest
  }
}

// Copies of the entries in a range, in ascending order.
pub fn pairs_in<K: Key + Ordered + Copy + Owned, V: Copy + Owned>(
  map: SortedMap<K, V>,
  range: Range<K>,
) -> List<(K, V)> {
  claim if map.is_valid() {
    every (key, value) in result { range.has(key) and identical(map.value_of(key), some(value)) }
  }

  claim if map.is_valid() {
    every key: K {
      if range.has(key) and map.value_of(key) is not none {
        any entry in result { entry.0 == key }
      }
    }
  }

  claim if map.is_valid() {
    every j in 0..result.size {
      every i in 0..j { result[i].0 < result[j].0 }
    }
  }

  claim if map.is_valid() and range == Range.everything() { result.size == map.size }

  entries = entries_in(map, range) else return []
  entries.map((key, value) => (key, value))
}

// This and `last_in` search from one end, and then test the other. That keeps their first claims
// simple enough to prove their callers' guards.
pub fn first_in<K: Key + Ordered + Copy, V>(
  map: SortedMap<K, V>,
  range: Range<K>,
) -> read Entry<K, V>? {
  from map
  claim if result is some(first) { range.has(first.key) }
  claim if map.is_valid() and result is some(first) {
    identical(map.value_of(first.key), some(first.value))
  }

  claim if map.is_valid() {
    every key: K {
      if map.value_of(key) is not none and range.has(key) {
        result is some(first) and first.key <= key
      }
    }
  }

  var entries = try entries_in(map, Range { low: range.low, high: :end })
  first = try entries.next()
  if range.has(first.key) { first } else { none }
}

pub fn last_in<K: Key + Ordered + Copy, V>(
  map: SortedMap<K, V>,
  range: Range<K>,
) -> read Entry<K, V>? {
  from map
  claim if result is some(last) { range.has(last.key) }
  claim if map.is_valid() and result is some(last) {
    identical(map.value_of(last.key), some(last.value))
  }

  claim if map.is_valid() {
    every key: K {
      if map.value_of(key) is not none and range.has(key) {
        result is some(last) and key <= last.key
      }
    }
  }

  var entries = (try entries_in(map, Range { low: :start, high: range.high })).descending()
  last = try entries.next()
  if range.has(last.key) { last } else { none }
}

// SortedMap's own remove_range takes time for the whole map, however little it removes.
pub fn remove_in<K: Key + Ordered + Copy + Owned, V>(edit map: SortedMap<K, V>, range: Range<K>) {
  claim if (old map).is_valid() {
    map.is_valid() and every key: K {
      if range.has(key) {
        map.value_of(key) is none
      } else {
        identical(map.value_of(key), (old map).value_of(key))
      }
    }
  }

  entries = entries_in(map, range) else return
  keys: List<K> = entries.descending().map((key, _) => key)

  // These three steps say where each entry's key went, which saves a long search.
  prove if map.is_valid() { keys.size == entries.entries().size }
  prove if map.is_valid() {
    every i, entry in entries.entries() { keys[keys.size - 1 - i] == entry.key }
  }

  prove if map.is_valid() {
    every entry in entries.entries() { keys.has(entry.key) }
  }

  prove if map.is_valid() {
    every key in keys { range.has(key) }
  }

  prove if map.is_valid() {
    every key: K {
      if range.has(key) and map.value_of(key) is not none { keys.has(key) }
    }
  }

  for index, key in keys {
    invariant if (old map).is_valid() { map.is_valid() }
    invariant if (old map).is_valid() {
      every other: K {
        if keys[..index].has(other) {
          map.value_of(other) is none
        } else {
          identical(map.value_of(other), (old map).value_of(other))
        }
      }
    }

    _ = map.remove(key)
  }
}

// SortedMap panics once it has 2^48 entries, but in a private function, which a claim can't name as
// an exception. This panics at the same size, in one that it can.
pub inline fn put_in<K: Key + Ordered, V>(edit map: SortedMap<K, V>, take key: K, take value: V) {
  if map.size >= Size.max_items() { out_of_room(map.size) }
  put_with_room(edit map, key, value)
}

// The claims allow this one panic, and proved.stet says at what size.
pub fn out_of_room(size: Int) -> never {
  panic("a PartialMap can't hold more than {size} entries or edges")
}

fn put_with_room<K: Key + Ordered, V>(edit map: SortedMap<K, V>, take key: K, take value: V) {
  require map.size < Size.max_items()
  claim never panics
  claim if (old map).is_valid() {
    map.is_valid() and every other: K {
      identical(
        map.value_of(other),
        if other == old key { some(old value) } else { (old map).value_of(other) },
      )
    }
  }

  _ = map.put(key, value)
}
