// What ranges and edges mean, which all the other claims rest on.
part of proved

// The package's claims are in terms of `Range.has`, so this says what that means. It isn't a lemma,
// since a generic one is only proved for the types at which a proof uses it.
fn ranges_have_their_keys<K: Ordered + Copy>(first: K, last: K, key: K) {
  claim Range<K>.everything().has(key)
  claim Range.only(first).has(key) == (key == first)
  claim if first <= last { Range.span(first, last).has(key) == (first <= key < last) }
  claim if first < last {
    Range<K>.between(:after(first), :after(last)).has(key) == (first < key <= last)
  }

  claim Range<K>.between(:start, :before(last)).has(key) == (key < last)
  claim Range<K>.between(:after(first), :end).has(key) == (first < key)
}

// The claims and the code also share `Edge.is_below`. It puts the edges in one order, which is that
// of the keys.
fn edges_are_in_order<K: Ordered + Copy>(a: Edge<K>, b: Edge<K>, c: Edge<K>, key: K) {
  claim Int(a.is_below(b)) + Int(a == b) + Int(b.is_below(a)) == 1
  claim if a.is_below(b) and b.is_below(c) { a.is_below(c) }
  claim a.is_below(:after(key)) == a.is_below_key(key)
  claim Edge<K>.before(key).is_below(a) == not a.is_below_key(key)
  claim not a.is_below(:start) and not Edge<K>.end.is_below(a)
}
