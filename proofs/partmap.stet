// A lemma for `PartialMap.previous`.
part of partmap

// No gap reaches down past an edge that has a complete run below it.
proof fn gap_stops_at<K: Key + Ordered + Copy + Owned, V: Copy + Owned>(
  map: PartialMap<K, V>,
  edge: Edge<K>,
) {
  claim every low: Edge<K> {
    if low.is_below(edge) and map.complete.run_below(edge).value {
      any inside: Edge<K> {
        not inside.is_below(low) and inside.is_below(edge) and map.status_above(inside).is_complete
      }
    }
  }
}
