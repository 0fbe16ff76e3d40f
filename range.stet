// Ranges of keys. Each end of a range is an edge, which lies between keys and never on one, so
// inclusive, exclusive and unbounded ends all follow the same rules.

import json { Json }

// A place between keys. `start` is below every key, and `end` is above every key.
pub type Edge<K> = start | before(K) | after(K) | end

pub Edge<K: Json> is Json

Edge<K: Shown> is Shown {
  fn text(self) -> Text {
    match self {
      :start => "start"
      :before(key) => "before({key})"
      :after(key) => "after({key})"
      :end => "end"
    }
  }
}

// The keys that lie between two edges.
pub data Range<K: Ordered + Copy> { low: Edge<K>, high: Edge<K> } where not high.is_below(low)

pub Range<K: Ordered + Copy + Json> is Json

// Prints as an interval, such as `[10, 20)` or `(start, 30]`.
Range<K: Ordered + Copy + Shown> is Shown {
  fn text(self) -> Text {
    opening = match @low {
      :start => "(start"
      :before(key) => "[{key}"
      :after(key) => "({key}"
      :end => "(end"
    }

    match @high {
      :start => "{opening}, start)"
      :before(key) => "{opening}, {key})"
      :after(key) => "{opening}, {key}]"
      :end => "{opening}, end)"
    }
  }
}

// A range was given its ends the wrong way around. If it were taken for an empty range, a query
// would report that nothing is there and that nothing is missing.
pub data BackwardRange {}

BackwardRange is Shown {
  fn text(self) -> Text { "the range ends before it starts" }
}

// Whether this edge comes strictly earlier than the other.
pub fn Edge.is_below<K: Ordered>(self, other: Edge<K>) -> Bool {
  match (self, other) {
    (:end, _) | (_, :start) => false
    (:start, _) | (_, :end) => true
    (:before(a), :after(b)) => a <= b
    (:before(a), :before(b)) | (:after(a), :before(b)) | (:after(a), :after(b)) => a < b
  }
}

// Whether the key lies above this edge.
pub fn Edge.is_below_key<K: Ordered>(self, key: K) -> Bool {
  match self {
    :start => true
    :before(bound) => bound <= key
    :after(bound) => bound < key
    :end => false
  }
}

// The keys between two edges, as in `Range.between(:after(cursor), :end)`.
pub fn Range.between(take low: Edge<K>, take high: Edge<K>) -> Range<K> fails BackwardRange {
  if high.is_below(low) { fail BackwardRange {} }
  Range { low, high }
}

// The keys from `first` up to, but not including, `limit`.
pub fn Range.span(take first: K, take limit: K) -> Range<K> fails BackwardRange {
  Range.between(:before(first), :before(limit))
}

// Just one key.
pub fn Range.only(key: K) -> Range<K> { Range { low: :before(key), high: :after(key) } }

// Every key.
pub fn Range.everything() -> Range<K> { Range { low: :start, high: :end } }

pub fn Range.has(self, key: K) -> Bool { @low.is_below_key(key) and not @high.is_below_key(key) }

// Whether both ends are the same edge.
pub fn Range.is_empty(self) -> Bool { @low == @high }

// Whether the range has the place just above an edge. Above `:before(key)` that's the key itself.
// But there's also a place above `:after(5)`, and a range can have it without having any key. So a
// claim about every edge says more than one about every key.
pub spec fn Range.has_above<K: Ordered + Copy>(self, edge: Edge<K>) -> Bool {
  not edge.is_below(@low) and edge.is_below(@high)
}

// This lets a proof use a claim about every edge as one about every key.
pub proof fn key_is_above_its_edge<K: Ordered + Copy>(range: Range<K>, key: K) {
  about range.has_above(:before(key))
  claim range.has_above(:before(key)) == range.has(key)
}

// Whether a range lies below another, and touches it only if that's allowed.
pub spec fn Range.precedes<K: Ordered + Copy>(self, later: Range<K>, may_touch: Bool) -> Bool {
  @high.is_below(later.low) or (may_touch and @high == later.low)
}

// A list is "joined" if it's in ascending order, nothing in it is empty, and no two of its items
// could be one. Any two ranges that touch could be.
pub spec fn ranges_are_joined<K: Ordered + Copy>(ranges: [Range<K>]) -> Bool {
  every j, later in ranges {
    not later.is_empty() and every i in 0..j { ranges[i].precedes(later, false) }
  }
}
