// Lemmas for `RangeMap.set`, whose proof is too long to be found reliably without them.
part of range_map

// The value that's left by the changes below a cut.
spec fn value_at<P: Key + Ordered + Copy, T: Plain + Equal>(
  changes: SortedMap<P, T>,
  initial: T,
  cut: Edge<P>,
) -> T {
  last_in(changes, Range { low: :start, high: cut })?.value else initial
}

// Given the changes that `set` leaves, this finds the values below, inside and above its range.
proof fn set_in_three_parts<K: Key + Ordered + Copy + Owned, T: Plain + Equal>(
  before: RangeMap<K, T>,
  changes: SortedMap<Position<K>, T>,
  initial: T,
  range: Range<K>,
  value: T,
) {
  require changes.is_valid(), not range.is_empty()
  require initial == if range.low is :start { value } else { before.initial }
  require every position: Position<K> {
    changes.value_of(position)
      == if position_of(range.low) == position {
        if value != before.value_below(range.low) { some(value) } else { none }
      } else if position_of(range.high) == position {
        if before.value_above(range.high) != value {
          some(before.value_above(range.high))
        } else {
          none
        }
      } else if just_below(range.low).is_below_key(position)
          and not just_above(range.high).is_below_key(position) {
            none
          } else {
            before.changes.value_of(position)
          }
  }

  claim every cut: Edge<Position<K>> {
    if range.low is not :start and not just_below(range.low).is_below(cut) {
      value_at(changes, initial, cut) == value_at(before.changes, before.initial, cut)
    }
  }

  claim every cut: Edge<Position<K>> {
    if not cut.is_below(just_above(range.low)) and not just_below(range.high).is_below(cut) {
      value_at(changes, initial, cut) == value
    }
  }

  claim every cut: Edge<Position<K>> {
    if range.high is not :end and not cut.is_below(just_above(range.high)) {
      value_at(changes, initial, cut) == value_at(before.changes, before.initial, cut)
    }
  }

  if position_of(range.low) is some(low) {
    same_changes_agree(changes, before.changes, initial, before.initial, :start, :before(low))
    value_after(changes, initial, low)
  }

  prove value_at(changes, initial, just_above(range.low)) == value
  no_change_keeps_value(changes, initial, just_above(range.low), just_below(range.high))
  if position_of(range.high) is some(high) {
    prove value_at(changes, initial, :before(high)) == value
    value_after(changes, initial, high)
    same_changes_agree(changes, before.changes, initial, before.initial, :after(high), :end)
  }
}

proof fn value_after<P: Key + Ordered + Copy, T: Plain + Equal>(
  changes: SortedMap<P, T>,
  initial: T,
  position: P,
) {
  require changes.is_valid()
  claim value_at(changes, initial, :after(position))
    == (changes.value_of(position) else value_at(changes, initial, :before(position)))
}

proof fn no_change_keeps_value<P: Key + Ordered + Copy, T: Plain + Equal>(
  changes: SortedMap<P, T>,
  initial: T,
  low: Edge<P>,
  high: Edge<P>,
) {
  require changes.is_valid()
  require every position: P {
    if low.is_below_key(position) and not high.is_below_key(position) {
      changes.value_of(position) is none
    }
  }

  claim every cut: Edge<P> {
    if not cut.is_below(low) and not high.is_below(cut) {
      value_at(changes, initial, cut) == value_at(changes, initial, low)
    }
  }
}

proof fn same_changes_agree<P: Key + Ordered + Copy, T: Plain + Equal>(
  one: SortedMap<P, T>,
  other: SortedMap<P, T>,
  one_initial: T,
  other_initial: T,
  low: Edge<P>,
  high: Edge<P>,
) {
  require one.is_valid(), other.is_valid()
  require value_at(one, one_initial, low) == value_at(other, other_initial, low)
  require every position: P {
    if low.is_below_key(position) and not high.is_below_key(position) {
      one.value_of(position) == other.value_of(position)
    }
  }

  claim every cut: Edge<P> {
    if not cut.is_below(low) and not high.is_below(cut) {
      value_at(one, one_initial, cut) == value_at(other, other_initial, cut)
    }
  }
}
