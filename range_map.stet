// Gives every key a value, and stores only the edges at which that value changes.

part proofs/range_map

import sorted { SortedMap }
import ./range { Edge, Range, ranges_are_joined }
import ./slices { first_in, last_in, out_of_room, put_in, remove_in }

// An edge beside a key, in a form that sorts: the key, and whether the edge is after it.
type Position<K> = (K, Bool)

// Each change holds the value from its position up to the next change. No change repeats the value
// below it, which is what joins ranges that touch.
pub type RangeMap<K: Key + Ordered + Copy + Owned, T: Plain + Equal> {
  initial: T,
  changes: SortedMap<Position<K>, T>,
}
  claim @changes.is_valid()
  claim every position: Position<K> {
    if @changes.value_of(position) is some(value) {
      value
        != (last_in(@changes, Range { low: :start, high: :before(position) })?.value else @initial)
    }
  }

// A range whose keys all have one value.
pub data Run<K: Ordered + Copy, T> { range: Range<K>, value: T }

// Gives every key the same value.
pub fn RangeMap.new(initial: T) -> RangeMap<K, T> {
  claim every edge: Edge<K> { result.value_above(edge) == initial }

  RangeMap { initial, changes: SortedMap.new() }
}

pub fn RangeMap.get(self, key: K) -> T { @value_above(:before(key)) }

// Gives the whole range this value.
pub fn RangeMap.set(edit self, range: Range<K>, value: T) {
  claim never panics except [out_of_room]
  claim every edge: Edge<K> {
    if edge is not :end {
      @value_above(edge) == if range.has_above(edge) { value } else { (old self).value_above(edge) }
    }
  }

  if range.is_empty() { return }

  below = @value_below(range.low)
  above = @value_above(range.high)
  remove_in(edit @changes, Range { low: just_below(range.low), high: just_above(range.high) })

  if range.low is :start { @initial = value }
  if value != below and position_of(range.low) is some(low) { put_in(edit @changes, low, value) }
  if above != value and position_of(range.high) is some(high) { put_in(edit @changes, high, above) }

  proof set_in_three_parts(old self, @changes, @initial, range, value)
}

// Splits a range wherever the value changes. The runs are in ascending order, and none is empty.
pub fn RangeMap.runs(self, range: Range<K>) -> List<Run<K, T>> {
  claim every run in result {
    every edge: Edge<K> {
      if run.range.has_above(edge) { range.has_above(edge) and @value_above(edge) == run.value }
    }
  }

  claim every edge: Edge<K> {
    if range.has_above(edge) {
      any run in result { run.range.has_above(edge) }
    }
  }

  claim every run in result { run.range.low.is_below(run.range.high) }
  claim every j in 0..result.size {
    every i in 0..j { result[i].precedes(result[j]) }
  }

  claim never panics
  claim terminates

  // Each run but the last ends at a change, so the loop always gets to the end of the range.
  var runs = List<Run<K, T>>(), low = copy range.low
  for done in 0..@changes.size + 1 {
    invariant if low.is_below(range.high) {
      done + @changes.entries().count(change => low.is_below(edge_at(change.key))) <= @changes.size
    }

    invariant not low.is_below(range.low)

    invariant every run in runs {
      if low.is_below(range.high) {
        run.range.high.is_below(low) or (run.range.high == low and run.value != @value_above(low))
      }
    }

    invariant every edge: Edge<K> {
      if range.has_above(edge) and edge.is_below(low) {
        any run in runs { run.range.has_above(edge) }
      }
    }

    if not low.is_below(range.high) { break }
    run = @run_above(low)
    high = if range.high.is_below(run.range.high) { range.high } else { run.range.high }
    runs.push(Run { range: Range { low, high }, value: run.value })
    low = high
  }

  runs
}

// The parts of a range that have this value.
pub fn RangeMap.ranges_with(self, range: Range<K>, value: T) -> List<Range<K>> {
  claim every edge: Edge<K> {
    (any part in result { part.has_above(edge) })
      == (range.has_above(edge) and @value_above(edge) == value)
  }

  claim ranges_are_joined(result)

  @runs(range).filter(run => run.value == value).map(run => run.range)
}

// The run from an edge up to the next change.
pub fn RangeMap.run_above(self, low: Edge<K>) -> Run<K, T> {
  claim result.range.low == low and (low is :end or low.is_below(result.range.high))
  claim every edge: Edge<K> {
    if result.range.has_above(edge) { @value_above(edge) == result.value }
  }

  claim result.value == @value_above(low)
  claim result.range.high is :end or @value_above(result.range.high) != result.value

  change = first_in(@changes, Range { low: just_above(low), high: :end })
  high = if change is some(found) { edge_at(found.key) } else { :end }
  Run { range: Range { low, high }, value: @value_above(low) }
}

// The run from an edge down to the previous change.
pub fn RangeMap.run_below(self, high: Edge<K>) -> Run<K, T> {
  claim result.range.high == high and (high is :start or result.range.low.is_below(high))
  claim every edge: Edge<K> {
    if result.range.has_above(edge) { @value_above(edge) == result.value }
  }

  claim result.value == @value_below(high)
  claim result.range.low is :start or @value_below(result.range.low) != result.value

  change = last_in(@changes, Range { low: :start, high: just_below(high) })
  low = if change is some(found) { edge_at(found.key) } else { :start }
  Run { range: Range { low, high }, value: @value_below(high) }
}

// The value of the place just above an edge.
pub fn RangeMap.value_above(self, edge: Edge<K>) -> T {
  last_in(@changes, Range { low: :start, high: just_above(edge) })?.value else @initial
}

fn RangeMap.value_below(self, edge: Edge<K>) -> T {
  last_in(@changes, Range { low: :start, high: just_below(edge) })?.value else @initial
}

fn position_of<K: Copy>(edge: Edge<K>) -> Position<K>? {
  match edge {
    :before(key) => (key, false)
    :after(key) => (key, true)
    :start | :end => none
  }
}

fn edge_at<K: Copy>(position: Position<K>) -> Edge<K> {
  (key, is_after) = position
  if is_after { :after(key) } else { :before(key) }
}

// Positions are the keys of `changes`, so a range of changes has edges on either side of them.
fn just_below<K: Copy>(edge: Edge<K>) -> Edge<Position<K>> {
  match edge {
    :start => :start
    :before(key) => :before((key, false))
    :after(key) => :before((key, true))
    :end => :end
  }
}

fn just_above<K: Copy>(edge: Edge<K>) -> Edge<Position<K>> {
  match edge {
    :start => :start
    :before(key) => :after((key, false))
    :after(key) => :after((key, true))
    :end => :end
  }
}

// Whether a run lies below another, and touches it only if their values differ.
pub spec fn Run.precedes<K: Ordered + Copy, T: Equal>(self, later: Run<K, T>) -> Bool {
  @range.precedes(later.range, @value != later.value)
}
