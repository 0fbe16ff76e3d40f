// The one walk over the revisions, which loading, restoring, marking as changed and catching up
// share.
part of partmap

// Why a range is given a revision, and what that does to each place that it's accepted for. Only a
// page wins a tie, so that fetching again from a source that hasn't changed can clear a mark.
// `is_complete` is none where gaps stay as they are. A distrusted piece is a complete one that's
// restored as marked, and a piece that was saved as marked counts as a change.
table Cause        | wins_a_tie: Bool | drops_entries: Bool | is_complete: Bool? {
  page             | true             | true                | true
  trusted_piece    | false            | true                | true
  distrusted_piece | false            | true                | false
  change           | false            | false               | false
  catching_up      | false            | false               | none
}

fn Cause.beats(self, revision: Int, remembered: Int?) -> Bool {
  known = remembered else return true
  if revision == known { @wins_a_tie } else { revision > known }
}

// Gives a range this revision, wherever that beats the one that's remembered. For a page, it
// returns the other parts.
inline fn PartialMap.overwrite(
  edit self,
  range: Range<K>,
  revision: Int,
  cause: Cause,
) -> List<TurnedAway<K>> {
  claim every edge: Edge<K> {
    before = (old self).status_above(edge)
    @status_above(edge)
      == if range.has_above(edge) and cause.beats(revision, before.revision) {
        Status { is_complete: cause.is_complete else before.is_complete, revision }
      } else {
        before
      }
  }

  claim every key: K {
    if cause.drops_entries and range.has(key) and cause.beats(revision, (old @revisions).get(key)) {
      @entries.value_of(key) is none
    } else {
      identical(@entries.value_of(key), (old @entries).value_of(key))
    }
  }

  claim every edge: Edge<K> {
    is_named(result, edge)
      == (cause is :page
        and range.has_above(edge)
        and not cause.beats(revision, (old @revisions).value_above(edge)))
  }

  claim every part in result { (old self).remembers(part) }
  claim parts_are_joined(result)

  var runs = @revisions.runs(range), turned_away = List<TurnedAway<K>>()
  spec found = runs
  for index, edit run in runs {
    invariant @entries.is_valid()
    invariant every edge: Edge<K> {
      was_complete = (old @complete).value_above(edge)
      if cause.beats(revision, (old @revisions).value_above(edge))
          and any done in found[..index] { done.range.has_above(edge) } {
        @revisions.value_above(edge) == revision
          and @complete.value_above(edge) == (cause.is_complete else was_complete)
      } else {
        edge is :end
          or (@revisions.value_above(edge) == (old @revisions).value_above(edge)
            and @complete.value_above(edge) == was_complete)
      }
    }

    invariant every key: K {
      if cause.drops_entries
          and cause.beats(revision, (old @revisions).get(key))
          and any done in found[..index] { done.range.has(key) } {
        @entries.value_of(key) is none
      } else {
        identical(@entries.value_of(key), (old @entries).value_of(key))
      }
    }

    invariant every edge: Edge<K> {
      is_named(turned_away, edge)
        == (cause is :page
          and not cause.beats(revision, (old @revisions).value_above(edge))
          and any done in found[..index] { done.range.has_above(edge) })
    }

    // The parts stay in order because each lies below all the runs that are left.
    invariant parts_are_joined(turned_away)
    invariant every part in turned_away {
      every later in found[index..] {
        Run { range: part.range, value: some(part.revision) }.precedes(later)
      }
    }

    if cause.beats(revision, run.value) {
      if cause.drops_entries { remove_in(edit @entries, run.range) }
      @revisions.set(run.range, revision)
      if cause.is_complete is some(is_complete) { @complete.set(run.range, is_complete) }
    } else if cause is :page and run.value is some(newer) {
      // This moves the range out. Copying its keys is slower, and so is a loop that takes each run.
      lost = replace(edit run.range, Range.everything())
      turned_away.push(TurnedAway { range: lost, revision: newer })
    }
  }

  turned_away
}

// Adds or replaces each of these entries.
fn put_all<K: Key + Ordered + Copy + Owned, V: Copy + Owned>(
  edit held: SortedMap<K, V>,
  take entries: List<(K, V)>,
) {
  spec given = old entries

  proved require held.is_valid()
  proved require every j, later in entries {
    every i in 0..j { entries[i].0 != later.0 }
  }

  claim held.is_valid()
  claim every entry in given { identical(held.value_of(entry.0), some(entry.1)) }
  claim every key: K {
    if not has_entry(given, key) { identical(held.value_of(key), (old held).value_of(key)) }
  }

  for index, (key, value) in take entries {
    // The prover can find these itself, but the laws then need a longer search.
    invariant held.is_valid()

    // The entries so far are in.
    invariant every entry in given[..index] { identical(held.value_of(entry.0), some(entry.1)) }

    // No other key has changed.
    invariant every other: K {
      if not has_entry(given, other) { identical(held.value_of(other), (old held).value_of(other)) }
    }

    put_in(edit held, key, value)
  }
}
