# partmap
An ordered map for data that's loaded in pieces, such as a chat history or a calendar. You give it
each fetched page, with the range of keys that the page covers completely and a revision number. It
tells you which keys are present, which are known to be absent, and which ranges are still to be
fetched. It does no fetching itself.

Add it with `stet add PATH/TO/partmap me/partmap`, and then:

```stet
import me/partmap { Page, PartialMap, Range }

fn main() {
  var chat = PartialMap<Int, Text>.new()
  chat.load(Page { range: Range.span(10, 20), revision: 7, entries: [(12, "hi"), (15, "lunch?")] })

  Console.print("{chat.get(12)} {chat.get(13)} {chat.get(25)}")  // present(hi) absent unknown

  view = chat.query(Range.span(0, 30))
  for (id, text) in view.entries { Console.print("{id}: {text}") }
  for gap in view.gaps { Console.print("fetch {gap}") }  // [0, 10) and [20, 30)

  // A deletion is a page for one key, with no entries. An older page can't undo it.
  chat.load(Page { range: Range.only(15), revision: 8, entries: [] })
  chat.load(Page { range: Range.span(10, 20), revision: 7, entries: [(12, "hi"), (15, "lunch?")] })

  match chat.next(:after(12)) {
    :entry(id, text) => Console.print("next is {id}: {text}")
    :gap(range) => Console.print("fetch {range} first")  // [20, end)
    :nothing => Console.print("that was the last")
  }
}
```

demo/main.stet is a chat client that pages backward through a server's history.

## Keys and ranges
A key can be an integer, a text, a time, a tuple of those, or a record that says `is Ordered`. A
range lies between two *edges*, each of which is `:start`, `:before(key)`, `:after(key)` or `:end`.

| Range | Its keys |
|-|-|
| `Range.span(10, 20)` | From 10 up to, but not including, 20 |
| `Range.between(:after(10), :end)` | Those between two edges |
| `Range.only(10)`, `Range.everything()` | One, or all |

The first two fail with `BackwardRange` if their ends are the wrong way around. Ranges are joined
when they share an edge. The map doesn't know that 6 comes straight after 5, so for whole numbers
and dates use `span`, or start each page at the edge of the gap that it fills.

If a server cuts a page short, give the page just the range that it did cover, as the demo does.

## Calls
| Call | What it does |
|-|-|
| `load(page)` | Replaces what's in the page's range, except where a newer revision is remembered. Fails with `BadPage` if an entry is outside the range or a key is repeated. |
| `get(key)` | Returns `:present(value)`, `:absent` or `:unknown`, or `:stale(value)` for an entry that's marked for reloading. |
| `query(range)` | Returns the `entries` and the `gaps` in a range, in order. An entry that's inside a gap is stale. |
| `gaps(range)`, `complete_ranges(range)` | Return the parts that are still to be fetched, and the rest. |
| `next(edge)`, `previous(edge)` | Return the nearest `:entry(key, value)`, or the `:gap(range)` that's in the way, or `:nothing` if there's known to be no more. |
| `forget(range)` | Drops the entries and the revisions. A page of any age can then be loaded there. |
| `mark_stale(range)` | Makes the range a gap, but keeps its entries, and still turns older pages away. |
| `mark_changed(range, revision)` | The same, for when you know the revision of a change. A page from before it can't clear the mark, and a part that already has it isn't marked. |
| `revision_of(key)`, `size()` | Return the revision that's remembered for a key, and the number of entries held. |

`get`, `next` and `previous` take logarithmic time. The calls on a range also take time for what's
in that range. In a map of a million entries, we measured 0.1 µs for a `get`, and 20 µs to load a
page of 50. Answers are copies, so wrap a large value in `Frozen`.

## What's proved
- A key is absent only if a page covered it and left it out, and it hasn't since been forgotten or
  marked stale.
- `next` and `previous` pass over absent keys alone, and the entry or gap that they return is real.
- While a key is remembered, an older page can't change its entry or bring back a deleted one.
- Wherever a page isn't older than what's remembered, the map then has just that page's entries.
- A query gives just the entries held in its range, in order. Its gaps have just the keys that are
  unknown or stale, in order, and no two of them touch.
- Forgetting and marking do what the table says. Neither they nor loading change a key outside their
  range. Only a bad page is refused, and it changes nothing.

The proofs are checked for Text keys and values, and those about a single call for Int too. Other
types run the same code, and one record key is tested.

Only tested: `size`, which entry a `BadPage` blames, printing, and that a gap from
`next` or `previous` is as long as it can be. The tests compare the map with a plain model, and run
a million entries through it. That the ranges which the package builds aren't backward is checked at
run time.
