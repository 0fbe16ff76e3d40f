# partmap
This package is an ordered map for data that's loaded in pieces, such as a chat history or a
calendar. It tells you which keys are present, which are known to be absent, and which ranges are
still to be fetched. It does no fetching itself.

## Getting started
You hand the map each *page* that you fetch. A page has a range of keys, every entry that the source
had in that range, and a *revision*, which is a number that grows as the source changes. The map
joins the ranges, and keeps an older page from undoing a newer one. A range that it can vouch for is
*complete*. Any other is a *gap*, and that's what you fetch next.

Add the package with `stet add PATH/TO/partmap me/partmap`, and then run this program:

```stet
import me/partmap { Page, PartialMap, Range }

fn main() {
  var chat = PartialMap<Int, Text>.new()
  entries: List<(Int, Text)> = [(12, "hi"), (15, "lunch?")]
  page = Page { range: Range.span(10, 20), revision: 7, entries }
  for part in chat.load(page) { Console.print("too old for {part}") }  // There are none yet.

  Console.print("{chat.get(12)} {chat.get(13)} {chat.get(25)}")  // present(hi) absent unknown

  view = chat.query(Range.span(0, 30))
  for (id, text) in view.entries { Console.print("{id}: {text}") }
  for gap in view.gaps { Console.print("fetch {gap}") }  // [0, 10) and [20, 30)

  // A deletion is a page for one key, with no entries. An older page can't undo it.
  _ = chat.load(Page { range: Range.only(15), revision: 8, entries: [] })
  for part in chat.load(page) { Console.print("too old for {part}") }  // [15, 15] at 8

  match chat.next(:after(12)) {
    :entry(id, text) => Console.print("next is {id}: {text}")
    :gap(range) => Console.print("fetch {range} first")  // [20, end)
    :nothing => Console.print("that was the last")
  }
}
```

demo/main.stet is a longer example, a chat client that pages backward through a server's history.

## Calls
| Call | What it does |
|-|-|
| `load(page)` | Replaces what's in the page's range, except where a newer revision is remembered, and returns [the parts that it turned away](#pages-that-are-too-old). On a tie, the page that's loaded last wins. Fails with `BadPage` if an entry is outside the range or a key is repeated. |
| `get(key)` | Returns `:present(value)`, `:absent` or `:unknown`, or `:stale(value)` for an entry that's marked for reloading. |
| `query(range)` | Returns the `entries` and the `gaps` in a range, in order. An entry that's inside a gap is stale. |
| `gaps(range)`, `complete_ranges(range)` | Return the parts that are still to be fetched, and the rest. |
| `next(edge)`, `previous(edge)` | Return the nearest `:entry(key, value)`, or the `:gap(range)` that's in the way, or `:nothing` if there's known to be no more. |
| `forget(range)` | Drops the entries and the revisions, so a page of any age can then be loaded there. That [needs care if you follow a feed](#forgetting-while-you-follow-a-feed). |
| `mark_stale(range)` | Makes the range a gap, but keeps its entries, and still turns older pages away. Any other page clears the mark, even one that was already on its way. |
| `mark_changed(range, revision)` | The same, for when you know the revision of a change. A page from before it can't clear the mark, and a part that already has it isn't marked. |
| `catch_up(range, revision)` | Gives the range this revision, except where it has the same one or a newer one, and leaves its entries and its gaps as they are. It's for [following a feed](#following-a-feed-of-changes). |
| `save(range)`, `restore(snapshot)` | [Copy what's known of a range, and take it back](#saving-and-restoring). |
| `revision_of(key)`, `size()` | Return the revision that's remembered for a key, and the number of entries held. |

Every answer prints whenever its keys and values do, as in `entry(15, lunch?)` or
`view(entries: [(12, hi)], gaps: [[0, 10)])`, and so does an edge, as in `before(m)`. A log line
quotes it as one field.

## Keys, ranges and revisions
A key can be an integer, a text, a time, a tuple of those, or a record that says `is Ordered`. A
range lies between two *edges*, each of which is `:start`, `:before(key)`, `:after(key)` or `:end`.

| Range | Its keys |
|-|-|
| `Range.span(10, 20)` | From 10 up to, but not including, 20 |
| `Range.between(:after(10), :end)` | Those between two edges |
| `Range.only(10)`, `Range.everything()` | One, or all |

The first two fail with `BackwardRange` if their ends are the wrong way around. Ranges are joined
when they share an edge. The map doesn't know that 6 comes straight after 5, so for whole numbers
and dates use `span`, or start each page at the edge of the gap that it fills.

If a server cuts a page short, give the page just the range that it did cover, as the demo does.

A revision is any Int, and a greater one is newer. Revisions are compared across the whole map, so
they have to come from one sequence wherever pages overlap. If two states of the source share a
revision, a late page can undo a deletion.

## Pages that are too old
`load` returns the parts of the page's range that it turned away, in ascending order. Each is a
`TurnedAway`, with its `range` and the newer `revision` that's remembered there. Touching parts with
the same revision are one part. If you don't care, write `_ = chat.load(page)`.

A part that's turned away but complete is no trouble, **so long as no `catch_up` there came too
early.** After one that did, the map has the newer revision without the change, and no gap shows it.
If one may have, call `mark_stale(part.range)`, and fetch that part again.

A marked part stays a gap until a page has at least the part's revision, which a lagging replica's
may not. So a loop that fetches gaps has to stop, as the demo's does, or wait:

```stet
for part in chat.load(page) {
  for gap in chat.gaps(part.range) { Console.print("fetch {gap} at revision {part.revision}") }
}
```

If a part's revision is one that the source will never reach, `forget` its range.

## Following a feed of changes
If you load each new message, edit and deletion as a small page, the map remembers each one's
revision, and saves a piece for each. So when the feed says that you've had every change up to some
revision, and you've loaded them all, pass that on with `catch_up`. It needs no fetch:

```stet
_ = chat.load(Page { range: Range.span(10, 20), revision: 7, entries: [(12, "hi"), (15, "lunch?")] })
_ = chat.load(Page { range: Range.only(15), revision: 8, entries: [] })
_ = chat.load(Page { range: Range.span(20, 21), revision: 9, entries: [(20, "ok")] })
chat.catch_up(Range.span(10, 21), 9)
Console.print("{chat.save()}")  // snapshot([complete([10, 21) at 9: [(12, hi), (20, ok)])])
```

The range keeps its entries and takes that revision, except where it has the same one or a newer
one. The revision then counts as a page's does: an older page is turned away, one that ties is
accepted, and `mark_changed` at that revision does nothing. The map takes your word for it, so a
change that you hadn't loaded yet would be turned away too. If that may have happened,
[mark that part stale and fetch it again](#pages-that-are-too-old).

**A gap stays a gap,** since a feed doesn't tell you what was never fetched, or was forgotten or
marked. It takes the revision too, so it needs a page that isn't older, and until then it saves as a
marked piece of its own. So leave no gaps between new messages, as `Range.only` would by itself:
start each one's page where the last ended, or have your newest page of history reach `:end`.

### Forgetting while you follow a feed
A change that was forgotten no longer counts as loaded. A late page could undo it, and catching up
would then keep that page's entries for good, with no gap to fetch. So **mark each range that you
forget as changed,** straight away, at the last revision that you had from the feed. Do that whether
you forget it to save memory or to drop a wrong revision:

```stet
import me/partmap { Page, PartialMap, Range }

fn main() {
  var chat = PartialMap<Int, Text>.new()
  range = Range.span(10, 20)
  page = Page<Int, Text> { range, revision: 7, entries: [(12, "hi"), (15, "lunch?")] }
  _ = chat.load(page)

  deletion = Page<Int, Text> { range: Range.only(15), revision: 8, entries: [] }
  _ = chat.load(deletion)
  last_from_feed = deletion.revision

  chat.forget(range)
  chat.mark_changed(range, last_from_feed)

  // A late copy of the first page can't bring 15 back, so the range is still to be fetched.
  for part in chat.load(page) { Console.print("too old for {part}") }  // [10, 20) at 8
  chat.catch_up(range, 9)
  Console.print("{chat.get(15)} {chat.gaps(range)}")  // unknown [[10, 20)]

  _ = chat.load(Page { range, revision: 9, entries: [(12, "hi")] })
  Console.print("{chat.get(15)}")  // absent
}
```

A change that you never had doesn't count either. So if you join a feed partway, mark everything as
changed at the revision that you join at. And a restart forgets each range that you didn't save, so
mark those once you've restored.

### Fetching while you follow a feed
If you catch up a gap while its page is on its way, the page is turned away, though nothing there
has changed. On a busy feed, so is every retry. So **while pages are on their way, catch up only the
complete ranges.** That also keeps gaps from adding pieces to a snapshot:

```stet
import me/partmap { Page, PartialMap, Range }

fn main() {
  var chat = PartialMap<Int, Text>.new()
  entries: List<(Int, Text)> = [(12, "hi"), (15, "lunch?")]
  _ = chat.load(Page { range: Range.span(10, 20), revision: 7, entries })

  // The feed reaches 8 while this page is on its way.
  history = Page<Int, Text> { range: Range.span(0, 10), revision: 7, entries: [(3, "old")] }
  for range in chat.complete_ranges(Range.everything()) { chat.catch_up(range, 8) }
  Console.print("{chat.save()}")  // snapshot([complete([10, 20) at 8: [(12, hi), (15, lunch?)])])

  for part in chat.load(history) { Console.print("too old for {part}") }  // There are none.
  Console.print("{chat.get(3)}")  // present(old)
}
```

Still load each change that falls in a gap, or the page that arrives later would be caught up
without it.

## Saving and restoring
`save(range)`, or `save()` for everything, returns a `Snapshot`. That's a list of `pieces`, which you
can read or build. Each `Piece` has a `range`, a `revision`, `is_complete` (false if it's marked) and
its `entries`. The pieces cover just the places where a revision is remembered, so they keep
deletions and stale entries too.

This program saves to a file, and restores from it the next time it runs. If your package.stet limits
what it may access, add `may edit chat.json` there.

```stet
import io
import json
import me/partmap { Page, PartialMap, Range, Snapshot }

fn main() {
  var chat = PartialMap<Int, Text>.new()
  restore_from(edit chat, "chat.json")
  Console.print("{chat.get(12)} {chat.get(15)}")  // unknown unknown, and next time present(hi) absent

  entries: List<(Int, Text)> = [(12, "hi"), (15, "lunch?")]
  _ = chat.load(Page { range: Range.span(10, 20), revision: 7, entries })
  _ = chat.load(Page { range: Range.only(15), revision: 8, entries: [] })
  io.save("chat.json", json.encode(chat.save()))
}

fn restore_from(edit chat: PartialMap<Int, Text>, file: Path) {
  text = io.read(file) catch io.Error { reason: :missing, .. } { return }  // It's the first run.
  chat.restore(json.decode_saved<Snapshot<Int, Text>>(text))
}
```

`restore(snapshot)` settles each place in a piece by itself, and reports nothing about those that it
passes over. So you can start fetching before you've read the file.

| The map remembers | A complete piece | A marked piece |
|-|-|-|
| Nothing | Is taken as it is | Is taken as it is, so its entries are stale |
| An older revision | Replaces what's there | Marks the place as changed at its revision, and the map keeps its own entries |
| The same revision, or a newer one | Changes nothing | Changes nothing |

**Restore before you mark anything as changed, or catch it up.** `mark_changed` and `catch_up`
remember their revision even where nothing is loaded. An older piece then loses to it, and you'd have
no entries to show there, where you could have had stale ones. And `mark_stale` does nothing where
nothing is loaded, so a snapshot that's restored afterward would be trusted there.

**Restore several snapshots newest first.** `mark_stale` doesn't change a revision, so of two
snapshots that tie, the map can't tell which is newer, and keeps the first. Oldest first, you'd lose a
mark that you made between them. In either order, an older snapshot brings back a range that you
forgot between them.

If you don't trust what you saved, write `restore(snapshot, as_marked: true)`. That leaves the same
entries and revisions, but marks each place that it changes. So a complete piece still replaces older
entries, with stale ones, and its revision still turns older pages away.

A snapshot is refused whole, with `BadSnapshot`, if a piece starts before the previous one ends, has
an entry outside its range, or repeats a key. The failure has the first such `piece`, counting from
0, and its `fault`.

### The saved form
A snapshot is `Json` whenever its keys and values are. Later versions will still read this form:

```json
{"pieces":[
  {"range":{"low":"start","high":{"before":15}},"revision":7,"is_complete":true,"entries":[[12,"hi"]]},
  {"range":{"low":{"after":20},"high":"end"},"revision":9,"is_complete":false,"entries":[]}
]}
```

An edge is `"start"`, `{"before":key}`, `{"after":key}` or `"end"`, and an entry is `[key,value]`.
Every field is required. Text that's cut short or malformed, or has a backward range, fails with a
`json.Error`. Revisions and Ints are plain numbers, which Stet reads exactly, though JavaScript
rounds them past 2^53. It's a saved type, so run `stet accept` before you release a program that
writes one. Stet then checks that changes to your own keys and values can still read old files.

**A snapshot only reads back if each of its keys and values would by itself.** For example, a
`json.Tree` that you nest over 100 deep is written with no complaint, but then the whole snapshot
fails to read.

## Speed
`get`, `next` and `previous` take logarithmic time. The calls on a range also take time for what's
in that range. In a map of a million entries, we measured 0.1 µs for a `get` in key order, 0.4 µs
for one out of order, and 20 µs to load a page of 50. Saving it all as JSON and restoring it took
0.2 s, and catching up a million revisions took 0.4 s. Answers are copies, so wrap a large value in
`Frozen`.

## What's proved
These rules are about what the map was told. It can't check that a page has all of its range's
entries, that you'd loaded every change before you caught up, or that a snapshot is still current. If
one of those is wrong, a key can be absent here though the source has it.

The proofs are checked for three maps: Int to Text, Text to Text, and a record of a time and an id to
a record of a text. Other types run the same code, but aren't proved. The proofs rest on the claims of
Stet's `sorted` and `json` packages.

What's said of gaps and parts includes those that hold no key, such as the one between `:after(5)`
and `:before(6)`.

### Looking things up
- After any history of calls, a key is absent just when both of these hold:
  - The last page or complete piece that was accepted for it left it out. A page is accepted if it's
    valid and isn't older than the key's revision. A piece has to be newer.
  - It hasn't since been forgotten or marked. `mark_changed` and a piece that's marked, or restored
    as marked, only count if they're newer than the key's revision, which catching up may have raised.
- `next` and `previous` pass over absent keys alone, and over no gap. The entry or gap that they
  return is real, and a gap is as long as it can be on that side of the edge.
- A query gives just the entries held in its range, in order, and `size` counts all that are held.
  Both include stale entries.
- Gaps are just the parts of a range that aren't loaded or are marked, and complete ranges are the
  rest. Each list is in order, and no two of its ranges touch.

### Loading, forgetting and marking
- While a key is remembered, an older page or piece can't change its entry or bring back a deleted
  one. A page with the same revision can.
- Wherever a page isn't older than what's remembered, the map then has just that page's entries, and
  no gap.
- `load` returns just the rest of the page's range, as the parts that it turned away. They're in
  order, none is empty, and two touch only if their revisions differ. A part's revision is the oldest
  at which the next page would be accepted there.
- Only a bad page is refused, and it changes nothing. The failure names its first bad entry, and a
  fault that this entry has.
- Forgetting and marking do what the table of calls says. Neither they nor loading change anything
  outside their range.

### Catching up with a feed
- Catching up gives each place in its range the greater of its own revision and the new one. It
  changes no entry, no gap, and nothing outside its range. If the range isn't empty, and has no gap
  and no newer revision, `save(range)` then gives one complete piece at that revision.
- Catching up only the complete ranges leaves each gap's revision as it was. So the gap accepts the
  same pages, and one where nothing is remembered is still left out of a snapshot.
- If you load the source's changes in order, from the first, catch up no further than that, and keep
  to [the rule for forgetting](#forgetting-while-you-follow-a-feed), each present or absent key is as
  the source had it at that key's revision, however late your pages arrive. That takes each page and
  complete piece to be true at its own revision, and no key to change twice at one revision.

### Snapshots
- A snapshot's pieces cover just the places in the saved range where a revision is remembered, and
  have the map's revisions, marks and entries there. Pieces and entries are in order, no piece's range
  is empty, and two touch only if their revisions or marks differ.
- A new map that restores what was saved knows just what the saved map knew in that range, with the
  same entries, gaps and revisions, and knows nothing outside it.
- Restoring an older snapshot of the same map after that changes no key in that range, unless the key
  was forgotten between the two saves.
- Restoring does what its table says, and changes nothing outside the pieces. So it never changes a
  place that has the same revision or a newer one, and a marked piece never makes a key present or
  absent.
- Restoring as marked leaves the same entries and revisions as restoring without it, and never makes
  a key present or absent.
- Only a bad snapshot is refused, and it changes nothing. The failure names its first bad piece, and
  a fault that this piece has.
- `json.decode_saved` reads back exactly the snapshot that `json.encode` wrote, for those three
  maps. Other types have [a limit](#the-saved-form).

### Panics
Every call in the table of calls ends, and none panics, short of an edit that takes the map past
2^48 entries or range edges. Running out of memory isn't covered.

`stet add` says that the package has 2 calls of `panic`. Both are that limit of 2^48: one is this
package's `out_of_room`, and the other is in `sorted`, behind it.

## What's only tested
- Edges, ranges, answers, snapshots and failures print the words that they should.
- A backward range is refused with `BackwardRange`, and `save()` with no range saves everything.
- A caller who catches up too early, but marks stale each change that's turned away, has just the
  source's entries once it has loaded the rest of the feed and fetched its gaps.
- The marks for joining a feed partway, and for a restart, keep older pages out.
- The saved form is as shown above, and bad JSON fails to read. So does a snapshot with a value
  that's too deep.
- Each whole program on this page runs and prints what its comments say. The one that saves stops at
  a damaged file, and leaves it as it was.
- A million entries work, with a trip through JSON or a `catch_up` in under 10 seconds. Otherwise,
  speed and memory were only measured.

The tests also compare the map with a plain model, for numbers, texts and records.
