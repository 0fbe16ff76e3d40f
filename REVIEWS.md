# Reviews

## 2027-01-07: independent review
I found no wrong answer in the map itself.

### What was tried
- As an importer: README.md's example, a release, `stet prove deps`, and 17 pairs of key and value
  types. They included u64 and i128 extremes, tuples, bytes, dates, decimals and private records as
  keys, and `none`, `()` and NaN as values.
- 240,000 random edits against a separate model, with up to 4,000 entries and 1,000 gaps, and five
  minutes of the project's own generated tests.
- A quarter of a million and a million one-key pages, appended, prepended and scattered, and a
  sliding window. Time grew about in step with size, and forgetting gave the memory back.
- Each sentence of "What's proved" against its claims, with slips put in where they looked loose.

### Found and fixed
1. **The demo's client froze if its server was behind.** Load a range at revision 2, mark part of it,
   and fetch from a server at revision 1. It should stop and show what it has, but it fetched the
   same gap forever. It's the loop that callers would copy.
2. **"None panics short of 2^48" wasn't all proved.** The claims allowed `out_of_room` at any size,
   so a limit of 5,000,000 passed every proof and test. A claim now gives the size.
3. **The demo used `mark_stale` for a change whose revision it knew.** A delayed page would have made
   the old text `present` again. It now uses `mark_changed`.

### For the owner to decide
The spec allows each of these, so they're left as they were. The first three are open questions in
NOTES.md.
1. **`load` doesn't say that a page was too old.** After `mark_changed` at revision 7, a loop that
   filled each gap from a server at 6 was still going after 100,000 fetches. In the same way, one
   page with a wrongly huge revision turns away every later page and `mark_changed` in its range,
   until that's forgotten. `load` could return the parts that it turned away.
2. **A page with the same revision can undo a deletion.** Delete key 1 at revision 7, and load a page
   at 7 that has it: it's `present`. That only hurts if two states of the source share a revision.
   If the first page won, a reload from an unchanged source couldn't clear a mark without a rule of
   its own.
3. **Neighboring whole numbers don't touch.** Loading ids 1, 2 and 3 with `Range.only`, as live
   messages would be, leaves the gaps `(1, 2)` and `(2, 3)`, which each cost a needless fetch.
   `Range.span(id, id + 1)` avoids it. To join them, the map would have to be told which keys are
   neighbors.
4. **A page that's already on its way clears `mark_stale`,** and its old entries are then `present`.
   `mark_changed` avoids it, but needs the change's revision.
5. **Only three pairs of key and value types are proved.** The others that I tried all worked.
6. **An importer can't interpolate a `View`, a `Neighbor` or an `Edge` that holds text.** It's a
   compile error, and their parts and `trace` do print.

## 2027-01-07: second review, after snapshots and catching up
I found no bug.

### What was tried
All of it ran in programs that import the package, and none of it is committed.
- 400,000 random loads, marks, forgets, catch-ups, saves and restores through JSON, against a separate
  model, with many ties and up to 1,400 pieces.
- Snapshots of 16 pairs of key and value types, with u64 and i128 extremes, bytes, tuples, `none`,
  NaN and times past the year 9999. Each read back, though a `RawJson` loses its spaces. The compiler
  refuses `Int??`, `Tree?` and a recursive value.
- 35 files damaged by hand and 2,000,000 damaged at random. None panicked, and nothing was read that
  isn't JSON. Half a surrogate pair, which `json.encode` never writes, reads as U+FFFD.
- A quarter of a million, a million and four million messages, with a catch-up after each one. Time
  grew in step with size, and a snapshot of 1.1 GB read back.
- A release that saves a calendar and restores it after a restart, and `stet prove deps`. Adding a
  field to its value, or reordering its key's fields, stops the next release, as README.md says.
- Each sentence of "What's proved" against its claims, and 11 slips put into a copy. `stet prove`
  caught nine. The other two were in refusing a backward range, and in what `save()` saves when it's
  given no range. It also catches a false invariant in `catch_up`, though it lists that line under
  "Not proved, since this program doesn't build their code".

### For the owner to decide
README.md or NOTES.md allows each of these, but each could hurt a user.
1. **Catching up over gaps can make a snapshot larger.** Load ids 0 to 999 with `Range.only`, each at
   its own revision, and catch up [0, 1000) to the last. The ticket expects one piece, but the 1,000
   pieces become 2,000, since each gap between two ids now saves as one. This is the open question
   in NOTES.md. Closing those gaps would call keys absent that were never fetched.
2. **On a busy feed, a gap may never be filled.** Fetch the gap [0, 10) at revision n, catch up
   everything to n + 1 while the page is on its way, and load it. It's turned away, and so were all
   1,000 retries, though nothing in that range ever changed. Catching up only the `complete_ranges`
   would avoid both this and the larger snapshot, but README.md doesn't suggest it.
3. **A catch-up that comes too early hides a change for good.** Load [10, 20) at 7, catch it up to 9,
   and then load message 13 at 8. `load` reports that it was turned away, but 13 stays `absent` and
   there's no gap, even after `mark_changed` at 9. README.md warns of this, but it also says that a
   complete part that's turned away "is no trouble", so a caller would ignore the report.
4. **After a restart, messages that were sent meanwhile are `absent`.** Have the newest page reach
   `:end`, as README.md advises for a feed, and save it with 12 as the last message. Once that's
   restored, `next(:after(12))` is `nothing`. That's right for the saved revision, but a client whose
   feed doesn't replay what it missed has to know to mark the range, or to use `as_marked`.
5. **Catching up before restoring throws the snapshot away, with no report.** Catch a new map up to 7
   everywhere, and restore a snapshot that has 12 "hi" at 7. Then 12 is `unknown`, and the next save
   has no entries. README.md says to restore first.

## 2027-01-07: third review, where the second didn't look
I found no bug.

### What was tried
All of it ran in programs that import the package, and none of it is committed.
- A client with a feed, late pages and old snapshots, checked against the source's own history and
  not a model of the map. In 1,200,000 steps, with keys and revisions near 0, 2^53 and both ends of
  Int, each present or absent key was right for its revision. Those runs either forgot ranges or
  caught them up. Runs that did both went wrong, as in the first case below.
- The same runs as JavaScript and as WebAssembly, which gave the same answers and snapshots. Loading,
  saving, restoring and catching up a million messages took 21 s and 3 s there, in step with size.
- Keys that might hash or compare slowly (multiples of 2^38, pairs, long shared prefixes), and calls
  that might repeat work, such as catching up everything over a million gaps a million times, or
  `next` over a million empty pages. No step took over 1.5 s.
- JSON round trips with `Frozen`, maps, sets, defaults, infinity, deep `Tree`s, UUIDs, nanoseconds,
  times before year 0, odd text, and keys that look like an edge.
- README.md's saving example, with its file empty, cut short, doubled, reformatted or behind a link,
  and 50 runs at once. A bad file stopped it with a message, and wasn't overwritten.
- Eight tasks loading one shared map, editing a map after copying it, and logging answers that hold
  newlines and escapes.

### For the owner to decide
The first three follow the documented rules, but each could hurt a user.
1. **Catching up after `forget` can bring a deleted message back for good,** even for a caller who
   has loaded every change, as README.md asks. Load [10, 20) at 7 with 12 and 15, delete 15 at 8,
   forget [10, 20), load a late copy of the page at 7, and catch up [10, 20) to 9. Now 15 is `present`
   at 9 with no gap. `mark_changed` at 8 does nothing, and the right page at 8 is turned away, though
   both work without the catch-up. Only a refetch at 9 or later mends it, and nothing asks for one.
   README.md doesn't say that a change which was loaded and then forgotten no longer counts.
2. **Restoring two snapshots, oldest first, loses a `mark_stale`.** Load [10, 20) at 7 with 12 "hi",
   save, mark it stale, and save again. Restore both in that order into a new map: 12 is `present`
   and there's no gap, since the marked piece only ties. That would hurt a caller who saves in full
   now and then, and saves just the changed ranges in between.
3. **`as_marked` can keep older entries than the snapshot's.** The map has [10, 20) at 7 with 12 and
   15, as from a lagging replica, and the snapshot has it complete at 8 with 12 and 16. After
   `restore(snapshot, as_marked: true)`, a query shows the deleted 15 as stale and leaves out 16, and
   the next save does too. The range is a gap, so this only lasts until it can be fetched.
4. **One `json.Tree` value that's over 100 deep makes the whole snapshot unreadable.** It's written
   with no complaint, and reading fails with `"pieces[0].entries[0][1]": isn't valid`. Rule 13 of
   NOTES.md makes no exception for it. I don't count it as this package's bug, since such a tree
   doesn't read back by itself either, and `json.decode` won't make one. A program has to build it.
