# Reviews

## 2027-01-07: independent review
I found no wrong answer in the map itself.

### What was tried
- As an importer: README.md's example, a release, `stet prove deps`, and 17 pairs of key and value
  types. They included u64 and i128 extremes, tuples, bytes, dates, decimals and private records as
  keys, and `none`, `()` and NaN as values.
- 240,000 random edits against a separate model, with up to 4,000 entries and 1,000 gaps, and five
  minutes of the project's own generated tests.
- A quarter of a million and a million one-key pages, appended, prepended and scattered, and a
  sliding window. Time grew about in step with size, and forgetting gave the memory back.
- Each sentence of "What's proved" against its claims, with slips put in where they looked loose.

### Found and fixed
1. **The demo's client froze if its server was behind.** Load a range at revision 2, mark part of it,
   and fetch from a server at revision 1. It should stop and show what it has, but it fetched the
   same gap forever. It's the loop that callers would copy.
2. **"None panics short of 2^48" wasn't all proved.** The claims allowed `out_of_room` at any size,
   so a limit of 5,000,000 passed every proof and test. A claim now gives the size.
3. **The demo used `mark_stale` for a change whose revision it knew.** A delayed page would have made
   the old text `present` again. It now uses `mark_changed`.

### For the owner to decide
The spec allows each of these, so they're left as they were. The first three are open questions in
NOTES.md.
1. **`load` doesn't say that a page was too old.** After `mark_changed` at revision 7, a loop that
   filled each gap from a server at 6 was still going after 100,000 fetches. In the same way, one
   page with a wrongly huge revision turns away every later page and `mark_changed` in its range,
   until that's forgotten. `load` could return the parts that it turned away.
2. **A page with the same revision can undo a deletion.** Delete key 1 at revision 7, and load a page
   at 7 that has it: it's `present`. That only hurts if two states of the source share a revision.
   If the first page won, a reload from an unchanged source couldn't clear a mark without a rule of
   its own.
3. **Neighboring whole numbers don't touch.** Loading ids 1, 2 and 3 with `Range.only`, as live
   messages would be, leaves the gaps `(1, 2)` and `(2, 3)`, which each cost a needless fetch.
   `Range.span(id, id + 1)` avoids it. To join them, the map would have to be told which keys are
   neighbors.
4. **A page that's already on its way clears `mark_stale`,** and its old entries are then `present`.
   `mark_changed` avoids it, but needs the change's revision.
5. **Only three pairs of key and value types are proved.** The others that I tried all worked.
6. **An importer can't interpolate a `View`, a `Neighbor` or an `Edge` that holds text.** It's a
   compile error, and their parts and `trace` do print.
