# Notes

## Open questions about the spec
None.

## Rules that must always hold
1. A key is called absent only inside a range that's known to be complete.
2. Asking for the next or the previous entry never skips an entry or a gap, even one that holds no
   key.
3. While a range is remembered, an older page can neither overwrite its entries nor bring back
   deleted ones.
4. Wherever a page isn't older than what's remembered, the map then has just that page's entries.
5. A query gives every entry that the map has in its range, and its gaps are just the parts that the
   map can't vouch for, with touching ones joined.
6. Loading, forgetting, marking or catching up a range changes nothing outside it, and nor does
   restoring outside the snapshot's pieces. A refused page or snapshot changes nothing at all.
7. Every call ends, and none panics unless the map would pass 2^48 entries or range edges.
8. A load names just the places that it turned away: everywhere else in the page's range, the map
   now has that page's entries and no gap.
9. The revision that's given with a part is the oldest at which a page would be accepted there.
10. A new map that restores a snapshot knows just what the saved map knew in that range, with the
    same entries, gaps and revisions, and knows nothing outside it.
11. Restoring never changes a place for which the map remembers the same revision or a newer one.
12. A marked piece never makes a key present or absent.
13. A snapshot's JSON reads back exactly, in this version and in every later one. Text that's cut
    short or malformed, or has a backward range, fails to read, and never panics.
14. Catching up never adds or removes an entry, or changes its value.
15. Catching up never lowers a revision.
16. If a caller loads the source's changes in order, from the first, catches up no further than that,
    and marks each range that it forgets as changed at the last revision that it had from the feed,
    each present or absent key is as the source had it at that key's revision, however late its
    pages arrive.
17. Restoring as marked leaves the same entries and revisions as restoring without it, and never
    makes a key present or absent.

## Other rules
- Ranges touch only where they share an edge, also for whole numbers. So `span(1, 6)` touches
  `span(6, 10)`, but `:after(5)` and `:before(6)` leave a gap, which an empty page closes.
- Of two pages with one revision, the one that's loaded later wins. So if two states of the source
  share a revision, a late page can undo a deletion.
- A marked range keeps its entries and revisions. Any page that isn't older clears the mark.
- The parts that `load` turned away are in ascending order, and none is empty or reaches outside the
  page's range. Touching parts are one part just if they have the same revision.
- A part is listed whether it's complete or marked, and even if it holds no entry or no key. A tie
  counts as accepted, and a bad page fails however old it is.
- A `Neighbor`, an `Edge`, a `View` and a part that was turned away print whenever their keys and
  values do, as `entry(15, lunch?)`, `before(m)`, `view(entries: [(12, hi)], gaps: [[0, 10)])` and
  `[10, 15) at 7`.
- When the demo gives up on a gap, its notice gives the greatest revision among the parts that its
  last fetch had turned away.
- Revisions are any Ints, and are compared across the whole map, so they have to come from one
  sequence wherever pages overlap.
- `mark_changed` also remembers its revision where nothing has been loaded, and `revision_of` then
  returns it. `mark_stale` does nothing there.
- A gap from `next` or `previous` is cut off at the edge that was asked about, and a query's gaps at
  the ends of its range.
- `next` and `previous` never return a stale entry. They return the gap that it's in.
- A `BadPage` names the first entry that's at fault.
- An empty range is allowed. It has no entries and no gaps, and changing it does nothing.
- A snapshot's pieces cover just the places in the saved range where a revision is remembered, even
  those with no entry or no key. Pieces and entries are in ascending order, and no piece has an empty
  range. Touching pieces are one just if they have the same revision and the same mark.
- Where the map remembers an older revision, a complete piece replaces what's there. If it's restored
  as marked, it leaves the place marked at its revision. A piece that was saved as marked marks the
  place as changed, and the map keeps its own entries.
- A snapshot is refused if a piece starts before the previous one ends, has an entry outside its
  range or repeats a key, however old the piece is. A piece with an empty range has to be in order
  too, and then does nothing.
- A `BadSnapshot` names the first piece that's at fault. If that piece has several faults, it gives
  the early start, or else the first bad entry.
- Reading JSON doesn't check the pieces' order or their entries. Restoring does.
- Catching up gives its revision to each place in its range that has an older one or none, and
  changes no other. That revision then counts as a page's does. The call reports nothing, can't be
  refused, and takes time for what's in its range.
- Catching up neither opens nor closes a gap, even one that holds no key. Where nothing was loaded,
  it remembers its revision as `mark_changed` does, so that place saves as a marked piece.
