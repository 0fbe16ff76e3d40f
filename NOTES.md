# Notes

## Open questions about the spec
None.

## Rules that must always hold
1. A key is called absent only inside a range that's known to be complete.
2. Asking for the next or the previous entry never skips an entry or a gap, even one that holds no
   key.
3. While a range is remembered, an older page can neither overwrite its entries nor bring back
   deleted ones.
4. A load names just the places where its page is older than what's remembered. Everywhere else in
   the page's range, the map then has just that page's entries, and no gap.
5. A query gives every entry that the map has in its range, and its gaps are just the parts that the
   map can't vouch for, with touching ones joined.
6. Loading, forgetting, marking or catching up a range changes nothing outside it, and nor does
   restoring outside the snapshot's pieces. A refused page or snapshot changes nothing at all.
7. Every call ends, and none panics unless the map would pass 2^48 entries or range edges.
8. The revision that's given with a part that was turned away is the oldest at which a page would be
   accepted there.
9. Catching up never adds or removes an entry, changes its value or lowers a revision.
10. A new map that restores a snapshot knows just what the saved map knew in that range, with the
    same entries, gaps and revisions, and knows nothing outside it.
11. Restoring never changes a place for which the map remembers the same revision or a newer one.
12. A piece that's marked, or is restored as marked, never makes a key present or absent. Restoring
    as marked leaves the same entries and revisions as restoring without it.
13. A snapshot's JSON reads back exactly, in this version and in every later one, so long as each of
    its keys and values would by itself. Text that's cut short or malformed, or has a backward
    range, fails to read, and never panics.
14. If a caller loads the source's changes in order, from the first, catches up no further than that,
    and marks each range that it forgets as changed at the last revision that it had from the feed,
    each present or absent key is as the source had it at that key's revision, however late its
    pages arrive.

## Other rules
- An empty range is allowed. It has no entries and no gaps, and changing it does nothing. A piece
  with an empty range still has to be in order.
- `next` and `previous` never return a stale entry. They return the gap that it's in.
- A bad page or piece is refused however old it is.
- If a piece has several faults, `BadSnapshot` gives the early start, or else the first bad entry.
- Reading JSON doesn't check the pieces' order or their entries. Restoring does.
- `catch_up` reports nothing, and can't be refused.
- When the demo gives up on a gap, its notice gives the greatest revision among the parts that its
  last fetch had turned away.
