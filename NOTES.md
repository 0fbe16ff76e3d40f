# Notes

## Open questions about the spec
- **Do 1 through 5 and 6 through 9 touch?** Keys can be of any ordered type, so the map doesn't know
  that nothing lies between 5 and 6. Two ranges touch when one ends at the edge where the other
  starts, as `span(1, 6)` and `span(6, 10)` do. A range that ends `:after(5)` and one that starts
  `:before(6)` leave a gap, which an empty page closes.
- **Which of two pages with the same revision wins?** The one that's loaded later, since it isn't
  older. That lets a reload clear a mark when the source hasn't changed. But if two states of the
  source can share a revision, as with times in whole seconds, a late page can undo a deletion.
- **Should `load` say when a page was too old?** It doesn't, and any marked part that the page was
  too old for stays a gap. So a caller that fetches until there's no gap never stops while its server
  is behind, unless it notices the same gap again. `load` could return the parts that it turned away.
- **What's left of a range that's marked for reloading?** It's still remembered, so it keeps its
  entries and still turns older pages away. But it's a gap until it's reloaded.

## Rules that must always hold
1. A key is called absent only inside a range that's known to be complete.
2. Asking for the next or the previous entry never skips an entry or a gap, even one that holds no
   key.
3. While a range is remembered, an older page can neither overwrite its entries nor bring back
   deleted ones.
4. Wherever a page isn't older than what's remembered, the map then has just that page's entries.
5. A query gives every entry that the map has in its range, and its gaps are just the parts that the
   map can't vouch for, with touching ones joined.
6. Loading, forgetting or marking a range changes nothing outside it, and a refused page changes
   nothing at all.
7. Every call ends, and none panics unless the map would pass 2^48 entries or range edges.

## Other rules
- Revisions are any Ints, and are compared across the whole map, so they have to come from one
  sequence wherever pages overlap.
- `mark_changed` also remembers its revision where nothing has been loaded, and `revision_of` then
  returns it. `mark_stale` does nothing there.
- A gap from `next` or `previous` is cut off at the edge that was asked about, and a query's gaps at
  the ends of its range.
- `next` and `previous` never return a stale entry. They return the gap that it's in.
- A `BadPage` names the first entry that's at fault.
- An empty range is allowed. It has no entries and no gaps, and changing it does nothing.
