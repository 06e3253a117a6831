# Notes

## Open questions
None.

## Rules that must always hold
1. Every fitted key is within my permitted error of its predicted position, even if it's the least
   or the greatest Int.
2. A lookup gives the last value that I put under that key, or nothing if I never put one or have
   removed it since.
3. A range scan gives just the entries in that range, each once and in order.
4. Neighbors, ranks, counts and backward scans always agree with a forward scan, whatever edits are
   waiting. The entry at rank n is the one that a scan of everything gives after n others.
5. Removing a range takes just the entries in it.
6. A refit or a change of error never loses, adds or changes an entry.
7. A refit or the removal of a range leaves distant segments as they were.
8. When a whole map is loaded or rebuilt, a new segment only starts where no line could meet its
   present error. So a rebuild leaves as many segments as a fresh load, even after a change of
   error. A local refit may also cut a long segment.
9. Only a few edits ever wait in one segment.
10. How far a search looks from its guess is limited by my error, however long the segment is.
11. A map's segments and memory stay in proportion to the entries that it holds now, however many
    have come and gone.

## Other rules that a user would notice
- A prediction is the line's height rounded down, and then kept within the segment's positions.
- A fit asks the line itself to meet the error, before it's kept within those positions. So the keys
  0, 1, 2 and 1000 make two segments at an error of 0.
- Positions count from the segment's first fitted key, and include holes until the next refit.
- Replacing a key's value happens in place, and doesn't count as a waiting edit.
- A segment is also refitted when over half of its fitted keys have been removed.
- When an emptied segment goes, the one before it takes over its stretch of keys. If it was the
  first, the one after it does.
- A segment is short if its fitted keys, with their holes, are at most half of `refit_size`.
- Two segments only join if one line fits both, and they have at most `refit_size` entries in all.
  A neighbor joins whole, or else keeps its line and its waiting edits. A refit tries the later
  neighbor first.
- Removing a range only joins segments if it drops one or refits one. It refits the segment at
  either end on the same terms as a single removal. It then tries three seams, from last to first:
  after the segment at the high end, between the two ends, and before the one at the low end. An
  emptied segment goes, which makes one seam of its two. The segments at a seam only join if both
  are short.
