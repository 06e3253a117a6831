# Notes

## Open questions
None.

## Rules that must always hold
1. Every fitted key is within my permitted error of its predicted position, even if it's the least
   or the greatest Int.
2. A lookup gives the last value that I put under that key, or nothing if I never put one or have
   removed it since.
3. A range scan gives just the entries in that range, each once and in order.
4. A refit never loses, adds or changes an entry.
5. A refit leaves distant segments as they were.
6. When a whole map is fitted, a new segment only starts where no line could meet the error. A local
   refit may also cut a long segment.
7. Only a few edits ever wait in one segment.
8. How far a search looks from its guess is limited by my error, however long the segment is.
9. Neighbors, ranks, counts and backward scans always agree with a forward scan, whatever edits are
   waiting. The entry at rank n is the one that a scan of everything gives after n others.
10. Removing a range takes just the entries in it, and leaves distant segments as they were.
11. Changing the error never loses, adds or changes an entry.
12. After a change of error and a rebuild, the map has as many segments as one that's freshly loaded
    with the same entries at the new error.
13. A map's segments and memory stay in proportion to the entries that it holds now, however many
    have come and gone.

## Other rules that a user would notice
- A prediction is the line's height rounded down, and then kept within the segment's positions.
- A fit asks the line itself to meet the error, before it's kept within those positions. So the keys
  0, 1, 2 and 1000 make two segments at an error of 0.
- Positions count from the segment's first fitted key, and include holes until the next refit.
- Replacing a key's value happens in place, and doesn't count as a waiting edit.
- A segment is also refitted when over half of its fitted keys have been removed.
- A neighbor is short if it has at most half of `refit_size` keys. It joins a refit whole, or else
  is left as it was, along with its waiting edits. The later neighbor is tried first.
- An empty map has one segment, with no keys. Any other segment goes as soon as it's emptied, and a
  neighbor takes over its stretch of keys.
- Every range has its low end first, includes both ends, and is empty if its low end is above its
  high end.
- A key's rank is the number of entries with smaller keys, so it counts waiting keys and skips
  removed ones. There's nothing at a negative rank, or at one of the map's size or more.
- Neighbors, ranks, counts and backward scans never set off a refit.
- Removing a range that holds no entries changes nothing, not even a segment. Otherwise only the
  segments that own part of it, and one neighbor on either side, may change.
- Removing a range keeps to the error, `buffer_size` and `refit_size` as a single removal does. Two
  short segments at a cut then join if one line fits both.
- A line meets a lower error on the same terms as in a fit: the line itself has to, at every fitted
  key. That includes removed keys until the next refit, since a put can bring one back to its place.
- A segment whose line misses a lower error is refitted at once and alone, so no neighbor joins it.
- A map can have at most 2^32 segments. A call that would make more panics.
