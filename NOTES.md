# Notes

## Open questions
- **May a refit cut a long segment, although its error can still be met?** SPEC.md starts a new
  segment "when the error can no longer be met", and also asks for refits that are local. A million
  steady keys make one segment, so each refit would then go over the whole map. We decided that
  fitting a whole map follows the first rule exactly, and that a local refit also ends a segment at
  a size that the user can choose, or at a neighbor that it can't take in whole.
- **Must a search keep within the error of its guess?** SPEC.md says "only around each guess". A
  search corrects its guess for drift and then widens in growing steps, which is quicker but can look
  past the error. We decided that it's enough for the error to limit its reach, as in rule 8.
- **Must edits stay quick when the error leaves hundreds of thousands of segments?** SPEC.md doesn't
  say. The segments are in one list, which a refit shifts when it changes their number, so emptying
  such a map takes quadratic time. A tree of segments would mend that, and add a step to every
  lookup. We kept the list, and README.md says to choose an error that leaves few.

## Rules that must always hold
1. Every fitted key is within my permitted error of its predicted position, even if it's the least
   or the greatest Int.
2. A lookup gives the last value that I put under that key, or nothing if I never put one or have
   removed it since.
3. A range scan gives just the entries in that range, each once and in order.
4. A refit never loses, adds or changes an entry.
5. A refit leaves distant segments as they were.
6. When a whole map is fitted, a new segment only starts where no line could meet the error.
7. Only a few edits ever wait in one segment.
8. How far a search looks from its guess is limited by my error, however long the segment is.

## Other rules that a user would notice
- A prediction is the line's height rounded down, and then kept within the segment's positions.
- A fit asks the line itself to meet the error, before it's kept within those positions. So the keys
  0, 1, 2 and 1000 make two segments at an error of 0.
- Positions count from the segment's first fitted key, and include holes until the next refit.
- Replacing a key's value happens in place, and doesn't count as a waiting edit.
- A segment is also refitted when over half of its fitted keys have been removed.
- A neighbor is short if it has at most half of `refit_size` keys. It joins a refit whole, or else
  is left as it was, along with its waiting edits.
- An empty map has one segment, with no keys.
- A scan whose low end is above its high end is empty.
- A map can have at most 2^32 segments. A call that would make more panics.
