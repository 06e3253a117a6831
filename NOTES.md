# Notes

## Open questions
- **May a refit cut a long segment, although its error can still be met?** SPEC.md starts a new
  segment "when the error can no longer be met", and also asks for refits that are local. A million
  steady keys make one segment, so each refit would then go over the whole map. We decided that
  fitting a whole map follows the first rule exactly, and that a local refit also ends a segment at
  a size that the user can choose.

## Rules that must always hold
1. Every fitted key is within my permitted error of its predicted position, even if it's the least
   or the greatest Int.
2. A lookup gives the last value that I put under that key, or nothing if I never put one or have
   removed it since.
3. A range scan gives just the entries in that range, each once and in order.
4. A refit never loses, adds or changes an entry.
5. A refit leaves distant segments as they were.
6. When a whole map is fitted, a new segment only starts where no line could meet the error.
7. Only a few edits ever wait in one segment.
