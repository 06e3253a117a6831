# Reviews

## 2027-01-08, at 7678b42
I found two bugs. Neither is a wrong answer, a lost entry or a panic.

### What I tried
Each of these was a program that imports the package.
- 50,000 generated runs of 40 batches of edits, range removals, refits, rebuilds and changes of
  error, beside a sorted list. They had values that can't be copied, keys at both ends of Int, and
  errors and options from their least to 2^56. Every lookup, scan, neighbor, rank and count agreed,
  and every prediction was within the error.
- 34,080 sets of up to 700,000 keys, beside an exact fitter that I wrote separately. A fresh load,
  and a rebuild after `set_error`, both cut just where it did.
- The times of loading, appending, expiring, refitting and changing the error, for seven shapes of a
  million keys, and some of those on up to 20 million.
- Filling in the gaps between 4,000 runs of keys, which README.md says can leave spare segments. It
  left 334, where `refit_size` calls for 323.
- Releasing a program with 18 more types of value. All but one passed.

### Bugs
**1. `refit()` takes minutes on a map of many segments.** With the default options:

```stet
var map = PredictMap.of_pairs(List.filled_by(5_000_000, at => (at / 4 * 1000 + at % 4, at)), 0)
map.set_error(8)
for key in 500..1_250_000_000 by 3000 { map.put(key, 0) }
map.refit()
```

That's the ticket's case 5 at the size of its case 7, with 1.25 million segments and 416,667 edits
waiting. It should take seconds at most, since `rebuild()` absorbs the same edits and fits every key
in 0.17 s. The one call to `refit()` took **95 s**, with 19 s for half the keys and 3.8 s for a quarter.

It happens without `set_error` too. With 5 million irregular keys at an error of 0, 500,000 random
puts took 0.7 s, and `refit()` then took **157 s**, where `rebuild()` took 1.8 s. README.md does warn
that each local refit is slower among many segments. But it benchmarks a map of 1.2 million
segments, and doesn't say that one call can stall it for minutes.

**2. A program that scans a tree of maps can't be released.**

```stet
import local/predictmap { PredictMap }

data Node { children: PredictMap<Node> }

fn main() {
  var root = Node { children: PredictMap.new(8) }
  root.children.put(1, Node { children: PredictMap.new(8) })
  for entry in root.children.iter() { Console.print("{entry.key}") }
}
```

`stet release` should build it, since a bare function is the only value that README.md rules out,
and `stet run` rightly prints 1. It stops with "the claim at deps/local.predictmap/index/runs.stet:89
isn't proved", for `Segment.waiting_run<Node>`. It does the same with `between`, or if Node also has
an Int or a Text. With `backward()` or `has` in place of the scan, the release passes.

### Known gaps, for the owner to decide
- **Lowering the error can refit at once, though the ticket says that lines and waiting edits stay.**
  Load 0, 1, 2 and 1000 at 8, put 500, and set the error to 0. One segment with one waiting edit
  becomes two with none. It's the open question in NOTES.md, and SPEC.md's bound calls for it there.
- **A removed key can set off that refit.** Load 0, 10, 11 and 30 at 8, remove 11, and set the error
  to 0. The three keys that are left were predicted exactly, but the waiting removal is absorbed.
- **Removing keys one at a time is slow among many segments.** With a million irregular keys at an
  error of 0, removing the oldest 50,000 took 3 s on a busy machine, and the newest 50,000 took 25 ms.
- **A program that stores a bare function can't be released,** as README.md says. 16 claims fail.
