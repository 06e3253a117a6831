# Reviews

## 2027-01-08, at 7678b42
I found two bugs. Neither is a wrong answer, a lost entry or a panic.

### What I tried
Each of these was a program that imports the package.
- 50,000 generated runs of 40 batches of edits, range removals, refits, rebuilds and changes of
  error, beside a sorted list. They had values that can't be copied, keys at both ends of Int, and
  errors and options from their least to 2^56. Every lookup, scan, neighbor, rank and count agreed,
  and every prediction was within the error.
- 34,080 sets of up to 700,000 keys, beside an exact fitter that I wrote separately. A fresh load,
  and a rebuild after `set_error`, both cut just where it did.
- The times of loading, appending, expiring, refitting and changing the error, for seven shapes of a
  million keys, and some of those on up to 20 million.
- Filling in the gaps between 4,000 runs of keys, which README.md says can leave spare segments. It
  left 334, where `refit_size` calls for 323.
- Releasing a program with 18 more types of value. All but one passed.

### Bugs
**1. `refit()` takes minutes on a map of many segments.** With the default options:

```stet
var map = PredictMap.of_pairs(List.filled_by(5_000_000, at => (at / 4 * 1000 + at % 4, at)), 0)
map.set_error(8)
for key in 500..1_250_000_000 by 3000 { map.put(key, 0) }
map.refit()
```

That's the ticket's case 5 at the size of its case 7, with 1.25 million segments and 416,667 edits
waiting. It should take seconds at most, since `rebuild()` absorbs the same edits and fits every key
in 0.17 s. The one call to `refit()` took **95 s**, with 19 s for half the keys and 3.8 s for a quarter.

It happens without `set_error` too. With 5 million irregular keys at an error of 0, 500,000 random
puts took 0.7 s, and `refit()` then took **157 s**, where `rebuild()` took 1.8 s. README.md does warn
that each local refit is slower among many segments. But it benchmarks a map of 1.2 million
segments, and doesn't say that one call can stall it for minutes.

**2. A program that scans a tree of maps can't be released.**

```stet
import local/predictmap { PredictMap }

data Node { children: PredictMap<Node> }

fn main() {
  var root = Node { children: PredictMap.new(8) }
  root.children.put(1, Node { children: PredictMap.new(8) })
  for entry in root.children.iter() { Console.print("{entry.key}") }
}
```

`stet release` should build it, since a bare function is the only value that README.md rules out,
and `stet run` rightly prints 1. It stops with "the claim at deps/local.predictmap/index/runs.stet:89
isn't proved", for `Segment.waiting_run<Node>`. It does the same with `between`, or if Node also has
an Int or a Text. With `backward()` or `has` in place of the scan, the release passes.

### Known gaps, for the owner to decide
- **Lowering the error can refit at once, though the ticket says that lines and waiting edits stay.**
  Load 0, 1, 2 and 1000 at 8, put 500, and set the error to 0. One segment with one waiting edit
  becomes two with none. It's the open question in NOTES.md, and SPEC.md's bound calls for it there.
- **A removed key can set off that refit.** Load 0, 10, 11 and 30 at 8, remove 11, and set the error
  to 0. The three keys that are left were predicted exactly, but the waiting removal is absorbed.
- **Removing keys one at a time is slow among many segments.** With a million irregular keys at an
  error of 0, removing the oldest 50,000 took 3 s on a busy machine, and the newest 50,000 took 25 ms.
- **A program that stores a bare function can't be released,** as README.md says. 16 claims fail.

## 2027-01-08, a second review, at 9935d07
I found three more bugs. Two waste memory without limit, and one is a missed join. None is a wrong
lookup, a lost entry or a panic. The code hasn't changed, so I didn't try the two above again.

### What I tried
Each of these was a program that imports the package.
- The peak memory, segments and time of long-lived maps, with up to 100 million puts: sliding
  windows, logs that are thinned or summarized, a timer queue, a stack, random keys, and 10,000
  series side by side.
- 1,000 generated runs beside a plain list, for each of six types of value: an optional Int and an
  optional Text that are often none, floats with NaN and -0.0, Bools, an empty record and a 4 KB
  array. They also changed values through `get`, checked that an earlier copy of the map stayed as
  it was, and compared `prediction` with the line in `outlines`. All agreed, as did 100 runs of each
  in a release and 10 in JavaScript.
- Loading every subset of 20 keys, at three errors and three scales. None of the 9.4 million loads
  panicked.
- One segment of 140 million keys, whose error I then lowered twice. Every 101st key had the right
  value and rank, and a prediction within the error.
- Releasing a program that has a map as a constant, a claim of its own about a map, and
  `must only panic explicitly`. It passed.

### Bugs
All three use the default options.

**1. Empty segments pile up, and each keeps its memory.** This log keeps a week of readings, replaces
each older day with 40 entries, and removes those after 30 days. It never has over 13,000 entries.

```stet
days = 10_000
var map = PredictMap<Int>.new(8)
for day in 0..days + 30 {
  (today, week_ago, month_ago) = (day * 10_000, (day - 7) * 10_000, (day - 30) * 10_000)
  if day < days { for at in 0..1440 { map.put(today + at, 0) } }
  for at in 0..1440 { map.remove(week_ago + at) }
  for at in 0..40 {
    if 7 <= day < days + 7 { map.put(week_ago + at / 20 * 1000 + at, 0) }
    map.remove(month_ago + at / 20 * 1000 + at)
  }
}
map.refit()
```

The map ends empty, so it should have one segment or "a few more", as NOTES.md says of single
removals. It has **10,000**, one for each day, and the program peaks at 129 MB. With 100,000 days,
it has 100,000 and peaks at **1.3 GB**. A scan of that empty map takes 1.1 ms, against 11 ns after a
`rebuild()`, which leaves one segment. They pile up at an error of 0 too, but not at 32.

**2. Removing keys from newest to oldest doesn't give their memory back.** This trims each batch of
2,000 keys to its first 100, once the next batch has arrived:

```stet
var map = PredictMap<Int>.new(32)
for start in 0..50_000_000_000 by 1_000_000 {
  for at in 0..2000 { map.put(start + at, at) }
  for at in reverse 100..2000 { map.remove(start - 1_000_000 + at) }
  map.refit()
}
```

The map grows to 5 million entries. README.md says that each takes 4 bytes plus its value, which
makes 60 MB. The program peaks at **1,580 MB**, or 330 bytes an entry. Without the word `reverse`, it
has the same entries in as many segments, and peaks at 77 MB. Without the refits, it's 1,709 MB.

**3. After the error is raised, a refit can leave out a short neighbor that one line fits.** This is
the ticket's case 5, with the key 50,004 in place of 50,500:

```stet
var map = PredictMap.of_pairs(List.filled_by(400, at => (at / 4 * 1000 + at % 4, at)), 0)
map.set_error(8)
map.put(50_004, 0)
map.refit()
```

It should leave 98 segments. README.md says that "a short neighbor on either side joins it if one
line fits both", and the 13 keys from 49,000 to 51,003 load as one segment at 8. It leaves **99**,
with the one at 49,000 still apart. So does the key 50,012, while 50,013 leaves 98. Appending 99,004
joins nothing, though 99,500 joins the last two. This only costs spare segments.

### Known gaps, for the owner to decide
- **Expiring a few keys at a time by `remove_between` is hardly quicker than removing them singly,**
  though README.md gives it as the cure for slow removals among many segments. With 2 million
  irregular keys at an error of 0, the oldest 200,000 took 15 s in ranges of ten, and 17 s singly.
- **A large `buffer_size` can make edits take over a minute.** README.md only says that it slows
  them. Load 5 million steady keys with a `buffer_size` of 2^20, remove the first 500,000 as a range,
  and put them back in order. That took 72 s, against 0.25 s with the default.
- **It can slow lookups too, which README.md doesn't say.** With that `buffer_size`, load the keys 0
  to 199,999, and remove 199,998 down to 100,000. `get(199_999)` then takes 170,000 ns.
