# predictmap
A sorted map with Int keys, indexed by a few straight lines. Timestamps and serial numbers tend to rise at a steady rate, so a line can guess where each one is stored. You choose how many positions a guess may be off by. The map cuts its keys into segments that each meet that error, in exact arithmetic, and a lookup only searches around the guess.

Add it to your program with `stet add PATH/TO/THIS/FOLDER local/predictmap`.

```stet
import local/predictmap { PredictMap }

fn main() {
  // One reading a minute, with guesses that are off by at most 8 positions.
  readings = List.filled_by(100_000, minute => (minute * 60, "reading {minute}"))
  var log = PredictMap.of_pairs(readings, 8)
  Console.print("{log.size} keys in {log.segment_count()} segment")  // 100000 keys in 1 segment

  log.put(90, "late")
  log.remove(120)
  Console.print(log.get(60) else "nothing")  // reading 1

  // This prints the entries at 60, 90 and 180.
  for entry in log.between(60, 180) { Console.print("{entry.key}: {entry.value}") }
}
```

demo/main.stet is a longer example, which shows the segments as they change.

| Call | What it does |
|-|-|
| `PredictMap<V>.new(error)` | Makes an empty map. The error is a `Size`, and may be 0. |
| `PredictMap.of_pairs(pairs, error)` | Fits a map to pairs in any order, with the fewest segments. A repeated key keeps its last value. |
| `get(key)`, `has(key)` | Looks a key up. You can change the value that `get` returns in place. |
| `put(key, value)`, `remove(key)` | Edits the map, and returns the key's old value if it had one. |
| `between(low, high)`, `iter()` | Scans a range, or everything, in ascending order. **Both ends are included.** |
| `size`, `is_empty()` | Counts the entries. |
| `refit()` | Absorbs every waiting edit now, by local refits. |
| `rebuild()` | Fits the whole map again, with the fewest segments. |
| `prediction(key)` | Gives a fitted key's predicted position and its real one. |
| `outlines()`, `segment_count()`, `pending()` | Describes the segments and their lines, and counts the waiting edits. |

## Edits and refits
A new key waits in its segment's buffer, and a removed one leaves a hole. Lookups and scans see both at once, so you never have to call `refit`. When too many are waiting, that segment is refitted, along with a short neighbor on either side. `new` and `of_pairs` take `Options` as their last argument, as in `Options { buffer_size: 16 }`:

| Option | Default | Meaning |
|-|-|-|
| `buffer_size` | 64 | The most edits that may wait in one segment. |
| `refit_size` | 2048 | The most keys that a local refit puts in one segment, which keeps later refits short. New keys at a segment's end that its line already predicts don't count against it. |

## Speed
It suits maps that are mostly read or appended to. An entry takes 4 bytes for its key plus the size of its value, or 8 for its key in a segment whose keys span 2^32 or more.

bench/log/main.stet takes a log of 5 million microsecond timestamps through its life, at an error of 32. Build it with `stet build bench/log/main.stet -o tmp/log`, and run `tmp/log 5000000 late`. These times are from one machine, and the lookups, scans and random edits mostly wait for its memory.

| | ms |
|-|-:|
| Load 5 million pairs | 45 |
| 5 million lookups at random | 310 |
| 500,000 scans of 100 ms | 165 |
| 5 million newer puts, with one in 50 late | 75 |
| The same, but swapped with a later key (`swapped` in place of `late`) | 245 |
| Remove the 5 million oldest keys | 120 |
| 500,000 removals at random | 150 |
| 500,000 puts at random | 180 |
| Scan everything | 12 |

bench/main.stet compares it with a SortedMap. These are nanoseconds a key, for a million jittery timestamps and an error of 32, from `stet build bench/main.stet -o tmp/bench` and `tmp/bench 1000000 32`.

| | PredictMap | SortedMap |
|-|-:|-:|
| Get, in random order | 50 | 410 |
| Scan | 1 | 1 |
| Put, in ascending order | 10 | 7 |
| Put, in descending order | 95 | 17 |
| Put, in random order | 280 | 430 |
| Remove, in random order | 190 | 370 |

The first refit of a very long segment goes over all of its keys. A refit that changes the number of segments also shifts the list of them, so choose an error that leaves few. An error of 0 on a million irregular keys makes 290,000 segments, and a removal then takes 12,000 ns and a scan 25 ns a key.

## What's proved
- No call leaves more than `buffer_size` edits waiting in a segment, and `refit` and `rebuild` leave none.
- A local refit leaves every segment as it was but the one that it's for and the two beside it.
- `size` goes up by one just when `put` returns none, and down by one just when `remove` returns a value. A new map is empty.
- A line's `predict` is exact for any Int key, and never overflows.

The proofs are checked for maps of Int or of Text. They cover the calls that return.

## What's only tested
These were proved before the map was tuned, and are now `tested` claims:
- Every fitted key is within the permitted error of its predicted position, for any Int keys.
- `get` finds the last value that was put under a key, or given to `of_pairs`, unless it has been removed. `put` and `remove` return the old value, and change no other key and no distant segment.
- A scan gives just the entries in its range, each once and in ascending order.
- A refit or a rebuild never loses, adds or changes an entry.

These have tests too:
- That no index is out of range and no arithmetic overflows. Those that aren't proved are checked as the program runs, and would panic.
- That a whole fit ends each segment only where no line could meet the error, and so makes the fewest. The fitter is compared with a brute-force test.
- That `refit()` leaves alone the segments that are far from any edit, that refits keep to `refit_size`, and that they don't pile up short segments.
- That `of_pairs` counts its entries rightly, what `outlines` and `pending` report, and changes that are made through `get`.

tests/model.tests runs generated edits, scans and refits beside a SortedMap. tests/same.tests runs them beside the map as it was before it was tuned, which is kept in tests/plain/, and expects the same answers, segments, lines and predictions. test/log.sh checks the whole benchmark log's answers against that version's.
