# predictmap
A sorted map with Int keys, indexed by a few straight lines. Timestamps and serial numbers tend to rise at a steady rate, so a line can guess where each one is stored. You choose how many positions a guess may be off by. The map cuts its keys into segments that each meet that error, in exact arithmetic, and a lookup only searches around the guess.

Add it to your program with `stet add PATH/TO/THIS/FOLDER local/predictmap`.

```stet
import local/predictmap { PredictMap }

fn main() {
  // One reading a minute, with guesses that are off by at most 8 positions.
  readings = List.filled_by(100_000, minute => (minute * 60, "reading {minute}"))
  var log = PredictMap.of_pairs(readings, 8)
  Console.print("{log.size} keys in {log.segment_count()} segment")  // 100000 keys in 1 segment

  log.put(90, "late")
  log.remove(120)
  Console.print(log.get(60) else "nothing")  // reading 1

  // This prints the entries at 60, 90 and 180.
  for entry in log.between(60, 180) { Console.print("{entry.key}: {entry.value}") }
}
```

demo/main.stet is a longer example, which shows the segments as they change.

| Call | What it does |
|-|-|
| `PredictMap<V>.new(error)` | Makes an empty map. The error is a `Size`, and may be 0. |
| `PredictMap.of_pairs(pairs, error)` | Fits a map to pairs in any order, with the fewest segments. A repeated key keeps its last value. |
| `get(key)`, `has(key)` | Looks a key up. You can change the value that `get` returns in place. |
| `put(key, value)`, `remove(key)` | Edits the map, and returns the key's old value if it had one. |
| `between(low, high)`, `iter()` | Scans a range, or everything, in ascending order. **Both ends are included.** |
| `size`, `is_empty()` | Counts the entries. |
| `refit()` | Absorbs every waiting edit now, by local refits. |
| `rebuild()` | Fits the whole map again, with the fewest segments. |
| `prediction(key)` | Gives a fitted key's predicted position and its real one. |
| `outlines()`, `segment_count()`, `pending()` | Describes the segments and their lines, and counts the waiting edits. |

## Edits and refits
A new key waits in its segment's buffer, and a removed one leaves a hole. Lookups and scans see both at once, so you never have to call `refit`. When too many are waiting, that segment is refitted, along with a short neighbor on either side. `new` and `of_pairs` take `Options` as their last argument, as in `Options { buffer_size: 16 }`:

| Option | Default | Meaning |
|-|-|-|
| `buffer_size` | 64 | The most edits that may wait in one segment. |
| `refit_size` | 2048 | The most keys that a local refit puts in one segment, which keeps later refits short. New keys at a segment's end that its line already predicts don't count against it. |

## Speed
It suits maps that are mostly read or appended to. These are nanoseconds a key, for a million jittery timestamps and an error of 32, on one machine. bench/main.stet measures them: build it with `stet build bench/main.stet -o tmp/bench`, and run `tmp/bench 1000000 32`.

| | PredictMap | SortedMap |
|-|-:|-:|
| Get, in random order | 360 | 720 |
| Scan | 3 | 2 |
| Put, in ascending order | 110 | 9 |
| Put, in descending order | 590 | 27 |
| Put, in random order | 1,100 | 780 |
| Remove, in random order | 780 | 790 |

The first refit of a very long segment goes over all of its keys. A refit that changes the number of segments also shifts the list of them, so choose an error that leaves few. An error of 0 on a million irregular keys makes 290,000 segments, and a removal then takes 15,000 ns.

## What's proved
- Every fitted key is within the permitted error of its predicted position, for any Int keys. The search that proposes a line isn't proved. A proved check decides how many keys the segment takes, on every fit, and would panic if the line missed even the first.
- `get` finds the last value that was put under a key, or given to `of_pairs`, unless it has been removed. `put` and `remove` return the old value, change `size` to match, and change no other key.
- A scan gives just the entries in its range, each once and in ascending order.
- A refit or a rebuild never loses, adds or changes an entry, and leaves no edit waiting in the segments that it fits.
- A `put` or a `remove`, with any refit that it sets off, leaves every segment as it was but the key's own and the two beside it.
- No call leaves more than `buffer_size` edits waiting in a segment.
- No index is out of range and no arithmetic overflows, apart from counts of entries. The fitter also checks the range of each line that it makes as it runs.

The proofs are checked for maps of Int and, for lookups and edits, of Text. They cover the calls that return.

## What's only tested
- That a whole fit ends each segment only where no line could meet the error, and so makes the fewest. The fitter is compared with a brute-force test.
- That `refit()` leaves alone the segments that are far from any edit, that refits keep to `refit_size`, and that they don't pile up short segments.
- That `of_pairs` counts its entries rightly, what `outlines` and `pending` report, and changes that are made through `get`.

tests/model.tests also runs generated edits, scans and refits beside a SortedMap.
