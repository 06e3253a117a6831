# predictmap
This Stet package is a sorted map with Int keys. It's meant for timestamps, serial numbers and other keys that rise at a fairly steady rate, in maps that are mostly read or appended to.

A straight line can guess where such a key is stored. You choose the *error*, which is how many positions a guess may be off by. The map cuts its keys into *segments*, fits a line to each in exact arithmetic, and only searches around the guess. Among a million timestamps, a lookup took 50 ns where a SortedMap took 445. [bench/README.md](bench/README.md) has more times.

## Using it
Add the package to your program with `stet add PATH/TO/THIS/FOLDER local/predictmap`. This example loads a log, edits it, reads a range and expires the oldest entries.

```stet
import local/predictmap { PredictMap }

fn main() {
  // One reading a minute, with guesses that are off by at most 8 positions.
  readings = List.filled_by(100_000, minute => (minute * 60, "reading {minute}"))
  var log = PredictMap.of_pairs(readings, 8)
  Console.print("{log.size} keys in {log.segment_count()} segment")
  Console.print(log.get(60) else "nothing")

  log.put(90, "late")
  log.remove(120)
  for entry in log.between(60, 180) { Console.print("{entry.key}: {entry.value}") }

  // Keep just the newest 1000.
  if log.at_rank(log.size - 1001) is some(cut) { log.remove_between(0, cut.key) }
  Console.print("{log.size} left, from {log.first()?.key else 0}")
}
```

It prints these lines. demo/main.stet is a longer example, which shows the segments as they change.

```text
100000 keys in 1 segment
reading 1
60: reading 1
90: late
180: reading 3
1000 left, from 5940000
```

## The calls
| Call | What it does |
|-|-|
| `PredictMap<V>.new(error)` | Makes an empty map. The error is a `Size`, and may be 0. |
| `PredictMap.of_pairs(pairs, error)` | Fits a map to pairs in any order, with the fewest segments. A repeated key keeps its last value. |
| `get(key)`, `has(key)` | Looks a key up. You can change the value that `get` returns in place. |
| `put(key, value)`, `remove(key)` | Edits the map, and returns the key's old value if it had one. |
| `between(low, high)`, `iter()` | Scans a range, or everything, in ascending order. **Both ends are included.** |
| `backward_between(low, high)`, `backward()` | Scans the same entries in descending order. The low end still comes first. |
| `first()`, `last()` | Gives the entry with the least or the greatest key, or none if the map is empty. |
| `at_or_before(key)`, `at_or_after(key)` | Gives the key's entry, or else the nearest one on that side, or none. |
| `rank(key)` | Counts the entries with smaller keys. The key needn't be in the map. |
| `count_between(low, high)` | Counts the entries in a range. |
| `at_rank(rank)` | Gives the entry that has that many others before it, or none if there's no such entry. |
| `remove_between(low, high)` | Removes every entry in a range, and returns how many there were. |
| `size`, `is_empty()` | Counts the entries. |
| `refit()` | Absorbs every waiting edit now, by local refits. |
| `rebuild()` | Fits the whole map again, with the fewest segments. |
| `error`, `set_error(error)` | Gives the permitted error, or changes it to any `Size`. **Lowering it may refit segments** (see below). |
| `prediction(key)` | Gives a fitted key's predicted position and its real one. |
| `outlines()`, `segment_count()`, `pending()` | Describes the segments and their lines, and counts the waiting edits. |

An entry has a `key`, and a `value` that's borrowed from the map. Every range includes both ends, and is empty if `low` is above `high`. A rank counts the entries of the whole map, while a prediction's positions are within one segment.

## Edits and refits
A key is *fitted* once its segment's line covers it. Until then, a new key waits in the segment's buffer, and a removed one leaves a hole. Every call sees those edits at once, so you never have to call `refit`. When too many are waiting, the segment is *refitted*: it absorbs them, and may be cut up or joined to a short neighbor. Reading the map never sets off a refit. [NOTES.md](NOTES.md) has the exact rules.

`new` and `of_pairs` take `Options` as their last argument, as in `Options { buffer_size: 16 }`.

| Option | Default | Meaning |
|-|-|-|
| `buffer_size` | 64 | The most edits that may wait in one segment. |
| `refit_size` | 2048 | The most keys that a local refit puts in one segment, which keeps later refits short. New keys at a segment's end that its line already predicts don't count against it. |

After `set_error`, every refit and rebuild fits to the new error. Raising it touches no segment, so call `rebuild` if you want fewer of them at once. Lowering it refits each segment whose line misses the new error, at once and without its neighbors. That test is stricter than what `prediction` shows, since it counts the keys of holes, and any amount by which the line overshoots the segment's ends.

## Memory
An entry takes 4 bytes for its key plus the size of its value, or 8 for its key in a segment whose keys span 2^32 or more. A segment takes about 400 bytes more. The map gives memory back as entries go, in any order and with no call to `refit`. By the rules in index/room.stet, it may keep this much spare:
- **For fitted keys,** each segment may have room for up to 2.5 times as many as it has, counting the removed ones that are waiting. Its lists double as they grow, and are cut to size once a refit finds that over a fifth of its keys have gone.
- **For waiting edits,** each segment may have room for about twice `buffer_size` new entries, and as many removals. That's 3 KB with the default options and Int values. A small segment keeps less, as its buffer is also cut to size once about three quarters of its entries have gone.
- **For segments,** the map's own lists are cut to size once over half of those have gone, unless there were only a few dozen.

So with the default options and Int values, a map takes at most 2.5 times what its entries need, plus about 7 KB for each segment. It usually takes far less. A log that trims each batch of 2,000 keys to 100, newest first, peaks at about 100 MB for 5 million entries, which need 60.

## Limits
- **Edits are slow among very many segments,** since adding or dropping one shifts the list of them. So choose an error that leaves few. An error of 0 can cut a million irregular keys into 290,000.
- **Among that many, `remove_between` only helps with long ranges.** With 500,000 segments, expiring 200,000 keys took 22 s singly or by tens, and 0.2 s by thousands.
- **A huge `buffer_size` slows both edits and lookups.** At 2^20, one lookup past 100,000 removed keys took 260 microseconds, and putting back 500,000 removed keys took over a minute.
- **A refit goes over a whole segment.** So a huge `refit_size` slows edits, and the first refit of a very long segment takes longer than the later ones.
- **`refit`, `rebuild` and lowering the error look at every segment.** If most lines miss a lower error, `set_error` costs about as much as a `rebuild`.
- **Your first `stet release` proves some of the package's claims again.** That takes half a minute to a minute for each type of value that you store. To store a function, put it in a record, since those proofs fail for a bare one.
- **A map can have at most 2^32 segments.** A call that would make more panics.

## What's proved
These hold for any Int keys, any error and options, and maps of any size. They cover the calls that return, and don't say how long those take. All are proved for Int values, and those on `get`, `put`, `remove`, refits and `set_error` for Text values too. Other types run the same code, but your release proves only some of the claims for them.
- **Every fitted key is within the error of its predicted position,** even after the error has changed. The search for a line isn't proved, so this is checked on every fit: a proved test tries the new line on each of its keys, and the call panics if one is too far off.
- **`get` finds the last value that was put under a key,** or given to `of_pairs`, unless it has been removed. `put` and `remove` return the old value. Neither they nor a change that's made through `get` affect any other key, and `size` counts each key once.
- **A scan gives just the entries in its range,** each once and in order, whether it goes forward or backward.
- **Neighbors, ranks and counts agree with a scan,** whatever edits are waiting.
- **`remove_between` takes just the entries in its range,** and returns their number. If there are none, nothing changes.
- **A refit, a rebuild or a change of error never loses, adds or changes an entry,** or changes an option.
- **Distant segments keep their lines, entries and waiting edits.** An edit can only change the segments that own its keys, and one on either side. `refit()` can only change those that have an edit waiting in or beside them. `set_error` can only change those whose lines miss the new error.
- **Empty segments don't pile up.** No call leaves a segment without entries, unless it's the only one.
- **The options are kept.** No call leaves more than `buffer_size` edits waiting in a segment, and `refit` and `rebuild` leave none. After a local refit, a segment is only over `refit_size` if it was there before, and has at most grown along its line.
- **A search stays near its guess.** It starts at most `2 * error + 5` positions from where the key is, or would be, among the fitted keys. It may read the 32 keys around that guess. Beyond those, it looks at most five times as far as the guess was off, plus one.
- **No index is out of range and nothing overflows,** except that `size` and two counts of recent edits have checks against growing past 2^56.

`stet prove --list-claims` prints the claims themselves.

## What's only tested
- Calls finish, and don't panic. Besides the check of each new line, nine panics aren't proved to be unreachable. Two are for too many segments or waiting edits to count, and the others would take a bug in the package.
- A load or a rebuild makes the fewest segments, and a rebuild after `set_error` makes the same ones as a fresh load.
- Segments join just when NOTES.md says, and steady new keys stay in one. Edits usually leave under twice the segments that the error and `refit_size` call for, though puts that fill in gaps can leave more until a `rebuild`.
- A map keeps little spare memory. The worst cases above are worked out from the code.
- Guesses are usually within two positions of their keys, and neighbors, ranks and counts take about as long as a few lookups. A backward scan doesn't pay for keys that it never reaches, and `refit` and `set_error` don't stall on millions of keys.
- `outlines` describes the segments rightly, and a distant segment's `start` stays as it was. The position that `prediction` reports comes from the segment's line.

The tests in tests/ run worked cases, and run generated edits beside a SortedMap and a plain, slow model of this map. The scripts in test/ check time and memory on millions of keys, and release programs that import the package. `stet test --scripts` runs them all. After you change generic code, also run slow/values.sh, which releases many kinds of value.
