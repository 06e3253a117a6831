# predictmap
A sorted map with Int keys, indexed by a few straight lines. Timestamps and serial numbers tend to rise at a steady rate, so a line can guess where each one is stored. You choose how many positions a guess may be off by. The map cuts its keys into segments that each meet that error, in exact arithmetic, and a lookup only searches around the guess.

Add it to your program with `stet add PATH/TO/THIS/FOLDER local/predictmap`. Your first `stet release` proves some of its claims again, which takes about half a minute for each type of value that you store. To store a function, put it in a record, since those proofs fail for a bare one.

```stet
import local/predictmap { PredictMap }

fn main() {
  // One reading a minute, with guesses that are off by at most 8 positions.
  readings = List.filled_by(100_000, minute => (minute * 60, "reading {minute}"))
  var log = PredictMap.of_pairs(readings, 8)
  Console.print("{log.size} keys in {log.segment_count()} segment")  // 100000 keys in 1 segment

  log.put(90, "late")
  log.remove(120)
  Console.print(log.get(60) else "nothing")  // reading 1

  // This prints the entries at 60, 90 and 180.
  for entry in log.between(60, 180) { Console.print("{entry.key}: {entry.value}") }

  // Keep just the newest 1000.
  if log.at_rank(log.size - 1001) is some(cut) { log.remove_between(0, cut.key) }
  Console.print("{log.size} left, from {log.first()?.key else 0}")  // 1000 left, from 5940000
}
```

demo/main.stet is a longer example, which shows the segments as they change.

| Call | What it does |
|-|-|
| `PredictMap<V>.new(error)` | Makes an empty map. The error is a `Size`, and may be 0. |
| `PredictMap.of_pairs(pairs, error)` | Fits a map to pairs in any order, with the fewest segments. A repeated key keeps its last value. |
| `get(key)`, `has(key)` | Looks a key up. You can change the value that `get` returns in place. |
| `put(key, value)`, `remove(key)` | Edits the map, and returns the key's old value if it had one. |
| `between(low, high)`, `iter()` | Scans a range, or everything, in ascending order. **Both ends are included.** |
| `backward_between(low, high)`, `backward()` | Scans the same entries in descending order. The low end still comes first. |
| `first()`, `last()` | Gives the entry with the least or the greatest key, or none if the map is empty. |
| `at_or_before(key)`, `at_or_after(key)` | Gives the key's entry, or else the nearest one on that side, or none. |
| `rank(key)` | Counts the entries with smaller keys. The key needn't be in the map. |
| `count_between(low, high)` | Counts the entries in a range. |
| `at_rank(rank)` | Gives the entry that has that many others before it, or none if there's no such entry. |
| `remove_between(low, high)` | Removes every entry in a range, and returns how many there were. |
| `size`, `is_empty()` | Counts the entries. |
| `refit()` | Absorbs every waiting edit now, by local refits. Its time grows with the map, and is under a second for 400,000 edits among 1.25 million segments. |
| `rebuild()` | Fits the whole map again, with the fewest segments. |
| `error`, `set_error(error)` | Gives the permitted error, or changes it to any `Size`. **Lowering it may refit segments** (see below). |
| `prediction(key)` | Gives a fitted key's predicted position and its real one. |
| `outlines()`, `segment_count()`, `pending()` | Describes the segments and their lines, and counts the waiting edits. |

An entry has a `key`, and a `value` that's borrowed from the map. Every range includes both ends, and is empty if `low` is above `high`. Unlike a prediction's positions, ranks run over the whole map, count waiting keys and skip removed ones. No call that only reads the map sets off a refit.

## Edits and refits
A new key waits in its segment's buffer, and a removed one leaves a hole. Lookups and scans see both at once, so you never have to call `refit`. When too many are waiting, that segment is refitted, and a short neighbor on either side joins it if one line fits both. A segment that has been emptied goes at once, unless it's the only one. `new` and `of_pairs` take `Options` as their last argument, as in `Options { buffer_size: 16 }`:

| Option | Default | Meaning |
|-|-|-|
| `buffer_size` | 64 | The most edits that may wait in one segment. |
| `refit_size` | 2048 | The most keys that a local refit puts in one segment, which keeps later refits short. New keys at a segment's end that its line already predicts don't count against it. |

`remove_between` drops the segments that lie inside its range, and trims the two at its ends. Those are refitted if too many edits would wait, and short ones then join where one line fits both. A range that holds nothing changes nothing, and one that empties the map leaves a single segment.

## Changing the error
After `set_error`, the map reports the new error, and every refit and rebuild fits to it. The entries and the options stay as they are, and no value is copied.
- **The same error** changes nothing.
- **A higher error** takes a few nanoseconds, however large the map is. It keeps its segments, lines and waiting edits. Segments join as edits bring their refits round, or call `rebuild` for the fewest at once.
- **A lower error** also keeps each segment whose line meets it, along with its waiting edits. A segment whose line misses it is refitted at once, since every fitted key has to be within the error that the map reports. That absorbs the segment's waiting edits, keeps to `refit_size` and leaves its neighbors alone.

Lowering looks at every segment, and tests its line on its keys unless it's already known to meet that error. So undoing a rise only tests the segments that have been refitted since. Testing 5 million keys takes up to about 40 ms. If any line misses, the list of segments is also made again, and **if most miss, the call costs about as much as a `rebuild`**: 350 ms to take 2 million irregular keys from 32 to 0. These times are from test/set_error.stet.

## Memory
An entry takes 4 bytes for its key plus the size of its value, or 8 for its key in a segment whose keys span 2^32 or more. A segment takes about 400 bytes more. The map gives memory back as entries go, in any order and with no call to `refit`. This is the spare memory that it may keep:
- **For fitted keys,** each segment may have room for up to 2.5 times as many as it has, counting the removed ones that are waiting. Its lists double as they grow, and are cut to size once a refit finds that over a fifth of its keys have gone.
- **For waiting edits,** each segment may have room for about twice `buffer_size` new entries, and as many removals. That's 3 KB with the default options and Int values. A small segment keeps less, as its buffer is also cut to size once about three quarters of its entries have gone.
- **For segments,** the map's own lists are cut to size once over half of those have gone, unless there were only a few dozen.

So with the default options and Int values, a map takes at most 2.5 times what its entries need, plus about 7 KB for each segment. It usually takes far less. A log that trims each batch of 2,000 keys to 100, newest first, peaks at about 100 MB for 5 million entries, which need 60.

## Speed
It suits maps that are mostly read or appended to.

bench/log/main.stet takes a log of 5 million microsecond timestamps through its life, at an error of 32. Build it with `stet build bench/log/main.stet -o tmp/log`, and run `tmp/log 5000000 late`. These times are from one machine, and the lookups, scans and random edits mostly wait for its memory.

| | ms |
|-|-:|
| Load 5 million pairs | 20 to 60 |
| 5 million lookups at random | 260 |
| 500,000 scans of 100 ms | 140 |
| 5 million newer puts, with one in 50 late | 55 |
| The same, but swapped with a later key (`swapped` in place of `late`) | 285 |
| Remove the 5 million oldest keys | 95 |
| 500,000 removals at random | 130 |
| 500,000 puts at random | 150 |
| Scan everything | 9 |

bench/main.stet compares it with a SortedMap. These are nanoseconds a key, for a million jittery timestamps and an error of 32, from `stet build bench/main.stet -o tmp/bench` and `tmp/bench 1000000 32`.

| | PredictMap | SortedMap |
|-|-:|-:|
| Get, in random order | 50 | 445 |
| Scan | 1 | 1 |
| Put, in ascending order | 7 | 4 |
| Put, in descending order | 90 | 11 |
| Put, in random order | 215 | 295 |
| Remove, in random order | 140 | 270 |

bench/order/main.stet times the calls that work by order. These are nanoseconds a call, at random places among 5 million keys, from `stet build bench/order/main.stet -o tmp/order` and `tmp/order 5000000`.

| | 1 segment | The same, with 50 edits waiting | 1,600 segments, with 26,000 waiting | 1.2 million segments, with 200,000 waiting |
|-|-:|-:|-:|-:|
| `get`, for comparison | 50 | 60 | 65 | 500 |
| `last` | 6 | 7 | 7 | 10 |
| `at_or_before` | 120 | 125 | 135 | 700 |
| `at_or_after` | 95 | 125 | 150 | 600 |
| `rank` | 90 | 220 | 215 | 1,250 |
| `count_between` | 80 | 315 | 345 | 1,900 |
| `at_rank` | 60 | 265 | 345 | 1,200 |
| Scan 100 keys, forward | 330 | 370 | 450 | 3,800 |
| The same, backward | 330 | 395 | 460 | 3,800 |
| Scan everything, forward, for each key | 0.5 | 0.6 | 1.3 | 14 |
| The same, backward | 0.5 | 0.7 | 1.9 | 14 |

Removing the older half of the last three maps by `remove_between` takes 33, 0.5 and 18 ms. Removing 2 million irregular keys at an error of 0 takes 9 ms. A range of just one key takes two or three times as long as `remove`.

The first refit of a very long segment goes over all of its keys. A refit that changes the number of segments also shifts the list of them, so choose an error that leaves few. An error of 0 on a million irregular keys makes 290,000 segments, and a single removal then takes 12,000 ns and a scan 25 ns a key. With twice the keys, such a removal takes twice as long, so expire keys by `remove_between`. Options that are far above their defaults slow edits too, since a put shifts its segment's buffer and a refit goes over the whole segment.

## What's proved
These hold for any Int keys, any error and options, and maps of any size. They cover the calls that return, and don't say how long those take. All are proved for Int values, and those on `get`, `put`, `remove`, refits and `set_error` for Text values too. Other types run the same code, but your release proves only some of the claims for them.
- **The error.** Every fitted key is within the permitted error of its predicted position, even after that error has been changed. That rests on a check of each new line as the program runs (see below).
- **Lookups and edits.** `get` finds the last value that was put under a key, or given to `of_pairs`, unless it has been removed. `put` and `remove` return the old value and change no other key. A change that's made through `get` reaches just that key's value.
- **Scans.** A scan gives just the entries in its range, each once and in ascending order. A backward scan gives them in descending order.
- **Neighbors.** `first`, `last`, `at_or_before` and `at_or_after` give the nearest entry on their side, with its value, and give none only if there isn't one.
- **Ranks.** `rank` is the number of smaller keys that have a value, and `count_between` the number in its range, whatever edits are waiting. `at_rank(n)` is the entry that a scan of everything gives after n others, and is none if the scan has ended by then.
- **Removing a range.** `remove_between` takes just the entries in its range, returns their number and lowers `size` by it. If there are none, nothing changes. Otherwise it leaves the lines, entries and waiting edits of every segment alone, except those that owned part of the range and one on either side.
- **Changing the error.** `set_error` sets it, and never loses, adds or changes an entry, or changes an option. The same error changes nothing, and a higher one leaves every segment alone. A lower one keeps the line, entries and waiting edits of each segment whose line meets it. That's stricter than what `prediction` shows: keys that were removed since the last refit still count, and so does any amount by which the line overshoots the segment's ends.
- **Counts.** `of_pairs` counts each distinct key once, and `size` then changes by one just when `put` adds a key or `remove` takes one away.
- **Refits keep the entries.** A refit or a rebuild never loses, adds or changes one.
- **Refits are local.** `put` and `remove` leave the lines, entries and waiting edits of every segment alone, except the key's own and the two beside it. `refit()` does the same for each segment that has no edit waiting in it or beside it.
- **Empty segments don't pile up.** No call leaves a segment without entries, unless it's the only one. So a map never has more segments than entries, and an empty map has one.
- **The options.** No call leaves more than `buffer_size` edits waiting in a segment, and `refit` and `rebuild` leave none. After a local refit, a segment is only over `refit_size` if it was there before, and has at most grown along its line.
- **Searches stay near the guess.** A lookup starts from a guess that's at most `2 * error + 5` positions from where the key is, or would be, among the fitted keys. It may read the 32 keys around that guess. Beyond those, it looks at most five times as far as the guess was off, plus one.
- **Indexes and arithmetic.** No index is out of range and nothing overflows, except that `size` and two counts of recent edits have checks against growing past 2^56.

The claims that you rely on are in predictmap.stet, scanning.stet, scanning_back.stet, ranking.stet, removing.stet, changing_error.stet and proved.stet. Those on the error and the guess are in index/segment.stet, and on how far a search looks in index/keys.stet.

## What's checked at run time
The search for the longest segment (`search` in index/fit.stet, and index/corridor.stet) isn't proved to find a good line. A proved test tries its line on every key of the new segment, and the call panics if one is outside the error.

Nine other panics aren't proved to be unreachable. Two are limits, on over 2^32 segments and on more waiting edits than an Int can count. The others would take a bug in the package. `stet prove proved.stet -v` lists them.

## What's only tested
- That calls finish, and reach none of those panics.
- That a whole fit ends each segment only where no line could meet the error, and so makes the fewest. The fitter is compared with a brute-force test.
- That a rebuild after `set_error` leaves the same segments as a fresh load at the new error, and what `set_error` costs.
- That refits don't pile up short segments, and that steady new keys stay in one. Edits usually leave under twice the segments that the error and `refit_size` call for. Puts that fill in gaps can leave more, until a `rebuild`.
- That a refit joins each short neighbor that it could, and that the segments which `remove_between` shortens don't pile up.
- How much memory a map keeps, and what `refit` costs.
- That neighbors, ranks and counts take about as long as a few lookups, and that a backward scan doesn't pay for the part of its range that it never reaches.
- That a guess is usually within two positions of its key, which is what makes lookups quick.
- What `outlines` reports, including that a distant segment's `start` stays as it was.
- That the predicted position which `prediction` reports comes from the segment's line.

tests/model.tests runs generated edits, scans, refits, changes of error and calls by order beside a SortedMap, and tests/error.tests and tests/order.tests have worked cases of the last two. tests/same.tests runs single edits, scans, refits and changes of error beside the map as it was before it was tuned, which is kept in tests/plain/, and expects the same answers, segments, lines and predictions. tests/large.tests has segments of 100,000 keys and more, tests/piling.tests counts the segments that many orders of edits leave, and tests/memory.tests measures the memory that they leave. test/memory.stet checks the peak memory of two long-lived logs. test/log.sh checks the whole benchmark log's answers against the plain version's, test/far_key.stet times appends below one distant key, test/by_order.stet, test/set_error.stet and test/refit.stet time the calls by order, changes of error and `refit` on millions of keys, and test/import.sh and test/tree.sh release programs that import the package. slow/values.sh does that for many kinds of value, and has to be run by hand.
