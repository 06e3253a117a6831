# Benchmarks
Run these commands from the project's top. The cases that are slow are under [Limits](../README.md#limits).

## The life of a log
bench/log/main.stet takes a log of 5 million microsecond timestamps through its life, at an error of 32. Build it with `stet build bench/log/main.stet -o tmp/log`, and run `tmp/log 5000000 late`. These times are from one machine, and the lookups, scans and random edits mostly wait for its memory.

| | ms |
|-|-:|
| Load 5 million pairs | 20 to 60 |
| 5 million lookups at random | 260 |
| 500,000 scans of 100 ms | 140 |
| 5 million newer puts, with one in 50 late | 55 |
| The same, but swapped with a later key (`swapped` in place of `late`) | 285 |
| Remove the 5 million oldest keys | 95 |
| 500,000 removals at random | 130 |
| 500,000 puts at random | 150 |
| Scan everything | 9 |

## Beside a SortedMap
bench/main.stet compares a PredictMap with a SortedMap. These are nanoseconds a key, for a million jittery timestamps and an error of 32, from `stet build bench/main.stet -o tmp/bench` and `tmp/bench 1000000 32`.

| | PredictMap | SortedMap |
|-|-:|-:|
| Get, in random order | 50 | 445 |
| Scan | 1 | 1 |
| Put, in ascending order | 7 | 4 |
| Put, in descending order | 90 | 11 |
| Put, in random order | 215 | 295 |
| Remove, in random order | 140 | 270 |

## The calls that work by order
bench/order/main.stet times the calls that work by order. These are nanoseconds a call, at random places among 5 million keys, from `stet build bench/order/main.stet -o tmp/order` and `tmp/order 5000000`.

| | 1 segment | The same, with 50 edits waiting | 1,600 segments, with 26,000 waiting | 1.2 million segments, with 200,000 waiting |
|-|-:|-:|-:|-:|
| `get`, for comparison | 50 | 60 | 65 | 500 |
| `last` | 6 | 7 | 7 | 10 |
| `at_or_before` | 120 | 125 | 135 | 700 |
| `at_or_after` | 95 | 125 | 150 | 600 |
| `rank` | 90 | 220 | 215 | 1,250 |
| `count_between` | 80 | 315 | 345 | 1,900 |
| `at_rank` | 60 | 265 | 345 | 1,200 |
| Scan 100 keys, forward | 330 | 370 | 450 | 3,800 |
| The same, backward | 330 | 395 | 460 | 3,800 |
| Scan everything, forward, for each key | 0.5 | 0.6 | 1.3 | 14 |
| The same, backward | 0.5 | 0.7 | 1.9 | 14 |

Removing the older half of the last three maps by `remove_between` takes 33, 0.5 and 18 ms. Removing 2 million irregular keys at an error of 0 takes 9 ms. A range of just one key takes two or three times as long as `remove`.

## Refits and changes of error
These times are from test/refit.stet and test/set_error.stet.
- `refit()` takes under a second for 400,000 edits among 1.25 million segments.
- Raising the error takes a few nanoseconds, however large the map is.
- Lowering it tests each segment's line on its keys, unless that's already known to meet the new error. So undoing a rise only tests the segments that have been refitted since. Testing 5 million keys takes up to about 40 ms.
- Taking 2 million irregular keys from an error of 32 to 0 refits nearly all of them, in 350 ms.
