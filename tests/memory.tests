// Checks that a map only keeps memory for the entries that it has now, however the others went.
import predictmap { Options, PredictMap }
import random
import tasks
import ../test/support/samples { burst_key, burst_map, numbered }

const count = 20_000

// This is more than any of these maps needs at its largest.
const heap_size = 32 << 20

// In bytes. An entry needs 12, and a segment about 400.
fn allowance(map: PredictMap<Int>) -> Int { 50 * map.size + 1000 * map.segment_count() + 8000 }

// No call says how much of the heap is in use, so this fills all of it but the allowance.
fn expect_little_kept(make: concurrent fn() -> PredictMap<Int>) {
  expect tasks.isolated(limits: tasks.Limits { memory: heap_size }, () => {
    map = make()
    filler = List.filled(heap_size - allowance(map), u8(0))

    // Using both here keeps them in memory together.
    filler.size + allowance(map) == heap_size
  })
}

type Shape = steady | batches | bursts
type Arrival = loaded | up | down
type Exit = oldest_first | newest_first | scattered | small_ranges | large_ranges

table key_at(shape: Shape, at: Int) -> Int {
  :steady  | _ => at * 10
  :batches | _ => at / 2000 * 1_000_000 + at % 2000
  :bursts  | _ => burst_key(at)
}

fn full_map(shape: Shape, arrival: Arrival, options: Options = Options {}) -> PredictMap<Int> {
  keys = List.filled_by(count, at => key_at(shape, at))
  if arrival is :loaded {
    return PredictMap.of_pairs(keys.map(key => (key, 0)), 0, options)
  }

  var map = PredictMap<Int>.new(0, options)
  for key in if arrival is :up { keys } else { keys.reversed() } { map.put(key, 0) }
  map
}

fn remove_all(edit map: PredictMap<Int>, take keys: List<Int>, exit: Exit) {
  var rng = random.new(1)
  if exit is :scattered {
    rng.shuffle(edit keys)
  } else if exit is not :oldest_first {
    keys.reverse()
  }

  if exit is :small_ranges | :large_ranges {
    for range in keys.chunks(if exit is :small_ranges { 30 } else { 700 }) {
      map.remove_between(range[range.size - 1], range[0])
    }
  } else {
    for key in keys { map.remove(key) }
  }
}

test "removed entries give their memory back" {
  set_time_limit(120s)
  (shape, arrival, exit) = (each(Shape.all), each(Arrival.all), each(Exit.all))
  options = Options { buffer_size: each(64, 5000) }
  expect_little_kept(() => {
    var map = full_map(shape, arrival, options)
    for start in 0..count by 2000 {
      remove_all(edit map, List.filled_by(1980, at => key_at(shape, start + 20 + at)), exit)
    }

    map
  })
}

test "keys that came and went without being fitted give theirs back" {
  exit = each(Exit.all)
  expect_little_kept(() => {
    var map = burst_map(400)
    for start in 0..100_000 by 1000 {
      keys = List.filled_by(60, at => start + 500 + at)
      for key in keys { map.put(key, 0) }
      remove_all(edit map, keys, exit)
    }

    map
  })
}

test "segments that are joined give theirs back" {
  expect_little_kept(() => {
    var map = full_map(:bursts, :loaded)
    map.set_error(8)
    map.rebuild()
    map.remove_between(4, Int.max_value())
    map
  })
}

test "holes that were filled again give theirs back" {
  expect_little_kept(() => {
    var map = full_map(:steady, :loaded, Options { buffer_size: 5000 })
    for at in count - 2000..count { map.remove(key_at(:steady, at)) }
    for at in count - 2000..count { map.put(key_at(:steady, at), 0) }
    map.remove_between(4, Int.max_value())
    map
  })
}

// The refit copies what's left into new segments, and the long lists have to be cut before that.
test "removing most of a long segment needs less memory than a copy of what's left" {
  (size, left) = (500_000, 240_000)
  expect tasks.isolated(limits: tasks.Limits { memory: heap_size }, () => {
    var map = numbered(List.filled_by(size, at => at), 0)
    filler = List.filled(heap_size - 12 * size - 8 * left, u8(0))
    map.remove_between(left, size)
    filler.size + 12 * size + 8 * map.size == heap_size
  })
}
