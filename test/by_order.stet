// Checks that working by order doesn't walk the map. Time is simulated in a test, so this has to be
// a script. Each job takes a tenth of its limit or less, since the machine may be busy.
import predictmap { PredictMap }
import ./support/samples { burst_key, burst_map }
import ./support/timing { time_of }

const least = Int.min_value()

// The work returns whether it got the right answers.
fn passes(job: Str, limit: Duration, work: fn() -> Bool) -> Bool {
  var is_right = false
  time = time_of(job, () => { is_right = work() })
  if not is_right { Console.print("{job}: wrong") }
  is_right and time < limit
}

fn steady_map() -> PredictMap<Int> {
  PredictMap.of_pairs(List.filled_by(5_000_000, at => (at * 1000, at)), 32)
}

fn slides_a_window() -> Bool {
  var map = steady_map()
  map.segment_count() == 1 and passes("a sliding window", 2s, () => {
    for round in 1..=100_000 {
      for at in 4_999_990 + 10 * round..5_000_000 + 10 * round { map.put(at * 1000, at) }
      ninth = map.at_rank(9)?.key else return false
      if map.remove_between(least, ninth) != 10 { return false }
      if map.at_rank(2_500_000)?.key != 1000 * (2_500_000 + 10 * round) { return false }
    }

    true
  })
}

fn expires_many_segments() -> Bool {
  var map = burst_map(2_000_000)
  map.segment_count() == 500_000
    and map.at_rank(1_999_000)?.key == 499_750_000
    and passes(
      "expiring 500,000 segments",
      1s,
      () => map.remove_between(0, 499_749_999) == 1_999_000,
    )
    and map.size == 1000
    and map.segment_count() <= 252
    and map.first()?.key == 499_750_000
}

// Each round reads around a key that it has just removed, and then puts it back.
fn reads_after_edits(job: Str, take map: PredictMap<Int>, key_at: fn(Int) -> Int) -> Bool {
  size = map.size
  passes(job, 3s, () => 100_000.all_below(round => {
    at = 1 + round * 7919 % (size - 2)
    (key, before, after) = (key_at(at), key_at(at - 1), key_at(at + 1))
    map.remove(key)
    is_right = map.rank(key) == at
      and map.at_rank(at)?.key == after
      and map.count_between(least, after) == at + 1
      and map.at_or_before(key)?.key == before
      and map.at_or_after(key)?.key == after
      and map.backward_between(least, key).first()?.key == before
    map.put(key, at)
    is_right
  }))
}

fn main() -> u8 {
  results = [
    slides_a_window(),
    expires_many_segments(),
    reads_after_edits("reading one segment", steady_map(), at => at * 1000),
    reads_after_edits("reading 500,000 segments", burst_map(2_000_000), burst_key),
  ]

  if results.has(false) { 1 } else { 0 }
}
