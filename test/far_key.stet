// Checks that a key far ahead of the others, such as a marker for "never", doesn't slow new ones.
// Time is simulated in a test, so this has to be a script.
import predictmap { PredictMap }
import random

// These make about 300,000 segments.
const count = 1_500_000

// It takes the best of three runs, since the machine may be busy.
fn time_to_append(first_key: Int) -> Duration {
  var best = 1h
  for _ in 0..3 {
    var map = PredictMap<Int>.new(0), rng = random.new(1), key = 0
    map.put(first_key, 0)
    start = Clock.monotonic()
    for _ in 0..count {
      key += 1 + rng.below(1 << rng.below(12))
      map.put(key, 0)
    }

    best = min(best, Clock.monotonic() - start)
  }

  best
}

fn main() -> u8 {
  (usual, with_far_key) = (time_to_append(0), time_to_append(Int.max_value()))
  Console.print("{usual.ms()} ms, and {with_far_key.ms()} ms with a far key")
  if with_far_key < usual * 4 { 0 } else { 1 }
}
