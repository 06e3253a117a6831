// Checks that a key far ahead of the others, such as a marker for "never", doesn't slow new ones.
// Time is simulated in a test, so this has to be a script.
import predictmap { PredictMap }
import ./support/samples { irregular_keys }
import ./support/timing { time_of }

// It takes the best of three runs, since the machine may be busy.
fn time_to_append(first_key: Int, keys: [Int]) -> Duration {
  var best = 1h
  for _ in 0..3 {
    var map = PredictMap<Int>.new(0)
    map.put(first_key, 0)
    time = time_of("appending beside the key {first_key}", () => {
      for key in keys { map.put(key, 0) }
    })

    best = min(best, time)
  }

  best
}

fn main() -> u8 {
  keys = irregular_keys(1_500_000)
  (usual, with_far_key) = (time_to_append(0, keys), time_to_append(Int.max_value(), keys))
  if with_far_key < usual * 4 { 0 } else { 1 }
}
