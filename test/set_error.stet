// Checks what changing the error costs. Time is simulated in a test, so this has to be a script.
// The limits are generous, since the machine may be busy.
import predictmap { PredictMap }
import random

fn time_of(job: Str, work: fn()) -> Duration {
  start = Clock.monotonic()
  work()
  time = Clock.monotonic() - start
  Console.print("{job}: {time.micros()} us")
  time
}

fn keeps_a_long_segment() -> Bool {
  var map = PredictMap.of_pairs(List.filled_by(5_000_000, at => (at * 1000, at)), 32)
  before = map.outlines()
  raising = time_of("raising it 1000 times", () => {
    for error in 33..=1032 { map.set_error(error) }
  })

  if map.error != 1032 or map.outlines() != before { return false }
  lowering = time_of("lowering it back 1000 times", () => {
    for error in reverse 32..1032 { map.set_error(error) }
  })

  testing = time_of("testing a line on 5 million keys", () => map.set_error(0))
  before.size == 1 and map.outlines() == before and max(raising, lowering) < 100ms and testing < 1s
}

// Irregular keys make so many segments that it mustn't shift the list of them for each refit.
fn refits_in_one_pass(first_error: Size) -> Bool {
  var rng = random.new(1), key = 0
  pairs = List.filled_by(2_000_000, at => {
    key += 1 + rng.below(1 << rng.below(12))
    (key, at)
  })

  var map = PredictMap.of_pairs(pairs, first_error)
  lowering = time_of("lowering {map.segment_count()} segments to 0", () => map.set_error(0))
  is_right = pairs.all(((sought, value)) => {
    found = map.prediction(sought) else return false
    found.predicted == found.actual and map.get(sought) == value and map.rank(sought) == value
  })

  rebuilding = time_of("rebuilding {map.segment_count()} segments", () => map.rebuild())
  is_right and lowering < rebuilding * 5
}

fn main() -> u8 {
  results = [keeps_a_long_segment(), refits_in_one_pass(1), refits_in_one_pass(32)]
  if results.has(false) { 1 } else { 0 }
}
