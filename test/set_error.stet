// Checks what changing the error costs. Time is simulated in a test, so this has to be a script.
// The limits are generous, since the machine may be busy.
import predictmap { PredictMap }
import ./support/samples { irregular_keys, numbered }
import ./support/timing { time_of }

fn keeps_a_long_segment() -> Bool {
  var map = PredictMap.of_pairs(List.filled_by(5_000_000, at => (at * 1000, at)), 32)
  before = map.outlines()
  raising = time_of("raising it 1000 times", () => {
    for error in 33..=1032 { map.set_error(error) }
  })

  if map.error != 1032 or map.outlines() != before { return false }
  lowering = time_of("lowering it back 1000 times", () => {
    for error in reverse 32..1032 { map.set_error(error) }
  })

  testing = time_of("testing a line on 5 million keys", () => map.set_error(0))
  before.size == 1 and map.outlines() == before and max(raising, lowering) < 100ms and testing < 1s
}

// Irregular keys make so many segments that it mustn't shift the list of them for each refit.
fn refits_in_one_pass(first_error: Size) -> Bool {
  keys = irregular_keys(2_000_000)
  var map = numbered(keys, first_error)
  lowering = time_of("lowering {map.segment_count()} segments to 0", () => map.set_error(0))
  is_right = keys.size.all_below(at => {
    found = map.prediction(keys[at]) else return false
    found.predicted == found.actual and map.get(keys[at]) == at and map.rank(keys[at]) == at
  })

  rebuilding = time_of("rebuilding {map.segment_count()} segments", () => map.rebuild())
  is_right and lowering < rebuilding * 5
}

fn main() -> u8 {
  results = [keeps_a_long_segment(), refits_in_one_pass(1), refits_in_one_pass(32)]
  if results.has(false) { 1 } else { 0 }
}
