// Checks that absorbing every waiting edit doesn't stall. Time is simulated in a test, so this has
// to be a script. The limits are generous, since the machine may be busy.
import predictmap { PredictMap }
import ./support/samples { burst_map, irregular_keys, numbered }
import ./support/timing { time_of }

fn joins_many_segments() -> Bool {
  var map = burst_map(5_000_000)
  map.set_error(8)
  for key in 500..1_250_000_000 by 3000 { map.put(key, 0) }
  time_of("joining", () => map.refit()) < 5s
    and map.size == 5_416_667
    and map.segment_count() == 416_667
    and map.pending() == 0
}

fn cuts_many_segments() -> Bool {
  var map = burst_map(1_250_000)
  for key in 500..312_500_000 by 3000 { map.put(key, 0) }
  time_of("cutting", () => map.refit()) < 2s
    and map.size == 1_354_167
    and map.segment_count() <= 416_667
    and map.pending() == 0
}

type Edits = puts | removals | both

// Whatever is waiting, a refit shouldn't cost far more than fitting every key again.
fn keeps_up_with_a_rebuild(edits: Edits, error: Size, first_key: Int) -> Bool {
  var keys = irregular_keys(1_500_000, least_gap: 2)
  keys[0] = first_key
  var map = numbered(keys, 0)
  map.set_error(error)

  // These are too far apart to set off refits of their own.
  for at in 1..keys.size - 5 by 10 {
    if edits is not :removals { map.put(keys[at] + 1, 0) }
    if edits is not :puts { map.remove(keys[at + 5]) }
  }

  var rebuilt = copy map
  rebuilding = time_of("rebuilding {map.segment_count()} segments", () => rebuilt.rebuild())
  refitting = time_of("absorbing {edits.name} at an error of {error}", () => map.refit())
  refitting < 2s + rebuilding * 5 and map.pending() == 0 and entries(map) == entries(rebuilt)
}

fn entries(map: PredictMap<Int>) -> List<(Int, Int, Int)> {
  map.iter().map(entry => (entry.key, Int(entry.value), Int(map.rank(entry.key))))
}

fn main() -> u8 {
  for edits in Edits.all {
    for (error, first_key) in [(0, 0), (8, 0), (1, Int.min_value())] {
      if not keeps_up_with_a_rebuild(edits, error, first_key) { return 1 }
    }
  }

  if cuts_many_segments() and joins_many_segments() { 0 } else { 1 }
}
