// Checks that absorbing every waiting edit doesn't stall. Time is simulated in a test, so this has
// to be a script. The limits are generous, since the machine may be busy.
import predictmap { PredictMap }

fn time_of(job: Str, work: fn()) -> Duration {
  start = Clock.monotonic()
  work()
  time = Clock.monotonic() - start
  Console.print("{job}: {time.ms()} ms")
  time
}

// These make a segment for every four keys.
fn burst_map(count: Size) -> PredictMap<Int> {
  PredictMap.of_pairs(List.filled_by(count, at => (at / 4 * 1000 + at % 4, at)), 0)
}

fn joins_many_segments() -> Bool {
  var map = burst_map(5_000_000)
  map.set_error(8)
  for key in 500..1_250_000_000 by 3000 { map.put(key, 0) }
  time_of("joining", () => map.refit()) < 5s
    and map.size == 5_416_667
    and map.segment_count() == 416_667
    and map.pending() == 0
}

fn cuts_many_segments() -> Bool {
  var map = burst_map(1_250_000)
  for key in 500..312_500_000 by 3000 { map.put(key, 0) }
  time_of("cutting", () => map.refit()) < 2s
    and map.size == 1_354_167
    and map.segment_count() <= 416_667
    and map.pending() == 0
}

fn main() -> u8 {
  if cuts_many_segments() and joins_many_segments() { 0 } else { 1 }
}
