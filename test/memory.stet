// Checks the peak memory of two long-lived maps. The peak never falls, so the smaller goes first.
import predictmap { PredictMap }
import unix { Process }
import ./support/samples { run_log_of_summaries }

const megabyte = 1_000_000

fn passes(job: Str, is_right: Bool, most_megabytes: Int) -> Bool {
  :ok(_, _, peak) = Process.resource_usage() else panic("a process can read its own usage")
  Console.print("{job}: {if is_right { "right" } else { "wrong" }}, in {peak / megabyte} MB")
  is_right and peak < most_megabytes * megabyte
}

fn summarizes(days: Int, error: Size) -> Bool {
  var map = PredictMap<Int>.new(error)
  run_log_of_summaries(edit map, days) <= 200 and map.is_empty() and map.segment_count() == 1
}

// It trims each batch to its first 100 keys, once the next has arrived.
fn trims_newest_first(is_refitted: Bool) -> Bool {
  var map = PredictMap<Int>.new(32)
  for start in 0..50_000_000_000 by 1_000_000 {
    for at in 0..2000 { map.put(start + at, at) }
    for at in reverse 100..2000 { map.remove(start - 1_000_000 + at) }
    if is_refitted { map.refit() }
  }

  map.size == 5_001_900
}

fn main() -> u8 {
  results = [
    passes("10,000 days at an error of 8", summarizes(10_000, 8), 10),
    passes("10,000 days at an error of 0", summarizes(10_000, 0), 10),
    passes("trimming with refits", trims_newest_first(true), 160),
    passes("trimming without them", trims_newest_first(false), 160),
  ]

  if results.has(false) { 1 } else { 0 }
}
