// Checks the peak memory of two long-lived maps. The peak never falls, so the smaller goes first.
import predictmap { PredictMap }
import unix { Process }

const megabyte = 1_000_000

fn passes(job: Str, is_right: Bool, most_megabytes: Int) -> Bool {
  :ok(_, _, peak) = Process.resource_usage() else panic("a process can read its own usage")
  Console.print("{job}: {if is_right { "right" } else { "wrong" }}, in {peak / megabyte} MB")
  is_right and peak < most_megabytes * megabyte
}

// It keeps a week of readings, replaces each older day with a summary, and later removes that too.
fn summarizes(days: Int, error: Size) -> Bool {
  var map = PredictMap<Int>.new(error)
  for day in 0..days + 30 {
    (today, week_ago, month_ago) = (day * 10_000, (day - 7) * 10_000, (day - 30) * 10_000)
    if day < days {
      for at in 0..1440 { map.put(today + at, 0) }
    }

    for at in 0..1440 { map.remove(week_ago + at) }
    for at in 0..40 {
      if 7 <= day < days + 7 { map.put(week_ago + at / 20 * 1000 + at, 0) }
      map.remove(month_ago + at / 20 * 1000 + at)
    }

    if map.segment_count() > 200 { return false }
  }

  map.refit()
  map.is_empty() and map.segment_count() == 1
}

// It trims each batch to its first 100 keys, once the next has arrived.
fn trims_newest_first(is_refitted: Bool) -> Bool {
  var map = PredictMap<Int>.new(32)
  for start in 0..50_000_000_000 by 1_000_000 {
    for at in 0..2000 { map.put(start + at, at) }
    for at in reverse 100..2000 { map.remove(start - 1_000_000 + at) }
    if is_refitted { map.refit() }
  }

  map.size == 5_001_900
}

fn main() -> u8 {
  results = [
    passes("10,000 days at an error of 8", summarizes(10_000, 8), 10),
    passes("10,000 days at an error of 0", summarizes(10_000, 0), 10),
    passes("trimming with refits", trims_newest_first(true), 160),
    passes("trimming without them", trims_newest_first(false), 160),
  ]

  if results.has(false) { 1 } else { 0 }
}
