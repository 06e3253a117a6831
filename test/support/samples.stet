// Keys and maps that both the tests and the scripts use.
import predictmap { Options, PredictMap }
import random

// Each key's value is its place in the list.
pub fn numbered(keys: [Int], error: Size, options: Options = Options {}) -> PredictMap<Int> {
  PredictMap.of_pairs(List.filled_by(keys.size, at => (keys[at], at)), error, options)
}

// The keys 0, 1, 2, 3, 1000, 1001 and so on, which make a segment for every four at an error of 0.
pub fn burst_key(at: Int) -> Int { at / 4 * 1000 + at % 4 }

pub fn burst_keys(count: Size) -> List<Int> { List.filled_by(count, burst_key) }

pub fn burst_map(count: Size, options: Options = Options {}) -> PredictMap<Int> {
  numbered(burst_keys(count), 0, options)
}

// Ascending keys whose gaps vary widely. They make a segment for every five or so at an error of 0.
pub fn irregular_keys(count: Size, least_gap: Int = 1, seed: u32 = 1) -> List<Int> {
  var rng = random.new(seed), key = 0
  List.filled_by(count, _ => {
    key += least_gap + rng.below(1 << rng.below(12))
    key
  })
}

// Runs a log that keeps a week of readings, replaces each older day with a summary, and later
// removes that too. It ends with a refit, and returns the most segments that any day left.
pub fn run_log_of_summaries(edit map: PredictMap<Int>, days: Int) -> Size {
  var most_segments: Size = 0
  for day in 0..days + 30 {
    (today, week_ago, month_ago) = (day * 10_000, (day - 7) * 10_000, (day - 30) * 10_000)
    if day < days {
      for at in 0..1440 { map.put(today + at, 0) }
    }

    for at in 0..1440 { map.remove(week_ago + at) }
    for at in 0..40 {
      if 7 <= day < days + 7 { map.put(week_ago + at / 20 * 1000 + at, 0) }
      map.remove(month_ago + at / 20 * 1000 + at)
    }

    most_segments = max(most_segments, map.segment_count())
  }

  map.refit()
  most_segments
}
