import random
import ./keys { keys_of }

test "a band's outliers are the keys that its line predicts badly" (seed: u32) {
  var rng = random.new(seed), key = try rng.choice([Int.min_value(), 0, 1 << 62])
  gap = 1 << rng.below(40)
  list = List.filled_by(2 + rng.below(300), _ => {
    key += 1 + rng.below(gap)
    key
  })

  // Scaling the chord up takes its numbers past what a vector's lanes hold.
  start = rng.below(list.size - 1)
  end = start + 2 + rng.below(list.size - start - 1)
  scale = try rng.choice([1, 1, 3, 1 << 15])
  run = i128(list[end - 1] - list[start]) * scale
  line = Line { origin: list[start], offset: run / 2, rise: (end - start - 1) * scale, run }
  error = try rng.choice([0, 1, 3, 10, 1 << 56])

  var marks = List.filled(5, u64(0))
  band = Band.around(line, error)
  band.mark_outliers(keys_of(list), start, end, edit marks)
  for at in 0..5 * 64 {
    expect ((marks[at / 64] >> (at % 64)) % 2 == 1)
      == (at < end - start and (line.predict(list[start + at]) - at).abs() > error)
  }

  expect band.holds(keys_of(list), start, end) == marks.all(word => word == 0)
}
