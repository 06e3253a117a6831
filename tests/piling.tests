// Checks that local refits leave few segments, whatever the order of the edits.
import predictmap { Options, Outline, PredictMap }
import random
import ../test/support/samples { run_log_of_summaries }

type Shape = steady | slowing | quickening | uneven | bursts
type Order = up | down | scattered | inward | pages_down | series_down

fn keys_of(shape: Shape, count: Size, edit rng: random.Rng) -> List<Int> {
  var key = 0
  List.filled_by(count, at => {
    key += match shape {
      :steady => 10
      :slowing => 1 + at
      :quickening => count - at
      :uneven => 1 + rng.below(50)
      :bursts => if at % 70 == 0 { 100_000 } else { 10 }
    }

    key
  })
}

// The number of keys has to be a multiple of 100.
fn in_order(keys: [Int], order: Order, edit rng: random.Rng) -> List<Int> {
  last = keys.size - 1
  List.filled_by(
    keys.size,
    step => keys[
      match order {
        :up => step
        :down => last - step
        :scattered => rng.below(keys.size)
        :inward => if step % 2 == 0 { step / 2 } else { last - step / 2 }
        :pages_down => (last - step) / 100 * 100 + step % 100
        :series_down => step % 4 * (keys.size / 4) + (last - step) / 4
      }
    ],
  )
}

// A segment may also end for its size, which a rebuild doesn't.
fn expect_few_segments(take map: PredictMap<Int>) {
  map.refit()
  after_edits = map.segment_count()
  map.rebuild()
  expect after_edits <= 2 * (map.segment_count() + map.size.ceil_div(map.options.refit_size))
}

test "no order of puts and removals leaves over twice the segments that are needed" {
  var rng = random.new(1)
  keys = in_order(keys_of(each(Shape.all), 3000, edit rng), each(Order.all), edit rng)
  var map = PredictMap<Int>.new(each(0, 4, 16), Options { buffer_size: each(1, 5, 64) })
  for key in keys { map.put(key, 0) }
  expect_few_segments(map)
  for key in keys[..2500] { map.remove(key) }
  expect_few_segments(map)
}

// Checks that this segment and the one before it aren't two short ones that a line could fit.
fn expect_rightly_apart(map: PredictMap<Int>, outlines: [Outline], at: Size) {
  (left, right) = (outlines[at - 1], outlines[at])
  if max(left.fitted, right.fitted) * 2 > map.options.refit_size { return }
  high = if outlines.get(at + 1) is some(next) { next.start - 1 } else { Int.max_value() }
  pairs = map.between(left.start, high).map(entry => (entry.key, 0))
  expect PredictMap.of_pairs(pairs, map.error).segment_count() == 2
}

fn expect_none_could_join(map: PredictMap<Int>) {
  outlines = map.outlines()
  for at in 1..outlines.size { expect_rightly_apart(map, outlines, at) }
}

test "after the error is raised, any edit's refit joins the neighbors that it could" (
  seed: u32,
  shape: Shape,
) {
  var rng = random.new(seed)
  keys = keys_of(shape, 300, edit rng)
  var map = PredictMap<Int>.of_pairs(keys.map(key => (key, 0)), 0)
  for _ in 0..20 {
    map.set_error(map.error + rng.below(2))

    // It edits at or just after a segment's last key, or anywhere.
    starts = map.outlines().map(outline => outline.start)
    start = try rng.choice(starts)
    near = if start > 0 { (try map.at_or_before(start - 1)).key } else { keys[rng.below(300)] }
    key = near + rng.below(3)
    if map.has(key) { map.remove(key) } else { map.put(key, 0) }
    map.refit()

    ends = starts[starts.count(other => other <= key) - 1..].first_items(2)
    outlines = map.outlines()
    for at in 1..outlines.size {
      if ends.has(outlines[at].start) { expect_rightly_apart(map, outlines, at) }
    }
  }
}

data Sweep { order: Order, is_put: Bool, stride: Size } where 1 <= stride <= 3

// Without buffers, every edit is refitted at once, and so the rule is exact.
test "no two short segments in a row could be one" (seed: u32, shape: Shape, sweeps: [Sweep; 3]) {
  var rng = random.new(seed)
  keys = keys_of(shape, 200, edit rng)
  options = Options { buffer_size: 0, refit_size: try rng.choice([1, 7, 40, 2048]) }
  var map =
    PredictMap<Int>.of_pairs(keys[rng.below(200)..].map(key => (key, 0)), rng.below(4), options)
  for sweep in sweeps {
    edits = in_order(keys, sweep.order, edit rng)
    for at in 0..edits.size by sweep.stride {
      if sweep.is_put { map.put(edits[at], 0) } else { map.remove(edits[at]) }
    }

    expect_none_could_join(map)
  }
}

test "removing ranges leaves no two short segments in a row that could be one" (
  seed: u32,
  shape: Shape,
) {
  var rng = random.new(seed)
  keys = keys_of(shape, 300, edit rng)
  options = Options { buffer_size: 0, refit_size: try rng.choice([1, 7, 40, 2048]) }
  var map = PredictMap<Int>.of_pairs(keys.map(key => (key, 0)), rng.below(4), options)
  for _ in 0..20 {
    range = keys[rng.below(300)..].first_items(1 + rng.below(60))
    map.remove_between(range[0] - rng.below(2), range[range.size - 1] + rng.below(2))
    expect_none_could_join(map)
  }
}

test "segments that ranges empty go at once, until just one is left" (seed: u32, shape: Shape) {
  var rng = random.new(seed)
  keys = keys_of(shape, 300, edit rng)
  options = Options {
    buffer_size: try rng.choice([1, 5, 64]),
    refit_size: try rng.choice([1, 7, 2048]),
  }

  var map = PredictMap<Int>.of_pairs(keys.map(key => (key, 0)), rng.below(2), options)
  while not map.is_empty() {
    if map.size > 20 { map.put(keys[rng.below(300)] + rng.below(2), 0) }
    rank = rng.below(map.size)
    low = (try map.at_rank(rank)).key - rng.below(30)
    map.remove_between(low, map.at_rank(rank + rng.below(20))?.key else Int.max_value())

    // Every segment has a fitted entry, unless it's the only one.
    used = Set.of(map.iter().filter_map(entry => map.prediction(entry.key)?.segment))
    expect map.segment_count() == max(used.size, 1)
  }

  expect map.segment_count() == 1
}

test "a log that summarizes its old days, and then removes those, keeps few segments" {
  var map = PredictMap<Int>.new(each(8, 0))
  expect run_log_of_summaries(edit map, 300) <= 200
  expect map.is_empty() and map.segment_count() == 1
}
