// Runs the same steps on a PredictMap and on an ordinary sorted map, and compares them.
import predictmap { Entry, Options, Outline, PredictMap }
import random
import sorted { SortedMap }

// These are small, so that a few steps are enough to split and join segments.
data Setup { error: Size, buffer_size: Size, refit_size: Size }
  where error <= 3 and buffer_size <= 5 and 1 <= refit_size <= 40

// Keys come from three small clusters, so that steps often meet, and reach both ends of the range.
type Near = Int where 0 <= it < 12
type Spot = bottom(Near) | middle(Near) | top(Near)

fn Spot.key(self) -> Int {
  match self {
    :bottom(n) => Int.min_value() + n
    :middle(n) => n * n - 30
    :top(n) => Int.max_value() - n
  }
}

type Step =
  | put(Spot, u8)
  | change(Spot, u8)
  | remove(Spot)
  | clear(Spot, Spot)
  | scan(Spot, Spot)
  | refit
  | rebuild
  | set_error(Near)

type Both { map: PredictMap<u8>, model: SortedMap<Int, u8> }

fn Both.new(keys: [Int], setup: Setup) -> Both {
  var model = SortedMap<Int, u8>.new()
  for key in keys { _ = model.put(key, 0) }
  options = Options { buffer_size: setup.buffer_size, refit_size: setup.refit_size }
  Both { map: PredictMap.of_pairs(keys.map(key => (key, u8(0))), setup.error, options), model }
}

fn Both.put(edit self, key: Int, value: u8) {
  before = @map.outlines()
  expect @map.put(key, value) == @model.put(key, value)
  @expect_local_change(before, key, key)
}

fn Both.change(edit self, key: Int, value: u8) {
  if edit @map.get(key) is some(place) { place = value }
  if @model.has(key) { _ = @model.put(key, value) }
}

fn Both.remove(edit self, key: Int) {
  before = @map.outlines()
  expect @map.remove(key) == @model.remove(key)
  @expect_local_change(before, key, key)
}

fn Both.remove_between(edit self, low: Int, high: Int) {
  before = @map.outlines()
  keys = @model.iter().at_least(low).at_most(high).map((key, _) => Int(key))
  for key in keys { _ = @model.remove(key) }
  expect @map.remove_between(low, high) == keys.size
  if keys.is_empty() {
    expect @map.outlines() == before
    return
  }

  if @map.is_empty() {
    expect @map.segment_count() == 1
  } else {
    @expect_local_change(before, low, high)
  }

  @expect_no_new_long_segment(before)
}

fn Both.set_error(edit self, error: Size) {
  (before, is_lower) = (@map.outlines(), error < @map.error)
  @map.set_error(error)
  expect @map.error == error and (is_lower or @map.outlines() == before)
  @expect_no_new_long_segment(before)
  @scan(Int.min_value(), Int.max_value())
}

fn Both.expect_no_new_long_segment(self, before: [Outline]) {
  for outline in @map.outlines() {
    expect outline.fitted <= @map.options.refit_size
      or before.any(it => it.line == outline.line and it.fitted == outline.fitted)
  }
}

// Only the keys' own segments and the two beside them may change. No buffer may be left overfull,
// and no segment empty.
fn Both.expect_local_change(self, before: [Outline], low: Int, high: Int) {
  first = before.count(outline => outline.start <= low) - 1
  last = before.count(outline => outline.start <= high) - 1
  after = @map.outlines()
  expect after.starts_with(before[..max(first - 1, 0)])
  expect after.ends_with(before[min(last + 2, before.size)..])
  expect after.all(outline => outline.pending <= @map.options.buffer_size)
  expect after.size == 1 or after.all(outline => outline.fitted > 0)
  expect after.size <= max(@map.size, 1)
}

fn Both.scan(self, low: Int, high: Int) {
  expected = @model.iter().at_least(low).at_most(high).map((key, value) => (key, value))
  expect @map.between(low, high).map(entry => (entry.key, u8(entry.value))) == expected
  expect @map.backward_between(low, high).map(entry => (entry.key, u8(entry.value)))
    == expected.reversed()
  expect @map.count_between(low, high) == expected.size
}

fn Both.refit(edit self) {
  @map.refit()
  expect @map.pending() == 0 and @model.keys().all(key => @map.prediction(key) is not none)
}

// Whatever errors it has had, a rebuild leaves the segments of a fresh load.
fn Both.rebuild(edit self) {
  @map.rebuild()
  fresh = PredictMap.of_pairs(@model.keys().map(key => (key, 0)), @map.error)
  expect @map.outlines() == fresh.outlines()
}

fn Both.expect_entry(self, found: Entry<u8>?, key: Int?) {
  expect found?.key == key
  if found is some(entry) { expect @model.get(entry.key) == entry.value }
}

fn Both.expect_same(self, probes: [Int]) {
  expect @map.size == @model.size
  expect @map.iter().map(entry => entry.key) == @model.keys()
  keys = @model.keys()
  for rank in -1..=keys.size { @expect_entry(@map.at_rank(rank), keys.get(rank)) }
  @expect_entry(@map.first(), keys.first())
  @expect_entry(@map.last(), keys.last())
  for key in probes + keys {
    expect @map.get(key) == @model.get(key)
    rank = keys.partition_point(other => other < key)
    expect @map.rank(key) == rank
    @expect_entry(@map.at_or_after(key), keys.get(rank))
    @expect_entry(@map.at_or_before(key), keys.get(rank - Int(not @model.has(key))))
    if @map.prediction(key) is some(prediction) {
      expect (prediction.predicted - prediction.actual).abs() <= @map.error
    }
  }
}

test "any steps agree with a sorted map" (start: List<Spot>, steps: List<Step>, setup: Setup) {
  var both = Both.new(start.map(spot => spot.key()), setup)
  spots = List.filled_by(12, n => n).flat_map(n => [Spot.bottom(n), :middle(n), :top(n)])
  for step in steps {
    match step {
      :put(spot, value) => both.put(spot.key(), value)
      :change(spot, value) => both.change(spot.key(), value)
      :remove(spot) => both.remove(spot.key())
      :clear(low, high) => both.remove_between(low.key(), high.key())
      :scan(low, high) => both.scan(low.key(), high.key())
      :refit => both.refit()
      :rebuild => both.rebuild()
      :set_error(error) => both.set_error(error)
    }

    both.expect_same(spots.map(spot => spot.key()))
  }
}

test "a map that grows and then drains agrees with a sorted map" (seed: u32, setup: Setup) {
  var rng = random.new(seed)
  var both = Both.new(List.filled_by(rng.below(200), _ => rng.below(600)), setup)
  for puts_in_ten in [9, 5, 1, 0, 0] {
    for _ in 0..300 {
      key = rng.below(600)
      if rng.below(10) < puts_in_ten { both.put(key, u8(rng.below(256))) } else { both.remove(key) }
      both.change(rng.below(600), u8(rng.below(256)))
      both.scan(key - rng.below(20), key + rng.below(20))
    }

    both.expect_same(List.filled_by(600, key => key))
  }

  both.refit()
  both.expect_same([])
}

// The ranges run from one key to most of the map, and some keys are over 2^32 apart.
test "a map whose ranges are removed and filled again agrees with a sorted map" (seed: u32) {
  var rng = random.new(seed)
  (span, scale) = (try rng.choice([60, 600]), try rng.choice([1, 1 << 30]))
  setup = Setup { error: rng.below(4), buffer_size: rng.below(6), refit_size: 1 + rng.below(40) }
  var both = Both.new(List.filled_by(rng.below(span), _ => rng.below(span) * scale), setup)
  for _ in 0..12 {
    for _ in 0..rng.below(span / 5) {
      key = rng.below(span) * scale
      if rng.below(4) > 0 { both.put(key, u8(rng.below(256))) } else { both.remove(key) }
    }

    low = rng.below(span)
    both.remove_between(low * scale, (low + rng.below(try rng.choice([3, 30, span]))) * scale)
    both.expect_same([low * scale])
  }

  both.remove_between(Int.min_value(), Int.max_value())
  expect both.map.is_empty()
}

// Each run of puts and of removals goes on across the changes, which may renumber its segment.
test "a log whose error keeps changing agrees with a sorted map" (seed: u32, setup: Setup) {
  var rng = random.new(seed), newest = 0, both = Both.new([], setup)
  for _ in 0..20 {
    for _ in 0..rng.below(20) {
      newest += 1 + rng.below(1 << rng.below(8))
      both.put(newest, u8(rng.below(256)))
      if rng.below(3) == 0 { both.remove(try both.map.first()?.key) }
    }

    both.set_error(rng.below(6))
    both.expect_same([newest + 1])
  }

  both.rebuild()
}
