// Runs the same steps on a PredictMap and on an ordinary sorted map, and compares them.
import predictmap { Entry, Options, Outline, PredictMap }
import random
import sorted { SortedMap }

// These are small, so that a few steps are enough to split and join segments.
data Setup { error: Size, buffer_size: Size, refit_size: Size }
  where error <= 3 and buffer_size <= 5 and 1 <= refit_size <= 40

// Keys come from three small clusters, so that steps often meet, and reach both ends of the range.
type Near = Int where 0 <= it < 12
type Spot = bottom(Near) | middle(Near) | top(Near)

fn Spot.key(self) -> Int {
  match self {
    :bottom(n) => Int.min_value() + n
    :middle(n) => n * n - 30
    :top(n) => Int.max_value() - n
  }
}

type Step = put(Spot, u8) | change(Spot, u8) | remove(Spot) | scan(Spot, Spot) | refit | rebuild

type Both { map: PredictMap<u8>, model: SortedMap<Int, u8> }

fn Both.new(keys: [Int], setup: Setup) -> Both {
  var model = SortedMap<Int, u8>.new()
  for key in keys { _ = model.put(key, 0) }
  options = Options { buffer_size: setup.buffer_size, refit_size: setup.refit_size }
  Both { map: PredictMap.of_pairs(keys.map(key => (key, u8(0))), setup.error, options), model }
}

fn Both.put(edit self, key: Int, value: u8) {
  before = @map.outlines()
  expect @map.put(key, value) == @model.put(key, value)
  @expect_local_change(before, key)
}

fn Both.change(edit self, key: Int, value: u8) {
  if edit @map.get(key) is some(place) { place = value }
  if @model.has(key) { _ = @model.put(key, value) }
}

fn Both.remove(edit self, key: Int) {
  before = @map.outlines()
  expect @map.remove(key) == @model.remove(key)
  @expect_local_change(before, key)
}

// Only the key's own segment and the two beside it may change, and no buffer may be left overfull.
fn Both.expect_local_change(self, before: [Outline], key: Int) {
  owner = before.count(outline => outline.start <= key) - 1
  after = @map.outlines()
  expect after.starts_with(before[..max(owner - 1, 0)])
  expect after.ends_with(before[min(owner + 2, before.size)..])
  expect after.all(outline => outline.pending <= @map.options.buffer_size)
}

fn Both.scan(self, low: Int, high: Int) {
  expected = @model.iter().at_least(low).at_most(high).map((key, value) => (key, value))
  expect @map.between(low, high).map(entry => (entry.key, u8(entry.value))) == expected
  expect @map.backward_between(low, high).map(entry => (entry.key, u8(entry.value)))
    == expected.reversed()
  expect @map.count_between(low, high) == expected.size
}

fn Both.refit(edit self) {
  @map.refit()
  expect @map.pending() == 0 and @model.keys().all(key => @map.prediction(key) is not none)
}

fn Both.expect_entry(self, found: Entry<u8>?, key: Int?) {
  expect found?.key == key
  if found is some(entry) { expect @model.get(entry.key) == entry.value }
}

fn Both.expect_same(self, probes: [Int]) {
  expect @map.size == @model.size
  expect @map.iter().map(entry => entry.key) == @model.keys()
  keys = @model.keys()
  for rank in -1..=keys.size { @expect_entry(@map.at_rank(rank), keys.get(rank)) }
  @expect_entry(@map.first(), keys.first())
  @expect_entry(@map.last(), keys.last())
  for key in probes + keys {
    expect @map.get(key) == @model.get(key)
    rank = keys.partition_point(other => other < key)
    expect @map.rank(key) == rank
    @expect_entry(@map.at_or_after(key), keys.get(rank))
    @expect_entry(@map.at_or_before(key), keys.get(rank - Int(not @model.has(key))))
    if @map.prediction(key) is some(prediction) {
      expect (prediction.predicted - prediction.actual).abs() <= @map.error
    }
  }
}

test "any steps agree with a sorted map" (start: List<Spot>, steps: List<Step>, setup: Setup) {
  var both = Both.new(start.map(spot => spot.key()), setup)
  spots = List.filled_by(12, n => n).flat_map(n => [Spot.bottom(n), :middle(n), :top(n)])
  for step in steps {
    match step {
      :put(spot, value) => both.put(spot.key(), value)
      :change(spot, value) => both.change(spot.key(), value)
      :remove(spot) => both.remove(spot.key())
      :scan(low, high) => both.scan(low.key(), high.key())
      :refit => both.refit()
      :rebuild => both.map.rebuild()
    }

    both.expect_same(spots.map(spot => spot.key()))
  }
}

test "a map that grows and then drains agrees with a sorted map" (seed: u32, setup: Setup) {
  var rng = random.new(seed)
  var both = Both.new(List.filled_by(rng.below(200), _ => rng.below(600)), setup)
  for puts_in_ten in [9, 5, 1, 0, 0] {
    for _ in 0..300 {
      key = rng.below(600)
      if rng.below(10) < puts_in_ten { both.put(key, u8(rng.below(256))) } else { both.remove(key) }
      both.change(rng.below(600), u8(rng.below(256)))
      both.scan(key - rng.below(20), key + rng.below(20))
    }

    both.expect_same(List.filled_by(600, key => key))
  }

  both.refit()
  both.expect_same([])
}
