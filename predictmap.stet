// A sorted map with Int keys, indexed by a few straight lines that predict where each key is.
//
// The keys are cut into segments, each with a line that predicts every key's position to within an
// error that you choose. A lookup finds the segment, and then searches only around the guess.

pub module

must only panic explicitly

import ./index/segment { Segment, fit_segments }
import ./index/slots { Slots }

// Each segment owns the keys from the boundary before it, up to but not including the one after it.
// So every Int has an owner, and even an empty map has one segment. They're boxed so that adding
// one moves little memory.
pub type PredictMap<V: Owned> {
  pub readonly error: Size,
  pub readonly size: Size,
  boundaries: List<Int>,
  segments: List<Box<Segment<V>>>,
} where segments.size == boundaries.size + 1

// Where a fitted key was expected, and where it is. Positions count from its segment's first key.
pub data Prediction { segment: Size, predicted: Size, actual: Size }

// Makes an empty map. `error` is how many positions a prediction may be off by.
pub fn PredictMap.new(error: Size) -> PredictMap<V> { PredictMap.of_pairs([], error) }

// Fits a map to some entries, with as few segments as the error allows. They may come in any order,
// and if a key is repeated, its last value wins.
pub fn PredictMap.of_pairs(take pairs: List<(Int, V)>, error: Size) -> PredictMap<V> {
  slots = Slots.of_pairs(pairs)
  size = slots.keys.size
  segments = fit_segments(slots, error)
  PredictMap { error, size, boundaries: boundaries_between(segments), segments }
}

pub fn PredictMap.is_empty(self) -> Bool { @size == 0 }

// Returns the value itself and not a copy, so "if edit map.get(key) is some(value)" can change it.
pub fn PredictMap.get(self, key: Int) -> edit V? { @segments[@owner_of(key)].get(key) }

pub fn PredictMap.has(self, key: Int) -> Bool { @get(key) is not none }

// Sets a key's value. Returns the value that it replaces, or none if the key is new.
pub fn PredictMap.put(edit self, key: Int, take value: V) -> ignorable V? {
  at = @owner_of(key)
  previous = @segments[at].put(key, value)
  if previous is none { @size += 1 }
  previous
}

// Removes a key and returns its value, or returns none if it isn't there.
pub fn PredictMap.remove(edit self, key: Int) -> ignorable V? {
  at = @owner_of(key)
  previous = try @segments[at].remove(key)
  @size -= 1
  previous
}

pub fn PredictMap.segment_count(self) -> Size { @segments.size }

// The number of new and removed keys that are waiting for a refit.
pub fn PredictMap.pending(self) -> Int { @segments.sum(segment => segment.pending()) }

// Shows how well a key is predicted. It returns none if the key is absent, or is still waiting.
pub fn PredictMap.prediction(self, key: Int) -> Prediction? {
  if not @has(key) { return none }
  at = @owner_of(key)
  segment = @segments[at]
  Prediction { segment: at, predicted: segment.guess(key), actual: try segment.position_of(key) }
}

fn PredictMap.owner_of(self, key: Int) -> Size {
  @boundaries.partition_point(boundary => boundary <= key)
}

fn boundaries_between<V: Owned>(segments: [Box<Segment<V>>]) -> List<Int> {
  segments[1..].map(segment => segment.fitted.keys[0])
}
