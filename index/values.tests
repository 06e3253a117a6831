import random

fn Values.to_list<V: Owned + Copy>(self) -> List<V?> {
  List.filled_by(@size(), at => copy @get(at))
}

fn Values.close(edit self) {
  if not @close_leading_holes() { @close_holes(@holes()) }
}

// Every removal may move a value, and every put into a hole moves some back.
test "any removals and puts act as a list of optionals does" (seed: u32) {
  var rng = random.new(seed)
  size = 1 + rng.below(try rng.choice([4, 12, 150]))
  var values = Values.of(List.filled_by(size, at => at))
  var model = List.filled_by(size, at => some(at))
  for step in size..size + rng.below(200) {
    at = rng.below(size)
    if rng.below(3) == 0 {
      expect values.put(at, step) == replace(edit model[at], step)
    } else {
      expect values.remove(at) == model[at].take()
    }

    expect values.to_list() == model and values.hole_count() == model.count(value => value is none)
  }

  values.close()
  expect values.hole_count() == 0 and values.items == model.filter_map(value => value)
}

test "removing the first values in order leaves the rest" {
  count = each(0..=9)
  var values = Values.of(List.filled_by(9, at => at))
  for at in 0..count { expect values.remove(at) == at }
  values.close()
  expect values.items == List.filled_by(9 - count, at => count + at)
}

test "few splices and many put each item in its place" (seed: u32) {
  var rng = random.new(seed), kept = List<Int>(), added = List<Int>(), splices = List<Splice>()
  all = List.filled_by(rng.below(120), at => at)
  for item in all {
    if rng.below(3) > 0 {
      kept.push(item)
      continue
    }

    if splices.last()?.at != kept.size { splices.push(Splice { at: kept.size, first: added.size }) }
    added.push(item)
  }

  var values = Values.of(kept)
  values.splice_in(splices.reversed(), edit added)
  expect values.items == all and added.is_empty()
}
