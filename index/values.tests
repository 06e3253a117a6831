import random

fn Values.to_list<V: Owned + Copy>(self) -> List<V?> {
  List.filled_by(@size(), at => copy @get(at))
}

fn Values.close(edit self) {
  if not @close_leading_holes() { @close_holes(@holes()) }
}

// Every removal may move a value, and every put into a hole moves some back.
test "any removals and puts act as a list of optionals does" (seed: u32) {
  var rng = random.new(seed)
  size = 1 + rng.below(try rng.choice([4, 12, 150]))
  var values = Values.of(List.filled_by(size, at => at))
  var model = List.filled_by(size, at => some(at))
  for step in size..size + rng.below(200) {
    at = rng.below(size)
    if rng.below(3) == 0 {
      expect values.put(at, step) == replace(edit model[at], step)
    } else {
      expect values.remove(at) == model[at].take()
    }

    expect values.to_list() == model and values.hole_count() == model.count(value => value is none)
  }

  values.close()
  expect values.hole_count() == 0 and values.items == model.filter_map(value => value)
}

test "removing the first values in order leaves the rest" {
  count = each(0..=9)
  var values = Values.of(List.filled_by(9, at => at))
  for at in 0..count { expect values.remove(at) == at }
  values.close()
  expect values.items == List.filled_by(9 - count, at => count + at)
}

test "few splices and many put each item in its place" (seed: u32) {
  var rng = random.new(seed), kept = List<Int>(), added = List<Int>(), splices = List<Splice>()
  all = List.filled_by(rng.below(120), at => at)
  for item in all {
    if rng.below(3) > 0 {
      kept.push(item)
      continue
    }

    if splices.last()?.at != kept.size { splices.push(Splice { at: kept.size, first: added.size }) }
    added.push(item)
  }

  var values = Values.of(kept)
  values.splice_in(splices.reversed(), edit added)
  expect values.items == all and added.is_empty()
}

// The longest of these have several blocks, and runs of holes that cover whole ones.
test "values are counted and found by rank, wherever the holes are" (seed: u32) {
  var rng = random.new(seed)
  var values = Values.of(List.filled_by(1 + rng.below(try rng.choice([9, 200, 9000])), at => at))
  for _ in 0..8 {
    if values.size() == 0 { break }
    start = rng.below(values.size()) * Int(rng.below(4) > 0)
    end = min(start + 1 + rng.below(try rng.choice([1, 70, 4500])), values.size())
    match rng.below(6) {
      0 => values.close()
      1 => for at in start..min(end, start + 20) { _ = values.put(at, at) }
      else => for at in start..end by 1 + rng.below(2) { _ = values.remove(at) }
    }

    var rank = 0
    for at in 0..values.size() {
      expect values.count_before(at) == rank
      if values.is_hole(at) { continue }
      expect values.position_at(rank) == at
      rank += 1
    }

    expect values.count_before(values.size()) == rank
  }
}
