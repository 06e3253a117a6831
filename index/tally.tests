import random
import ./keys { Keys }
import ./line { flat_line }

// A tally only looks at their sizes, so their keys can be anything.
fn segments_of(sizes: [Int]) -> List<Box<Segment<Int>>> {
  sizes.map(size => {
    var segment = Segment<Int>.new(flat_line, Keys.new(), [], 0)
    for key in 0..size { _ = segment.put(key, 0) }
    Box.of(segment)
  })
}

test "any edits and replacements leave the right counts" (seed: u32) {
  var rng = random.new(seed), sizes = List.filled_by(1 + rng.below(150), _ => rng.below(3))
  var firsts = List.filled_by(sizes.size + 1, at => at << 50)
  var tally = Tally.of(segments_of(sizes), firsts[1..sizes.size], sizes.sum())
  for _ in 0..40 {
    at = rng.below(sizes.size)
    key = rng.between(firsts[at], firsts[at + 1] - 1)
    if rng.below(3) == 0 {
      tally.start_puts(key)
      for _ in 0..rng.below(4) {
        sizes[at] += 1
        tally.add_one()
      }
    } else if rng.below(2) == 0 {
      tally.start_removals(key)
      for _ in 0..rng.below(sizes[at] + 1) {
        sizes[at] -= 1
        tally.remove_one()
      }
    } else if rng.below(3) == 0 {
      tally.subtract(key, replace(edit sizes[at], 0))
    } else {
      end = min(at + 1 + rng.below(try rng.choice([2, 60])), sizes.size)
      width = firsts[end] - firsts[at]
      count = min(1 + rng.below(try rng.choice([2, 60])), width)
      var fresh = List.filled(count, 0)
      lost = rng.below(2) * rng.below(sizes[at..end].sum() + 1)
      for _ in lost..sizes[at..end].sum() { fresh[rng.below(count)] += 1 }
      sizes.replace_range(at, end, fresh)
      firsts.replace_range(at, end, List.filled_by(count, i => firsts[at] + width / count * i))
      tally.replace(at, end, lost, segments_of(sizes), firsts[1..sizes.size])
    }

    segments = segments_of(sizes)
    var rank = 0
    for segment, size in sizes {
      expect tally.count_before(firsts[segment], segment, segments) == rank
      for left in 0..size { expect tally.find(rank + left, segments) == (segment, left) }

      rank += size
    }

    // That's what keeps those calls quick.
    expect (tally.starts.size - 1).all_below(
      group => 0 < tally.starts[group + 1] - tally.starts[group] <= largest_group
    )
  }
}
