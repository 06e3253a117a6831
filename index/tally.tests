import random

// Here a segment is just its size.
test "any edits and replacements leave the right counts" (seed: u32) {
  var rng = random.new(seed), sizes = List.filled_by(1 + rng.below(150), _ => rng.below(3))
  var tally = Tally.of(sizes, size => size)
  for _ in 0..40 {
    at = rng.below(sizes.size)
    match rng.below(3) {
      0 => for _ in 0..rng.below(4) {
        sizes[at] += 1
        tally.add_one(at)
      }

      1 => for _ in 0..rng.below(sizes[at] + 1) {
        sizes[at] -= 1
        tally.remove_one(at)
      }

      else => {
        end = min(at + 1 + rng.below(try rng.choice([2, 60])), sizes.size)
        count = 1 + rng.below(try rng.choice([2, 60]))
        var fresh = List.filled(count, 0)
        for _ in 0..sizes[at..end].sum() { fresh[rng.below(count)] += 1 }
        sizes.replace_range(at, end, fresh)
        tally.replace(at, end, count, sizes, size => size)
      }
    }

    var rank = 0
    for segment, size in sizes {
      expect tally.count_before(segment, sizes, it => it) == rank
      for left in 0..size {
        expect tally.find(rank + left, sizes, it => it) == (segment, left)
      }

      rank += size
    }

    // That's what keeps those calls quick.
    ends = tally.starts[1..] + [sizes.size]
    expect ends.size.all_below(group => 0 < ends[group] - tally.starts[group] <= largest_group)
  }
}
