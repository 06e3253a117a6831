import random

// The longest of these have several sums at the top.
test "any changes act as they would on a list" (seed: u32) {
  var rng = random.new(seed), counts = Counts.of(0), model: List<Int> = [0]
  for _ in 0..8 {
    start = rng.below(model.size + 1)
    end = min(start + rng.below(try rng.choice([2, 1500])), model.size)
    var fresh = List.filled(1 + rng.below(try rng.choice([3, 70, 1500])), 0)
    for _ in 0..model[start..end].sum() { fresh[rng.below(fresh.size)] += 1 }
    counts.replace(start, end, fresh)
    model.replace_range(start, end, fresh)

    for _ in 0..20 {
      (changed, at) = (rng.below(model.size), rng.below(model.size))
      change = rng.between(-model[changed], 50)
      counts.add(changed, change)
      model[changed] += change

      before = model[..at].sum()
      expect counts.total_before(at) == before
      expect counts.last_where((other, _) => other <= at) == (at, before)
      if model[at] > 0 {
        expect counts.last_where((_, total) => total <= before) == (at, before)
      }
    }
  }
}
