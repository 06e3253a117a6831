import random

test "any changes act as they would on a list of totals" (seed: u32) {
  var rng = random.new(seed), totals = Totals.new(), model: List<Int> = [0]
  totals.append([0])
  for _ in 0..30 {
    start = 1 + rng.below(model.size)
    if rng.below(2) == 0 {
      change = rng.between(-9, 9)
      totals.add_from(start, change)
      for edit total in model[start..] { total += change }
    } else {
      expect totals.split_off(start) == model.split_off(start)
      later = List.filled_by(rng.below(70), _ => rng.between(-99, 99))
      totals.append(later)
      model.append(later)
    }

    expect List.filled_by(totals.size(), at => totals.at(at)) == model
    last = rng.below(model.size)
    expect totals.last_where((at, total) => at <= last and total == model[at])
      == (last, model[last])
  }
}
