import random
import ./fit
import ./keys { keys_of }

// The guide only affects speed, so no other test would notice if it were useless.
test "nearly every jittery key is found beside its guess" {
  var rng = random.new(1), key = each(Int.min_value(), 1 << 50)
  gap = each(1000, 1 << 40)
  keys = keys_of(List.filled_by(30_000, _ => {
    key += gap + rng.between(-gap / 10, gap / 10)
    key
  }))

  [piece] = fit.cut(keys, 32, 30_000) else panic("one line fits them")
  guide = Guide.new(piece.line, keys)
  near = List.filled_by(30_000, at => at - guide.guess(keys.at(at))).count(miss => -1 <= miss <= 2)
  expect near > 29_000
}
