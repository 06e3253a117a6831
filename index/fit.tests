import random
import ./keys { keys_of }
import ./obstacle { Point, blocks_every_line }

fn piece_of(keys: [Int], error: Size) -> Piece { first_piece(keys_of(keys), 0, keys.size, error) }

// Whether any line at all, rounded down, is within the error of every key's position. One is unless
// the middle one of some three keys is a whole gate's height from the chord between the other two.
fn some_line_fits(keys: [Int], error: Size) -> Bool {
  for last in 0..keys.size {
    for middle in 0..last {
      for first in 0..middle {
        width = i128(keys[last]) - keys[first]
        on_chord = (i128(keys[middle]) - keys[first]) * (last - first)
        if (width * (middle - first) - on_chord).abs() >= width * (2 * error + 1) { return false }
      }
    }
  }

  true
}

fn expect_longest_piece(keys: [Int], error: Size) {
  piece = piece_of(keys, error)

  // The search has to do as well by itself, even where the chord would have spared it.
  if keys.size >= 2 {
    searched = longest_piece(keys_of(keys), 0, keys.size, error)
    expect searched.size == piece.size and searched.line.count_fitting(keys, 0, error) == piece.size
  }

  for at in 0..piece.size { expect (piece.line.predict(keys[at]) - at).abs() <= error }
  expect piece.size == keys.size or not some_line_fits(keys[..piece.size + 1], error)
  if piece.size < keys.size {
    points = piece.obstacle.map(key => Point { key, position: keys.count(other => other < key) })
    expect blocks_every_line(points[0], points[1], points[2], error)
  }
}

test "some three keys block every line just when no line fits" (seed: u32, error: SmallError) {
  var rng = random.new(seed)
  keys = Set.of(List.filled_by(12, _ => rng.below(1 << rng.below(7)))).keys().sorted()
  points = List.filled_by(keys.size, at => Point { key: keys[at], position: at })

  // The three needn't differ, since an old obstacle's keys can all lead to the same entry.
  is_blocked = points.any(
    first => points[first.position..].any(
      middle => points[middle.position..].any(last => blocks_every_line(first, middle, last, error))
    )
  )
  expect is_blocked == (piece_of(keys, error).size < keys.size)
}

test "evenly spaced keys are one piece, and are predicted exactly" {
  step = each(1, 7, 1 << 50)
  keys = List.filled_by(1000, i => Int.min_value() + i * step)
  piece = piece_of(keys, each(0, 1, 64, 1 << 56))
  expect piece.size == 1000
  for at, key in keys { expect piece.line.predict(key) == at }
}

test "a piece ends where the rate changes" {
  expect piece_of([0, 10, 20, 30, 31, 32, 33], 0).size == 5
  expect piece_of([0, 10, 20, 30, 31, 32, 33], 2).size == 7
}

test "jitter that rounding absorbs needs no error" {
  expect piece_of(List.filled_by(1000, i => i * 100 + i * i % 90), 0).size == 1000
}

// Small gaps give the most ties, where a line just touches a gate.
test "every set of keys below 12 gets its longest piece" {
  error = each(0, 1)
  for chosen in 0..1 << 12 {
    expect_longest_piece(List.filled_by(12, i => i).filter(i => (chosen >> i) % 2 == 1), error)
  }
}

test "no keys and one key are whole pieces" {
  expect piece_of([], 0).size == 0
  expect piece_of([each(Int.min_value(), 0, Int.max_value())], 0).size == 1
}

test "every set of keys at the ends and the middle of the range gets its longest piece" {
  least = Int.min_value()
  most = Int.max_value()
  candidates = [least, least + 1, least + 2, -1, 0, 1, most - 2, most - 1, most]
  error = each(0, 1, 2, 1 << 56)
  for chosen in 0..1 << candidates.size {
    var keys = List<Int>()
    for at, key in candidates {
      if (chosen >> at) % 2 == 1 { keys.push(key) }
    }

    expect_longest_piece(keys, error)
  }
}

type SmallError = Int where 0 <= it <= 3

test "any keys get their longest piece" (keys: Set<Int>, error: SmallError) {
  expect_longest_piece(keys.keys().sorted(), error)
}

// These pieces are long enough for the hulls to grow and be rolled along.
test "keys with uneven gaps get their longest piece" (seed: u32, error: SmallError) {
  var rng = random.new(seed), keys: List<Int> = [0]
  widest_gap = 1 << rng.below(50)
  for at in 0..60 {
    keys.push(keys[at] + 1 + rng.below(widest_gap) * rng.below(3))
  }

  expect_longest_piece(keys, error)
}

test "keys on a curve get their longest piece" {
  keys = List.filled_by(80, i => i * i)
  error = each(0..8)
  expect_longest_piece(keys, error)
  expect_longest_piece(keys.reversed().map(key => -key), error)
}
