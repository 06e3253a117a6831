// Runs the same steps on a PredictMap and on the plain version, and compares all that they show.
import predictmap { Options, PredictMap }
import random
import ../test/support/samples { irregular_keys }
import ./plain/map { PlainMap }

type Both { fast: PredictMap<Int>, plain: PlainMap<Int>, puts: Int = 0 }

fn Both.new(keys: [Int], error: Size, options: Options = Options {}) -> Both {
  pairs = List.filled_by(keys.size, at => (keys[at], -at))
  both = Both {
    fast: PredictMap.of_pairs(pairs, error, options),
    plain: PlainMap.of_pairs(pairs, error, options),
  }

  both.expect_same()
  both
}

// Each put has a value of its own, so a value that's moved to the wrong key is noticed.
fn Both.put(edit self, key: Int) {
  @puts += 1
  expect @fast.put(key, @puts) == @plain.put(key, @puts)
}

fn Both.remove(edit self, key: Int) { expect @fast.remove(key) == @plain.remove(key) }

fn Both.set_error(edit self, error: Size) {
  @fast.set_error(error)
  @plain.set_error(error)
  @expect_same()
}

fn Both.look_up(self, key: Int) {
  expect @fast.get(key) == @plain.get(key) and @fast.prediction(key) == @plain.prediction(key)
}

fn Both.scan(self, low: Int, high: Int) {
  expected = @plain.between(low, high).map(entry => (entry.key, Int(entry.value)))
  expect @fast.between(low, high).map(entry => (entry.key, Int(entry.value))) == expected
  expect @fast.backward_between(low, high).map(entry => (entry.key, Int(entry.value)))
    == expected.reversed()
  expect @fast.count_between(low, high) == expected.size
}

fn Both.expect_same(self) {
  expect @fast.size == @plain.size and @fast.pending() == @plain.pending()
  expect @fast.outlines().map(it => "{it}") == @plain.outlines().map(it => "{it}")
  @scan(Int.min_value(), Int.max_value())

  // The plain version has no ranks, so they're checked against its scan.
  var rank = 0
  for entry in @plain.iter() {
    expect @fast.at_rank(rank) is some(found)
      and found.key == entry.key
      and found.value == entry.value
    expect @fast.rank(entry.key) == rank
    rank += 1
  }
}

// Ascending keys whose rate changes and pauses, about once in `stretch` keys.
fn log_keys(edit rng: random.Rng, count: Size, first: Int, scale: Int, stretch: Int) -> List<Int> {
  var key = first, gap = 1000
  List.filled_by(count, _ => {
    if rng.below(stretch) == 0 { gap = rng.between(200, 5000) }
    if rng.below(5 * stretch) == 0 { key += rng.below(600_000_000) }
    key += max((gap + rng.between(-gap / 10, gap / 10)) * scale / 1000, 1)
    key
  })
}

test "a log at the default options is the same through its life" {
  set_time_limit(120s)
  var rng = random.new(1)
  keys = log_keys(edit rng, 40_000, 1_700_000_000_000_000, each(1000, 1_000_000), 5000)
  older = keys[..20_000]
  var both = Both.new(older, 32), newer = copy keys[20_000..]
  for key in older { both.look_up(key + Int(rng.below(10) == 0)) }

  is_swapped = each(false, true)
  for at in reverse 0..newer.size {
    if rng.below(50) > 0 { continue }
    to = min(at + rng.below(5000), newer.size - 1)
    if is_swapped { newer.swap(at, to) } else { newer[at..to + 1].rotate_left(1) }
  }

  for key in newer { both.put(key) }
  both.expect_same()
  for key in older { both.remove(key) }
  both.expect_same()
  for _ in 0..2000 { both.remove(newer[rng.below(newer.size)]) }
  both.expect_same()
  for _ in 0..2000 {
    key = newer[rng.below(newer.size)]
    both.put(key + rng.below(150))
    both.scan(key, key + 100_000)
  }

  both.expect_same()
}

test "generated runs of edits are the same" (seed: u32) {
  var rng = random.new(seed)

  // The scales run from keys that touch, to keys that are over 2^32 apart.
  scale = try rng.choice([1, 1000, 3_000_000, 100_000_000, 1 << 36])
  first = try rng.choice([Int.min_value(), -500, Int.max_value() - (1 << 50)])
  keys = log_keys(edit rng, 600, first, scale, 1 + rng.below(300))
  options = Options {
    buffer_size: try rng.choice([0, 1, 5, 20, 64, 500]),
    refit_size: try rng.choice([1, 7, 100, 2048]),
  }

  errors: List<Size> = [0, 1, 4, 32, 1 << 30, 1 << 56]
  (error, changes_error) = (try rng.choice(errors), each(false, true))
  var both = Both.new(keys[rng.below(200)..200 + rng.below(400)], error, options)

  // Each run of edits goes up, goes down or jumps about.
  for _ in 0..12 {
    if changes_error { both.set_error(try rng.choice(errors)) }
    var at = rng.below(keys.size)
    step = try rng.choice([1, 1, -1, 2, 211])
    puts_in_ten = try rng.choice([0, 0, 5, 10])
    for _ in 0..rng.below(150) {
      if rng.below(10) < puts_in_ten { both.put(keys[at]) } else { both.remove(keys[at]) }
      both.look_up(keys[rng.below(keys.size)] - rng.below(2))
      at = (at + step).floor_mod(keys.size)
    }

    both.scan(keys[rng.below(keys.size)] - rng.below(2), keys[rng.below(keys.size)])
    match rng.below(10) {
      0 => {
        both.fast.refit()
        both.plain.refit()
      }

      1 => {
        both.fast.rebuild()
        both.plain.rebuild()
      }

      2 => both.put(try rng.choice([Int.min_value(), 0, Int.max_value()]))
      else => {}
    }

    both.expect_same()
  }
}

// Small gaps give ties, and a lone glitch or a short burst falls between the sampled keys.
test "long pieces get the same lines" (seed: u32) {
  var rng = random.new(seed), key = -1000
  shape = rng.below(6)
  period = 1 + rng.below(700)
  keys = List.filled_by(rng.below(3000), at => {
    key += match shape {
      0 => 1 + rng.below(3)
      1 => 10 + Int(at % period == 0)
      2 => if at % period == 0 { 15 } else if at % period == 1 { 5 } else { 10 }
      3 => if at % period < 20 { 1 } else { 100 }
      4 => 10_000 + at * (period % 7)
      else => 1 + rng.below(1 << (period % 40))
    }

    key
  })

  var both = Both.new(keys, try rng.choice([0, 1, 2, 8, 32, 100]))
  both.set_error(rng.below(both.fast.error + 1))
}

test "any pairs are fitted the same" (keys: List<Int>, error: u8) { _ = Both.new(keys, error % 4) }

// These have enough local refits for `refit` to set segments aside, several times.
test "absorbing edits in hundreds of segments is the same" (seed: u32) {
  var rng = random.new(seed)
  keys = irregular_keys(1500, seed: seed)
  var both = Both.new(keys, 0, Options { refit_size: try rng.choice([3, 10, 2048]) })
  both.set_error(try rng.choice([0, 1, 8]))
  for _ in 0..2 {
    for _ in 0..rng.below(500) {
      near = keys[rng.below(keys.size)]
      if rng.below(3) == 0 { both.remove(near) } else { both.put(near + rng.below(9)) }
    }

    both.fast.refit()
    both.plain.refit()
    both.expect_same()
  }
}
