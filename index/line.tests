// It's at position 0 at key 100, and rises by one position for every ten keys.
const tenths = Line { origin: 100, offset: 0, rise: 1, run: 10 }

test "a prediction is rounded down" {
  expect [99, 100, 109, 110].map(key => tenths.predict(key)) == [-1, 0, 0, 1]
}

test "a line across all the Ints tells neighboring keys apart" {
  across = Line { origin: Int.min_value(), offset: 0, rise: 2, run: u64.max_value() }
  keys = [Int.min_value(), -1, 0, Int.max_value() - 1, Int.max_value()]
  expect keys.map(key => across.predict(key)) == [0, 0, 1, 1, 2]
}

test "the count stops at the first key that's predicted badly" {
  keys = [100, 110, 130, 160, 161]
  expect [0, 1, 2, 3].map(error => tenths.count_fitting(keys, 0, error)) == [2, 3, 3, 5]
  expect tenths.count_fitting([150, 160], 5, 0) == 2
  expect tenths.count_fitting([], 0, 0) == 0
}

test "a key fits just if its prediction is near" (line: Line, key: Int, at: Size, error: Size) {
  expect line.fits(key, at, error) == ((line.predict(key) - at).abs() <= error)
}

test "all the keys fit just if the count reaches the end" (gaps: List<u8>, error: u8) {
  var key = 100
  keys = gaps.repeat(3).map(gap => {
    key += 1 + gap % 30
    key
  })

  expect tenths.fits_all(keys, 2, error % 40)
    == (tenths.count_fitting(keys, 2, error % 40) == keys.size)
}
