// The terms in which claims speak of running totals. None of this is compiled.

// Adds up the items before a position, which may be past the last.
pub spec fn sum_before(items: [Int], end: Int) -> Int {
  opaque

  claim if end <= 0 { result == 0 }

  items[..max(min(end, items.size), 0)].sum()
}

pub proof fn one_more_item(items: [Int], at: Int) {
  claim sum_before(items, at + 1) == sum_before(items, at) + (items.get(at) else 0)
}

pub proof fn no_more_items(items: [Int]) {
  claim every end: Int {
    if end >= items.size { sum_before(items, end) == sum_before(items, items.size) }
  }
}

pub proof fn sums_never_fall(items: [Int]) {
  require every item in items { item >= 0 }
  claim every start: Int {
    every end: Int {
      if start <= end { sum_before(items, start) <= sum_before(items, end) }
    }
  }
}

pub proof fn changing_an_item(items: [Int], at: Int, change: Int) {
  require 0 <= at < items.size
  claim every end: Int {
    sum_before(items.with_item_at(at, items[at] + change), end)
      == sum_before(items, end) + if at < end { change } else { 0 }
  }
}

pub proof fn replacing_items(items: [Int], start: Int, end: Int, fresh: [Int]) {
  require 0 <= start <= end <= items.size
  claim every at: Int {
    sum_before(items[..start] + fresh + items[end..], at)
      == sum_replaced(items, start, end, fresh, at)
  }
}

// What `sum_before` gives once the items from `start` up to `end` have been replaced.
pub spec fn sum_replaced(items: [Int], start: Int, end: Int, fresh: [Int], at: Int) -> Int {
  if at <= start {
    sum_before(items, at)
  } else if at <= start + fresh.size {
    sum_before(items, start) + sum_before(fresh, at - start)
  } else {
    sum_before(items, start)
      + sum_before(fresh, fresh.size)
      + sum_before(items, at - start - fresh.size + end)
      - sum_before(items, end)
  }
}

pub proof fn steps_add_up(steps: [Int], totals: [Int]) {
  require totals.size == steps.size + 1
  require every at, step in steps { step == totals[at + 1] - totals[at] }
  claim every at in 0..totals.size { sum_before(steps, at) == totals[at] - totals[0] }
}
