// Running totals that are quick both to read and to change, kept as a Fenwick tree.

// Each node holds its total less that of its parent, whose index is its own without the lowest bit.
// So a total is the sum of a few nodes, and a change to all the totals from some index on only
// touches a few. The first total is always 0.
pub type Totals { nodes: List<Int> = [] }

pub fn Totals.new() -> Totals { Totals {} }

pub inline fn Totals.size(self) -> Size { @nodes.size }

pub inline fn Totals.at(self, index: Size) -> Int {
  proved require index < @size()

  var total = 0, at = index
  while at > 0 {
    total += @nodes[at]
    at = parent(at)
  }

  total
}

// Changes every total from `start` on by the same amount.
pub inline fn Totals.add_from(edit self, start: Size, change: Int) {
  proved require start > 0

  var at: Int = start
  while at < @nodes.size {
    @nodes[at] += change
    at += at - parent(at)
  }
}

// Finds the last index that passes a test of it and its total, and returns both. The test has to
// pass up to some index and fail after it, and isn't asked about the first.
pub inline fn Totals.last_where(self, passes: fn(Size, Int) -> Bool) -> (Size, Int) {
  proved require @size() > 0

  var at: Size = 0, total = 0
  for bit in reverse 0..(@nodes.size - 1).bit_width() {
    next = min(at + (1 << bit), @nodes.size - 1)
    next_total = total + @nodes[next]
    is_taken = (next == at + (1 << bit)) & passes(next, next_total)
    at = if is_taken { next } else { at }
    total = if is_taken { next_total } else { total }
  }

  (at, total)
}

// Removes the totals from `start` on, and returns them.
pub fn Totals.split_off(edit self, start: Size) -> List<Int> {
  proved require start <= @size()

  var later = @nodes.split_off(start)
  for at in 0..later.size { later[at] += @parent_total(later, at) }
  later
}

pub fn Totals.append(edit self, take later: List<Int>) {
  for at in reverse 0..later.size { later[at] -= @parent_total(later, at) }
  @nodes.append(later)
}

// For one of some totals that follow these. Its parent is nearly always among them too.
inline fn Totals.parent_total(self, later: [Int], at: Size) -> Int {
  index = parent(@nodes.size + at)
  if index >= @nodes.size { later[index - @nodes.size] } else { @at(index) }
}

inline fn parent(index: Int) -> Int { index & (index - 1) }
