// Ascending keys, kept in half the space when they're close enough together.

import ./ordered { is_ascending, is_rank }
import ./splicing {
  Splice, are_holes, are_splices, closed_part, closed_up, goes_backward, keeps_order, spliced,
  spliced_part,
}

// Keys that span less than 2^32 are kept as `offsets` from `base`, and others are kept `whole`. The
// list that isn't in use is empty.
pub type Keys {
  pub readonly base: Int = 0,
  pub readonly offsets: List<u32> = [],
  pub readonly whole: List<Int> = [],
}
  claim @offsets.is_empty() or @whole.is_empty()
  claim every key in listed(@base, @offsets, @whole) { key <= Int.max_value() }
  claim is_ascending(listed(@base, @offsets, @whole))

pub fn Keys.new() -> Keys {
  claim result.size() == 0

  Keys {}
}

// Collects the items' keys, or returns none unless each is greater than the one before.
pub fn Keys.of<T>(items: [T], key_of: fn(T) -> Int) -> Keys? {
  claim if result is some(keys) {
    keys.size() == items.size and every at, item in items { keys.list()[at] == key_of(item) }
  }

  if items.is_empty() { return Keys {} }
  base = key_of(items[0])
  last = key_of(items[items.size - 1])
  if not is_narrow(base, last) {
    whole = items.map(key_of)
    return if (whole.size - 1).all_below(at => whole[at] < whole[at + 1]) {
      Keys { whole }
    } else {
      none
    }
  }

  var offsets = List.filled(items.size, u32(0)), previous = base
  for at in 1..items.size {
    key = key_of(items[at])
    if key <= previous or key > last { return none }
    offsets[at] = u32(key - base)
    previous = key
  }

  Keys { base, offsets }
}

pub inline fn Keys.size(self) -> Size { @offsets.size + @whole.size }

pub inline fn Keys.at(self, at: Size) -> Int {
  proved require at < @size()
  claim result == @list()[at]

  if at < @offsets.size { @base + @offsets[at] } else { @whole[at] }
}

pub inline fn Keys.is_at(self, key: Int, at: Size) -> Bool { at < @size() and @at(at) == key }

// Counts the keys that are less than this one.
pub fn Keys.rank(self, key: Int) -> Size {
  claim is_rank(@list(), key, result)

  @rank_within(key, 0, @size())
}

// The same, by a search that starts at a guess. The answer is right however poor that is.
pub fn Keys.rank_from(self, key: Int, guess: Int) -> Size {
  claim is_rank(@list(), key, result)

  // Past the 32 keys around the guess, it only looks up to five times as far as the guess was off.
  claim before Keys.at(_, at) { @is_in_reach(key, guess, at) }
  claim before Keys.rank_within(_, _, from, to) {
    @is_in_reach(key, guess, from) and @is_in_reach(key, guess, to)
  }

  if @offset_of(key) is some(offset) and @rank_among_32(offset, guess) is some(at) { return at }

  // It steps away by more and more until it has passed the key, and then searches the last step.
  size = @size()
  var low: Size = guess.clamp(0, size), high = low, step: Size = 4
  spec start = low
  while high < size and @at(high) < key {
    invariant start <= low <= high <= size and (low == start or @list()[low - 1] < key)
    invariant high == size or step == 4 + 3 * (high - start)

    (low, high) = (high + 1, min(high + step, size))
    step *= 4
  }

  while low > 0 and @at(low - 1) >= key {
    invariant low <= high <= size and (high == size or key <= @list()[high])
    invariant if high > start {
      low > start and @list()[low - 1] < key and high <= start + 5 * (low - start)
    } else {
      low >= start - 5 * (start - high) and (low == 0 or step == 4 + 3 * (start - low))
    }

    (low, high) = (max(low - step, 0), low - 1)
    step *= 4
  }

  @rank_within(key, low, high)
}

// The same, for a key that's very likely to be right by the guess.
pub inline fn Keys.rank_near(self, key: Int, guess: Int) -> Size {
  claim is_rank(@list(), key, result)

  if @offset_of(key) is some(offset) and @rank_among_4(offset, guess) is some(at) { return at }
  @rank_from(key, guess)
}

// Likewise, but it gives the key's position, or none if it isn't there.
pub inline fn Keys.find_near(self, key: Int, guess: Int) -> Size? {
  claim result == @list().find(key)

  if @offset_of(key) is some(offset) and @rank_among_4(offset, guess) is some(at) {
    return if @offsets[at] == offset { at } else { none }
  }

  at = @rank_from(key, guess)
  if @is_at(key, at) { at } else { none }
}

// Copies some of the keys.
pub fn Keys.part(self, start: Size, end: Size) -> Keys {
  proved require start <= end <= @size()
  claim result.list() == @list()[start..end]

  if @whole.is_empty() {
    return Keys { base: @base, offsets: copy @offsets[start..end] }
  }

  Keys.of(@whole[start..end], key => key) else panic("the keys are ascending")
}

// Adds keys that are all greater than these.
pub fn Keys.append(edit self, more: Keys) {
  proved require @size() == 0 or more.size() == 0 or @list()[@size() - 1] < more.list()[0]
  claim @list() == (old self).list() + more.list()

  if more.size() == 0 { return }
  if not @make_room(more.at(0), more.at(more.size() - 1)) {
    @whole.extend(more.whole)
    for offset in more.offsets { @whole.push(more.base + offset) }
  } else if more.base == @base and more.whole.is_empty() {
    @offsets.extend(more.offsets)
  } else {
    for at in 0..more.size() { @offsets.push(u32(more.at(at) - @base)) }
  }
}

// Merges in some ascending keys that aren't here yet. Returns where they went, from last to first.
pub fn Keys.merge(edit self, added: [Int]) -> List<Splice> {
  proved require is_ascending(added), every key in added { not @list().has(key) }
  claim are_splices(result, (old self).size(), added.size)
  claim @list() == spliced((old self).list(), added, result)
  claim if is_ascending((old self).list() + added) { @list() == (old self).list() + added }

  var splices = List<Splice>(), first: Size = added.size
  while first > 0 {
    invariant first <= added.size
    invariant first == if splices.is_empty() { added.size } else { splices[splices.size - 1].first }
    invariant goes_backward(splices, @size(), added.size)
    invariant keeps_order(@list(), added, splices)
    invariant first == 0
      or every splice in splices { splice.at > 0 and added[first - 1] < @list()[splice.at - 1] }

    key = added[first - 1]
    at = if @size() > 0 and key > @at(@size() - 1) { @size() } else { @rank(key) }
    first -= 1
    if at == 0 {
      first = 0
    } else if first > 0 and added[first - 1] > @at(at - 1) {
      before = @at(at - 1)
      first = added[..first].partition_point(other => other < before)
    }

    splices.push(Splice { at, first })

    // The new keys are scattered, so fetching all the keys beats waiting in each search.
    if splices.size == 4 {
      for index in 0..at by 16 { @offsets.prefetch(index) }
    }
  }

  proof splicing.splicing_keeps_order(@list(), added, splices, 0, @size(), added.size)
  prove if is_ascending(@list() + added) and splices.size > 0 {
    splices.size == 1 and splices[0].at == @size()
  } by {
    prove @size() == 0 or (@list() + added)[@size() - 1] < (@list() + added)[@size()]
    prove splices[splices.size - 1].at == @size()
  }

  if added.is_empty() { return splices }
  if @make_room(added[0], added[added.size - 1]) {
    base = @base
    proof splicing.splicing_ignores_base(
      @base,
      @offsets,
      added.map(key => u32(key - base)),
      @list(),
      added,
      splices,
      0,
      @size(),
      added.size,
    )
    splice_in(edit @offsets, splices, added, key => u32(key - base))
    prove splicing.are_offsets(base, @offsets, spliced((old self).list(), added, splices))
    prove listed(@base, @offsets, @whole) == spliced((old self).list(), added, splices)
  } else {
    splice_in(edit @whole, splices, added, key => key)
  }

  splices
}

// Removes the keys at some ascending positions.
pub fn Keys.remove_all(edit self, holes: [Size]) {
  proved require are_holes(holes, @size())
  claim @list() == closed_up((old self).list(), holes)

  proof splicing.closing_keeps_order(@list(), holes, holes.size, @size())
  proof if @whole.is_empty() {
    splicing.closing_ignores_base(@base, @offsets, @list(), holes, holes.size, @size())
  }

  if @whole.is_empty() { close_up(edit @offsets, holes) } else { close_up(edit @whole, holes) }
}

pub fn Keys.remove_range(edit self, start: Size, end: Size) {
  proved require start <= end <= @size()
  claim @list() == (old self).list()[..start] + (old self).list()[end..]

  if @whole.is_empty() {
    @offsets.remove_range(start, end)
  } else {
    @whole.remove_range(start, end)
  }
}

// Keeps the first few keys, and switches to offsets if that's now possible.
pub fn Keys.truncate(edit self, size: Size) {
  proved require size <= @size()
  claim @list() == (old self).list()[..size]

  @offsets.truncate(size)
  @whole.truncate(size)
  if @whole.last() is some(last) and is_narrow(@whole[0], last) { self = @part(0, @size()) }
}

pub fn Keys.shrink_to_fit(edit self) {
  claim identical(self, old self)

  @offsets.shrink_to_fit()
  @whole.shrink_to_fit()
}

inline fn Keys.offset_of(self, key: Int) -> u32? { u32.of(try key.checked_sub(@base)) }

// Finds an offset's rank without a branch, if it's from one below the guess to two above it.
inline fn Keys.rank_among_4(self, offset: u32, guess: Int) -> Size? {
  claim if result is some(at) { at < @offsets.size and is_rank(@list(), @base + offset, at) }

  if guess < 1 or guess > @offsets.size - 3 { return none }
  near = @offsets[guess - 1..guess + 3]
  if offset < near[0] or offset > near[3] { return none }
  guess - 1 + Int(near[0] < offset) + Int(near[1] < offset) + Int(near[2] < offset)
}

// The same for 16 positions on either side, whose few cache lines are all fetched at once.
inline fn Keys.rank_among_32(self, offset: u32, guess: Int) -> Size? {
  claim if result is some(at) { at < @offsets.size and is_rank(@list(), @base + offset, at) }

  if @offsets.size < 32 { return none }
  start = guess.clamp(16, @offsets.size - 16) - 16
  near = @offsets[start..start + 32]
  if offset < near[0] or offset > near[31] { return none }
  var below = 0
  for step in [16, 8, 4, 2, 1] { below += step * Int(near[below + step - 1] < offset) }
  start + below
}

inline fn Keys.rank_within(self, key: Int, low: Size, high: Size) -> Size {
  proved require low <= high <= @size()
  proved require low == 0 or @list()[low - 1] < key, high == @size() or key <= @list()[high]
  claim is_rank(@list(), key, result)

  if not @whole.is_empty() {
    return low + @whole[low..high].partition_point(other => other < key)
  }

  offset = @offset_of(key) else return if key < @base { low } else { high }
  low + @offsets[low..high].partition_point(other => other < offset)
}

// Gets ready for new keys from `low` to `high`. Returns whether they're to be kept as offsets.
fn Keys.make_room(edit self, low: Int, high: Int) -> Bool {
  proved require low <= high
  claim @list() == (old self).list()
  claim if result {
    @whole.is_empty() and @base <= low and high - @base <= u32.max_value()
  } else {
    @offsets.is_empty()
  }

  if not @whole.is_empty() { return false }
  if low >= @base and is_narrow(@base, high) { return true }

  base = @base
  first = if @offsets.first() is some(offset) { min(base + offset, low) } else { low }
  last = if @offsets.last() is some(offset) { max(base + offset, high) } else { high }
  if not is_narrow(first, last) {
    self = Keys { whole: @offsets.map(offset => base + offset) }
    return false
  }

  self = Keys { base: first, offsets: @offsets.map(offset => u32(base + offset - first)) }
  true
}

// How far a key is above another, or 0 if it isn't. That can take all 64 bits.
pub inline fn distance(from: Int, to: Int) -> u64 { u64(i128(max(to, from)) - from) }

inline fn is_narrow(first: Int, last: Int) -> Bool { distance(first, last) <= u32.max_value() }

fn splice_in<T: Plain>(edit items: List<T>, splices: [Splice], added: [Int], code: fn(Int) -> T) {
  proved require added.size > 0, are_splices(splices, items.size, added.size)
  claim identical(items, spliced(old items, added.map(code), splices))

  var end = items.size, added_end = added.size
  items.grow_by(added.size, code(added[0]))
  for next, splice in splices {
    invariant splicing.stops_before(splices, next, end, added_end, old items.size, added.size)
    invariant identical(items[..end], (old items)[..end])
    invariant identical(
      spliced(old items, added.map(code), splices),
      spliced_part(old items, added.map(code), splices, next, end, added_end)
        + items[end + added_end..],
    )

    items.copy_items(splice.at, splice.at + added_end, end - splice.at)
    edit gap = items[splice.at + splice.first..splice.at + added_end]
    for at, key in added[splice.first..added_end] { gap[at] = code(key) }
    (end, added_end) = (splice.at, splice.first)
  }
}

fn close_up<T: Plain>(edit items: List<T>, holes: [Size]) {
  proved require are_holes(holes, items.size)
  claim identical(items, closed_up(old items, holes))

  for earlier, hole in holes {
    spec next = holes.get(earlier) else old items.size

    invariant identical(items[next..], (old items)[next..])
    invariant identical(items[..next - earlier], closed_part(old items, holes, earlier, next))

    end = holes.get(earlier + 1) else items.size
    items.copy_items(hole + 1, hole - earlier, end - hole - 1)
  }

  items.truncate(items.size - holes.size)
}

// The claims of other modules are written in these terms.

pub spec fn Keys.list(self) -> [Int] { listed(@base, @offsets, @whole) }

spec fn Keys.is_in_reach(self, key: Int, guess: Int, at: Int) -> Bool {
  start = max(min(guess, @size()), 0)
  every rank: Size {
    if is_rank(@list(), key, rank) { (at - start).abs() <= 5 * (rank - start).abs() + 1 }
  }
}

pub spec fn listed(base: Int, offsets: [u32], whole: [Int]) -> [Int] {
  opaque

  claim result.size == offsets.size + whole.size
  claim every at in 0..result.size {
    result[at] == if at < offsets.size { base + offsets[at] } else { whole[at - offsets.size] }
  }

  offsets.map(offset => base + offset) + whole
}
