// One stretch of the map, whose keys are found by one line.

import ./band { Band }
import ./buffer { Buffer }
import ./entries { Entries, absorb_edits, edited_keys }
import ./fit { Piece, are_pieces_of }
import ./guide { Guide, stays_near_keys, stays_near_rank }
import ./keys { Keys, listed }
import ./line { Line }
import ./obstacle { Obstacle, Point, blocks_every_line, no_obstacle }
import ./ordered { is_ascending, is_rank, look_up, look_up_live, rank_in }
import ./room { is_drained, is_roomy_after_refit }
import ./values { Values }

part backward, joining, ranking, runs

// No edit moves a fitted key, so the line stays right until the next refit. A new key waits in
// `added`, and a removed one leaves a hole in `values`.
pub type Segment<V: Owned> {
  guide: Guide,
  pub readonly keys: Keys,
  pub readonly values: Values<V>,
  pub readonly added: Buffer<V> = Buffer.new(),
  pub readonly line: Line,

  // What its line is known to meet, which may be less than the map permits.
  pub readonly error: Size,

  // The most keys since its lists were last cut to size. It's only noted just before some go.
  room: Int = 0,

  // What last kept it apart from the segment before it.
  pub obstacle: Obstacle = no_obstacle,
}
  // Every fitted key is within the error of its predicted position.
  claim @line.is_fitted_to(@keys.list(), @error)

  // The guide is never out of date.
  claim @guide.follows(@line) and @guide.covers(@keys.size()) and @guide.drifts_within(@error + 2)

  claim @values.size() == @keys.size()
  claim every key in @added.keys { not @keys.list().has(key) }

// The segment has no keys strictly between `low` and `high`, and one would go at `place` in its
// buffer.
pub data Gap { low: Int = 0, high: Int = 0, place: Size = 0 }

pub fn Segment.new(line: Line, take keys: Keys, take values: List<V>, error: Size) -> Segment<V> {
  proved require line.is_fitted_to(keys.list(), error), values.size == keys.size()
  claim result.error == error and result.pending() == 0
  claim identical(result.keys, old keys) and identical(result.values.items, old values)

  Segment { guide: Guide.new(line, keys), line, keys, values: Values.of(values), error }
}

// The number of entries, fitted or waiting.
pub inline fn Segment.size(self) -> Int { @values.items.size + @added.keys.size }

// The number of edits that are waiting for a refit.
pub inline fn Segment.pending(self) -> Int { @added.keys.size + @values.hole_count() }

// A segment that's mostly holes needs one too, or a short one would never be cleared away.
pub inline fn Segment.needs_refit(self, buffer_size: Size) -> Bool {
  @pending() > buffer_size or @values.hole_count() > @values.items.size
}

// Where every search of the fitted keys starts.
inline fn Segment.guess(self, key: Int) -> Int {
  claim -(1 << 58) <= result <= 1 << 58

  // The line and the drift may each be off by the error, and rounding adds a little.
  claim every rank: Size {
    if is_rank(@keys.list(), key, rank) {
      (result.clamp(0, @keys.size()) - rank).abs() <= 2 * @error + 5
    }
  } by {
    stays_near_keys(@guide, @line, @keys.list(), @error)
    stays_near_rank(@guide, @keys.list(), @error + 2, key, rank)
  }

  @guide.guess(key)
}

pub inline fn Segment.get(self, key: Int) -> edit V? {
  guess = @guess(key)

  // The value is then on its way from memory while the keys are.
  @values.items.prefetch(guess - 1)
  @values.items.prefetch(guess + 1)
  if @keys.find_near(key, guess) is some(at) { @values.get(at) } else { @added.get(key) }
}

// Sets a key's value, and returns the old one. If the key has to wait, it also returns the gap
// after it.
pub inline fn Segment.put(edit self, key: Int, take value: V) -> (V?, Gap) {
  claim identical(result.0, (old self).value_of(key))
  claim @differs_only_at(old self, key, some(old value))
  claim @size() == (old self).size() + Int(result.0 is none)
  claim result.1 == Gap {} or (result.1.low == key and @has_gap(result.1))

  @added.prefetch()
  at = @keys.rank_from(key, @guess(key))
  if @keys.is_at(key, at) { return (@values.put(at, value), Gap {}) }
  place = @added.rank(key)
  next = @added.keys.get(place)
  if next == key { return (@added.replace(place, value), Gap {}) }

  @added.insert(place, key, value)
  next_fitted = if at < @keys.size() { @keys.at(at) } else { Int.max_value() }
  (none, Gap { low: key, high: min(next_fitted, next else next_fitted), place: place + 1 })
}

// Adds a key that's in the gap, and leaves the gap after it.
pub inline fn Segment.put_in_gap(edit self, edit gap: Gap, key: Int, take value: V) {
  proved require @has_gap(gap), gap.low < key < gap.high
  claim (old self).value_of(key) is none and @differs_only_at(old self, key, some(old value))
  claim @size() == (old self).size() + 1
  claim @has_gap(gap) and gap.low == key and gap.high == old gap.high

  @added.insert(gap.place, key, value)
  (gap.low, gap.place) = (key, gap.place + 1)
}

pub inline fn Segment.remove_fitted(edit self, at: Size) -> V? {
  proved require at < @keys.size()
  claim identical(result, (old self).value_of(@keys.list()[at]))
  claim @differs_only_at(old self, @keys.list()[at], none)
  claim if result is none { identical(self, old self) } else { @size() == (old self).size() - 1 }

  @values.remove(at)
}

pub inline fn Segment.remove_waiting(edit self, key: Int) -> V? {
  proved require not @keys.list().has(key)
  claim identical(result, (old self).value_of(key)) and @differs_only_at(old self, key, none)
  claim if result is none { identical(self, old self) } else { @size() == (old self).size() - 1 }

  size = @size()
  previous = try @added.remove(key)
  @shrink_if_drained(size)
  previous
}

// Removes the entries between two places as single removals would. Returns how many there were.
pub fn Segment.remove_range(edit self, start: Cursor, end: Cursor) -> Size {
  proved require @has_place(end), start.fitted <= end.fitted, start.added <= end.added
  claim @size() == (old self).size() - result and @has_fit_of(old self)
  claim every key: Int {
    identical(
      @value_of(key),
      if (old self).is_after(start, key) and not (old self).is_after(end, key) {
        none
      } else {
        (old self).value_of(key)
      },
    )
  }

  claim every key: Int {
    if @has_slot(key) { (old self).has_slot(key) }
  }

  size = @size()
  @added.remove_range(start.added, end.added)
  @values.remove_range(start.fitted, end.fitted)
  @shrink_if_drained(size)
  size - @size()
}

// Waiting keys can go without ever setting off a refit, so their room is given back here.
inline fn Segment.shrink_if_drained(edit self, size_before: Int) {
  claim identical(self, Segment { ..old self, room: @room })

  @room = max(@room, size_before)
  if is_drained(@room, @size()) { @shrink_to_fit() }
}

fn Segment.shrink_to_fit(edit self) {
  claim identical(self, Segment { ..old self, room: @room })

  @keys.shrink_to_fit()
  @values.shrink_to_fit()
  @added.shrink_to_fit()
  @room = 0
}

// Absorbs the waiting keys if they only carry on along the line, as new timestamps often do. That
// takes no longer in a long segment than in a short one. Returns whether it did.
pub fn Segment.extend_along_line(edit self, error: Size) -> Bool {
  proved require error >= @error
  claim @carries_on(old self)
  claim @size() == (old self).size()
  claim every key: Int { identical(@value_of(key), (old self).value_of(key)) }
  claim every key: Int {
    if @has_slot(key) { (old self).has_slot(key) }
  }

  claim if result { @pending() == 0 and @error == error } else { identical(self, old self) }

  size = @keys.size()
  if size == 0 or @values.hole_count() > 0 { return false }
  if @added.keys.first() is some(first) and first < @keys.at(size - 1) { return false }
  if not @line.fits_all(@added.keys, size, error) { return false }
  prove is_ascending(@keys.list() + @added.keys)
  absorb_edits(edit @keys, edit @values, edit @added)
  proof stays_near_keys(@guide, @line, @keys.list(), error)
  @guide.measure(@keys)
  @error = error
  true
}

// Takes on a lower error if its line meets that too. Holes count, since a put can fill one again.
pub fn Segment.lower_error(edit self, error: Size) {
  claim @has_contents_of(old self)
  claim @error
    == if @line.is_fitted_to(@keys.list(), error) { min(error, old @error) } else { old @error }

  if error >= @error or not Band.around(@line, error).holds(@keys, 0, @keys.size()) { return }
  (@error, @guide) = (error, Guide.new(@line, @keys))
}

// The keys that it would have if it absorbed the waiting edits.
fn Segment.live_keys(self) -> Keys {
  claim every key in result.list() { @has_slot(key) }

  edited_keys(@keys, @values.holes(), @added.keys)
}

// Absorbs the waiting edits, and moves all its entries out.
pub fn Segment.take_entries(edit self) -> Entries<V> {
  claim @pending() == 0
  claim result.is_paired() and result.values.size == (old self).size()
  claim every key: Int { identical(result.value_of(key), (old self).value_of(key)) }
  claim every key in result.keys.list() { (old self).has_slot(key) }

  @room = max(@room, max(@keys.size(), @size()))
  absorb_edits(edit @keys, edit @values, edit @added)
  prove every key in @keys.list() { look_up(@keys.list(), @values.items, key) is not none }

  Entries { keys: replace(edit @keys, Keys.new()), values: @values.take_all() }
}

// Fits some entries, in place of its own. It keeps the first piece, and returns segments for the
// others.
pub fn Segment.refit(
  edit self,
  take all: Entries<V>,
  error: Size,
  max_size: Size,
) -> List<Box<Segment<V>>> {
  require max_size > 0
  proved require @pending() == 0, all.is_paired()
  claim @is_fresh(error, max_size) and (@keys.size() > 0 or result.is_empty())
  claim every segment in result {
    segment.is_fresh(error, max_size) and segment.keys.size() > 0
  }

  claim @keys.list() + keys_in(result) == (old all.keys).list()
  claim identical(@values.items + values_in(result), old all.values)

  pieces = fit.cut(all.keys, error, max_size)
  others = split_off(all.keys, edit all.values, pieces, error)
  size = pieces[0].size
  @room = max(@room, all.keys.size())
  all.keys.truncate(size)

  is_roomy = is_roomy_after_refit(@room, size, is_full: size == max_size)
  if is_roomy {
    all.keys.shrink_to_fit()
    all.values.shrink_to_fit()
    (@values, @room) = (Values.of([]), 0)
  }

  // After a cut, new keys mostly go to the last piece.
  if is_roomy or pieces.size > 1 { @added = Buffer.new() }

  @keys = take all.keys
  @values.replace_all(take all.values)
  (@line, @error) = (pieces[0].line, error)
  @guide = Guide.new(@line, @keys)
  others
}

// Makes a segment of each piece but the first, and leaves just that one's values.
fn split_off<V: Owned>(
  keys: Keys,
  edit values: List<V>,
  pieces: [Piece],
  error: Size,
) -> List<Box<Segment<V>>> {
  proved require are_pieces_of(pieces, keys.list(), error), values.size == keys.size()
  spec kept = pieces[0].size
  claim identical(values, (old values)[..kept]) and result.size == pieces.size - 1
  claim every at, segment in result {
    segment.error == error and segment.pending() == 0 and segment.keys.size() == pieces[at + 1].size
  }

  claim keys_in(result) == keys.list()[kept..]
    and identical(values_in(result), (old values)[kept..])

  var others = List<Box<Segment<V>>>()
  spec var in_order: [Box<Segment<V>>] = []
  for at in reverse 1..pieces.size {
    invariant values.size == pieces[at - 1].end() and identical(values, (old values)[..values.size])
    invariant every i, segment in in_order {
      segment.error == error
        and segment.pending() == 0
        and segment.keys.size() == pieces[at + i].size
    }

    invariant keys_in(in_order) == keys.list()[values.size..]
    invariant identical(values_in(in_order), (old values)[values.size..])

    Piece { line, start, size, .. } = pieces[at]
    var segment = Segment.new(line, keys.part(start, start + size), values.split_off(start), error)
    segment.obstacle = pieces[at - 1].obstacle
    others.push(Box.of(segment))
    spec in_order = [others[others.size - 1]] + in_order
  }

  others.reverse()
  prove identical(others, in_order)
  others
}

// Where the line expects a key to be among the fitted ones.
pub fn Segment.predict(self, key: Int) -> Size {
  Size(@line.predict(key).clamp(0, max(@keys.size() - 1, 0)))
}

// Edits roughen the keys, so this expects less of the guess than `get` does.
pub inline fn Segment.position_of(self, key: Int) -> Size? {
  claim result == @keys.list().find(key)

  guess = @guess(key)
  @values.prefetch_for_removal(guess)
  at = @keys.rank_from(key, guess)
  if @keys.is_at(key, at) { at } else { none }
}

// The map's claims are written in these terms.

// Whether the key is fitted or waiting, even if it has left a hole.
pub spec fn Segment.has_slot(self, key: Int) -> Bool {
  @keys.list().has(key) or @added.keys.has(key)
}

pub spec fn Segment.has_gap(self, gap: Gap) -> Bool {
  gap.place <= @added.keys.size
    and (every key in @keys.list() { key <= gap.low or gap.high <= key })
    and every at, key in @added.keys {
      if at < gap.place { key <= gap.low } else { gap.high <= key }
    }
}

pub spec fn Segment.fitted_value_of(self, key: Int) -> V? {
  look_up_live(@keys.list(), @values.list(), key)
}

pub spec fn Segment.value_of(self, key: Int) -> V? {
  opaque

  claim result is none or @has_slot(key)

  @fitted_value_of(key) else @added.value_of(key)
}

// Whether the key now has this value, and no other key has changed or been given a slot.
pub spec fn Segment.differs_only_at(self, before: Segment<V>, key: Int, value: V?) -> Bool {
  (every other: Int {
    identical(@value_of(other), if other == key { value } else { before.value_of(other) })
  })
    and every other: Int {
      if @has_slot(other) { other == key or before.has_slot(other) }
    }
}

// Whether it has the same line and fitted keys, apart from any new ones at its end.
pub spec fn Segment.carries_on(self, before: Segment<V>) -> Bool {
  @line == before.line and before.keys.list().is_prefix_of(@keys.list())
}

pub spec fn Segment.has_fit_of(self, before: Segment<V>) -> Bool {
  @line == before.line and @keys.list() == before.keys.list()
}

// Whether it has the same line, entries and waiting edits.
pub spec fn Segment.has_contents_of(self, before: Segment<V>) -> Bool {
  @line == before.line
    and identical(@keys, before.keys)
    and identical(@values, before.values)
    and identical(@added, before.added)
}

pub spec fn Segment.differs_only_in_obstacle(self, before: Segment<V>) -> Bool {
  identical(self, Segment { ..before, obstacle: @obstacle })
}

// Whether it has a fitted entry. Waiting ones don't count, since removing those sets off no refit.
pub spec fn Segment.is_used(self) -> Bool { @values.items.size > 0 }

// Whether it's as a fit would leave it.
pub spec fn Segment.is_fresh(self, error: Int, max_size: Int) -> Bool {
  @error == error and @pending() == 0 and @keys.size() <= max_size
}

pub spec fn keys_in<V: Owned>(segments: [Box<Segment<V>>]) -> [Int] {
  segments.flat_map(segment => segment.keys.list())
}

pub spec fn values_in<V: Owned>(segments: [Box<Segment<V>>]) -> [V] {
  segments.flat_map(segment => segment.values.items)
}

pub proof fn Segment.get_is_right(self, key: Int) { claim identical(@get(key), @value_of(key)) }
