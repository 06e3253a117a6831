// Cuts sorted keys into the fewest pieces that lines can predict within an error.
//
// Each key is a gate that a line has to pass through, and a corridor keeps the steepest and the
// shallowest line through some gates. Only the four gates that those lines touch decide the answer.
// So the corridor is given a sample of the gates, and both lines are then tested on every key,
// which is far quicker. The gates that they miss or touch are the next sample, until none of them
// is new. That ends with just the lines that it would have found by going through every gate.
//
// The search only proposes a line. No piece is returned until a proved test has passed all its
// keys.

import ./band { Band }
import ./corridor { Corridor }
import ./keys { Keys }
import ./line { Line, Run, flat_line }
import ./obstacle { Obstacle, no_obstacle }

// Some keys in a row, and the line that predicts their positions, counting from the first of them.
// If no line could take in the next key too, `obstacle` shows why.
pub data Piece { line: Line, start: Size, size: Size, obstacle: Obstacle = no_obstacle }

// After this many samples, every gate is taken, so that no keys make a search take many passes.
const most_rounds = 8

// A search looks this many times as far ahead as the piece is known to reach.
const look_ahead = 32

// Cuts the keys into as few pieces as the error and the size allow. There's always at least one.
pub fn cut(keys: Keys, error: Size, max_size: Size) -> List<Piece> {
  require max_size > 0
  claim are_pieces_of(result, keys.list(), error)
  claim every piece in result { piece.size <= max_size }

  var pieces = List<Piece>(), start: Size = 0
  loop {
    decreases keys.size() - start
    invariant if pieces.is_empty() {
      start == 0
    } else {
      start < keys.size() and start == pieces[pieces.size - 1].end() and pieces[0].start == 0
    }

    invariant every at in 1..pieces.size { pieces[at].start == pieces[at - 1].end() }

    piece = first_piece(keys, start, start + min(keys.size() - start, max_size), error)
    pieces.push(piece)
    start += piece.size
    if start == keys.size() { return pieces }
  }
}

// Returns none if one line can predict all the keys.
pub fn find_obstacle(keys: Keys, error: Size) -> Obstacle? {
  piece = first_piece(keys, 0, keys.size(), error)
  if piece.size < keys.size() { piece.obstacle } else { none }
}

// Takes as many keys from `start` as one line can predict, stopping at `end`.
fn first_piece(keys: Keys, start: Size, end: Size, error: Size) -> Piece {
  proved require start <= end <= keys.size(), start < end or keys.size() == 0
  claim result.start == start and result.end() <= end and result.is_of(keys.list(), error)

  size: Size = end - start
  if size < 2 { return Piece { line: flat_line, start, size } }

  // Keys often follow their chord, and trying it costs far less than the search does.
  whole = Piece { line: chord(keys.at(start), keys.at(end - 1), size), start, size }
  middle = size / 2
  if whole.line.fits(keys.at(start + middle), middle, error) and whole.fits(keys, error) {
    return whole
  }

  piece = longest_piece(keys, start, end, error)
  if not piece.fits(keys, error) { panic("the search finds a line that fits its piece") }
  piece
}

fn Piece.fits(self, keys: Keys, error: Size) -> Bool {
  proved require @size > 0, @end() <= keys.size()
  claim if result { @is_of(keys.list(), error) }

  @line.origin == keys.at(@start)
    and @line.rise <= @line.run
    and Band.around(@line, error).holds(keys, @start, @start + @size)
}

// The line from the first key to the last, raised by a half so that it rounds to the nearest.
fn chord(first: Int, last: Int, count: Size) -> Line {
  require count > 0

  run = Run.of(i128(last) - first) else panic("the keys are ascending")
  Line { origin: first, offset: run / 2, rise: count - 1, run }
}

fn longest_piece(keys: Keys, start: Size, end: Size, error: Size) -> Piece {
  proved require start + 2 <= end <= keys.size()
  claim result.start == start and start < result.end() <= end

  // A flat line takes this many keys, whatever they are.
  var known = 2 * error + 1
  loop {
    window: Size = min(look_ahead * min(known, end - start), end - start)
    piece = search(keys, start, window, error)
    if piece.size < window or window == end - start { return piece }
    known = window
  }
}

// Finds the longest piece of up to `window` keys, of which there are at least two.
fn search(keys: Keys, start: Size, window: Size, error: Size) -> Piece {
  proved require window >= 2, start + window <= keys.size()
  claim result.start == start and 2 <= result.size <= window

  origin = keys.at(start)
  var sample = first_sample(window), outliers = List.filled(sample.size, u64(0)), size = window
  var corridor = Corridor.new(origin, keys.at(start + window - 1), window, error)
  for round in 1..=most_rounds {
    if round == most_rounds { sample.fill(u64.max_value()) }
    corridor.restart(origin, keys.at(start + 1))

    // It follows the sample until a gate is refused, and then bisects to find the first such gate.
    var last: Size = 1, passed: Size = 2
    while last + 1 < size {
      invariant 1 <= last < size <= window and passed <= last + 1 and corridor.is_started()

      next = next_mark(sample, last + 1) else size
      at = if next < size { next } else { (last + size) / 2 }
      if corridor.pass(keys.at(start + at), at) {
        mark(edit sample, at)
        (last, passed) = (at, passed + 1)
      } else {
        size = at
      }
    }

    if passed == size { break }
    (steep, shallow) = corridor.bands()
    outliers.fill(0)
    steep.mark_outliers(keys, start, start + size, edit outliers)
    shallow.mark_outliers(keys, start, start + size, edit outliers)
    if sample.size.all_below(at => (outliers[at] & ~sample[at]) == 0) { break }
    swap(edit sample, edit outliers)
    mark(edit sample, size - 1)
  }

  obstacle = if size < window {
    corridor.obstacle(keys.at(start + size), size)
  } else {
    no_obstacle
  }

  Piece { line: corridor.middle_line(origin), start, size, obstacle }
}

// A bit for each position. A wider stride has fewer gates, but leaves more for the second sample.
fn first_sample(size: Size) -> List<u64> {
  require size > 0
  claim result.size == size.ceil_div(64)

  var sample = List.filled(size.ceil_div(64), u64(0)), at: Size = 1
  stride = 2 << (size.bit_width() / 2)
  mark(edit sample, 0)
  while at < size {
    mark(edit sample, at)
    at += min(3 * at, stride)
  }

  mark(edit sample, size - 1)
  sample
}

inline fn mark(edit bits: [u64], at: Size) { bits[at / 64] |= u64(1) << (at % 64) }

inline fn next_mark(bits: [u64], from: Size) -> Size? {
  claim if result is some(at) { at >= from }

  var index = from / 64, word = (try bits.get(index)) & (u64.max_value() <<% (from % 64))
  while word == 0 {
    index += 1
    word = try bits.get(index)
  }

  index * 64 + word.trailing_zeros()
}

// The claims above are written in these terms.

pub spec fn Piece.end(self) -> Int { @start + @size }

// Whether its line predicts its part of the keys. It can only be empty if they are.
pub spec fn Piece.is_of(self, keys: [Int], error: Int) -> Bool {
  @end() <= keys.size
    and (@size > 0 or keys.is_empty())
    and @line.is_fitted_to(keys[@start..@end()], error)
}

// Whether the pieces take all the keys, in order.
pub spec fn are_pieces_of(pieces: [Piece], keys: [Int], error: Int) -> Bool {
  pieces.size > 0
    and (pieces.size == 1 or keys.size > 0)
    and pieces[0].start == 0
    and pieces[pieces.size - 1].end() == keys.size
    and (every at in 1..pieces.size { pieces[at].start == pieces[at - 1].end() })
    and every piece in pieces { piece.is_of(keys, error) }
}
