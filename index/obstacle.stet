// A quick way to see that no line fits some keys.
//
// Whenever none does, three of them are enough to show it. Finding those takes a search of all the
// keys, but trying the same three again takes no time, and edits seldom clear the way between them.

// Three keys in ascending order. It's only a hint, so it never has to be brought up to date.
pub type Obstacle = [Int; 3]

pub const no_obstacle: Obstacle = [0, 0, 0]

pub data Point { key: Int, position: Size }

// Whether no line could predict all three, which have to be in order. None can once the middle one
// is a whole gate's height from the chord between the others.
pub fn blocks_every_line(first: Point, middle: Point, last: Point, error: Size) -> Bool {
  width = i128(last.key) - first.key
  on_chord = (i128(middle.key) - first.key) * (last.position - first.position)
  miss = width * (middle.position - first.position) - on_chord
  width > 0 and miss.abs() >= width * (2 * error + 1)
}
