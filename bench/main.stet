// Times a PredictMap beside an ordinary sorted map, and checks that they give the same answers.
// Its arguments are the number of keys and the permitted error.
import predictmap { PredictMap }
import random
import sorted { SortedMap }

type Shape = steady | jittery | scattered

// Makes ascending keys.
fn keys_of(shape: Shape, count: Size) -> List<Int> {
  var rng = random.new(1), key = 0
  List.filled_by(count, _ => {
    key += match shape {
      :steady => 1000
      :jittery => 900 + rng.below(200)
      :scattered => 1 + rng.below(1 << rng.below(40))
    }

    key
  })
}

// Each job returns a checksum of the answers that it got.
fn compare(job: Str, count: Size, predicted: fn() -> Int, ordinary: fn() -> Int) {
  start = Clock.monotonic()
  answer = predicted()
  middle = Clock.monotonic()
  expected = ordinary()
  end = Clock.monotonic()
  if answer != expected { panic("the maps disagree on {job}") }

  times = [middle - start, end - middle].map(time => "{time.micros() * 1000 / count}".pad_start(6))
  Console.print("  {job.pad_end(16)}{times[0]} ns against{times[1]} ns")
}

fn run(shape: Shape, count: Size, error: Size) {
  keys = keys_of(shape, count)
  var rng = random.new(2), shuffled = copy keys
  rng.shuffle(edit shuffled)

  var map = PredictMap<Int>.new(error), tree = SortedMap<Int, Int>.new()
  Console.print("{shape.name} keys")
  for (job, order) in [
    ("put, shuffled", shuffled),
    ("put, descending", keys.reversed()),
    ("put, ascending", keys),
  ] {
    map = PredictMap.new(error)
    tree = SortedMap.new()
    compare(
      job,
      count,
      () => order.count(key => map.put(key, key % 999) is none),
      () => order.count(key => tree.put(key, key % 999) is none),
    )
  }

  compare(
    "get",
    count,
    () => shuffled.sum(key => map.get(key) else -1),
    () => shuffled.sum(key => tree.get(key) else -1),
  )
  compare(
    "scan",
    count,
    () => map.iter().filter(entry => entry.value == 0).size,
    () => tree.iter().filter_map((key, value) => if value == 0 { key } else { none }).size,
  )

  after_puts = map.segment_count()
  map.rebuild()
  compare(
    "remove",
    count,
    () => shuffled.sum(key => map.remove(key) else -1),
    () => shuffled.sum(key => tree.remove(key) else -1),
  )
  fewest = PredictMap.of_pairs(keys.map(key => (key, 0)), error).segment_count()
  Console.print("  {after_puts} segments after ascending puts, and {fewest} if fitted at once")
}

fn main() -> u8 {
  if Env.args().map(arg => Size.of(try arg.to_int())) is [some(count), some(error)] and count > 0 {
    for shape in Shape.all { run(shape, count, error) }
    return 0
  }

  Log.line("usage: bench KEYS ERROR, with at least one key")
  2
}
