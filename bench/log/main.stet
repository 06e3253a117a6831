// Times a log of microsecond timestamps through its life: loaded, read, extended, trimmed and
// edited. Its arguments are the number of keys, and how stragglers get out of order.
import predictmap { PredictMap }
import random

const error = 32
const scan_width = 100_000

// A straggler either arrives late, or changes places with a later key, which then arrives early.
type Disorder = late | swapped

type Ticker { rng: random.Rng, now: Int = 1_700_000_000_000_000, gap: Int = 1000 }

fn Ticker.tick(edit self) -> Int {
  if @rng.below(20_000) == 0 { @gap = @rng.between(200, 5000) }
  if @rng.below(100_000) == 0 { @now += @rng.below(600_000_000) }
  @now += @gap + @rng.between(-@gap / 10, @gap / 10)
  @now
}

// Puts one key in 50 up to 5,000 places out of order.
fn disturb(edit keys: [Int], disorder: Disorder, edit rng: random.Rng) {
  for at in reverse 0..keys.size {
    if rng.below(50) > 0 { continue }
    to = min(at + 1 + rng.below(5000), keys.size - 1)
    match disorder {
      :late => keys[at..to + 1].rotate_left(1)
      :swapped => keys.swap(at, to)
    }
  }
}

// Each job returns a checksum of the answers that it got.
fn timed(edit total: Duration, job: Str, work: fn() -> Int) {
  start = Clock.monotonic()
  checksum = work()
  time = Clock.monotonic() - start
  total += time
  Console.print("{time.ms().text().pad_start(6)} ms  {job.pad_end(16)} {checksum}")
}

fn checksum(map: PredictMap<Int>, low: Int, high: Int) -> Int {
  var sum = 0
  for entry in map.between(low, high) { sum = sum +% entry.key +% entry.value }
  sum
}

fn run(count: Size, disorder: Disorder) {
  var rng = random.new(2), ticker = Ticker { rng: random.new(1) }, total = 0s
  var map = PredictMap<Int>.new(error)

  older = List.filled_by(count, _ => ticker.tick())
  var pairs = List.filled_by(count, at => (older[at], at))
  timed(edit total, "load", () => {
    map = PredictMap.of_pairs(pairs.take(), error)
    map.segment_count()
  })

  // No two keys are one apart, so a key plus one is absent.
  probes = List.filled_by(count, _ => older[rng.below(count)] + Int(rng.below(10) == 0))
  timed(edit total, "lookups", () => probes.sum(key => map.get(key) else -1))

  starts = List.filled_by(count / 10, _ => older[rng.below(count)])
  timed(edit total, "short scans", () => {
    var sum = 0
    for low in starts { sum = sum +% checksum(map, low, low + scan_width) }
    sum
  })

  var newer = List.filled_by(count, _ => ticker.tick())
  disturb(edit newer, disorder, edit rng)
  timed(edit total, "newer puts", () => newer.count(key => map.put(key, key % 1000) is none))
  timed(edit total, "oldest removals", () => older.sum(key => map.remove(key) else -1))

  victims = List.filled_by(count / 10, _ => newer[rng.below(count)])
  timed(edit total, "random removals", () => victims.sum(key => map.remove(key) else -1))

  extras = List.filled_by(count / 10, _ => newer[rng.below(count)] + 1 + rng.below(150))
  timed(edit total, "random puts", () => extras.count(key => map.put(key, 7) is none))
  timed(edit total, "whole scan", () => checksum(map, Int.min_value(), Int.max_value()))
  Console.print("{total.ms().text().pad_start(6)} ms  in all, with {map.segment_count()} segments")
}

fn main() -> u8 {
  if Env.args() is [first, second]
      and first.to_int() is some(number)
      and Size.of(number) is some(count)
      and Disorder.from_name(second) is some(disorder) {
    run(count, disorder)
    return 0
  }

  Log.line("usage: log KEYS late|swapped")
  2
}
