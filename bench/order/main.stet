// Times the calls that work by order beside a lookup, in maps of one segment and of very many. Its
// argument is the number of keys.
import predictmap { BackwardScan, Entry, PredictMap, Scan }
import random

const calls = 1_000_000

table Shape | error: Size {
  steady    | 32
  jittery   | 2
  irregular | 0
}

// Makes ascending keys, which are all even.
fn keys_of(shape: Shape, count: Size) -> List<Int> {
  var rng = random.new(1), key = 0
  List.filled_by(count, _ => {
    key += 2 * match shape {
      :steady => 100
      :jittery => 90 + rng.below(20)
      :irregular => 1 + rng.below(1 << rng.below(8))
    }

    key
  })
}

// Each job returns a checksum of the answers that it got.
fn timed(job: Str, count: Size, work: fn() -> Int) {
  start = Clock.monotonic()
  checksum = work()
  tenths = (Clock.monotonic() - start).micros() * 10_000 / count
  Console.print("{"{tenths / 10}.{tenths % 10}".pad_start(10)} ns  {job.pad_end(18)} {checksum}")
}

fn value_of(entry: Entry<Int>?) -> Int { entry?.value else -1 }

inline fn checksum(scan: Scan<Int>) -> Int {
  var sum = 0
  for entry in copy scan { sum ^= entry.key ^ entry.value }
  sum
}

inline fn checksum_back(scan: BackwardScan<Int>) -> Int {
  var sum = 0
  for entry in copy scan { sum ^= entry.key ^ entry.value }
  sum
}

fn time_reads(map: PredictMap<Int>, keys: [Int]) {
  Console.print("  {map.segment_count()} segments, and {map.pending()} edits waiting")
  var rng = random.new(2)
  ranks = List.filled_by(calls, _ => rng.below(keys.size))
  probes = ranks.map(rank => keys[rank] + Int(rng.below(10) == 0))
  timed("get", calls, () => probes.sum(key => map.get(key) else -1))
  timed("last", calls, () => probes.sum(_ => value_of(map.last())))
  timed("at_or_before", calls, () => probes.sum(key => value_of(map.at_or_before(key))))
  timed("at_or_after", calls, () => probes.sum(key => value_of(map.at_or_after(key))))
  timed("rank", calls, () => probes.sum(key => map.rank(key)))
  timed("count_between", calls, () => probes.sum(key => map.count_between(key / 2, key)))
  timed("at_rank", calls, () => ranks.sum(rank => value_of(map.at_rank(rank))))
  timed("scan, a key", map.size, () => checksum(map.iter()))
  timed("backward, a key", map.size, () => checksum_back(map.backward()))

  // These are about 100 keys long.
  ranges = ranks[..calls / 10].map(at => (keys[at], keys[min(at + 99, keys.size - 1)]))
  timed(
    "short scan",
    ranges.size,
    () => ranges.sum(((low, high)) => checksum(map.between(low, high))),
  )
  timed(
    "short backward",
    ranges.size,
    () => ranges.sum(((low, high)) => checksum_back(map.backward_between(low, high))),
  )
}

fn run(shape: Shape, count: Size) {
  Console.print("{shape.name} keys, at an error of {shape.error}")
  keys = keys_of(shape, count)
  var map = PredictMap.of_pairs(List.filled_by(count, at => (keys[at], at)), shape.error)
  time_reads(map, keys)

  // These come close to filling the buffers.
  var rng = random.new(3)
  for _ in 0..min(map.segment_count() * 25, count / 50) {
    map.put(keys[rng.below(count)] + 1, 0)
    map.remove(keys[rng.below(count)])
  }

  time_reads(map, keys)
  timed("remove older half", 1, () => map.remove_between(0, keys[count / 2]))
}

fn main() -> u8 {
  if Env.args().map(arg => Size.of(try arg.to_int())) is [some(count)] and count > 0 {
    for shape in Shape.all { run(shape, count) }
    return 0
  }

  Log.line("usage: order KEYS, with at least one key")
  2
}
