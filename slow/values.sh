#!/bin/sh
# Releases a program that makes every call with every kind of value, since a proof that passes for
# one type can fail for another. Run it from the project's top after changing generic code.
set -e

sh test/support/release.sh <<'END'
import local/predictmap { PredictMap }

data Nothing {}
data Rule { limit: Int, apply: fn(Int) -> Int }
data Traced { level: Int, history: ProofOnly<List<Int>> = proof_only([]) }
data Series { name: Text, points: PredictMap<F64> }
data Node { children: PredictMap<Node> }
data Counted { count: Int, children: PredictMap<Counted> }
data Named { name: Text, children: PredictMap<Named> }
type Item = file(Int) | folder(PredictMap<Item>)
type Tree = leaf(Int) | branch(List<Tree>) | link(Box<Tree>)
unique type Ticket { number: Int }

type Stretch { low: Int, high: Int }
  claim @low <= @high

fn halve(number: Int) -> Int { number / 2 }

fn store<V: Owned>(kind: Str, make: fn(Int) -> V) {
  var map = PredictMap<V>.of_pairs(List.filled_by(200, at => (-at * at, make(at))), 1)
  for key in 1..=100 { _ = map.put(key, make(key)) }
  _ = map.remove(0)
  if edit map.get(1) is some(value) { value = make(0) }
  map.set_error(0)
  map.refit()
  map.set_error(2)
  map.rebuild()
  if map.iter().count() != 299 or map.between(-4, 4).count() != 6 or map.prediction(1) is none {
    panic("the map keeps each {kind}")
  }

  if map.remove_between(-100, 90) != 100
      or map.backward().count() != 199
      or map.backward_between(0, 95).count() != 5
      or map.count_between(0, 95) != 5
      or map.at_rank(map.rank(0))?.key != 91
      or map.at_or_before(0)?.key != -121
      or map.at_or_after(0)?.key != 91
      or map.first()?.key != -39_601
      or map.last()?.key != 100 {
    panic("the map orders each {kind}")
  }
}

fn main() {
  store("empty record", _ => Nothing {})
  store("tuple", at => (at > 0, F64(at), [u8(0); 3]))
  store("optional", at => Size.of(at - 9))
  store("Map", at => Map.of_pairs([(at, Set.of([at]))]))
  store("Frozen", at => Frozen.of("{at}"))
  store("recursive variant", at => Tree.leaf(at))
  store("unique value", at => Ticket { number: at })
  store("record with a claim", at => Stretch { low: at, high: at })
  store("record with a function", at => Rule { limit: at, apply: halve })
  store("record with a ProofOnly", at => Traced { level: at })
  store("record with a map", at => Series { name: "{at}", points: PredictMap.new(0) })
  store("tree of maps", _ => Node { children: PredictMap.new(0) })
  store("tree with integers", at => Counted { count: at, children: PredictMap.new(0) })
  store("tree with texts", at => Named { name: "{at}", children: PredictMap.new(0) })
  store("tree of variants", _ => Item.folder(PredictMap.new(0)))
}
END
