#!/bin/sh
# Releases a program that scans a tree of maps. Its release proves some of the claims again, and a
# type that holds itself is the hardest for the prover.
set -e

printed=$(sh test/support/release.sh <<'END'
import local/predictmap { PredictMap }

data Node { children: PredictMap<Node> }

fn main() {
  var root = Node { children: PredictMap.new(8) }
  root.children.put(1, Node { children: PredictMap.new(8) })
  for entry in root.children.iter() { Console.print("{entry.key}") }
  for entry in root.children.between(0, 5) { Console.print("{entry.key}") }
}
END
)

test "$printed" = "1
1"
