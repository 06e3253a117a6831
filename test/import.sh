#!/bin/sh
# Releases a program that stores a type of its own in the map. Its release proves some of the claims
# again for that type, which can fail even though this package's own proof passes.
set -e
package=$PWD
folder=$(mktemp -d)
trap 'rm -rf "$folder"' EXIT
mkdir "$folder/src"
cp package.stet "$folder"
cd "$folder"

cat > src/main.stet <<'END'
import local/predictmap { PredictMap }

data Reading { place: Text = "roof", level: F64 }

fn main() {
  var log = PredictMap.of_pairs(List.filled_by(9, at => (at * 60, Reading { level: 0.5 })), 8)
  log.put(90, Reading { level: 1.5 })
  log.remove(120)
  if edit log.get(60) is some(reading) { reading.level = 2.5 }
  log.refit()
  Console.print(log.between(60, 180).map(entry => "{entry.key}={entry.value.level}").join(" "))
}
END

stet add "$package" local/predictmap
stet release
test "$(out/main)" = "60=2.5 90=1.5 180=0.5"
