#!/bin/sh
# Releases a program that stores types of its own in the map. Its release proves some of the claims
# again for each type, which can fail even though this package's own proof passes.
set -e

printed=$(sh test/support/release.sh <<'END'
import local/predictmap { PredictMap }

data Reading { place: Text = "roof", level: F64 }
data Alarm { limit: Int, hook: fn(Int) -> Int }

fn halve(degrees: Int) -> Int { degrees / 2 }

fn main() {
  var log = PredictMap.of_pairs(List.filled_by(9, at => (at * 60, Reading { level: 0.5 })), 8)
  log.put(90, Reading { level: 1.5 })
  log.remove(120)
  if edit log.get(60) is some(reading) { reading.level = 2.5 }
  log.refit()
  log.set_error(0)
  Console.print(log.between(60, 180).map(entry => "{entry.key}={entry.value.level}").join(" "))
  log.remove_between(200, 400)
  Console.print(log.backward().map(entry => "{log.rank(entry.key)}:{entry.key}").join(" "))
  Console.print("{log.at_or_before(400)?.key else 0} {log.at_or_after(200)?.key else 0}")

  var alarms = PredictMap<Alarm>.new(8), days = PredictMap<PredictMap<Reading>>.new(8)
  alarms.put(60, Alarm { limit: 3, hook: halve })
  days.put(0, log)
  alarms.set_error(9)
  days.set_error(1)
  Console.print("{alarms.get(60)?.limit else 0} {days.get(0)?.size else 0}")
  Console.print("{alarms.error} {days.error}")
}
END
)

test "$printed" = "60=2.5 90=1.5 180=0.5
5:480 4:420 3:180 2:90 1:60 0:0
180 420
3 6
9 1"
