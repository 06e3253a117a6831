// A program that uses the package. A thermometer reports about once a minute for a day, and then
// about once a second while an alarm is on.
import predictmap { PredictMap }

const day = 86_400_000

// Each reading is a time in milliseconds, which is a little late, and a temperature.
fn readings() -> List<(Int, Int)> {
  calm = List.filled_by(1440, i => (i * 60_000 + i * i % 700, 18 + i % 3))
  alarm = List.filled_by(600, i => (day + i * 1000 + i * i % 70, 30 + i / 100))
  calm + alarm
}

fn print_segments(title: Str, log: PredictMap<Int>) {
  Console.print("{title}: {log.size} readings")
  for outline in log.outlines() {
    Console.print("  {outline.fitted} keys on one line, and {outline.pending} edits waiting")
  }
}

fn main() {
  var log = PredictMap.of_pairs(readings(), 4)
  print_segments("Fitted", log)
  if log.prediction(day) is some(guess) {
    Console.print("The alarm's start is predicted at {guess.predicted}, and is at {guess.actual}")
  }

  // One reading turns up late, and another was wrong.
  log.put(90_000, 19)
  log.remove(120_004)
  print_segments("Edited", log)
  for entry in log.between(0, 200_000) { Console.print("  {entry.key} ms: {entry.value} degrees") }

  log.refit()
  print_segments("Refitted", log)
}
