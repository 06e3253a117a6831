import system { FakeLog, FakeStdout }

test "the demo shows two segments, and edits that wait until a refit" {
  var stdout = FakeStdout.new()
  with Console = edit stdout, Log = FakeLog.new() { main() }
  expect stdout.out.utf8_lossy().lines() == [
    "Fitted: 2040 readings",
    "  1450 keys on one line, and 0 edits waiting",
    "  590 keys on one line, and 0 edits waiting",
    "The alarm's start is predicted at 1444, and is at 1440",
    "Edited: 2040 readings",
    "  1450 keys on one line, and 2 edits waiting",
    "  590 keys on one line, and 0 edits waiting",
    "  0 ms: 18 degrees",
    "  60001 ms: 19 degrees",
    "  90000 ms: 19 degrees",
    "  180009 ms: 18 degrees",
    "Refitted: 2040 readings",
    "  1450 keys on one line, and 0 edits waiting",
    "  590 keys on one line, and 0 edits waiting",
  ]
}
