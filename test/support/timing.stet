// Times a job for a script, and prints how long it took.
pub fn time_of(job: Str, work: fn()) -> Duration {
  start = Clock.monotonic()
  work()
  time = Clock.monotonic() - start
  Console.print("{job}: {time}")
  time
}
