// How the scripts in this folder time themselves.

// Prints how long the work took, and ends the script if that's over the limit.
pub fn timed(what: Str, limit: Duration, work: fn()) {
  began = Clock.monotonic()
  work()
  taken = Clock.monotonic() - began
  Console.print("{what.pad_end(44)}{taken.ms()} ms")
  if taken > limit { panic("that was too slow") }
}
