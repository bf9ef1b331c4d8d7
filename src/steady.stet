// Reads a map that may be changing.
import io
import tasks

// A map gets this many chances to hold still, with a pause after each.
pub const max_attempts = 100

// Linux hands a map over a few kilobytes at a time, and lets the process change it in between. So
// one read may mix several states, and nothing in the text has to show it. Returns the text that
// two reads in a row agree on, and a time between those reads.
pub fn read_twice(path: Path) -> (Moment, List<u8>)? {
  claim if succeeds { io.read.calls.size == 2 }
  claim if succeeds and result is some((_, text)) {
    every io.read(from, _) returned reading { from == path and reading == text }
  }

  first = io.read(path)
  at = Clock.now()
  if io.read(path) == first { (at, first) } else { none }
}

pub fn pause() {
  if tasks.sleep(2ms) is not :woke { fail NoAnswer {} }
}
