// Indexes a generated text, and times the steps that a program takes with it.
//
// Each time is a line on standard error, such as `logs/index 412 ms`, and test/support/timing.sh
// looks it up by that name. Standard output is left for the answers, so that runs can be compared.

import io
import suffixes { Index }
import ./shapes { Shape }

pub type Trial { shape: Shape, pub readonly index: Index }

// Generates a text and indexes it. Only the indexing is timed.
pub fn Trial.new(shape: Shape, bytes: Size) -> Trial {
  corpus = shape.corpus(bytes)
  started = Clock.monotonic()
  index = Index(corpus)
  print_time(shape, "index", Clock.monotonic() - started)
  Trial { shape, index }
}

// Does a step's work, prints how long it took, and returns its result.
pub fn Trial.time<T: Owned>(self, step: Str, work: fn() -> T) -> T {
  started = Clock.monotonic()
  answer = work()
  print_time(@shape, step, Clock.monotonic() - started)
  answer
}

fn print_time(shape: Shape, step: Str, taken: Duration) {
  io.print_error("{shape.name}/{step} {taken.ms()} ms")
}
