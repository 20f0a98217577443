// Indexes a generated text, and times the steps that a program takes with it.
//
// Each time is a line on standard error, such as `logs/index 412 ms`, and test/support/timing.sh
// looks it up by that name. Standard output is left for the answers, so that runs can be compared.

import io
import suffixes { Corpus, Index }
import ./shapes { Shape }

// `total` is the sum of the steps so far.
pub type Trial { shape: Shape, total: Duration = 0s }

pub fn Trial.new(shape: Shape) -> Trial { Trial { shape } }

// Generates the text and indexes it. Only the indexing is timed.
pub fn Trial.build_index(edit self, bytes: Size) -> Index { @index(@shape.corpus(bytes)) }

// This doesn't go through `time`, whose closure would have to copy the corpus.
pub fn Trial.index(edit self, take corpus: Corpus) -> Index {
  started = Clock.monotonic()
  index = Index(corpus)
  @add("index", Clock.monotonic() - started)
  index
}

// Does a step's work, prints how long it took, and returns its result.
pub fn Trial.time<T: Owned, E>(edit self, step: Str, work: fn() -> T fails E) -> T {
  started = Clock.monotonic()
  answer = work()
  @add(step, Clock.monotonic() - started)
  answer
}

pub fn Trial.print_total(self) { @print("total", @total) }

fn Trial.add(edit self, step: Str, taken: Duration) {
  @total += taken
  @print(step, taken)
}

fn Trial.print(self, step: Str, taken: Duration) {
  io.print_error("{@shape.name}/{step} {taken.ms()} ms")
}
