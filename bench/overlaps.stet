// Makes texts against a distinct report. Each has a great many repeats that are hard to rule out.

import random { Rng }
import suffixes { Corpus }

// Three runs of "a", of which the middle one in byte order ends with the first byte of "abab...".
// That ranks first in every report, and each run of "a" overlaps it at just one occurrence.
pub fn grazed_runs(size: Size) -> Corpus {
  run = "a".repeat(size / 10)
  var corpus = Corpus.of("{run}A{run}c{run}{"ba".repeat(size * 35 / 100)}")
  corpus.add("ab".repeat(30))
  corpus
}

// This is against the longest in two documents or more. Every passage of one word is such a repeat,
// and for each step along the word, a longer one starts there. So a passage overlaps one that's
// kept, but only far from both ends of its row, and the first such occurrence is no use to the
// passage that's a byte shorter.
pub fn staircase(edit rng: Rng, size: Size) -> Corpus {
  word = rng.bytes((size / 6).isqrt())
  var corpus = Corpus.of((word + [255]).repeat(3 * word.size))
  for step in 1..word.size {
    longer = concat([word[step..], u32(word.size - step).be_bytes(), rng.bytes(step)])
    corpus.add(word[..step])
    corpus.add(word[..step] + longer)
    corpus.add(longer)
  }

  corpus
}

// A run of each byte, each longer than the last. A batch only reaches a few of the runs, and
// nothing that's kept rules out the rest.
pub fn ladder(size: Size) -> Corpus {
  var corpus = Corpus.new()
  for byte in 0..256 { corpus.add(List.filled(byte * size / (128 * 255), u8(byte))) }
  corpus
}

// A long run, whose repeats are less widespread than thousands of others.
pub fn buried_run(edit rng: Rng, size: Size) -> Corpus {
  var corpus = Corpus.of("a".repeat(size * 8 / 10))
  for _ in 0..2 {
    corpus.add(List.filled_by(size / 10, _ => "xy"[rng.below(2)]))
  }

  corpus
}
