// Makes texts against a distinct report. Each has a great many repeats that overlap a kept one at
// only a few of their many occurrences.

import random { Rng }
import suffixes { Corpus }

// Three runs of "a", of which the middle one in byte order ends with the first byte of "abab...".
// That ranks first in every report, and each run of "a" overlaps it at just one occurrence.
pub fn grazed_runs(size: Size) -> Corpus {
  run = "a".repeat(size / 10)
  var corpus = Corpus.of("{run}A{run}c{run}{"ba".repeat(size * 35 / 100)}")
  corpus.add("ab".repeat(30))
  corpus
}

// This is against the longest in two documents or more. Every passage of one word is such a repeat,
// and for each step along the word, a longer one starts there. So a passage overlaps one that's
// kept, but only far from both ends of its row, and the first such occurrence is no use to the
// passage that's a byte shorter.
pub fn staircase(edit rng: Rng, size: Size) -> Corpus {
  word = rng.bytes((size / 6).isqrt())
  var corpus = Corpus.of((word + [255]).repeat(3 * word.size))
  for step in 1..word.size {
    longer = concat([word[step..], u32(word.size - step).be_bytes(), rng.bytes(step)])
    corpus.add(word[..step])
    corpus.add(word[..step] + longer)
    corpus.add(longer)
  }

  corpus
}
