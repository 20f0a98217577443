// Makes texts whose repeats are very long, which take prefix doubling the most rounds.

import random { Rng }
import suffixes { Corpus }
import ./ordinary

pub fn run(size: Size) -> Corpus { Corpus.of(List.filled(size, u8('a'))) }

// Each of 64 documents is a run of its own byte.
pub fn even_runs(size: Size) -> Corpus {
  var corpus = Corpus.new()
  for byte in 64..128 { corpus.add(List.filled(size / 64, u8(byte))) }
  corpus
}

pub fn period(edit rng: Rng, size: Size) -> Corpus {
  Corpus.of(rng.bytes(1000).repeat(size.ceil_div(1000))[..size])
}

pub fn fibonacci(size: Size) -> Corpus { Corpus.of(fibonacci_word(size)) }

pub fn twins(edit rng: Rng, size: Size) -> Corpus { two_copies(ordinary.prose(edit rng, size / 2)) }

// A hundred versions of some prose, each ten bytes away from the last.
pub fn revisions(edit rng: Rng, size: Size) -> Corpus {
  var text = ordinary.prose(edit rng, size.ceil_div(100)), corpus = Corpus.new()
  while corpus.text.size < size {
    corpus.add(text)
    add_typos(edit rng, edit text, 10)
  }

  corpus
}

// In this and `twin_runs`, nearly every group is mixed after the first round, so bundles don't
// help.
pub fn typos(edit rng: Rng, size: Size) -> Corpus {
  var text = fibonacci_word(size)
  add_typos(edit rng, edit text, 100)
  Corpus.of(text)
}

pub fn twin_runs(edit rng: Rng, size: Size) -> Corpus {
  var text = List<u8>()
  while text.size < size / 2 {
    text.grow_by(rng.below(100), 'a')
    text.push('b')
  }

  two_copies(text)
}

fn two_copies(text: [u8]) -> Corpus {
  var corpus = Corpus.of(text)
  corpus.add(text)
  corpus
}

fn add_typos(edit rng: Rng, edit text: [u8], count: Size) {
  for _ in 0..count { text[rng.below(text.size)] = u8(rng.below(256)) }
}

fn fibonacci_word(size: Size) -> List<u8> {
  var text = copy "ab".bytes, last_size = 1
  while text.size < size {
    // Each Fibonacci word is the last one, and then the one before that, which is its prefix.
    shorter = copy text[..last_size]
    last_size = text.size
    text.append(shorter)
  }

  text.truncate(size)
  text
}
