// Makes texts of one document, with no long repeats.

import random { Rng }
import suffixes { Corpus }

pub fn words(edit rng: Rng, size: Size) -> Corpus { Corpus.of(prose(edit rng, size)) }

pub fn noise(edit rng: Rng, size: Size) -> Corpus { Corpus.of(rng.bytes(size)) }

pub fn dna(edit rng: Rng, size: Size) -> Corpus {
  Corpus.of(List.filled_by(size, _ => "ACGT"[rng.below(4)]))
}

// A few of the words are very common and most are rare, as in real prose.
pub fn prose(edit rng: Rng, size: Size) -> List<u8> {
  vocabulary = List.filled_by(1 << 16, _ => {
    List.filled_by(rng.between(2, 9), _ => u8('a' + rng.below(26)))
  })

  var text = List<u8>()
  while text.size < size {
    text.extend(vocabulary[rng.below(2 << rng.below(16))])
    text.push(' ')
  }

  text.truncate(size)
  text
}
