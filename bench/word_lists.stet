// Makes corpora of millions of tiny documents.

import random { Rng }
import suffixes { Corpus }

// Each document has from `shortest` to `longest` of the first `letters` letters.
pub fn random_words(
  edit rng: Rng,
  size: Size,
  shortest: Size,
  longest: Size,
  letters: Size,
) -> Corpus {
  var corpus = Corpus.new()
  while corpus.text.size < size {
    corpus.add(List.filled_by(rng.between(shortest, longest), _ => u8('a' + rng.below(letters))))
  }

  corpus
}

// Each document has up to 15 of the bytes 0 and 1.
pub fn tiny_documents(edit rng: Rng, size: Size) -> Corpus {
  var corpus = Corpus.new()
  while corpus.text.size < size {
    corpus.add(List.filled_by(rng.below(16), _ => u8(rng.below(2))))
  }

  corpus
}

// Every word of four letters in order, over and over.
pub fn four_letter_words(size: Size) -> Corpus {
  var corpus = Corpus.new()
  for word in 0..size / 4 {
    corpus.add([26 * 26 * 26, 26 * 26, 26, 1].map(place => u8('a' + word / place % 26)))
  }

  corpus
}
