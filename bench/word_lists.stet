// Makes corpora of millions of tiny documents.

import random { Rng }
import suffixes { Corpus }

// Each document has from `shortest` to `longest` of the first `letters` letters.
pub fn random_words(
  edit rng: Rng,
  size: Size,
  shortest: Size,
  longest: Size,
  letters: Size,
) -> Corpus {
  var corpus = Corpus.new()
  while corpus.text.size < size {
    corpus.add(List.filled_by(rng.between(shortest, longest), _ => u8('a' + rng.below(letters))))
  }

  corpus
}

// Every word of four letters in order, over and over.
pub fn four_letter_words(size: Size) -> Corpus {
  var corpus = Corpus.new()
  for word in 0..size / 4 {
    corpus.add([26 * 26 * 26, 26 * 26, 26, 1].map(place => u8('a' + word / place % 26)))
  }

  corpus
}
