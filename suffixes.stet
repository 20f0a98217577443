// Sorts every suffix of a large text on all cores, and reports the passages that repeat in it.

pub module

import ./engine/corpus
import ./engine/doubling
import ./engine/neighbors
import ./engine/tuning { Tuning }

// The documents to be indexed. Start with `Corpus.new()` and `add` each, or use `Corpus.of(text)`.
pub type Corpus = corpus.Corpus
pub type Place = corpus.Place
pub type TooLarge = corpus.TooLarge

// Returns the suffix array, which lists every position of `documents.text` in the byte order of
// what follows it. A suffix ends with its document, and equal ones are in document order.
pub fn sort(documents: Corpus) -> List<u32> {
  tested claim result.size == documents.text.size
  tested claim every slot in 1..result.size {
    (documents.suffix(result[slot - 1]), result[slot - 1])
      < (documents.suffix(result[slot]), result[slot])
  }

  doubling.sort(documents, Tuning.for_size(documents.text.size))
}

// Documents with their suffixes sorted and measured.
pub type Index {
  pub readonly corpus: Corpus,
  // The suffix array, as `sort` returns it.
  pub readonly order: List<u32>,
  // How many bytes each suffix in `order` shares with the one before it. The first is 0.
  pub readonly common: List<u32>,
}

pub fn Index.new(take documents: Corpus) -> Index {
  tested claim every slot in 1..result.order.size {
    result.common[slot]
      == result.corpus.suffix(result.order[slot - 1])
        .common_prefix(result.corpus.suffix(result.order[slot])).size
  }

  order = sort(documents)
  common = neighbors.common_lengths(documents, order, Tuning.for_size(order.size))
  Index { corpus: documents, order, common }
}
