// Sorts every suffix of a large text on all cores, and reports the passages that repeat in it.

pub module

import ./engine/corpus

// The documents to be indexed. Start with `Corpus.new()` and `add` each, or use `Corpus.of(text)`.
pub type Corpus = corpus.Corpus
pub type Place = corpus.Place
pub type TooLarge = corpus.TooLarge
