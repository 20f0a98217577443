// Counts the documents that a repeat occurs in.

import sorted/numbers
import ./corpus { Corpus }

pub spec fn is_in(corpus: Corpus, position: Int, document: Int) -> Bool {
  0 <= document < corpus.document_count()
    and corpus.start_of(document) <= position < corpus.end_of(document)
}

pub spec fn has_any(corpus: Corpus, positions: [u32], document: Int) -> Bool {
  any position in positions { is_in(corpus, position, document) }
}

pub spec fn documents_of(corpus: Corpus, positions: [u32]) -> Int {
  range_list(0, corpus.document_count()).count(document => has_any(corpus, positions, document))
}

// Returns how many documents have any of the positions.
pub fn count(corpus: Corpus, positions: [u32]) -> Size {
  require not positions.is_empty()
  claim if every position in positions { position < corpus.text.size } {
    result == documents_of(corpus, positions)
  }

  if corpus.document_count() == 1 { return 1 }

  // In text order, each document is looked up only once.
  var rising = copy positions, found = 0, end = 0
  numbers.sort_u32s(edit rising)
  for position in rising {
    if position >= end {
      end = corpus.end_of(corpus.document_at(position))
      found += 1
    }
  }

  found
}
