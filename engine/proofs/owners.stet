// The terms and lemmas for the proof that the table tells documents apart.

part of owners

// Whether a position is the last of one of the first `documents` documents.
spec fn is_last(corpus: Corpus, documents: Int, position: Int) -> Bool {
  any document in 0..min(documents, corpus.document_count()) {
    corpus.end_of(document) == position + 1
  }
}

spec fn has_lasts(corpus: Corpus, documents: Int, table: [Stretch]) -> Bool {
  table.size == corpus.text.size.ceil_div(32) and every at, stretch in table {
    every k in 0..32 {
      has_bit(stretch.lasts, k) == is_last(corpus, documents, 32 * at + k)
    }
  }
}

spec fn has_totals(table: [Stretch], end: Int) -> Bool {
  every at in 1..min(end, table.size) {
    table[at].first_owner == table[at - 1].first_owner + table[at - 1].lasts.count_ones()
  }
}

spec fn owner_in(table: [Stretch], position: Int) -> Int {
  if 0 <= position < 32 * table.size {
    table[position / 32].first_owner + ones_in(table[position / 32].lasts, position % 32)
  } else {
    -1
  }
}

// `ones_in` takes a word of 64 bits, and a stretch has the lower half of one.
proof fn one_more_in_a_stretch(lasts: u32, bit: Int) {
  require 0 <= bit < 32
  claim ones_in(lasts, bit + 1) == ones_in(lasts, bit) + Int(has_bit(lasts, bit))
  claim ones_in(lasts, 32) == lasts.count_ones()

  bit_words.one_more_bit(lasts, bit)
}

proof fn owners_rise_with_documents(corpus: Corpus, table: [Stretch], low: Int, high: Int) {
  require has_lasts(corpus, corpus.document_count(), table), has_totals(table, table.size)
  require 0 <= low <= high < corpus.text.size
  decreases high - low
  claim if corpus.document_at(low) == corpus.document_at(high) {
    owner_in(table, low) == owner_in(table, high)
  } else {
    owner_in(table, low) < owner_in(table, high)
  }

  if low < high {
    owners_rise_with_documents(corpus, table, low, high - 1)
    one_more_in_a_stretch(table[(high - 1) / 32].lasts, (high - 1) % 32)
    ends_here = is_last(corpus, corpus.document_count(), high - 1)
    prove has_bit(table[(high - 1) / 32].lasts, (high - 1) % 32) == ends_here
  }
}
