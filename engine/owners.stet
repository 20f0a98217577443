// Tells quickly which positions are in the same document. Among millions of tiny documents, looking
// one up in the corpus takes many reads that miss the cache, so this has a table that takes one.

part proofs/owners

import ./bit_words { ones_below, ones_in }
import ./corpus { Corpus }
import ./tuning { Tuning, prefetch_distance }

// Each document that has any bytes has a number of its own below `count`.
pub type Owners { pub readonly corpus: read Corpus, lookup: Lookup, pub readonly count: Size }

// In a table, a document's number is how many have their last byte before its first.
type Lookup = in_corpus | in_table(List<Stretch>)

// `lasts` has a bit for each of 32 positions, which is set at the last byte of a document.
//
// `Letters` keeps its bits and its totals in two lists. Here they have to stay side by side, since
// a tally looks up every slot at random, and a second list would double its misses of the cache.
data Stretch { first_owner: u32, lasts: u32 }

pub spec fn Owners.of(self, position: Int) -> Int {
  if not (0 <= position < @corpus.text.size) { return -1 }
  match @lookup {
    :in_corpus => @corpus.document_at(position)
    :in_table(table) => owner_in(table, position)
  }
}

// Two positions have the same owner just if they're in the same document.
pub spec fn Owners.is_right(self) -> Bool {
  every a in 0..@corpus.text.size {
    every b in 0..@corpus.text.size {
      (@of(a) == @of(b)) == (@corpus.document_at(a) == @corpus.document_at(b))
    }
  }
}

pub fn Owners.new(corpus: Corpus, tuning: Tuning) -> Owners {
  claim identical(result.corpus, corpus) and result.is_right()

  // Where the documents are large on average, the corpus is quicker than a table.
  if corpus.document_count() <= corpus.text.size / tuning.large_document() {
    return Owners { corpus, lookup: :in_corpus, count: corpus.document_count() }
  }

  var table = List.filled(corpus.text.size.ceil_div(32), Stretch { first_owner: 0, lasts: 0 })
  for document in 0..corpus.document_count() {
    invariant has_lasts(corpus, document, table)

    last = corpus.end_of(document) - 1
    if last >= 0 { table[last / 32].lasts |= u32(1) << (last % 32) }
  }

  var count: u32 = 0
  for at in 0..table.size {
    invariant has_lasts(corpus, corpus.document_count(), table) and has_totals(table, at)
    invariant at == 0 or count == table[at - 1].first_owner + table[at - 1].lasts.count_ones()

    table[at].first_owner = count
    count += u32(table[at].lasts.count_ones())
  }

  prove every a in 0..corpus.text.size {
    every b in 0..corpus.text.size {
      (owner_in(table, a) == owner_in(table, b)) == (corpus.document_at(a) == corpus.document_at(b))
    }
  } by {
    owners_rise_with_documents(corpus, table, min(a, b), max(a, b))
  }

  Owners { corpus, lookup: :in_table(table), count }
}

// Returns the number of the document that holds a position.
pub inline fn Owners.at(self, position: Size) -> Size {
  require position < @corpus.text.size
  claim result == @of(position)

  match @lookup {
    :in_corpus => @corpus.document_at(position)
    :in_table(table) => {
      stretch = table[position / 32]
      stretch.first_owner + ones_below(stretch.lasts, position % 32)
    }
  }
}

// Helps a loop that has got to `slot`, and that reads `by_owner` at each suffix's owner. It asks
// for a later slot's stretch, and then for the entry of one whose stretch has had time to arrive.
// With large documents there are few owners, and looking one up twice would cost more than it
// saved.
pub inline fn Owners.prefetch_ahead(self, order: [u32], slot: Size, by_owner: [u32]) {
  if @lookup is :in_table(table) and slot + prefetch_distance < order.size {
    table.prefetch(order[slot + prefetch_distance] / 32)
    by_owner.prefetch(@at(order[slot + prefetch_distance / 2]))
  }
}
