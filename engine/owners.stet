// Tells quickly which positions are in the same document. Among millions of tiny documents, looking
// one up in the corpus takes many reads that miss the cache, so this has a table that takes one.

import ./corpus { Corpus }
import ./tuning { Tuning }

// If the documents have this many bytes on average, the corpus is quicker than the table.
const large_document = 512

// Each document that has any bytes has a number of its own below `count`. With a table, that's how
// many documents have their last byte before its first.
pub type Owners { corpus: read Corpus, table: List<Stretch>, pub readonly count: Size }

// `lasts` has a bit for each of 32 positions, which is set at the last byte of a document.
data Stretch { first_owner: u32, lasts: u32 }

pub fn Owners.new(corpus: Corpus, tuning: Tuning) -> Owners {
  if corpus.document_count() <= corpus.text.size / min(tuning.block, large_document) {
    return Owners { corpus, table: [], count: corpus.document_count() }
  }

  var table = List.filled(corpus.text.size.ceil_div(32), Stretch { first_owner: 0, lasts: 0 })
  for document in 0..corpus.document_count() {
    last = corpus.end_of(document) - 1
    if last >= 0 { table[last / 32].lasts |= u32(1) << (last % 32) }
  }

  var count: u32 = 0
  for edit stretch in table {
    stretch.first_owner = count
    count += u32(stretch.lasts.count_ones())
  }

  Owners { corpus, table, count }
}

pub inline fn Owners.has_table(self) -> Bool { not @table.is_empty() }

// Returns the number of the document that holds a position.
pub inline fn Owners.at(self, position: Size) -> Size {
  if not @has_table() { return @corpus.document_at(position) }
  stretch = @table[position / 32]
  Int(stretch.first_owner) + (stretch.lasts & ~(u32.max_value() <<% (position % 32))).count_ones()
}

pub inline fn Owners.prefetch(self, position: Size) { @table.prefetch(position / 32) }
