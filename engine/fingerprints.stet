// Tells one corpus from another, so that an index can refuse a repeat that isn't its own.

import parallel
import xxh
import ./corpus { Corpus }

const chunk_size = 1 << 20

// Returns a hash of the text and of where its documents end. It's meant to catch a mix-up, and
// someone who tried could make two corpora share one.
pub fn of(corpus: Corpus) -> u64 {
  var summary = List<u8>()
  for hash in parallel.map(corpus.text.chunks(chunk_size).list(), chunk => xxh.xxh64(chunk)) {
    summary.put_le64(hash)
  }

  for document in 0..corpus.document_count() { summary.put_le32(u32(corpus.end_of(document))) }
  xxh.xxh64(summary)
}
