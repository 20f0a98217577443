// Tells one corpus from another, so that an index can refuse a repeat that isn't its own.

import parallel
import sha256 { sha256 }
import ./corpus { Corpus }

const chunk_size = 1 << 20

pub type Fingerprint = [u8; 32]

// Returns a hash of the text and of where its documents end. The documents may come from anyone, so
// it has to be one that nobody can make two corpora share.
pub fn of(corpus: Corpus) -> Fingerprint {
  var summary = List<u8>()
  for hash in parallel.map(corpus.text.chunks(chunk_size).list(), chunk => sha256(chunk)) {
    summary.extend(hash)
  }

  for document in 0..corpus.document_count() { summary.put_le32(u32(corpus.end_of(document))) }
  sha256(summary)
}
