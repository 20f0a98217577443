// Indexes more than 2^31 bytes, and checks all the answers.

import random
import suffixes { Corpus, Index }
import ./checks
import ./shapes { Shape }

fn main() {
  // The noise has only low bytes and the rest only high ones, so that the hard work is at both the
  // highest positions and the highest slots.
  var rng = random.new(1), corpus = Corpus.new()
  add_every_shape(edit corpus)
  while corpus.text.size < (1 << 31) - 4_000_000 {
    corpus.add(rng.bytes(1 << 20).map(byte => byte & 127))
  }

  add_every_shape(edit corpus)
  corpus.add(List.filled(35_000_000, u8(255)))

  index = Index(corpus)
  Console.print("indexed {index.order.size.with_commas()} bytes")
  checks.arrays_in_place(index.corpus, index.order, index.common)

  // The noise has no repeat of 16 bytes.
  past_noise = index.order.partition_point(position => index.corpus.text[position] < 128)
  checks.reports(index, [(1000, 16)], start: past_noise)
  checks.passages_and_places(index, index.longest_repeats(2) + index.most_repeated(1, 16))
}

fn add_every_shape(edit corpus: Corpus) {
  for shape in Shape.all {
    source = shape.corpus(500_000)
    for document in 0..source.document_count() {
      corpus.add(
        source.text[source.start_of(document)..source.end_of(document)].map(byte => byte | 128)
      )
    }
  }
}
