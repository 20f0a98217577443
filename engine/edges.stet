// Compares the text around two positions, without crossing the edge of a document. Among millions
// of documents, reading a bit is far quicker than looking one up in the corpus.

part proofs/edges

import masks
import ./corpus { Corpus }
import ./rules
import ./tuning { Tuning }

// `bits` has a bit for each position and for the end of the text, which is set where a document
// starts or ends. Eight bytes can be read from any of those.
pub type Edges { text: [u8], bits: List<u8> }

// Whether this is the bitmap of a corpus.
pub spec fn Edges.is_for(self, corpus: Corpus) -> Bool {
  @text == corpus.text
    and every position in 0..@text.size + 1 { is_set(@bits, position) == is_edge(corpus, position) }
}

pub fn Edges.new(corpus: Corpus, tuning: Tuning) -> Edges {
  claim result.is_for(corpus)

  size = corpus.text.size
  var bits = List.filled(size / 8 + 8, u8(0))
  bits.parallel_chunks(tuning.block.ceil_div(8), (first_byte, edit block) => {
    invariant every at, byte in bits {
      if at < first_byte { has_edges(corpus, at, byte) } else { byte == 0 }
    }

    set_edges(corpus, first_byte, edit block)
  })

  Edges { text: corpus.text, bits }
}

fn set_edges(corpus: Corpus, first_byte: Size, edit block: [u8]) {
  spec was_clear = every byte in old block { byte == 0 }
  claim if was_clear {
    every at, byte in block { has_edges(corpus, first_byte + at, byte) }
  }

  (start, size) = (8 * first_byte, corpus.text.size)
  if start > size { return }
  var edge = if start == 0 { 0 } else { next_edge(corpus, start - 1) }
  while edge < start + 8 * block.size {
    invariant start <= edge and is_edge(corpus, edge)
    invariant not was_clear or every at, byte in block {
      every k in 0..8 {
        has_bit(byte, k) == (start + 8 * at + k < edge and is_edge(corpus, start + 8 * at + k))
      }
    }

    block[edge / 8 - first_byte] |= u8(1) << (edge % 8)
    if edge == size { break }
    edge = next_edge(corpus, edge)
  }
}

inline fn next_edge(corpus: Corpus, position: Size) -> Size {
  claim position < result and is_edge(corpus, result)
  claim every between in position + 1..result { not is_edge(corpus, between) }

  corpus.end_of(corpus.document_at(position))
}

// Returns the bits of 32 positions.
inline fn Edges.from(self, position: Size) -> u32 {
  claim every k in 0..32 { has_bit(result, k) == is_set(@bits, position + k) } by {
    if position / 8 + 8 <= @bits.size { loads_bits(@bits, position / 8, position % 8 + k) }
  }

  u32.wrap(@bits.load_le64(position / 8) >> (position % 8))
}

pub inline fn Edges.prefetch(self, position: Int) {
  @text.prefetch(position)
  @bits.prefetch(position >> 3)
}

// Asks for what `shared_length` reads first, if it starts comparing at these positions.
pub inline fn Edges.prefetch_match(self, lower: Int, higher: Int) {
  @prefetch(lower)
  @text.prefetch(lower + 63)
  @text.prefetch(higher)
  @text.prefetch(higher + 63)
}

// No byte comes before the start of a document.
pub inline fn Edges.follow_same_byte(self, a: Size, b: Size) -> Bool {
  claim every corpus: Corpus {
    if @is_for(corpus) and max(a, b) < @text.size { result == rules.follow_same_byte(corpus, a, b) }
  }

  ((@from(a) | @from(b)) & 1) == 0 and @text[a - 1] == @text[b - 1]
}

// Returns how many bytes two suffixes share, given that they share at least `known`. The one at
// `lower` sorts first, so if the match runs to the end of either document, its own ends no later.
pub inline fn Edges.shared_length(self, lower: Size, higher: Size, known: Size) -> Size {
  require known > 0
  claim every corpus: Corpus {
    (a, b) = (rules.suffix(corpus, lower), rules.suffix(corpus, higher))
    if @is_for(corpus) and a <= b and known <= a.size and rules.begins_with(b, a[..known]) {
      rules.share(a, b, result)
    }
  }

  length = @first_stop(lower, higher, known)
  prove every corpus: Corpus {
    (a, b) = (rules.suffix(corpus, lower), rules.suffix(corpus, higher))
    if @is_for(corpus) and a <= b and known <= a.size and rules.begins_with(b, a[..known]) {
      rules.share(a, b, length)
    }
  } by {
    stops_where_suffixes_part(self, corpus, lower, higher, known, length)
  }

  length
}

inline fn Edges.first_stop(self, lower: Size, higher: Size, known: Size) -> Size {
  claim known <= result and every at in known..result { @goes_on(lower, higher, at) }
  claim not @goes_on(lower, higher, result)

  var length = known
  while max(lower, higher) + length + 32 <= @text.size {
    invariant known <= length and every at in known..length { @goes_on(lower, higher, at) }

    (a, b) = (@text[lower + length..][..32], @text[higher + length..][..32])
    stops = masks.bitmask_x32(k => a[k] != b[k]) | @from(lower + length)

    if stops != 0 { return length + stops.trailing_zeros() }
    length += 32
  }

  while (@from(lower + length) & 1) == 0 and @text[lower + length] == @text[higher + length] {
    length += 1
  }

  length
}
