// Compares the text around two positions, without crossing the edge of a document. Among millions
// of documents, reading a bit is far quicker than looking one up in the corpus.

import masks
import ./corpus { Corpus }
import ./tuning { Tuning }

// `bits` has a bit for each position and for the end of the text, which is set where a document
// starts or ends. Eight bytes can be read from any of those.
pub type Edges { text: [u8], bits: List<u8> }

pub fn Edges.new(corpus: Corpus, tuning: Tuning) -> Edges {
  size = corpus.text.size
  var bits = List.filled(size / 8 + 8, u8(0))
  bits.parallel_chunks(tuning.block.ceil_div(8), (first_byte, edit block) => {
    start = 8 * first_byte
    if start > size { return }
    var edge = if start == 0 { 0 } else { corpus.end_of(corpus.document_at(start - 1)) }
    while edge < start + 8 * block.size {
      block[edge / 8 - first_byte] |= u8(1) << (edge % 8)
      if edge == size { break }
      edge = corpus.end_of(corpus.document_at(edge))
    }
  })

  Edges { text: corpus.text, bits }
}

// Returns the bits of 32 positions.
inline fn Edges.from(self, position: Size) -> u32 {
  u32.wrap(@bits.load_le64(position / 8) >> (position % 8))
}

pub inline fn Edges.prefetch(self, position: Int) {
  @text.prefetch(position)
  @bits.prefetch(position >> 3)
}

// Asks for what `shared_length` reads first, if it starts comparing at these positions.
pub inline fn Edges.prefetch_match(self, lower: Int, higher: Int) {
  @prefetch(lower)
  @text.prefetch(lower + 63)
  @text.prefetch(higher)
  @text.prefetch(higher + 63)
}

// No byte comes before the start of a document.
pub inline fn Edges.follow_same_byte(self, a: Size, b: Size) -> Bool {
  ((@from(a) | @from(b)) & 1) == 0 and @text[a - 1] == @text[b - 1]
}

// Returns how many bytes two suffixes share, given that they share at least `known`. The one at
// `lower` sorts first, so if the match runs to the end of either document, its own ends no later.
pub inline fn Edges.shared_length(self, lower: Size, higher: Size, known: Size) -> Size {
  require known > 0

  var length = known
  while max(lower, higher) + length + 32 <= @text.size {
    (a, b) = (@text[lower + length..][..32], @text[higher + length..][..32])
    stops = masks.bitmask_x32(k => a[k] != b[k]) | @from(lower + length)
    if stops != 0 { return length + stops.trailing_zeros() }
    length += 32
  }

  while (@from(lower + length) & 1) == 0 and @text[lower + length] == @text[higher + length] {
    length += 1
  }

  length
}
