// The terms and lemmas for the proof that comparisons stop at the edges of documents.

part of edges

spec fn is_edge(corpus: Corpus, position: Int) -> Bool {
  0 <= position <= corpus.text.size and rules.byte_before(corpus, position) is none
}

spec fn is_set(bits: [u8], position: Int) -> Bool {
  0 <= position < 8 * bits.size and has_bit(bits[position / 8], position % 8)
}

spec fn has_edges(corpus: Corpus, at: Int, byte: u8) -> Bool {
  every k in 0..8 { has_bit(byte, k) == is_edge(corpus, 8 * at + k) }
}

// Whether a match goes on through the bytes that are `at` past two positions.
spec fn Edges.goes_on(self, lower: Size, higher: Size, at: Int) -> Bool {
  0 <= at < @text.size - max(lower, higher)
    and not is_set(@bits, lower + at)
    and @text[lower + at] == @text[higher + at]
}

proof fn loads_bits(bits: [u8], start: Int, k: Int) {
  require 0 <= start <= bits.size - 8, 0 <= k < 64
  claim has_bit(bits.load_le64(start), k) == is_set(bits, 8 * start + k)
}

proof fn suffix_ends_at_an_edge(corpus: Corpus, position: Int) {
  require 0 <= position < corpus.text.size

  spec end = position + rules.suffix(corpus, position).size
  claim position < end and is_edge(corpus, end)
  claim rules.suffix(corpus, position) == corpus.text[position..end]
  claim every between in position + 1..end { not is_edge(corpus, between) }
}

proof fn stops_where_suffixes_part(
  edges: Edges,
  corpus: Corpus,
  lower: Size,
  higher: Size,
  known: Int,
  length: Int,
) {
  spec a = rules.suffix(corpus, lower)
  spec b = rules.suffix(corpus, higher)

  require edges.is_for(corpus), a <= b, 0 < known <= a.size, rules.begins_with(b, a[..known])
  require known <= length, every at in known..length { edges.goes_on(lower, higher, at) }
  require not edges.goes_on(lower, higher, length)

  claim rules.share(a, b, length)

  suffix_ends_at_an_edge(corpus, lower)
  suffix_ends_at_an_edge(corpus, higher)
  both = min(length, b.size)

  less_past(b, a, both)
}
