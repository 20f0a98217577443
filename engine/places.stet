// Turns a repeat's positions into places. A run of spaces can have millions of them.

part proofs/places

import masks
import parallel
import sorted/numbers
import ./bins { Bins, Shift }
import ./corpus { Corpus, Place }
import ./tuning { Tuning }

const max_stretches = 128

pub spec fn is_at(corpus: Corpus, place: Place, position: Int) -> Bool {
  place.document < corpus.document_count()
    and corpus.start_of(place.document) + place.offset == position
    and position < corpus.end_of(place.document)
}

pub spec fn are_at(corpus: Corpus, places: [Place], positions: [Int]) -> Bool {
  places.size == positions.size
    and every at, place in places { is_at(corpus, place, positions[at]) }
}

pub spec fn lists(positions: [u32], wanted: Int) -> Bool {
  any position in positions { position == wanted }
}

// Those of the positions that are in `from..to`, in order.
pub spec fn among(positions: [u32], from: Int, to: Int) -> [Int] {
  decreases to - from

  if to <= from { return [] }
  among(positions, from, to - 1) + if lists(positions, to - 1) { [to - 1] } else { [] }
}

pub spec fn are_distinct_in(positions: [u32], from: Int, to: Int) -> Bool {
  positions.all_distinct(position => position)
    and every position in positions { from <= position < to }
}

// Returns the place of each position, in order of document and offset.
pub fn in_order(corpus: Corpus, positions: [u32], tuning: Tuning) -> List<Place> {
  spec is_valid = are_distinct_in(positions, 0, corpus.text.size)
  claim if is_valid {
    are_at(corpus, result, among(positions, 0, corpus.text.size))
  }

  var places = List.filled(positions.size, Place { document: 0, offset: 0 })
  block_size = tuning.block.ceil_div(8)
  if positions.size <= block_size {
    write_sparse(corpus, copy positions, edit places)
    proof if is_valid { ascending_is_among(positions, 0, corpus.text.size) }
    return places
  }

  // Each thread takes a stretch of the text.
  shift: Shift = (corpus.text.size / max_stretches).bit_width()
  blocks = by_stretch(positions, block_size, shift)
  bounds = bins.bounds(max_stretches, stretch => size_of(blocks, stretch))
  parallel.parts(edit places, bounds, (stretch, edit part) => {
    invariant if is_valid {
      are_at(corpus, places[..bounds[stretch]], among(positions, 0, stretch << shift))
    }

    spec from = stretch << shift
    proof if is_valid { one_stretch(positions, from, from + (1 << shift)) }
    write_stretch(corpus, blocks, stretch, shift, edit part)
  })

  proof if is_valid {
    ascending_is_among(positions, 0, corpus.text.size)
    ascending_is_among(positions, 0, max_stretches << shift)
  }

  places
}

// Cuts the positions into blocks, and sorts each block by stretch.
fn by_stretch(positions: [u32], block_size: Size, shift: Shift) -> List<Bins<u32>> {
  require block_size > 0
  claim every stretch in 0..max_stretches {
    gathered(result, stretch) == within(positions, stretch << shift, (stretch + 1) << shift)
  }

  blocks = parallel.filled_by(positions.size.ceil_div(block_size), block => {
    bins_of(positions[block * block_size..min((block + 1) * block_size, positions.size)], shift)
  })

  prove every stretch in 0..max_stretches {
    gathered(blocks, stretch) == within(positions, stretch << shift, (stretch + 1) << shift)
  } by {
    blocks_add_up(positions, block_size, blocks, stretch, stretch << shift, (stretch + 1) << shift)
  }

  blocks
}

fn bins_of(positions: [u32], shift: Shift) -> Bins<u32> {
  claim every stretch in 0..max_stretches {
    result.contents(stretch) == within(positions, stretch << shift, (stretch + 1) << shift)
  }

  Bins<u32>.of(positions, max_stretches, position => Int(position) >> shift)
}

fn size_of(blocks: [Bins<u32>], stretch: Int) -> Int {
  claim result == gathered(blocks, stretch).size

  blocks.sum(block => block.get(stretch).size)
}

fn write_stretch(
  corpus: Corpus,
  blocks: [Bins<u32>],
  stretch: Size,
  shift: Shift,
  edit places: [Place],
) {
  require stretch < max_stretches
  spec positions = gathered(blocks, stretch)
  spec from = stretch << shift
  spec to = from + (1 << shift)
  claim if are_distinct_in(positions, from, to) and places.size == positions.size {
    are_at(corpus, places, among(positions, from, to))
  }

  word_count = (1 << shift).ceil_div(64)
  proof if are_distinct_in(positions, from, to) {
    ascending_is_among(positions, from, to)
    ascending_is_among(positions, from, from + 64 * word_count)
  }

  if 4 * places.size < word_count {
    var found = List<u32>()
    for at, block in blocks {
      invariant found == gathered(blocks[..at], stretch)

      found.extend(block.get(stretch))
    }

    write_sparse(corpus, found, edit places)
  } else {
    first = stretch << shift
    var words = List.filled(word_count, u64(0))
    for at, block in blocks {
      invariant words.size == word_count
        and is_bitmap(words, first, gathered(blocks[..at], stretch))

      set_bits(edit words, first, block.get(stretch))
    }

    write_dense(corpus, first, words, edit places, proof_only(positions))
  }
}

fn write_sparse(corpus: Corpus, take positions: List<u32>, edit places: [Place]) {
  claim if places.size == (old positions).size { are_at(corpus, places, ascending(old positions)) }

  numbers.sort_u32s(edit positions)
  var cursor = Cursor {}
  for at, position in positions { places[at] = cursor.advance_to(corpus, position) }
}

inline fn set_bits(edit words: [u64], first: Size, positions: [u32]) {
  claim every offset in 0..64 * words.size {
    is_set(words, offset) == (is_set(old words, offset) or lists(positions, first + offset))
  }

  for done, position in positions {
    invariant every offset in 0..64 * words.size {
      is_set(words, offset)
        == (is_set(old words, offset) or lists(positions[..done], first + offset))
    }

    at = Size(position - first)
    words[at / 64] |= u64(1) << (at % 64)
  }
}

// `words` has a bit for each position from `first` on.
simd fn write_dense(
  corpus: Corpus,
  first: Size,
  words: [u64],
  edit places: [Place],
  positions: ProofOnly<List<u32>>,
) {
  proved require is_bitmap(words, first, positions)
  spec all = among(positions, first, first + 64 * words.size)
  claim all.size <= places.size and are_at(corpus, places[..all.size], all)

  var cursor = Cursor {}, done = 0
  for at, word in words {
    var left = word
    spec var passed = 0
    while left != 0 {
      invariant 0 <= passed <= 64
        and every k in 0..64 { has_bit(left, k) == (k >= passed and has_bit(word, k)) }
      invariant 0 <= done <= places.size
        and are_at(corpus, places[..done], among(positions, first, first + 64 * at + passed))

      bit = masks.first_set_bit(left)
      proof skips_clear_bits(words, first, positions, at, passed, bit)
      prove is_set(words, 64 * at + bit)
      places[done] = cursor.advance_to(corpus, first + 64 * at + bit)
      left = masks.clear_first_set_bit(left)
      done += 1
      spec passed = bit + 1
    }

    proof skips_clear_bits(words, first, positions, at, passed, 64)
  }
}

// The document of the last position, which the next is likely to be in too.
type Cursor { document: Size = 0, start: Size = 0, end: Size = 0 }

inline fn Cursor.advance_to(edit self, corpus: Corpus, position: Int) -> Place {
  proved require @is_in(corpus) and @start <= position
  claim @is_in(corpus) and @start <= position and is_at(corpus, result, position)

  if position >= @end {
    document = corpus.document_at(position)
    self = Cursor { document, start: corpus.start_of(document), end: corpus.end_of(document) }
  }

  Place { document: @document, offset: position - @start }
}
