// Turns a repeat's positions into places. A run of spaces can have millions of them.

import masks
import parallel
import sorted/numbers
import ./bins { Bins, Shift }
import ./corpus { Corpus, Place }
import ./tuning { Tuning }

const max_stretches = 128

// Returns the place of each position, in order of document and offset. No two positions are equal.
pub fn in_order(corpus: Corpus, positions: [u32], tuning: Tuning) -> List<Place> {
  var places = List.filled(positions.size, Place { document: 0, offset: 0 })
  block_size = tuning.block.ceil_div(8)
  if positions.size <= block_size {
    write_sparse(corpus, copy positions, edit places)
    return places
  }

  // Each thread takes a stretch of the text.
  shift: Shift = (corpus.text.size / max_stretches).bit_width()
  blocks = parallel.map(positions.chunks(block_size).list(), block => {
    Bins<u32>.of(block, max_stretches, position => Int(position) >> shift)
  })

  bounds = bins.bounds(max_stretches, stretch => blocks.sum(block => block.get(stretch).size))
  word_count = (1 << shift).ceil_div(64)
  parallel.parts(edit places, bounds, (stretch, edit part) => {
    if 4 * part.size < word_count {
      var found = List<u32>()
      for block in blocks { found.extend(block.get(stretch)) }
      write_sparse(corpus, found, edit part)
    } else {
      first = stretch << shift
      var words = List.filled(word_count, u64(0))
      for block in blocks {
        for position in block.get(stretch) {
          at = Size(position - first)
          words[at / 64] |= u64(1) << (at % 64)
        }
      }

      write_dense(corpus, first, words, edit part)
    }
  })

  places
}

fn write_sparse(corpus: Corpus, take positions: List<u32>, edit places: [Place]) {
  numbers.sort_u32s(edit positions)
  var cursor = Cursor {}
  for at, position in positions { places[at] = cursor.advance_to(corpus, position) }
}

// `words` has a bit for each position from `first` on.
simd fn write_dense(corpus: Corpus, first: Size, words: [u64], edit places: [Place]) {
  var cursor = Cursor {}, done = 0
  for at, word in words {
    var left = word
    while left != 0 {
      places[done] = cursor.advance_to(corpus, first + 64 * at + masks.first_set_bit(left))
      left = masks.clear_first_set_bit(left)
      done += 1
    }
  }
}

// The document of the last position, which the next is likely to be in too.
type Cursor { document: Size = 0, start: Size = 0, end: Size = 0 }

inline fn Cursor.advance_to(edit self, corpus: Corpus, position: Int) -> Place {
  if position >= @end {
    document = corpus.document_at(position)
    self = Cursor { document, start: corpus.start_of(document), end: corpus.end_of(document) }
  }

  Place { document: @document, offset: position - @start }
}
