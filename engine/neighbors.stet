// Measures what each suffix has in common with the one before it in the suffix array.
//
// This is Kärkkäinen, Manzini and Puglisi's method, which goes through the suffixes in text order.
// There each shares at most one byte less than the last did, so the work is linear however long
// the repeats are.

import ./corpus { Corpus }
import ./scatter
import ./slots { Span, entry }
import ./tuning { Tuning, prefetch_distance }

// Returns how many bytes each slot's suffix shares with the previous slot's, which is 0 for slot 0.
pub fn common_lengths(corpus: Corpus, order: [u32], tuning: Tuning) -> List<u32> {
  require order.size == corpus.text.size

  // Each position first gets its neighbor's position, and then the length that they share. The
  // first suffix has no neighbor, and is given itself.
  var by_position = List.filled(order.size, u32(0)), by_slot = List.filled(order.size, u32(0))
  jobs = scatter.jobs_for(Span(0, order.size), tuning)
  scatter.write(edit by_position, jobs, edit by_slot, tuning, slot => {
    entry(order[max(slot - 1, 0)], order[slot])
  })

  first_lengths = measure_block_starts(corpus, by_position, tuning.block)
  by_position.parallel_chunks(tuning.block, (start, edit block) => {
    measure_block(corpus, start, first_lengths[start / tuning.block], edit block)
  })

  // The scatter may have grown its scratch space.
  by_slot.truncate(order.size)
  by_slot.parallel_chunks(tuning.block, (start, edit block) => {
    positions = order[start..start + block.size]
    for at, edit length in block {
      if at + prefetch_distance < positions.size {
        by_position.prefetch(positions[at + prefetch_distance])
      }

      length = by_position[positions[at]]
    }
  })

  by_slot
}

// This is done in order, since if each block started from nothing, they'd all read through the
// same long repeat.
fn measure_block_starts(corpus: Corpus, neighbors: [u32], block_size: Int) -> List<Int> {
  require block_size > 0

  var lengths = List<Int>(), known = 0
  for position in 0..neighbors.size by block_size {
    length = measure(corpus, position, neighbors[position], known)
    lengths.push(length)
    known = max(length - block_size, 0)
  }

  lengths
}

// Replaces each neighbor in `block`, which begins at position `start`, with the shared length.
fn measure_block(corpus: Corpus, start: Size, first_length: Int, edit block: [u32]) {
  require not block.is_empty()

  var length = first_length, last_neighbor = replace(edit block[0], u32(first_length))
  for at in 1..block.size {
    if at + prefetch_distance < block.size { corpus.text.prefetch(block[at + prefetch_distance]) }
    neighbor = block[at]
    if length > 1 and neighbor == last_neighbor + 1 {
      // It's the same match as the last, one byte on.
      length -= 1
    } else {
      length = measure(corpus, start + at, neighbor, max(length - 1, 0))
    }

    block[at] = u32(length)
    last_neighbor = neighbor
  }
}

// Returns how many bytes two suffixes share, given that they share at least `known`.
inline fn measure(corpus: Corpus, position: Int, neighbor: Int, known: Int) -> Int {
  if neighbor == position { return 0 }
  known + corpus.suffix(position)[known..].common_prefix(corpus.suffix(neighbor)[known..]).size
}
