// Counts the documents that a repeat occurs in.
//
// Reading each repeat's occurrences could take quadratic time, so a search uses Hui's method. Pair
// each slot with the last one before it from the same document, and charge the pair to the slot
// between them that shares least. A row then holds a charge just if it holds both of the pair, so
// it has as many documents as slots, less its charges.

import parallel
import sorted/numbers
import ./corpus { Corpus }
import ./tuning { Tuning }

const max_parts = 64

pub spec fn is_in(corpus: Corpus, position: Int, document: Int) -> Bool {
  0 <= document < corpus.document_count()
    and corpus.start_of(document) <= position < corpus.end_of(document)
}

pub spec fn has_any(corpus: Corpus, positions: [u32], document: Int) -> Bool {
  any position in positions { is_in(corpus, position, document) }
}

pub spec fn documents_of(corpus: Corpus, positions: [u32]) -> Int {
  range_list(0, corpus.document_count()).count(document => has_any(corpus, positions, document))
}

// Returns how many documents have any of the positions.
pub fn count(corpus: Corpus, positions: [u32]) -> Size {
  require not positions.is_empty()
  claim if every position in positions { position < corpus.text.size } {
    result == documents_of(corpus, positions)
  }

  if corpus.document_count() == 1 { return 1 }

  // In text order, each document is looked up only once.
  var rising = copy positions, found = 0, end = 0
  numbers.sort_u32s(edit rising)
  for position in rising {
    if position >= end {
      end = corpus.end_of(corpus.document_at(position))
      found += 1
    }
  }

  found
}

// Whether `first..end` has all of the suffixes that begin with some `length` bytes.
pub spec fn is_span(common: [u32], first: Int, end: Int, length: Int) -> Bool {
  0 <= first < end <= common.size
    and common[first] < length
    and (end == common.size or common[end] < length)
    and every slot in first + 1..end { common[slot] >= length }
}

// `totals` has a running total of the charges, which starts again in each thread's part.
pub type Tally { totals: List<u32> }

// Returns a tally that takes no time or memory, and gives each row one document.
pub fn Tally.skipped() -> Tally { Tally { totals: [] } }

// Makes a tally for the rows of at least `min_length` bytes.
pub fn Tally.new(
  corpus: Corpus,
  order: [u32],
  common: [u32],
  min_length: Size,
  tuning: Tuning,
) -> Tally {
  require order.size == common.size

  if corpus.document_count() == 1 { return Tally.skipped() }

  // Each part needs room for every document, so with very many there are fewer parts.
  part_size = max(order.size.ceil_div(max_parts), max(tuning.block, 2 * corpus.document_count()))
  bounds = cut_between_rows(common, min_length, part_size)
  var totals = List.filled(order.size, u32(0))
  parallel.parts(edit totals, bounds, (part, edit charges) => {
    (start, end) = (bounds[part], bounds[part + 1])
    charge(corpus, order[start..end], common[start..end], min_length, edit charges)
    add_up(edit charges)
  })

  Tally { totals }
}

// Returns how many documents the row in `first..end` has.
pub inline fn Tally.documents_in(self, first: Size, end: Size) -> u32 {
  if @totals.is_empty() { 1 } else { u32(end - first - (@totals[end - 1] - @totals[first])) }
}

// Returns where each part starts, and then where the last one ends.
fn cut_between_rows(common: [u32], min_length: Size, part_size: Size) -> List<Int> {
  require part_size > 0

  var bounds: List<Int> = [0], slot = 0
  while slot < common.size {
    slot = min(slot + part_size, common.size)
    while slot < common.size and common[slot] >= min_length { slot += 1 }
    bounds.push(slot)
  }

  bounds
}

fn charge(corpus: Corpus, order: [u32], common: [u32], min_length: Size, edit charges: [u32]) {
  require order.size == common.size, charges.size == common.size

  // For each document, this is just past the last slot that was from it, or else 0.
  var seen_until = List.filled(corpus.document_count(), u32(0))

  // These are the slots that share less than all later ones so far.
  var lows = List<u32>()
  for slot, length in common {
    while lows.last() is some(low) and common[low] >= length { _ = lows.pop() }
    lows.push(u32(slot))
    if not is_in_a_row(common, slot, min_length) { continue }

    document = corpus.document_at(order[slot])
    from = replace(edit seen_until[document], u32(slot + 1))
    if from > 0 { charges[first_from(lows, from, slot)] += 1 }
  }
}

inline fn is_in_a_row(common: [u32], slot: Size, min_length: Size) -> Bool {
  common[slot] >= min_length or (slot + 1 < common.size and common[slot + 1] >= min_length)
}

// Returns the first of some rising slots, which end with `last`, that's at least `from`.
inline fn first_from(rising: [u32], from: Size, last: Size) -> u32 {
  near = rising.last_items(last + 1 - from)
  near[near.partition_point(slot => slot < from)]
}

fn add_up(edit charges: [u32]) {
  for slot in 1..charges.size { charges[slot] += charges[slot - 1] }
}
