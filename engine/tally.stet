// Counts the documents that a repeat occurs in.
//
// Reading each repeat's occurrences could take quadratic time, so a search uses Hui's method. Pair
// each slot with the last one before it from the same document, and charge the pair to the slot
// between them that shares least. A row then holds a charge just if it holds both of the pair, so
// it has as many documents as slots, less its charges.

part proofs/tally

import parallel
import sorted/numbers
import ./corpus { Corpus }
import ./owners { Owners }
import ./rows { Row }
import ./tuning { Tuning }

const max_parts = 64

pub spec fn is_in(corpus: Corpus, position: Int, document: Int) -> Bool {
  0 <= document < corpus.document_count()
    and corpus.start_of(document) <= position < corpus.end_of(document)
}

pub spec fn has_any(corpus: Corpus, positions: [u32], document: Int) -> Bool {
  any position in positions { is_in(corpus, position, document) }
}

pub spec fn documents_of(corpus: Corpus, positions: [u32]) -> Int {
  range_list(0, corpus.document_count()).count(document => has_any(corpus, positions, document))
}

// Returns how many documents have any of the positions.
pub fn count(corpus: Corpus, positions: [u32]) -> Size {
  require not positions.is_empty()
  claim if every position in positions { position < corpus.text.size } {
    result == documents_of(corpus, positions)
  }

  if corpus.document_count() == 1 { return 1 }

  // In text order, each document is looked up only once.
  var rising = copy positions, found = 0, end = 0
  numbers.sort_u32s(edit rising)
  spec var document = -1
  for at, position in rising {
    invariant found == documents_of(corpus, rising[..at])
    invariant if at == 0 {
      end == 0
    } else {
      is_in(corpus, rising[at - 1], document) and end == corpus.end_of(document)
    }

    if position >= end {
      next = corpus.document_at(position)
      spec document = next
      end = corpus.end_of(next)
      found += 1
    }

    proof one_more(corpus, rising, 0, at, document)
  }

  proof order_is_ignored(corpus, rising, positions)
  found
}

// Whether a row has all of the suffixes that begin with some passage, and there are two or more.
pub spec fn is_span(common: [u32], row: Row) -> Bool {
  row.count >= 2
    and row.end() <= common.size
    and common[row.first_slot] < row.length
    and (row.end() == common.size or common[row.end()] < row.length)
    and every slot in row.first_slot + 1..row.end() { common[slot] >= row.length }
}

pub type Tally =
  // The query has no use for documents, so every row is given one and they all tie.
  | not_counted
  | one_document
  // A running total of the charges, which starts again in each thread's part.
  | charged(List<u32>)

pub spec fn Tally.of(self, first: Int, end: Int) -> u32 {
  match self {
    :not_counted | :one_document => 1
    :charged(totals) => u32.of(uncharged(totals, first, end)) else 0
  }
}

pub spec fn Tally.is_right(
  self,
  corpus: Corpus,
  order: [u32],
  common: [u32],
  min_length: Int,
) -> Bool {
  order.size == common.size and every row: Row {
    if is_span(common, row) and row.length >= min_length {
      @of(row.first_slot, row.end()) == documents_of(corpus, order[row.first_slot..row.end()])
    }
  }
}

// Makes a tally for the rows of at least `min_length` bytes.
pub fn Tally.new(
  corpus: Corpus,
  order: [u32],
  common: [u32],
  min_length: Size,
  tuning: Tuning,
) -> Tally {
  require order.size == common.size
  claim if every position in order { position < corpus.text.size } {
    result.is_right(corpus, order, common, min_length)
  }

  if corpus.document_count() == 1 { return :one_document }

  // Each part needs room for every document, so with very many there are fewer parts.
  owners = Owners(corpus, tuning)
  part_size = max(order.size.ceil_div(max_parts), max(tuning.block, owners.count))
  bounds = cut_between_rows(common, min_length, part_size)
  var totals = List.filled(order.size, u32(0))
  parallel.parts(edit totals, bounds, (part, edit charges) => {
    invariant has_totals(corpus, order, common, min_length, 0, bounds[part], totals)

    add_up_charges(owners, order, common, min_length, bounds[part], edit charges)
  })

  :charged(totals)
}

// Returns how many documents the row in `first..end` has.
pub inline fn Tally.documents_in(self, first: Size, end: Size) -> u32 {
  require first < end
  claim result == @of(first, end)

  :charged(totals) = self else return 1
  u32(end - first - (totals[end - 1] - totals[first]))
}

// Returns where each part starts, and then where the last one ends.
fn cut_between_rows(common: [u32], min_length: Size, part_size: Size) -> List<Int> {
  require part_size > 0
  claim result.first() == 0 and result.last() == common.size
  claim every at in 1..result.size {
    0 <= result[at - 1] < result[at] <= common.size
      and (result[at] == common.size or common[result[at]] < min_length)
  }

  var bounds: List<Int> = [0], slot = 0
  while slot < common.size {
    slot = min(slot + part_size, common.size)
    while slot < common.size and common[slot] >= min_length { slot += 1 }
    bounds.push(slot)
  }

  bounds
}

// Fills in the part that begins at slot `start`.
fn add_up_charges(
  owners: Owners,
  order: [u32],
  common: [u32],
  min_length: Size,
  start: Size,
  edit totals: [u32],
) {
  require order.size == common.size, start + totals.size <= common.size
  proved require owners.is_right()
  spec corpus = owners.corpus
  spec was_clear = every total in old totals { total == 0 }
  claim if was_clear {
    has_totals(corpus, order, common, min_length, start, start + totals.size, totals)
  }

  charge(owners, order, common, min_length, start, edit totals)
  add_up(edit totals)
}

simd fn charge(
  owners: Owners,
  order: [u32],
  common: [u32],
  min_length: Size,
  start: Size,
  edit charges: [u32],
) {
  require order.size == common.size, start + charges.size <= common.size
  proved require owners.is_right()
  spec corpus = owners.corpus
  spec was_clear = every each in old charges { each == 0 }
  claim if was_clear {
    has_charged(corpus, order, common, min_length, start, start + charges.size, charges)
  }

  // For each owner, this is just past the last slot that was from it, or else 0.
  var seen_until = List.filled(owners.count, u32(0)), lows = List<u32>()

  for slot in start..start + charges.size {
    invariant has_seen(owners, order, common, min_length, start, slot, seen_until)
    invariant if was_clear {
      has_charged(corpus, order, common, min_length, start, slot, charges)
    }

    spec (before, seen) = (charges, seen_until)
    push_low(common, start, slot, edit lows)
    if not is_in_a_row(common, slot, min_length) { continue }

    owners.prefetch_ahead(order, slot, seen_until)
    from = replace(edit seen_until[owners.at(order[slot])], u32(slot + 1))
    spec var low = slot
    if from > 0 {
      lowest = lowest_in(common, start, lows, from, slot + 1)
      charges[lowest - start] += 1
      spec low = lowest
    }

    proof if was_clear {
      one_more_charge(owners, order, common, min_length, start, slot, seen, low, before, charges)
    }
  }
}

inline fn is_in_a_row(common: [u32], slot: Size, min_length: Size) -> Bool {
  claim result == has_long_match(common, slot, min_length)

  common[slot] >= min_length or (slot + 1 < common.size and common[slot + 1] >= min_length)
}

// `lows` has the slots from `start` on that share less than all later ones so far.
inline fn push_low(common: [u32], start: Size, slot: Size, edit lows: List<u32>) {
  proved require slot < common.size and are_lows(common, start, slot, lows)
  claim are_lows(common, start, slot + 1, lows)

  while lows.last() is some(low) and common[low] >= common[slot] { _ = lows.pop() }

  lows.push(u32(slot))
}

// Returns a slot of `from..end` that shares least.
inline fn lowest_in(common: [u32], start: Size, lows: [u32], from: Size, end: Size) -> Size {
  proved require start <= from < end and are_lows(common, start, end, lows)
  claim from <= result < end and every slot in from..end { common[result] <= common[slot] }

  // No more than this many can be in the range, which keeps the search short in a long run.
  skipped = max(lows.size - (end - from), 0)
  at = skipped + lows[skipped..].partition_point(slot => slot < from)
  lows[at]
}

fn add_up(edit charges: [u32]) {
  claim every at in 0..charges.size { charges[at] == sum_of(old charges, 0, at + 1) }

  for slot in 1..charges.size { charges[slot] += charges[slot - 1] }
}
