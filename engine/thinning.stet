// Goes down the ranking, and keeps each repeat that overlaps none of those already kept.
//
// The whole ranking could take more memory than the index does, so it's searched for in batches.
// Each search leaves out the repeats that plainly overlap one that's been kept, as most soon do.

part proofs/thinning

import ./cover { Cover, covers }
import ./left_breaks { LeftBreaks }
import ./ranking { Measure, Query, Row }
import ./repeats
import ./sieve { Progress, Sieve, is_counted }
import ./tally { Tally }
import ./tuning { Tuning }

// Each batch is this many times as large as the last. The first is small, since a search is slow to
// fill a large one from a long run, and the first few repeats often rule all of those out.
const growth = 8

// Each part of a search has its own shortlist. With parts of this many slots for each repeat in the
// batch, those take at most two bytes for each byte of text.
const slots_per_repeat = 8

// Whether a row is that of a repeat with the least length and the least number of documents.
pub spec fn qualifies(
  common: [u32],
  breaks: LeftBreaks,
  tally: Tally,
  query: Query,
  row: Row,
) -> Bool {
  repeats.is_row(common, breaks, row)
    and row.length >= query.min_length
    and is_counted(tally, query, row)
}

pub spec fn overlap(order: [u32], a: Row, b: Row) -> Bool {
  any byte: Int { covers(order, a, byte) and covers(order, b, byte) }
}

pub spec fn are_apart(order: [u32], kept: [Row]) -> Bool {
  every later in 0..kept.size {
    every earlier in 0..later { not overlap(order, kept[earlier], kept[later]) }
  }
}

pub spec fn is_overlapped(order: [u32], measure: Measure, kept: [Row], row: Row) -> Bool {
  any better in kept {
    measure.ranks_above(better, row) and overlap(order, better, row)
  }
}

// Returns the repeats that are kept, from the best down.
pub fn best(
  order: [u32],
  common: [u32],
  breaks: LeftBreaks,
  tally: Tally,
  query: Query,
  tuning: Tuning,
) -> List<Row> {
  require query.min_length > 0, common.is_empty() or common[0] == 0
  claim result.size <= query.limit and are_apart(order, result)
  claim every row in result { qualifies(common, breaks, tally, query, row) }
  claim every at in 1..result.size { query.measure.ranks_above(result[at - 1], result[at]) }
  claim every row: Row {
    if qualifies(common, breaks, tally, query, row) {
      query.accounts_for(result, row) or is_overlapped(order, query.measure, result, row)
    }
  }

  patience = if query.measure is :longest { some(64 * tuning.block) } else { none }
  var kept = List<Row>(), cover = Cover(order.size, patience), last: Row? = none
  var batch_size: Size = tuning.block.ceil_div(8192)
  while kept.size < query.limit {
    invariant batch_size > 0 and is_cover_of(order, kept, cover) and are_apart(order, kept)
    invariant has_gone_down_to(order, common, breaks, tally, query, kept, last)

    sieve = Sieve { tally, progress: last.map(row => Progress { last: row, cover, order }) }
    min_part = max(tuning.block, slots_per_repeat * batch_size)
    batch = repeats.best(common, breaks, sieve, Query { ..query, limit: batch_size }, min_part)
    spec (earlier, top) = (kept, last)
    prove is_next(order, common, breaks, tally, query, earlier, top, batch_size, batch) by {
      overlaps_what_was_kept(order, kept, cover)
    }

    for at, row in batch {
      // The rows that the sieve left out of the batch are dealt with on the way.
      invariant has_gone_down_to(order, common, breaks, tally, query, kept, last)

      if kept.size == query.limit { break }
      spec before = kept
      keep_if_clear(order, row, edit cover, edit kept)
      proof one_further(
        order, common, breaks, tally, query, earlier, top, batch_size, batch, at, before, kept,
      )
      last = row
    }

    if batch.size < batch_size {
      proof if kept.size < query.limit {
        nothing_further(order, common, breaks, tally, query, earlier, top, batch_size, batch, kept)
      }

      break
    }

    batch_size = min(growth * batch_size, 4 * tuning.block)
  }

  kept
}

inline fn keep_if_clear(order: [u32], row: Row, edit cover: Cover, edit kept: List<Row>) {
  proved require is_cover_of(order, kept, cover) and are_apart(order, kept)
  claim is_cover_of(order, kept, cover) and are_apart(order, kept)
  claim kept
    == if (any each in old kept { overlap(order, each, row) }) {
      old kept
    } else {
      old kept + [row]
    }

  if cover.add_if_clear(order, row) { kept.push(row) }
}
