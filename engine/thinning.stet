// Goes down the ranking, and keeps each repeat that overlaps none of those already kept.
//
// The whole ranking could take more memory than the index does, so it's searched for in batches.
// Each search leaves out the repeats that plainly overlap one that's been kept, as most soon do.
// A sample of the ranking says about where a batch will end. Without that, a long run would offer
// the search millions of repeats, each better than the last.

part proofs/thinning

import ./cover { Cover, Patience, covers }
import ./left_breaks { LeftBreaks }
import ./queries { Measure, Query }
import ./repeats
import ./rows { Row }
import ./sieve { Band, Counts, Sieve, is_after, is_beyond, is_counted }
import ./tuning { Tuning }

// Each batch is this many times as large as the last.
const growth = 8

// Whether a row is that of a repeat with the least length, documents and letters.
pub spec fn qualifies(
  common: [u32],
  breaks: LeftBreaks,
  counts: Counts,
  query: Query,
  row: Row,
) -> Bool {
  repeats.is_row(common, breaks, row)
    and row.length >= query.min_length
    and is_counted(counts, query, row)
}

pub spec fn overlap(order: [u32], a: Row, b: Row) -> Bool {
  any byte: Int { covers(order, a, byte) and covers(order, b, byte) }
}

pub spec fn are_apart(order: [u32], kept: [Row]) -> Bool {
  every later in 0..kept.size {
    every earlier in 0..later { not overlap(order, kept[earlier], kept[later]) }
  }
}

pub spec fn is_overlapped(order: [u32], measure: Measure, kept: [Row], row: Row) -> Bool {
  any better in kept {
    measure.ranks_above(better, row) and overlap(order, better, row)
  }
}

// Returns the repeats that are kept, from the best down.
pub fn best(
  order: [u32],
  common: [u32],
  breaks: LeftBreaks,
  counts: Counts,
  query: Query,
  tuning: Tuning,
) -> List<Row> {
  require query.min_length > 0, common.is_empty() or common[0] == 0
  claim result.size <= query.limit and are_apart(order, result)
  claim every row in result { qualifies(common, breaks, counts, query, row) }
  claim every at in 1..result.size { query.measure.ranks_above(result[at - 1], result[at]) }
  claim every row: Row {
    if qualifies(common, breaks, counts, query, row) {
      query.accounts_for(result, row) or is_overlapped(order, query.measure, result, row)
    }
  }

  // Only when the longest go first can reading be wasted, as cover.stet explains.
  patience: Patience = if query.measure is :longest {
    :steps_left(64 * tuning.block)
  } else {
    :endless
  }

  var kept = List<Row>(), cover = Cover(order.size, patience), last: Row? = none
  var sample = Sample(common, breaks, counts, query, tuning), batch_size: Size = 2 * tuning.batch()
  while kept.size < query.limit {
    // Each batch takes up the ranking just where the last one left it.
    invariant has_gone_down_to(order, common, breaks, counts, query, kept, last)

    until = sample.advance(order, cover, query.measure, last, batch_size / 2)
    sieve = Sieve { counts, scope: :band(Band { after: last, until, cover, order }) }
    batch = repeats.best(common, breaks, sieve, Query { ..query, limit: batch_size }, tuning)
    spec (earlier, top) = (kept, last)
    prove is_next(order, common, breaks, counts, query, earlier, top, until, batch_size, batch) by {
      overlaps_what_was_kept(order, kept, cover)
    }

    for at, row in batch {
      // The rows that the sieve left out of the batch are dealt with on the way.
      invariant has_gone_down_to(order, common, breaks, counts, query, kept, last)

      if kept.size == query.limit { break }
      spec before = kept
      keep_if_clear(order, row, edit cover, edit kept)
      proof one_further(
        order, common, breaks, counts, query, earlier, top, until, batch_size, batch, at, before,
        kept,
      )
      last = row
    }

    if batch.size < batch_size {
      proof if kept.size < query.limit {
        nothing_further(
          order, common, breaks, counts, query, earlier, top, until, batch_size, batch, kept,
        )
      }

      if until is none or kept.size == query.limit { break }
      last = until
    }

    batch_size = min(growth * batch_size, 8 * tuning.block)
  }

  kept
}

inline fn keep_if_clear(order: [u32], row: Row, edit cover: Cover, edit kept: List<Row>) {
  proved require is_cover_of(order, kept, cover) and are_apart(order, kept)
  claim is_cover_of(order, kept, cover) and are_apart(order, kept)
  claim kept
    == if (any each in old kept { overlap(order, each, row) }) {
      old kept
    } else {
      old kept + [row]
    }

  if cover.add_if_clear(order, row) { kept.push(row) }
}

// `rows` has about one in `spacing` of the repeats, from the best down. No answer depends on them.
type Sample { rows: List<Row>, spacing: Size, used: Size = 0 }

fn Sample.new(
  common: [u32],
  breaks: LeftBreaks,
  counts: Counts,
  query: Query,
  tuning: Tuning,
) -> Sample {
  spacing = min(tuning.block.ceil_div(16), 256)
  sieve = Sieve { counts, scope: :sample(u32.max_value() / u32(spacing)) }
  rows = repeats.best(common, breaks, sieve, Query { ..query, limit: 2 * tuning.block }, tuning)
  Sample { rows, spacing }
}

// Returns a row that's about `distance` repeats below `last`, not counting those that plainly
// overlap the cover, or none if the sample ends first.
fn Sample.advance(
  edit self,
  order: [u32],
  cover: Cover,
  measure: Measure,
  last: Row?,
  distance: Int,
) -> Row? {
  claim if result is some(row) { is_after(measure, last, row) }

  var left = distance
  while @rows.get(@used) is some(row) {
    @used += 1
    if is_after(measure, last, row) and not cover.overlaps_at_a_glance(order, row) {
      left -= @spacing
      if left <= 0 { return row }
    }
  }

  none
}
