// Goes down the ranking, and keeps each repeat that overlaps none of those already kept.
//
// The whole ranking could take more memory than the index does, so it's searched for in batches.
// Each search leaves out the repeats that plainly overlap one that's been kept, as most soon do.

import ./cover { Cover }
import ./left_breaks { LeftBreaks }
import ./ranking { Query, Row }
import ./repeats
import ./sieve { Progress, Sieve }
import ./tally { Tally }
import ./tuning { Tuning }

// Each batch is this many times as large as the last. The first is small, since a search is slow to
// fill a large one from a long run, and the first few repeats often rule all of those out.
const growth = 8

// Each part of a search has its own shortlist. With parts of this many slots for each repeat in the
// batch, those take at most two bytes for each byte of text.
const slots_per_repeat = 8

// Returns the repeats that are kept, from the best down.
pub fn best(
  order: [u32],
  common: [u32],
  breaks: LeftBreaks,
  tally: Tally,
  query: Query,
  tuning: Tuning,
) -> List<Row> {
  patience = if query.measure is :longest { some(64 * tuning.block) } else { none }
  var kept = List<Row>(), cover = Cover(order.size, patience), last: Row? = none
  var batch_size: Size = tuning.block.ceil_div(8192)
  while kept.size < query.limit {
    sieve = Sieve { tally, progress: last.map(row => Progress { last: row, cover, order }) }
    min_part = max(tuning.block, slots_per_repeat * batch_size)
    batch = repeats.best(common, breaks, sieve, Query { ..query, limit: batch_size }, min_part)
    for row in batch {
      if kept.size == query.limit { break }
      if cover.add_if_clear(order, row) { kept.push(row) }
    }

    if batch.size < batch_size { break }
    last = batch.last()
    batch_size = min(growth * batch_size, 4 * tuning.block)
  }

  kept
}
