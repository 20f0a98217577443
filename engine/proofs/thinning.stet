// The terms and lemmas for the proof that batches go down the whole ranking.

part of thinning

spec fn is_cover_of(order: [u32], kept: [Row], cover: Cover) -> Bool {
  every byte: Int {
    cover.has(byte) == any row in kept { covers(order, row, byte) }
  }
}

proof fn overlaps_what_was_kept(order: [u32], kept: [Row], cover: Cover) {
  require is_cover_of(order, kept, cover)
  claim every row: Row {
    if cover.overlaps(order, row) {
      any each in kept { overlap(order, each, row) }
    }
  }
}

// `kept` is what going down the ranking as far as `last` keeps.
spec fn has_gone_down_to(
  order: [u32],
  common: [u32],
  breaks: LeftBreaks,
  counts: Counts,
  query: Query,
  kept: [Row],
  last: Row?,
) -> Bool {
  kept.size <= query.limit
    and (every row in kept {
      qualifies(common, breaks, counts, query, row) and not is_after(query.measure, last, row)
    })
    and (every at in 1..kept.size { query.measure.ranks_above(kept[at - 1], kept[at]) })
    and every row: Row {
      if qualifies(common, breaks, counts, query, row) and not is_after(query.measure, last, row) {
        kept.has(row) or is_overlapped(order, query.measure, kept, row)
      }
    }
}

// A batch has the best rows from after `top` to `until`, but for some that overlap one of
// `earlier`.
spec fn is_next(
  order: [u32],
  common: [u32],
  breaks: LeftBreaks,
  counts: Counts,
  query: Query,
  earlier: [Row],
  top: Row?,
  until: Row?,
  size: Int,
  batch: [Row],
) -> Bool {
  (every row in batch {
    qualifies(common, breaks, counts, query, row)
      and is_after(query.measure, top, row)
      and not is_beyond(query.measure, until, row)
  })
    and (until is not some(lowest) or is_after(query.measure, top, lowest))
    and (every at in 1..batch.size { query.measure.ranks_above(batch[at - 1], batch[at]) })
    and every row: Row {
      if qualifies(common, breaks, counts, query, row) and is_after(query.measure, top, row) {
        batch.has(row)
          or is_beyond(query.measure, until, row)
          or is_overlapped(order, query.measure, earlier, row)
          or (batch.size == size
            and every better in batch { query.measure.ranks_above(better, row) })
      }
    }
}

proof fn in_order(measure: Measure, rows: [Row], high: Int, low: Int) {
  require every at in 1..rows.size { measure.ranks_above(rows[at - 1], rows[at]) }
  require 0 <= high <= low < rows.size
  decreases low - high
  claim high == low or measure.ranks_above(rows[high], rows[low])

  if high < low { in_order(measure, rows, high, low - 1) }
}

proof fn one_further(
  order: [u32],
  common: [u32],
  breaks: LeftBreaks,
  counts: Counts,
  query: Query,
  earlier: [Row],
  top: Row?,
  until: Row?,
  size: Int,
  batch: [Row],
  at: Int,
  before: [Row],
  after: [Row],
) {
  require is_next(order, common, breaks, counts, query, earlier, top, until, size, batch),
    0 <= at < batch.size
  require earlier.is_prefix_of(before), before.size < query.limit

  spec last = if at == 0 { top } else { some(batch[at - 1]) }
  spec next = batch[at]

  require has_gone_down_to(order, common, breaks, counts, query, before, last)
  require after
    == if (any each in before { overlap(order, each, next) }) { before } else { before + [next] }

  claim has_gone_down_to(order, common, breaks, counts, query, after, next)

  prove every row: Row {
    if qualifies(common, breaks, counts, query, row) and not query.measure.ranks_above(next, row) {
      after.has(row) or is_overlapped(order, query.measure, after, row)
    }
  } by {
    if is_after(query.measure, last, row) {
      prove every other in 0..batch.size { other == at or batch[other] != row } by {
        if other < at { in_order(query.measure, batch, other, at - 1) }
      }
    }
  }
}

// After a batch that isn't full, there's nothing more to keep down to `until`.
proof fn nothing_further(
  order: [u32],
  common: [u32],
  breaks: LeftBreaks,
  counts: Counts,
  query: Query,
  earlier: [Row],
  top: Row?,
  until: Row?,
  size: Int,
  batch: [Row],
  kept: [Row],
) {
  require is_next(order, common, breaks, counts, query, earlier, top, until, size, batch),
    batch.size < size
  require earlier.is_prefix_of(kept)

  spec last = if batch.size == 0 { top } else { some(batch[batch.size - 1]) }

  require has_gone_down_to(order, common, breaks, counts, query, kept, last)

  claim until is none or has_gone_down_to(order, common, breaks, counts, query, kept, until)
  claim until is not none or every row: Row {
    if qualifies(common, breaks, counts, query, row) {
      kept.has(row) or is_overlapped(order, query.measure, kept, row)
    }
  }

  prove every row: Row {
    if qualifies(common, breaks, counts, query, row) and not is_beyond(query.measure, until, row) {
      kept.has(row) or is_overlapped(order, query.measure, kept, row)
    }
  }
}
