// The terms and lemmas for the proof that documents are counted exactly.

part of tally

proof fn one_more(corpus: Corpus, positions: [u32], first: Int, at: Int, document: Int) {
  require 0 <= first <= at < positions.size, is_in(corpus, positions[at], document)
  claim documents_of(corpus, positions[first..at + 1])
    == documents_of(corpus, positions[first..at])
      + Int(not has_any(corpus, positions[first..at], document))

  count_differs_at(
    range_list(0, corpus.document_count()),
    document,
    each => has_any(corpus, positions[first..at + 1], each),
    each => has_any(corpus, positions[first..at], each),
  )
}

proof fn order_is_ignored(corpus: Corpus, a: [u32], b: [u32]) {
  require is_permutation(a, b)
  claim documents_of(corpus, a) == documents_of(corpus, b)
}

spec fn sum_of(charges: [u32], from: Int, to: Int) -> Int {
  decreases to - from
  claim result >= 0

  if to <= from { 0 } else { sum_of(charges, from, to - 1) + (charges.get(to - 1) else 0) }
}

// `after` is `before` with `added` more at `at`.
spec fn is_raised(before: [u32], after: [u32], at: Int, added: Int) -> Bool {
  after.size == before.size and 0 <= at < before.size and every each in 0..before.size {
    after[each] == before[each] + if each == at { added } else { 0 }
  }
}

proof fn sum_is_raised(before: [u32], after: [u32], at: Int, added: Int, from: Int, to: Int) {
  require is_raised(before, after, at, added)
  decreases to - from
  claim sum_of(after, from, to)
    == sum_of(before, from, to) + if from <= at < to { added } else { 0 }

  if from < to { sum_is_raised(before, after, at, added, from, to - 1) }
}

spec fn uncharged(totals: [u32], first: Int, end: Int) -> Int {
  if 0 <= first < end <= totals.size { end - first - (totals[end - 1] - totals[first]) } else { 0 }
}

spec fn is_within(common: [u32], min_length: Int, start: Int, end: Int, row: Row) -> Bool {
  is_span(common, row) and row.length >= min_length and start <= row.first_slot and row.end() <= end
}

// `totals` begins at slot `start`, and is right for the rows up to `end`.
spec fn has_totals(
  corpus: Corpus,
  order: [u32],
  common: [u32],
  min_length: Int,
  start: Int,
  end: Int,
  totals: [u32],
) -> Bool {
  order.size == common.size and every row: Row {
    if is_within(common, min_length, start, end, row) {
      uncharged(totals, row.first_slot - start, row.end() - start)
        == documents_of(corpus, order[row.first_slot..row.end()])
        <= row.count
    }
  }
}

// Each of a row's slots before `done` has either brought a new document, or made a charge.
spec fn is_charged(
  corpus: Corpus,
  order: [u32],
  start: Int,
  done: Int,
  charges: [u32],
  row: Row,
) -> Bool {
  until = max(min(done, row.end()), row.first_slot)
  until <= order.size
    and sum_of(charges, row.first_slot + 1 - start, row.end() - start)
        + documents_of(corpus, order[row.first_slot..until])
      == until - row.first_slot
}

spec fn has_charged(
  corpus: Corpus,
  order: [u32],
  common: [u32],
  min_length: Int,
  start: Int,
  done: Int,
  charges: [u32],
) -> Bool {
  every row: Row {
    if is_within(common, min_length, start, start + charges.size, row) {
      is_charged(corpus, order, start, done, charges, row)
    }
  }
}

spec fn has_long_match(common: [u32], slot: Int, min_length: Int) -> Bool {
  0 <= slot < common.size
    and (common[slot] >= min_length or (slot + 1 < common.size and common[slot + 1] >= min_length))
}

spec fn has_seen(
  owners: Owners,
  order: [u32],
  common: [u32],
  min_length: Int,
  start: Int,
  done: Int,
  seen_until: [u32],
) -> Bool {
  0 <= start <= done <= order.size
    and (every owner, until in seen_until {
      until == 0 or (start < until <= done and owners.of(order[until - 1]) == owner)
    })
    and every owner, until in seen_until {
      every slot in max(start, until)..done {
        not (has_long_match(common, slot, min_length) and owners.of(order[slot]) == owner)
      }
    }
}

spec fn past_low(start: Int, lows: [u32], at: Int) -> Int {
  if 0 < at <= lows.size { lows[at - 1] + 1 } else { start }
}

// Each of `lows` shares least of the slots from just past the one before it up to `end`.
spec fn are_lows(common: [u32], start: Int, end: Int, lows: [u32]) -> Bool {
  0 <= start <= end <= common.size
    and past_low(start, lows, lows.size) == end
    and (every at, low in lows { start <= low and low + lows.size - at <= end })
    and (every b in 0..lows.size {
      every a in 0..b { lows[a] < lows[b] }
    })
    and every at, low in lows {
      every slot in past_low(start, lows, at)..end { common[low] <= common[slot] }
    }
}

// A row has the charge for a pair just if it has both of the pair.
proof fn charged_between(common: [u32], row: Row, from: Int, slot: Int, low: Int) {
  require is_span(common, row), 0 < from <= low <= slot < common.size
  require every each in from..slot + 1 { common[low] <= common[each] }
  claim (row.first_slot < low < row.end()) == (row.first_slot < from and slot < row.end())
}

proof fn one_more_charge(
  owners: Owners,
  order: [u32],
  common: [u32],
  min_length: Int,
  start: Int,
  slot: Int,
  seen_until: [u32],
  low: Int,
  before: [u32],
  after: [u32],
) {
  spec corpus = owners.corpus

  require order.size == common.size, 0 <= slot < order.size, owners.is_right()
  require 0 <= owners.of(order[slot]) < seen_until.size
  require has_seen(owners, order, common, min_length, start, slot, seen_until)
  require has_charged(corpus, order, common, min_length, start, slot, before)

  spec from = seen_until[owners.of(order[slot])]

  require is_raised(before, after, low - start, Int(from > 0))
  require from == 0
    or (from <= low <= slot and every each in from..slot + 1 { common[low] <= common[each] })

  claim has_charged(corpus, order, common, min_length, start, slot + 1, after)

  document = corpus.document_at(order[slot])
  prove every position in order {
    is_in(corpus, position, document) == (owners.of(position) == owners.of(order[slot]))
  }

  prove every row: Row {
    if is_within(common, min_length, start, start + after.size, row) {
      is_charged(corpus, order, start, slot + 1, after, row)
    }
  } by {
    sum_is_raised(
      before,
      after,
      low - start,
      Int(from > 0),
      row.first_slot + 1 - start,
      row.end() - start,
    )

    // This is why the method works.
    if from > 0 { charged_between(common, row, from, slot, low) }
    if row.first_slot <= slot < row.end() {
      one_more(corpus, order, row.first_slot, slot, document)
    }
  }
}
