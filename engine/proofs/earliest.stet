// The terms and lemmas for the proof that a row's lowest positions are found.

part of earliest

spec fn below(positions: [u32], bound: Int) -> Int { positions.count(position => position < bound) }

// Whether `kept` has the same lowest `limit` positions as `all`.
spec fn stands_for(kept: [u32], all: [u32], limit: Int) -> Bool {
  every bound: Int {
    min(limit, below(kept, bound)) == min(limit, below(all, bound))
  }
}

spec fn has_added(before: [u32], added: [u32], limit: Int, after: [u32]) -> Bool {
  every bound: Int {
    min(limit, below(after, bound)) == min(limit, below(before, bound) + below(added, bound))
  }
}

spec fn is_rising(positions: [u32]) -> Bool {
  every b in 0..positions.size {
    every a in 0..b { positions[a] <= positions[b] }
  }
}

spec fn is_done(order: [u32], rows: [Row], limit: Int, found: [List<u32>], at: Int) -> Bool {
  0 <= at < rows.size
    and at < found.size
    and rows[at].end() <= order.size
    and found[at] == lowest_of(order[rows[at].first_slot..rows[at].end()], limit)
}

proof fn those_below_come_first(rising: [u32], bound: Int) {
  require is_rising(rising)
  decreases rising.size
  claim every at, position in rising { (position < bound) == (at < below(rising, bound)) }

  if rising.size > 0 { those_below_come_first(rising[..rising.size - 1], bound) }
}

proof fn lowest_stand_for_all(positions: [u32], limit: Size) {
  claim stands_for(lowest_of(positions, limit), positions, limit)
  claim is_rising(lowest_of(positions, limit))

  (all, lowest) = (numbers.sorted_copy(positions), lowest_of(positions, limit))
  prove is_permutation(all, positions) and is_rising(all) and is_rising(lowest)
  prove every bound: Int { below(lowest, bound) == min(limit, below(positions, bound)) } by {
    those_below_come_first(all, bound)
    those_below_come_first(lowest, bound)
  }
}

proof fn have_the_same_lowest(kept: [u32], all: [u32], limit: Size) {
  require stands_for(kept, all, limit)
  claim lowest_of(kept, limit) == lowest_of(all, limit)

  (a, b) = (lowest_of(kept, limit), lowest_of(all, limit))
  lowest_stand_for_all(kept, limit)
  lowest_stand_for_all(all, limit)
  prove below(a, 1 << 32) == a.size and below(b, 1 << 32) == b.size
  prove every at in 0..a.size { a[at] == b[at] } by {
    those_below_come_first(a, max(a[at], b[at]))
    those_below_come_first(b, max(a[at], b[at]))
  }
}
