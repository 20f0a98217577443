// The terms and lemmas for the proof of the search.

part of repeats

spec fn reaches(common: [u32], slot: Int, length: Int) -> Bool {
  0 <= slot < common.size and common[slot] >= length
}

// No row of `length` bytes or more crosses either end of `start..end`.
spec fn are_cuts(common: [u32], start: Int, end: Int, length: Int) -> Bool {
  0 <= start <= end <= common.size
    and length > 0
    and not reaches(common, start, length)
    and not reaches(common, end, length)
}

spec fn ends_in(row: Row, start: Int, end: Int) -> Bool {
  start < row.first_slot + row.count <= end
}

spec fn has_none_after(found: Shortlist, slot: Int) -> Bool {
  every row in found.rows() { row.first_slot + row.count <= slot }
}

// `after` is what offering each row that ends in `start..end` makes of `before`.
spec fn has_searched(
  common: [u32],
  breaks: LeftBreaks,
  sieve: Sieve,
  start: Int,
  end: Int,
  before: Shortlist,
  after: Shortlist,
) -> Bool {
  after.query == before.query
    and after.length_to_reach >= before.length_to_reach
    and (every row in after.rows() {
      before.rows().has(row)
        or (is_row(common, breaks, row)
          and sieve.allows(before.query, row)
          and ends_in(row, start, end))
    })
    and every row: Row {
      if before.accounts_for(row)
          or (is_row(common, breaks, row)
            and sieve.wants(before.query, row)
            and ends_in(row, start, end)) {
        after.accounts_for(row)
      }
    }
}

// A stretch that `skim` skips has nothing for the list.
proof fn nothing_to_find(
  common: [u32],
  breaks: LeftBreaks,
  sieve: Sieve,
  found: Shortlist,
  start: Int,
  end: Int,
) {
  require are_cuts(common, start, end, found.length_to_reach)
  require every slot in start..end {
    not (breaks.is_set(slot) and common[slot] >= found.length_to_reach)
  }

  claim has_searched(common, breaks, sieve, start, end, found, found)
}

proof fn highest_bit(word: u64) {
  claim if word != 0 { has_bit(word, 63 - word.leading_zeros()) }
  claim every k in 64 - word.leading_zeros()..64 { not has_bit(word, k) }
}

// The first slot from `from` on that shares less than `length` bytes, or else the end.
spec fn cut_from(common: [u32], from: Int, length: Int) -> Int {
  decreases common.size - from
  claim from <= result <= max(from, common.size) and not reaches(common, result, length)
  claim every slot in from..result { reaches(common, slot, length) }

  if reaches(common, from, length) { cut_from(common, from + 1, length) } else { from }
}

// It has the best rows of the stretches that start in `start..end`.
spec fn has_best_of(
  common: [u32],
  breaks: LeftBreaks,
  sieve: Sieve,
  query: Query,
  start: Int,
  end: Int,
  found: [Row],
) -> Bool {
  from = cut_from(common, start, query.min_length)
  to = cut_from(common, end, query.min_length)
  found.all_distinct(row => row.key())
    and (every row in found {
      is_row(common, breaks, row)
        and row.length >= query.min_length
        and sieve.allows(query, row)
        and ends_in(row, from, to)
    })
    and every row: Row {
      if is_row(common, breaks, row) and sieve.wants(query, row) and ends_in(row, from, to) {
        ranking.has_enough_for(query, found, row)
      }
    }
}

spec fn has_break_in(breaks: LeftBreaks, first: Int, last: Int) -> Bool {
  any slot in first + 1..last + 1 { breaks.is_set(slot) }
}

// No later slot before `end` has a break, unless it shares less than `floor`.
spec fn is_last_break(
  common: [u32],
  breaks: LeftBreaks,
  start: Int,
  last: Int,
  end: Int,
  floor: Int,
) -> Bool {
  start <= last < end
    and (last == start or breaks.is_set(last))
    and every slot in last + 1..end { not (breaks.is_set(slot) and reaches(common, slot, floor)) }
}

// `open` has the first slots of the rows that hold slot `last` and the one before it, from the
// widest on, and the last of them has `inner` bytes. Rows shorter than `floor` may be missing.
spec fn are_open(common: [u32], open: [u32], inner: Int, last: Int, floor: Int) -> Bool {
  if not (0 <= last < common.size) { return false }
  first = open.last() else return inner == 0 and common[last] < floor
  first < last
    and common[first] < inner == common[last]
    and (every slot in first + 1..last + 1 { common[slot] >= inner })
    and are_open(
      common,
      open[..open.size - 1],
      if open.size == 1 { 0 } else { common[first] },
      first,
      floor,
    )
}

proof fn floor_may_rise(
  common: [u32],
  open: [u32],
  inner: Int,
  last: Int,
  floor: Int,
  higher: Int,
) {
  require are_open(common, open, inner, last, floor), floor <= higher
  claim are_open(common, open, inner, last, higher)

  if open.last() is some(first) {
    around = if open.size == 1 { 0 } else { common[first] }
    floor_may_rise(common, open[..open.size - 1], around, first, floor, higher)
  }
}

spec fn ends_at(row: Row, first: Int, end: Int) -> Bool {
  first <= row.first_slot and row.first_slot + row.count == end
}

// `after` is what offering each row that starts from `first` on, and ends at `end`, makes of
// `before`.
spec fn has_closed(
  common: [u32],
  breaks: LeftBreaks,
  sieve: Sieve,
  first: Int,
  end: Int,
  before: Shortlist,
  after: Shortlist,
) -> Bool {
  after.query == before.query
    and after.length_to_reach >= before.length_to_reach
    and (every row in after.rows() {
      before.rows().has(row)
        or (is_row(common, breaks, row)
          and sieve.allows(before.query, row)
          and ends_at(row, first, end))
    })
    and every row: Row {
      if before.accounts_for(row)
          or (is_row(common, breaks, row)
            and sieve.wants(before.query, row)
            and ends_at(row, first, end)) {
        after.accounts_for(row)
      }
    }
}

// An open row that has ended is a repeat's if it has a break, and no other starts before `last`
// and within it.
proof fn closing(
  common: [u32],
  breaks: LeftBreaks,
  length: Int,
  first: Int,
  last: Int,
  end: Int,
  floor: Int,
) {
  require 0 <= first < last < end <= common.size
  require common[first] < length == common[last]
  require every slot in first + 1..end { common[slot] >= length }
  require length < floor or not reaches(common, end, length)

  claim every row: Row {
    if is_at(row, length, first, end) and length >= floor and has_break_in(breaks, first, end - 1) {
      is_row(common, breaks, row)
    }
  }

  claim every other: Row {
    if is_row(common, breaks, other) and ends_at(other, first, end) and other.first_slot < last {
      is_at(other, length, first, end) and has_break_in(breaks, first, end - 1)
    }
  }
}
