// Finds the repeats that can't be lengthened.
//
// The suffixes that begin with a passage are in a row in the suffix array. The passage can't be
// lengthened to the right if it's all that some two neighbors in that row share, nor to the left
// if some two come after different bytes.

part proofs/repeats

import masks
import parallel
import ./bit_words { bits_where }
import ./left_breaks { LeftBreaks }
import ./queries { Query }
import ./ranking
import ./rows { Row }
import ./search_parts
import ./shortlist { Shortlist }
import ./sieve { Sieve, is_at }
import ./tuning { Tuning }

// Whether a row is that of a repeat, going by the arrays alone.
pub spec fn is_row(common: [u32], breaks: LeftBreaks, row: Row) -> Bool {
  (first, end) = (row.first_slot, row.first_slot + row.count)
  first < end <= common.size
    and common[first] < row.length
    and (end == common.size or common[end] < row.length)
    and (every slot in first + 1..end { common[slot] >= row.length })
    and (any slot in first + 1..end { common[slot] == row.length })
    and any slot in first + 1..end { breaks.is_set(slot) }
}

// Returns the best repeats, from the best down.
pub fn best(
  common: [u32],
  breaks: LeftBreaks,
  sieve: Sieve,
  query: Query,
  tuning: Tuning,
) -> List<Row> {
  require query.min_length > 0, common.is_empty() or common[0] == 0
  claim result.size <= query.limit
  claim every row in result {
    is_row(common, breaks, row) and row.length >= query.min_length and sieve.allows(query, row)
  }

  claim every at in 1..result.size { query.measure.ranks_above(result[at - 1], result[at]) }
  claim every row: Row {
    if is_row(common, breaks, row) and sieve.wants(query, row) { query.accounts_for(result, row) }
  }

  part_size = search_parts.size(common.size, sieve.scope, query.limit, tuning)
  parts = parallel.filled_by(common.size.ceil_div(part_size), part => {
    start = part * part_size
    best_in(common, breaks, sieve, query, start, min(start + part_size, common.size))
  })

  var found = List<Row>()
  for part, later in take parts {
    invariant has_best_of(
      common,
      breaks,
      sieve,
      query,
      0,
      min(part * part_size, common.size),
      found,
    )

    found.append(later)
    if found.size > query.limit { found = ranking.best_of(query, found) }
  }

  ranking.best_of(query, found)
}

// No repeat that's long enough crosses a slot that shares less, so a search can start at one. This
// takes the stretches that start in `start..end`, however far they run.
fn best_in(
  common: [u32],
  breaks: LeftBreaks,
  sieve: Sieve,
  query: Query,
  start: Size,
  end: Size,
) -> List<Row> {
  require query.min_length > 0, start <= end <= common.size
  claim has_best_of(common, breaks, sieve, query, start, end, result)

  min_length = u32.of(query.min_length) else return []
  var found = Shortlist(query)
  first = next_below(common[..end], start, min_length)
  if first < end {
    skim(common, breaks, sieve, first, next_below(common, end, min_length), edit found)
  }

  found.best_first()
}

// Searches those stretches of `start..end` that could have a repeat for the list. Such a stretch
// has enough slots, which all share enough bytes, and it has a left break.
simd fn skim(
  common: [u32],
  breaks: LeftBreaks,
  sieve: Sieve,
  start: Size,
  end: Size,
  edit found: Shortlist,
) {
  proved require are_cuts(common, start, end, found.length_to_reach)
  proved require has_none_after(found, start)
  claim has_searched(common, breaks, sieve, start, end, old found, found)

  var open = List<u32>(), slot = start
  spec var done = start
  while slot < end {
    invariant open.is_empty() and start <= done <= slot
    invariant are_cuts(common, done, end, found.length_to_reach)
    invariant has_searched(common, breaks, sieve, start, done, old found, found)
    invariant every skipped in done..min(slot, end) {
      not (breaks.is_set(skipped) and common[skipped] >= found.length_to_reach)
    }

    length = u32(found.length_to_reach)
    candidates = candidates_from(common, breaks, slot, length)
    if candidates == 0 {
      slot += 64 - slot % 64
      continue
    }

    candidate = slot + masks.first_set_bit(candidates)
    if candidate >= end { break }
    first = last_below(common, candidate, length)
    slot = next_below(common, candidate, length)

    // What was skipped since the last stretch has no slot with both a break and enough bytes.
    proof nothing_to_find(common, breaks, sieve, found, done, first)
    if slot - first >= found.count_to_reach() and not sieve.is_all_covered(first, slot) {
      search(common, breaks, sieve, first, slot, edit open, edit found)
    }

    spec done = slot
  }
}

// Returns a bit for each slot from `from` to the end of its word, which is set if the slot has a
// left break and shares at least `length` bytes.
inline fn candidates_from(common: [u32], breaks: LeftBreaks, from: Size, length: u32) -> u64 {
  claim every slot in from..from + 64 {
    has_bit(result, slot - from)
      == (slot / 64 == from / 64 and breaks.is_set(slot) and reaches(common, slot, length))
  }

  bits = breaks.words[from / 64] >> (from % 64)
  if bits == 0 { 0 } else { bits & (reaching(common, from / 64, length) >> (from % 64)) }
}

// Returns a bit for each of a word's 64 slots, which is set if it shares at least `length` bytes.
inline fn reaching(common: [u32], word: Size, length: u32) -> u64 {
  claim every k in 0..64 { has_bit(result, k) == reaches(common, 64 * word + k, length) }

  bits_where(common, 64 * word, shared_length => shared_length >= length)
}

// Returns the first slot from `from` on that shares less than `length` bytes, or else the end.
inline fn next_below(common: [u32], from: Size, length: u32) -> Size {
  require from <= common.size
  claim from <= result <= common.size and not reaches(common, result, length)
  claim every slot in from..result { common[slot] >= length }

  var slot = from
  loop {
    invariant from <= slot <= common.size
    invariant every passed in from..slot { common[passed] >= length }

    below = ~reaching(common, slot / 64, length) >> (slot % 64)
    if below != 0 { return slot + masks.first_set_bit(below) }
    slot += 64 - slot % 64
  }
}

// Returns the last slot up to `from` that shares less than `length` bytes. Slot 0 shares none.
inline fn last_below(common: [u32], from: Size, length: u32) -> Size {
  require from < common.size
  claim result <= from and common[result] < length
  claim every slot in result + 1..from + 1 { common[slot] >= length }

  var slot = from
  loop {
    invariant slot <= from
    invariant every passed in slot + 1..from + 1 { common[passed] >= length }

    below = ~reaching(common, slot / 64, length) <<% (63 - slot % 64)
    prove every passed in slot - slot % 64..slot + 1 {
      has_bit(below, 63 - (slot - passed)) == (common[passed] < length)
    }

    proof highest_bit(below)
    if below != 0 { return slot - below.leading_zeros() }
    slot -= slot % 64 + 1
  }
}

// Offers each repeat whose slots are among `start..end`. `open` is passed in to save allocating it.
fn search(
  common: [u32],
  breaks: LeftBreaks,
  sieve: Sieve,
  start: Size,
  end: Size,
  edit open: List<u32>,
  edit found: Shortlist,
) {
  require start < end <= common.size
  proved require open.is_empty() and are_cuts(common, start, end, found.length_to_reach)
  proved require has_none_after(found, start)
  claim open.is_empty() and has_searched(common, breaks, sieve, start, end, old found, found)

  // `open` has the first slot of each row that holds the current slot, from the widest on. The last
  // of those rows has `inner` bytes, and each other has what the next one's first slot shares.
  var inner: u32 = 0, last_break = start
  for slot in start + 1..end + 1 {
    invariant has_searched(common, breaks, sieve, start, slot - 1, old found, found)
    invariant if slot > end {
      open.is_empty()
    } else {
      are_open(common, open, inner, slot - 1, found.length_to_reach)
    }

    invariant is_last_break(common, breaks, start, last_break, slot, found.length_to_reach)

    spec before = found

    // Treating a short match as none only disturbs rows that are too short for the list.
    length = if slot < end and common[slot] >= found.length_to_reach { common[slot] } else { 0 }
    if length == 0 and inner == 0 { continue }

    var first = u32(slot - 1)
    while inner > length {
      invariant first < slot
      invariant are_open(common, open, inner, first, before.length_to_reach)
      invariant has_closed(common, breaks, sieve, first, slot, before, found)
      invariant every passed in first + 1..slot { common[passed] > max(inner, length) }

      spec last = first
      first = open.pop() else panic("`inner` is 0 when no row is open")
      proof closing(common, breaks, inner, first, last, slot, before.length_to_reach)
      if last_break > first { sieve.offer(inner, first, slot, edit found) }
      inner = if open.is_empty() { 0 } else { common[first] }
    }

    if length == 0 { continue }
    if breaks.has(slot) { last_break = slot }
    if length > inner {
      open.push(first)
      inner = length
    }

    proof floor_may_rise(common, open, inner, slot, before.length_to_reach, found.length_to_reach)
  }
}
