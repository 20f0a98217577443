// Finds the repeats that can't be lengthened.
//
// The suffixes that begin with a passage are in a row in the suffix array. The passage can't be
// lengthened to the right if it's all that some two neighbors in that row share, nor to the left
// if some two come after different bytes.

import masks
import parallel
import ./left_breaks { LeftBreaks }
import ./ranking { Query, Row, Shortlist }
import ./tuning { Tuning }

// A search is cut into this many parts, each with a shortlist of its own.
const search_parts = 64

// A row of suffixes that share `length` bytes, whose end hasn't been reached yet.
type OpenRow { length: u32, first_slot: u32, has_break: Bool }

// Returns the best repeats, from the best down.
pub fn best(common: [u32], breaks: LeftBreaks, query: Query, tuning: Tuning) -> List<Row> {
  require query.min_length > 0

  // No repeat that's long enough crosses a slot that shares less, so a search can start at one.
  // Each block takes the stretches that start in it, however far they run.
  min_length = u32.of(query.min_length) else return []
  shortlist = parallel.fold(
    common.size.ceil_div(tuning.block),
    search_parts,
    Shortlist(query),
    (edit found, block) => {
      start = block * tuning.block
      end = min(start + tuning.block, common.size)
      first = next_below(common[..end], start, min_length)
      if first == end { return }
      skim(common[..next_below(common, end, min_length)], first, breaks, edit found)
    },
    (edit found, take later) => found.merge(later),
  )

  shortlist.best_first()
}

// Searches those stretches of `start..common.size` that could have a repeat for the list. Such a
// stretch has enough slots, which all share enough bytes, and it has a left break.
simd fn skim(common: [u32], start: Size, breaks: LeftBreaks, edit found: Shortlist) {
  var outer = List<OpenRow>(), slot = start
  while slot < common.size {
    word = slot / 64
    length = u32(found.length_to_reach)
    var candidates = breaks.words[word] >> (slot % 64)
    if candidates != 0 { candidates &= reaching(common, word, length) >> (slot % 64) }
    if candidates == 0 {
      slot = 64 * word + 64
      continue
    }

    candidate = slot + masks.first_set_bit(candidates)
    first = last_below(common, candidate, length)
    slot = next_below(common, candidate, length)
    if slot - first >= found.count_to_reach() {
      search(common[..slot], first, breaks, edit outer, edit found)
    }
  }
}

// Returns a bit for each of a word's 64 slots, which is set if it shares at least `length` bytes.
inline fn reaching(common: [u32], word: Size, length: u32) -> u64 {
  rest = common[64 * word..]
  if rest.size >= 64 { return masks.bitmask_x64(k => rest[k] >= length) }
  var bits: u64 = 0
  for k, shared_length in rest { bits |= u64(shared_length >= length) << k }
  bits
}

// Returns the first slot from `from` on that shares less than `length` bytes, or else the end.
inline fn next_below(common: [u32], from: Size, length: u32) -> Size {
  var slot = from
  loop {
    below = ~reaching(common, slot / 64, length) >> (slot % 64)
    if below != 0 { return slot + masks.first_set_bit(below) }
    slot += 64 - slot % 64
  }
}

// Returns the last slot up to `from` that shares less than `length` bytes. Slot 0 shares none.
inline fn last_below(common: [u32], from: Size, length: u32) -> Size {
  var slot = from
  loop {
    below = ~reaching(common, slot / 64, length) <<% (63 - slot % 64)
    if below != 0 { return slot - below.leading_zeros() }
    slot -= slot % 64 + 1
  }
}

// Offers each repeat whose slots are among `start..common.size`. `outer` is empty before and after,
// and is passed in to save allocating it.
fn search(
  common: [u32],
  start: Size,
  breaks: LeftBreaks,
  edit outer: List<OpenRow>,
  edit found: Shortlist,
) {
  // The rows that hold the current slot are those of `outer`, from the widest on, and then `inner`.
  var inner = OpenRow { length: 0, first_slot: u32(start), has_break: false }
  for slot in start + 1..common.size + 1 {
    // Treating a short match as none only disturbs rows that are too short for the list.
    length = if slot < common.size and common[slot] >= found.length_to_reach {
      common[slot]
    } else {
      0
    }

    if length == 0 and inner.length == 0 { continue }

    var first_slot = u32(slot - 1), has_break = false
    while inner.length > length {
      (first_slot, has_break) = (inner.first_slot, has_break or inner.has_break)
      if has_break {
        found.offer(Row { length: inner.length, count: slot - first_slot, first_slot })
      }

      inner = outer.pop() else panic("the widest row has length 0, and never ends")
    }

    if length == 0 { continue }
    has_break = has_break or breaks.has(slot)
    if length > inner.length {
      outer.push(replace(edit inner, OpenRow { length, first_slot, has_break }))
    } else {
      inner.has_break = inner.has_break or has_break
    }
  }
}
