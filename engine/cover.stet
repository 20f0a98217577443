// Records which bytes the repeats of a distinct report cover, and tests others against them.
//
// The repeats that are kept have no more occurrences in all than the text has bytes, so it's cheap
// to read those. But a run of n bytes has n repeats with n²/2 occurrences, and each may overlap at
// just one. So a row is read from both ends at once, and the slot that overlaps becomes a suspect,
// which later rows try first. When the more repeated go first, a later row that holds the suspect
// is longer and overlaps there too. Any other lies to one side of it. So a slot is read again only
// in a row that's half the size, and all the reading takes n log n steps.

import sorted/numbers
import ./bits { Bits }
import ./ranking { Row }

// A glance reads this many slots at each end of a row.
const glance = 4

// `bytes` has the positions that are covered, and `suspects` has slots. No answer depends on those.
pub type Cover { bytes: Bits, suspects: Bits }

pub fn Cover.new(size: Size) -> Cover { Cover { bytes: Bits(size), suspects: Bits(size) } }

// Covers every occurrence of a row and returns true, unless any has a byte that's covered already.
pub fn Cover.add_if_clear(edit self, order: [u32], row: Row) -> Bool {
  while @suspects.first_in(row.first_slot, row.end()) is some(suspect) {
    if @overlaps_at(order, row, suspect) { return false }
    @suspects.remove(suspect)
  }

  if @find_overlap(order, row, row.count) is some(slot) {
    @suspects.add_range(slot, slot + 1)
    return false
  }

  // The occurrences may overlap each other, and in text order each byte is only covered once.
  var positions = copy order[row.first_slot..row.end()], done = 0
  numbers.sort_u32s(edit positions)
  for position in positions {
    end = Int(position) + row.length
    @bytes.add_range(max(position, done), end)
    done = end
  }

  true
}

// Returns true only if an occurrence has a byte that's covered. It takes a few steps, and may miss.
pub inline fn Cover.overlaps_at_a_glance(self, order: [u32], row: Row) -> Bool {
  @find_overlap(order, row, glance) is not none
    or (@suspects.first_in(row.first_slot, row.end()) is some(slot)
      and @overlaps_at(order, row, slot))
}

// Reads up to `depth` slots from each end of a row.
inline fn Cover.find_overlap(self, order: [u32], row: Row, depth: Size) -> Size? {
  for step in 0..min(depth, (Int(row.count) + 1) / 2) {
    (low, high) = (row.first_slot + step, row.end() - 1 - step)
    if @overlaps_at(order, row, low) { return low }
    if @overlaps_at(order, row, high) { return high }
  }

  none
}

inline fn Cover.overlaps_at(self, order: [u32], row: Row, slot: Size) -> Bool {
  position = Int(order[slot])
  @bytes.first_in(position, position + row.length) is not none
}
