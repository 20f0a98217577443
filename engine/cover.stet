// Records which bytes the repeats of a distinct report cover, and tests others against them.
//
// The repeats that are kept have no more occurrences in all than the text has bytes, so it's cheap
// to read those. But a run of n bytes has n repeats with n²/2 occurrences, and each may overlap at
// just one. So a row is read from both ends at once, and the slot that overlaps becomes a suspect,
// which later rows try first. When the more repeated go first, a later row that holds the suspect
// is longer and overlaps there too. Any other lies to one side of it. So a slot is read again only
// in a row that's half the size, and all the reading takes n log n steps.
//
// When the longest go first, a later row is shorter, and may be clear at the suspect. If that
// wastes too much reading, every slot becomes a suspect until it's found clear, and again when a
// repeat that's kept comes within reach of it. Then only a row that will be kept is read through.

import sorted/numbers
import ./bits { Bits }
import ./rows { Row }
import ./tuning { prefetch_distance }

// A glance reads this many slots at each end of a row.
const glance = 4

// A repeat of up to this many bytes overlaps itself too little for sorting its occurrences to pay.
const short = 8

pub type Cover {
  // The positions that are covered. The other fields only save time, and no answer depends on them.
  bytes: Bits,
  suspects: Bits,
  patience: Patience,
}

// How much more reading may be wasted before every slot is a suspect.
pub type Patience =
  | endless
  | steps_left(Int)
  // It holds the slot of each position, to find those that a kept repeat comes within reach of.
  | run_out(List<u32>)

pub spec fn Cover.has(self, byte: Int) -> Bool { @bytes.has(byte) }

// Whether a byte of the text belongs to one of a row's occurrences.
pub spec fn covers(order: [u32], row: Row, byte: Int) -> Bool {
  any slot in row.first_slot..min(row.end(), order.size) {
    order[slot] <= byte < order[slot] + row.length
  }
}

pub spec fn Cover.overlaps(self, order: [u32], row: Row) -> Bool {
  any byte: Int { @has(byte) and covers(order, row, byte) }
}

spec fn Cover.is_clear_at(self, order: [u32], row: Row, slot: Int) -> Bool {
  0 <= slot < order.size and every byte in order[slot]..order[slot] + row.length { not @has(byte) }
}

pub fn Cover.new(size: Size, take patience: Patience) -> Cover {
  claim every byte: Int { not result.has(byte) }

  Cover { bytes: Bits(size), suspects: Bits(size), patience }
}

// Covers every occurrence of a row and returns true, unless any has a byte that's covered already.
pub fn Cover.add_if_clear(edit self, order: [u32], row: Row) -> Bool {
  claim result == not (old self).overlaps(order, row)
  claim every byte: Int {
    @has(byte) == ((old self).has(byte) or (result and covers(order, row, byte)))
  }

  while @suspects.first_in(row.first_slot, row.end()) is some(suspect) {
    if @overlaps_at(order, row, suspect) { return false }
    @suspects.remove(suspect)
  }

  if @find_overlap(order, row, row.count) is some(slot) {
    @suspects.add_range(slot, slot + 1)
    @waste(order, min(slot - row.first_slot, row.end() - 1 - slot))
    return false
  }

  @add(order[row.first_slot..row.end()], row.length)
  true
}

fn Cover.waste(edit self, order: [u32], steps: Int) {
  claim identical(@bytes, old @bytes)

  :steps_left(left) = @patience else return
  if steps <= left {
    @patience = :steps_left(left - steps)
    return
  }

  @suspects.add_range(0, order.size)
  var slots = List.filled(order.size, u32(0))
  for slot, position in order { slots[position] = u32(slot) }
  @patience = :run_out(slots)
}

// The occurrences may overlap each other, and in text order each byte is only visited once.
fn Cover.add(edit self, positions: [u32], length: Size) {
  claim has_added(old @bytes, positions, length, @bytes)

  match @patience {
    :endless | :steps_left(_) => if length <= short {
      add_ranges(edit @bytes, positions, length)
    } else {
      add_ranges(edit @bytes, in_text_order(positions), length)
    }
    :run_out(slots) => {
      rising = in_text_order(positions)
      add_ranges(edit @bytes, rising, length)
      suspect_within_reach(edit @suspects, slots, rising, length)
    }
  }
}

fn in_text_order(positions: [u32]) -> List<u32> {
  var rising = copy positions
  numbers.sort_u32s(edit rising)
  rising
}

// Suspects each slot where a repeat of up to `length` bytes could overlap one of the occurrences.
fn suspect_within_reach(edit suspects: Bits, slots: [u32], rising: [u32], length: Size) {
  var done = 0
  for position in rising {
    end = position + length
    for slot in slots[max(position - length, done)..end] { suspects.add_range(slot, slot + 1) }
    done = end
  }
}

spec fn has_added(before: Bits, positions: [u32], length: Int, after: Bits) -> Bool {
  every byte: Int {
    after.has(byte)
      == (before.has(byte) or any position in positions { position <= byte < position + length })
  }
}

// Occurrences that follow each other in a run are added as one range.
fn add_ranges(edit bytes: Bits, positions: [u32], length: Size) {
  claim has_added(old bytes, positions, length, bytes)

  var start: Size = 0, end: Size = 0
  for at, position in positions {
    invariant start <= end and every byte: Int {
      (bytes.has(byte) or start <= byte < end)
        == ((old bytes).has(byte)
          or any earlier in 0..at { positions[earlier] <= byte < positions[earlier] + length })
    }

    if position > end or position + length < start {
      if positions.get(at + prefetch_distance) is some(ahead) { bytes.prefetch(ahead) }
      bytes.add_range(start, end)
      (start, end) = (position, position + length)
    } else {
      (start, end) = (min(start, position), max(end, position + length))
    }
  }

  bytes.add_range(start, end)
}

pub fn Cover.has_all(self, positions: [u32]) -> Bool {
  claim result == every position in positions { @has(position) }

  positions.all(position => @bytes.contains(position))
}

// Returns true only if an occurrence has a byte that's covered. It takes a few steps, and may miss.
pub inline fn Cover.overlaps_at_a_glance(self, order: [u32], row: Row) -> Bool {
  claim if result { @overlaps(order, row) }

  @find_overlap(order, row, glance) is not none
    or (@suspects.first_in(row.first_slot, row.end()) is some(slot)
      and @overlaps_at(order, row, slot))
}

// Reads up to `depth` slots from each end of a row.
inline fn Cover.find_overlap(self, order: [u32], row: Row, depth: Size) -> Size? {
  claim if result is not none { @overlaps(order, row) }
  claim if result is none and depth >= row.count {
    every slot in row.first_slot..row.end() { @is_clear_at(order, row, slot) }
  }

  for step in 0..min(depth, (Int(row.count) + 1) / 2) {
    (low, high) = (row.first_slot + step, row.end() - 1 - step)
    if step >= glance and low + prefetch_distance < high {
      @bytes.prefetch(order[low + prefetch_distance])
      @bytes.prefetch(order[high - prefetch_distance])
    }

    if @overlaps_at(order, row, low) { return low }
    if @overlaps_at(order, row, high) { return high }
  }

  none
}

inline fn Cover.overlaps_at(self, order: [u32], row: Row, slot: Size) -> Bool {
  proved require row.first_slot <= slot < row.end()
  claim if result { @overlaps(order, row) } else { @is_clear_at(order, row, slot) }

  position = Int(order[slot])
  @bytes.first_in(position, position + row.length) is not none
}
