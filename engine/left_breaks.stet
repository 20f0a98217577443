// Records where the byte before a suffix differs from the byte before its neighbor.

import ./bit_words { bits_where }
import ./edges { Edges }
import ./first_round { Sorted }
import ./marks { left_break }
import ./slots
import ./tuning { Tuning, prefetch_distance }

// A bit for each slot. It's set unless the same byte comes before the slot's suffix and the
// previous slot's. No byte comes before the start of a document.
pub type LeftBreaks { pub readonly words: List<u64> }

pub fn LeftBreaks.new(edges: Edges, sorted: Sorted, tuning: Tuning) -> LeftBreaks {
  var words = List.filled(sorted.order.size.ceil_div(64), u64(0))
  words.parallel_chunks(tuning.block.ceil_div(64), (first_word, edit block) => {
    fill(edges, sorted, 64 * first_word, edit block)
  })

  LeftBreaks { words }
}

pub spec fn LeftBreaks.is_set(self, slot: Int) -> Bool {
  slot >= 0 and @words.get(slot / 64) is some(word) and has_bit(word, slot % 64)
}

pub inline fn LeftBreaks.has(self, slot: Size) -> Bool {
  claim result == @is_set(slot)

  ((@words[slot / 64] >> (slot % 64)) & 1) == 1
}

// The marks are from the first round. They're still right, except in and beside a mixed group.
simd fn fill(edges: Edges, sorted: Sorted, start: Size, edit words: [u64]) {
  order = sorted.order[..]
  var stale = List<u32>()
  for at, edit word in words {
    first = start + 64 * at
    word = bits_where(sorted.marks, first, mark => mark >= left_break)
    mixed = bits_where(sorted.marks, first, marks.is_mixed)
      | bits_where(sorted.marks, first + 1, marks.is_mixed)
    after_mixed = (mixed <<% 1) | u64(first > 0 and marks.is_mixed(sorted.marks[first - 1]))
    unsure = (mixed | after_mixed) & ~u64(first == 0)
    word &= ~unsure
    slots.each_set(unsure, first, order.size, slot => stale.push(u32(slot)))
  }

  for at, slot in stale {
    if at + prefetch_distance / 2 < stale.size {
      ahead = stale[at + prefetch_distance / 2]
      edges.prefetch(Int(order[ahead]) - 1)
      edges.prefetch(Int(order[ahead - 1]) - 1)
    }

    breaks = not edges.follow_same_byte(order[slot - 1], order[slot])
    words[(slot - start) / 64] |= u64(breaks) << Int(slot % 64)
  }
}
