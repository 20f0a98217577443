// Works on words that have a bit for each of 64 items, with the first item in the lowest bit.

import masks

// Returns a bit for each of the 64 items from `start` on, which is set if there is such an item and
// it passes the test. It's inline so that a `simd` caller tests them all at once.
pub inline fn bits_where<T: Plain>(items: [T], start: Size, passes: pure fn(T) -> Bool) -> u64 {
  claim start <= items.size
  claim every k in 0..64 {
    has_bit(result, k) == (start + k < items.size and passes(items[start + k]))
  }

  rest = items[start..]
  if rest.size >= 64 { return masks.bitmask_x64(k => passes(rest[k])) }
  var bits: u64 = 0
  for k, item in rest { bits |= u64(passes(item)) << k }
  bits
}

// How many of a word's first `size` bits are set.
pub spec fn ones_in(word: u64, size: Int) -> Int {
  if 0 <= size < 64 { (word & ~(u64.max_value() <<% size)).count_ones() } else { word.count_ones() }
}

pub inline fn ones_below(word: u64, bit: Int) -> Int {
  require 0 <= bit < 64
  claim result == ones_in(word, bit)

  (word & ~(u64.max_value() <<% bit)).count_ones()
}

pub proof fn one_more_bit(word: u64, bit: Int) {
  require 0 <= bit < 64
  claim ones_in(word, bit + 1) == ones_in(word, bit) + Int(has_bit(word, bit))
}
