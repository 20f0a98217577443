// Counts the letters in any stretch of the text in a few steps. Reading each repeat's bytes could
// take quadratic time, and a running total for every position would take 4 bytes for each.

import masks
import ./tuning { Tuning }

// Each word has a bit for each of 64 positions, which is set at a letter. `totals` has how many
// letters come before each word. There's a word for the end of the text too.
pub type Letters { words: List<u64>, totals: List<u32> }

// Returns one that takes no time or memory, for a query that never counts.
pub fn Letters.skipped() -> Letters { Letters { words: [], totals: [] } }

pub fn Letters.new(text: [u8], tuning: Tuning) -> Letters {
  var words = List.filled(text.size / 64 + 1, u64(0))
  words.parallel_chunks(tuning.block.ceil_div(64), (first_word, edit block) => {
    fill(text, first_word, edit block)
  })

  var totals = List.filled(words.size, u32(0))
  for at in 1..words.size {
    totals[at] = totals[at - 1] + u32(words[at - 1].count_ones())
  }

  Letters { words, totals }
}

pub inline fn Letters.count(self, start: Size, length: Size) -> Int {
  @before(start + length) - @before(start)
}

inline fn Letters.before(self, position: Size) -> Int {
  @totals[position / 64] + ones_below(@words[position / 64], position % 64)
}

inline fn ones_below(word: u64, bit: Int) -> Int {
  require 0 <= bit < 64

  (word & ~(u64.max_value() <<% bit)).count_ones()
}

simd fn fill(text: [u8], first_word: Size, edit words: [u64]) {
  for at, edit word in words { word = letters_from(text, 64 * (first_word + at)) }
}

inline fn letters_from(text: [u8], start: Size) -> u64 {
  rest = text[start..]
  if rest.size >= 64 { return masks.bitmask_x64(k => is_letter(rest[k])) }
  var bits: u64 = 0
  for k, byte in rest { bits |= u64(is_letter(byte)) << k }
  bits
}

inline fn is_letter(byte: u8) -> Bool { byte is 'A'..='Z' | 'a'..='z' | '0'..='9' | 128..=255 }
