// Counts the letters in any stretch of the text in a few steps. Reading each repeat's bytes could
// take quadratic time, and a running total for every position would take 4 bytes for each.

part proofs/letters

import ./bit_words { bits_where, ones_below, ones_in }
import ./rules
import ./tuning { Tuning }

// Each word has a bit for each of 64 positions, which is set at a letter. `totals` has how many
// letters come before each word. There's a word for the end of the text too.
//
// `Owners` keeps bits and totals as well, but with a total for every 32 bits. That layout would
// take a third more memory here, and twice as many steps to add up.
pub type Letters { words: List<u64>, totals: List<u32> }

pub spec fn Letters.of(self, start: Int, length: Int) -> Int {
  @total_at(start + length) - @total_at(start)
}

pub spec fn Letters.is_for(self, text: [u8]) -> Bool {
  every position in 0..text.size + 1 { @total_at(position) == rules.letter_count(text[..position]) }
}

// Returns one that takes no time or memory, for a query that never counts.
pub fn Letters.skipped() -> Letters { Letters { words: [], totals: [] } }

pub fn Letters.new(text: [u8], tuning: Tuning) -> Letters {
  claim result.is_for(text)

  var words = List.filled(text.size / 64 + 1, u64(0))
  words.parallel_chunks(tuning.block.ceil_div(64), (first_word, edit block) => {
    invariant every at, word in words { at >= first_word or has_letters(text, 64 * at, word) }

    fill(text, first_word, edit block)
  })

  var totals = List.filled(words.size, u32(0))
  for at in 1..words.size {
    invariant every done in 0..at { totals[done] == rules.letter_count(text[..64 * done]) }

    proof part_of_a_word(text, 64 * (at - 1), words[at - 1], 64)
    totals[at] = totals[at - 1] + u32(words[at - 1].count_ones())
  }

  letters = Letters { words, totals }
  prove every position in 0..text.size + 1 {
    letters.total_at(position) == rules.letter_count(text[..position])
  } by {
    part_of_a_word(text, 64 * (position / 64), letters.words[position / 64], position % 64)
  }

  letters
}

pub inline fn Letters.count(self, start: Size, length: Size) -> Int {
  claim result == @of(start, length)

  @before(start + length) - @before(start)
}

inline fn Letters.before(self, position: Size) -> Int {
  claim result == @total_at(position)

  @totals[position / 64] + ones_below(@words[position / 64], position % 64)
}

simd fn fill(text: [u8], first_word: Size, edit words: [u64]) {
  claim every at, word in words { has_letters(text, 64 * (first_word + at), word) }

  for at, edit word in words { word = bits_where(text, 64 * (first_word + at), is_letter) }
}

inline fn is_letter(byte: u8) -> Bool {
  claim result == rules.is_letter(byte)

  byte is 'A'..='Z' | 'a'..='z' | '0'..='9' | 128..=255
}
