// The terms and lemmas for the proof that the bits and totals count the letters.

part of letters

// Whether a word has the bits for the 64 positions from `start` on.
spec fn has_letters(text: [u8], start: Int, word: u64) -> Bool {
  start >= 0 and every k in 0..64 {
    has_bit(word, k) == (start + k < text.size and rules.is_letter(text[start + k]))
  }
}

spec fn Letters.total_at(self, position: Int) -> Int {
  at = position / 64
  if position >= 0 and at < @totals.size and at < @words.size {
    @totals[at] + ones_in(@words[at], position % 64)
  } else {
    0
  }
}

proof fn part_of_a_word(text: [u8], start: Int, word: u64, size: Int) {
  require has_letters(text, start, word), 0 <= size <= 64, start + size <= text.size
  decreases size
  claim rules.letter_count(text[..start + size])
    == rules.letter_count(text[..start]) + ones_in(word, size)

  if size > 0 {
    part_of_a_word(text, start, word, size - 1)
    bit_words.one_more_bit(word, size - 1)
  }
}

pub proof fn counts_a_stretch(letters: Letters, text: [u8], start: Int, length: Int) {
  require letters.is_for(text), 0 <= start <= start + length <= text.size
  claim letters.of(start, length) == rules.letter_count(text[start..start + length])
}
