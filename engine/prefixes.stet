// Reads the first bytes of any suffix as four numbers, which compare as the bytes do.

part proofs/prefixes

import ./corpus { Corpus }
import ./rules

// How many bytes a prefix holds.
pub const width = 31

// The length of a suffix that goes on past its prefix.
pub const goes_on = width + 1

pub type Length = Int where 0 <= it <= goes_on

// The bytes, with zeros for any that are past the end of the document, and then the Length.
pub type Prefix = [u64; word_count]
pub const word_count = 4

// For each Length, the bits that come from the text.
const text_bits: List<Prefix> = List.filled_by(goes_on + 1, length => {
  words_of(List.filled_by(32, at => if at < min(length, width) { u8(255) } else { 0 }))
})

pub spec fn byte_of(prefix: Prefix, at: Int) -> Int {
  if 0 <= at < 32 { byte_in(prefix[at / 8], at % 8) } else { 0 }
}

// Whether this is the prefix of a suffix with these bytes.
pub spec fn stands_for(prefix: Prefix, bytes: [u8]) -> Bool {
  byte_of(prefix, width) == min(bytes.size, goes_on) and every at in 0..width {
    byte_of(prefix, at) == if at < bytes.size { bytes[at] } else { 0 }
  }
}

// Sorting by prefix never puts two suffixes out of order. If it can't tell them apart, they're
// equal or else tied.
pub proof fn compare_as_bytes_do(a: Prefix, b: Prefix, a_bytes: [u8], b_bytes: [u8]) {
  require stands_for(a, a_bytes), stands_for(b, b_bytes)
  claim if (a[0], a[1], a[2], a[3]) < (b[0], b[1], b[2], b[3]) { a_bytes < b_bytes }
  claim (a == b) == (a_bytes == b_bytes or rules.are_tied(a_bytes, b_bytes, width))

  at = first_difference(a, b, 0)
  words_differ_there(a, b, at)
  bytes_differ_there(a, b, a_bytes, b_bytes, at)
}

pub proof fn share_what_bytes_do(a: Prefix, b: Prefix, a_bytes: [u8], b_bytes: [u8]) {
  require stands_for(a, a_bytes), stands_for(b, b_bytes)
  claim if rules.are_tied(a_bytes, b_bytes, width) {
    shared_length(a, b) == goes_on
  } else {
    shared_length(a, b) <= width and rules.share(a_bytes, b_bytes, shared_length(a, b))
  }

  bytes_differ_there(a, b, a_bytes, b_bytes, shared_bits(a, b) / 8)
}

inline fn words_of(bytes: [u8]) -> Prefix {
  require bytes.size == 32
  claim every at in 0..32 { byte_of(result, at) == bytes[at] }

  [bytes.load_be64(0), bytes.load_be64(8), bytes.load_be64(16), bytes.load_be64(24)]
}

pub inline fn load(text: [u8], position: Size, length: Length) -> Prefix {
  claim if position + length <= text.size { stands_for(result, text[position..position + length]) }

  words = if position + 32 <= text.size {
    words_of(text[position..position + 32])
  } else {
    padded_words_of(text[position..])
  }

  cut_to(words, length)
}

inline fn cut_to(words: Prefix, length: Length) -> Prefix {
  claim byte_of(result, width) == length
  claim every at in 0..width {
    byte_of(result, at) == if at < length { byte_of(words, at) } else { 0 }
  }

  bits = text_bits[length]
  [words[0] & bits[0], words[1] & bits[1], words[2] & bits[2], (words[3] & bits[3]) | u64(length)]
}

pub inline fn load_word(text: [u8], position: Size, length: Length, word: Size) -> u64 {
  require word < word_count
  claim result == load(text, position, length)[word]

  if position + 32 > text.size { return load(text, position, length)[word] }
  bytes = text.load_be64(position + 8 * word) & text_bits[length][word]
  if word == word_count - 1 { bytes | u64(length) } else { bytes }
}

fn padded_words_of(tail: [u8]) -> Prefix {
  claim tail.size <= 32 and every at, byte in tail { byte_of(result, at) == byte }

  var padded = [u8(0); 32]
  padded[..tail.size].copy_from(tail)
  words_of(padded)
}

pub fn of(corpus: Corpus, position: Size) -> Prefix {
  claim stands_for(result, rules.suffix(corpus, position))

  load(corpus.text, position, min(corpus.suffix(position).size, goes_on))
}

pub inline fn are_equal(a: Prefix, b: Prefix) -> Bool {
  claim result == (a == b)

  ((a[0] ^ b[0]) | (a[1] ^ b[1]) | (a[2] ^ b[2]) | (a[3] ^ b[3])) == 0
}

pub inline fn length_of(prefix: Prefix) -> u8 {
  claim result == byte_of(prefix, width)

  u8.wrap(prefix[3])
}

// Returns how many bytes two suffixes share, or `goes_on` if their prefixes can't tell.
pub inline fn shared_length(a: Prefix, b: Prefix) -> u8 {
  min(u8(shared_bits(a, b) / 8), min(length_of(a), length_of(b)))
}

pub inline fn shared_bits(a: Prefix, b: Prefix) -> Size {
  claim result <= 256 and every at in 0..result { bit_of(a, at) == bit_of(b, at) }
  claim result == 256 or bit_of(a, result) != bit_of(b, result)
  claim differ_first_at(a, b, result / 8)

  var bits = 0
  for k in reverse 0..4 {
    invariant words_share(a, b, k, bits)

    proof first_different_bit(a[k], b[k])
    bits = (a[k] ^ b[k]).leading_zeros() + (bits & -Int(a[k] == b[k]))
  }

  proof if bits < 256 { first_different_bit(a[bits / 64], b[bits / 64]) }
  bits
}

// Returns the 64 bits that follow the first `skipped`, with zeros past the end.
pub inline fn bits_after(prefix: Prefix, skipped: Size) -> u64 {
  require skipped < 256
  claim every k in 0..64 { has_bit(result, 63 - k) == bit_of(prefix, skipped + k) }

  (word, shift) = (skipped / 64, skipped % 64)
  next = if word < 3 { prefix[word + 1] } else { 0 }
  (prefix[word] <<% shift) | ((next >> 1) >> (63 - shift))
}
