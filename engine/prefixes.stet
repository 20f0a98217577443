// Reads the first bytes of any suffix as four numbers, which compare as the bytes do.

import ./corpus { Corpus }

// How many bytes a prefix holds.
pub const width = 31

// The length of a suffix that goes on past its prefix.
pub const goes_on = width + 1

pub type Length = Int where 0 <= it <= goes_on

// The bytes, with zeros for any that are past the end of the document, and then the Length.
pub type Prefix = [u64; word_count]
pub const word_count = 4

// For each Length, the bits that come from the text.
const text_bits: List<Prefix> = List.filled_by(goes_on + 1, length => {
  words_of(List.filled_by(32, at => if at < min(length, width) { u8(255) } else { 0 }))
})

inline fn words_of(bytes: [u8]) -> Prefix {
  require bytes.size == 32

  [bytes.load_be64(0), bytes.load_be64(8), bytes.load_be64(16), bytes.load_be64(24)]
}

pub inline fn load(text: [u8], position: Size, length: Length) -> Prefix {
  words = if position + 32 <= text.size {
    words_of(text[position..position + 32])
  } else {
    padded_words_of(text[position..])
  }

  bits = text_bits[length]
  [words[0] & bits[0], words[1] & bits[1], words[2] & bits[2], (words[3] & bits[3]) | u64(length)]
}

pub inline fn load_word(text: [u8], position: Size, length: Length, word: Size) -> u64 {
  require word < word_count

  if position + 32 > text.size { return load(text, position, length)[word] }
  bytes = text.load_be64(position + 8 * word) & text_bits[length][word]
  if word == word_count - 1 { bytes | u64(length) } else { bytes }
}

fn padded_words_of(tail: [u8]) -> Prefix {
  var padded = [u8(0); 32]
  padded[..tail.size].copy_from(tail)
  words_of(padded)
}

pub fn of(corpus: Corpus, position: Size) -> Prefix {
  load(corpus.text, position, min(corpus.suffix(position).size, goes_on))
}

pub inline fn are_equal(a: Prefix, b: Prefix) -> Bool {
  ((a[0] ^ b[0]) | (a[1] ^ b[1]) | (a[2] ^ b[2]) | (a[3] ^ b[3])) == 0
}

pub inline fn length_of(prefix: Prefix) -> u8 { u8.wrap(prefix[3]) }

// Returns how many bytes two suffixes share, or `goes_on` if their prefixes can't tell.
pub inline fn shared_length(a: Prefix, b: Prefix) -> u8 {
  min(u8(shared_bits(a, b) / 8), min(length_of(a), length_of(b)))
}

pub inline fn shared_bits(a: Prefix, b: Prefix) -> Size {
  var bits = 0
  for k in reverse 0..4 {
    bits = (a[k] ^ b[k]).leading_zeros() + (bits & -Int(a[k] == b[k]))
  }

  bits
}

// Returns the 64 bits that follow the first `skipped`, with zeros past the end.
pub inline fn bits_after(prefix: Prefix, skipped: Size) -> u64 {
  require skipped < 256

  (word, shift) = (skipped / 64, skipped % 64)
  next = if word < 3 { prefix[word + 1] } else { 0 }
  (prefix[word] <<% shift) | ((next >> 1) >> (63 - shift))
}
