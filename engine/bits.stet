// A set of positions or slots that finds its first member in a range, however long that is, in a
// few steps.

import masks

// `busy` has the number of each word that isn't 0.
pub type Bits { words: List<u64>, busy: Box<Bits>? }
  claim if @busy is some(busy) {
    @words.size <= busy.room() and every at: Int { busy.has(at) == (word_at(@words, at) != 0) }
  } else {
    @words.size <= 1
  }

spec fn word_at(words: [u64], at: Int) -> u64 {
  if 0 <= at < words.size { words[at] } else { 0 }
}

pub spec fn Bits.room(self) -> Int { 64 * @words.size }

pub spec fn Bits.has(self, number: Int) -> Bool {
  0 <= number < @room() and has_bit(@words[number / 64], number % 64)
}

// Returns an empty set with room for the numbers below `size`.
pub fn Bits.new(size: Size) -> Bits {
  decreases size
  claim result.room() >= size and every number: Int { not result.has(number) }

  words = List.filled(size.ceil_div(64), u64(0))
  busy = if words.size > 1 { some(Box.of(Bits(words.size))) } else { none }
  Bits { words, busy }
}

pub fn Bits.add_range(edit self, start: Size, end: Size) {
  claim every number: Int {
    @has(number) == (start <= number < end or (old self).has(number))
  }

  if start >= end { return }
  (first, last) = (start / 64, (end - 1) / 64)
  was_busy = first == last and @words[first] != 0
  set_bits(edit @words, start, end)
  if not was_busy and edit @busy is some(busy) { busy.add_range(first, last + 1) }
}

inline fn set_bits(edit words: [u64], start: Size, end: Size) {
  require start < end
  claim (end - 1) / 64 < words.size
  claim every at, word in words {
    every k in 0..64 {
      has_bit(word, k) == (start <= 64 * at + k < end or has_bit((old words)[at], k))
    }
  }

  claim every at, word in words {
    if start / 64 <= at <= (end - 1) / 64 { word != 0 } else { word == (old words)[at] }
  }

  for at in start / 64..(end - 1) / 64 + 1 {
    words[at] |= mask(start - 64 * at, end - 64 * at)
    prove has_bit(words[at], max(start - 64 * at, 0))
  }
}

// Returns a word with those of the bits in `start..end` that it has.
inline fn mask(start: Int, end: Int) -> u64 {
  require start < 64, end > 0
  claim every k in 0..64 { has_bit(result, k) == (start <= k < end) }

  (u64.max_value() <<% max(start, 0)) & (u64.max_value() >> max(64 - end, 0))
}

pub fn Bits.remove(edit self, member: Size) {
  claim every number: Int {
    @has(number) == (number != member and (old self).has(number))
  }

  at = member / 64
  @words[at] &= ~(u64(1) << (member % 64))
  if @words[at] == 0 and edit @busy is some(busy) { busy.remove(at) }
}

pub inline fn Bits.contains(self, number: Size) -> Bool {
  claim result == @has(number)

  ((@words[number / 64] >> (number % 64)) & 1) == 1
}

pub inline fn Bits.prefetch(self, number: Size) { @words.prefetch(number / 64) }

pub fn Bits.first_in(self, start: Size, end: Size) -> Size? {
  claim if result is some(first) { start <= first < end and @has(first) }
  claim every number in start..(result else end) { not @has(number) }

  if start >= end { return none }
  bits = @words[start / 64] >> (start % 64)
  first = if bits != 0 {
    start + masks.first_set_bit(bits)
  } else {
    if (end - 1) / 64 == start / 64 { return none }
    at = try (try @busy).first_in(start / 64 + 1, end.ceil_div(64))
    64 * at + masks.first_set_bit(@words[at])
  }

  if first < end { first } else { none }
}
