// The terms and lemmas for the proof that prefixes compare as their bytes do.

part of prefixes

// Bytes and bits are counted from the top of a word.
spec fn byte_in(word: u64, at: Int) -> Int {
  if 0 <= at < 8 { Int((word >> (56 - 8 * at)) & 255) } else { 0 }
}

spec fn bit_of(prefix: Prefix, at: Int) -> Bool {
  0 <= at < 256 and has_bit(prefix[at / 64], 63 - at % 64)
}

// It's 32 for equal prefixes.
spec fn differ_first_at(a: Prefix, b: Prefix, at: Int) -> Bool {
  0 <= at <= 32
    and (every before in 0..at { byte_of(a, before) == byte_of(b, before) })
    and (at == 32 or byte_of(a, at) != byte_of(b, at))
}

spec fn first_difference(a: Prefix, b: Prefix, from: Int) -> Int {
  require 0 <= from <= 32
  decreases 32 - from
  claim from <= result <= 32 and every at in from..result { byte_of(a, at) == byte_of(b, at) }
  claim result == 32 or byte_of(a, result) != byte_of(b, result)

  if from == 32 or byte_of(a, from) != byte_of(b, from) {
    from
  } else {
    first_difference(a, b, from + 1)
  }
}

proof fn words_compare_as_bytes(a: u64, b: u64, at: Int) {
  require 0 <= at <= 8,
    every before in 0..8 { before >= at or byte_in(a, before) == byte_in(b, before) }
  claim if at == 8 {
    a == b
  } else if byte_in(a, at) < byte_in(b, at) {
    a < b
  } else if byte_in(a, at) > byte_in(b, at) {
    a > b
  } by bits
}

proof fn words_differ_there(a: Prefix, b: Prefix, at: Int) {
  require differ_first_at(a, b, at)
  claim (at == 32) == (a == b)
  claim ((a[0], a[1], a[2], a[3]) < (b[0], b[1], b[2], b[3])) == (byte_of(a, at) < byte_of(b, at))

  if at < 32 {
    word = at / 8
    prove every k in 0..at % 8 {
      byte_of(a, 8 * word + k) == byte_of(b, 8 * word + k)
        and byte_in(a[word], k) == byte_in(b[word], k)
    }

    words_compare_as_bytes(a[word], b[word], at % 8)
  }
}

proof fn bytes_differ_there(a: Prefix, b: Prefix, a_bytes: [u8], b_bytes: [u8], at: Int) {
  require stands_for(a, a_bytes), stands_for(b, b_bytes), differ_first_at(a, b, at)

  spec length = min(at, min(min(a_bytes.size, b_bytes.size), goes_on))
  claim (length == goes_on) == rules.are_tied(a_bytes, b_bytes, width)
  claim length == goes_on or rules.share(a_bytes, b_bytes, length)
  claim if byte_of(a, at) < byte_of(b, at) { a_bytes < b_bytes }
  claim (at == 32) == (a_bytes == b_bytes or length == goes_on)

  known = min(length, width)
  prove every k in 0..known { byte_of(a, k) == byte_of(b, k) and a_bytes[k] == b_bytes[k] }
  prove a_bytes[..known] == b_bytes[..known]
}

// From word `first` on, two prefixes share exactly this many bits.
spec fn words_share(a: Prefix, b: Prefix, first: Int, bits: Int) -> Bool {
  last = first + bits / 64
  0 <= first
    and 0 <= bits <= 64 * (word_count - first)
    and (every word in first..last { a[word] == b[word] })
    and (last == word_count or (a[last] ^ b[last]).leading_zeros() == bits % 64)
}

proof fn first_different_bit(a: u64, b: u64) {
  spec same = (a ^ b).leading_zeros()
  claim (same == 64) == (a == b)
  claim every k in 0..64 { k >= same or has_bit(a, 63 - k) == has_bit(b, 63 - k) } by bits
  claim same == 64 or has_bit(a, 63 - same) != has_bit(b, 63 - same) by bits
  claim every k in 0..8 { k >= same / 8 or byte_in(a, k) == byte_in(b, k) } by bits
  claim same == 64 or byte_in(a, same / 8) != byte_in(b, same / 8) by bits
}
