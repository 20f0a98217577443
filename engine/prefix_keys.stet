// Packs the first few bytes of every suffix into a 32-bit key, which gives doubling its start.
//
// A key has a digit for each byte, in a base just large enough for the bytes that the text uses,
// and 0 for each that's past the document's end. So it holds 3 bytes of binary data, 4 of English
// or 13 of DNA. Its lowest bit says whether the suffix goes on past those.

import parallel
import ./corpus { Corpus }
import ./tuning { Tuning }

pub const goes_on: u32 = 1

// `keys` has a key for each position, which covers `width` bytes.
pub data PrefixKeys { keys: List<u32>, width: Size }

// `first_weight` is what a 1 is worth as the first of a key's `width` digits.
type Alphabet { digits: [u32; 256], base: u32, width: Size, first_weight: u32 }

pub fn of(corpus: Corpus, tuning: Tuning) -> PrefixKeys {
  if corpus.text.is_empty() { return PrefixKeys { keys: [], width: 0 } }
  alphabet = Alphabet.of(corpus.text, tuning)
  var keys = List.filled(corpus.text.size, u32(0))
  keys.parallel_chunks(tuning.block, (start, edit block) => {
    var done = 0
    while done < block.size {
      suffix = corpus.suffix(start + done)
      count = min(suffix.size, block.size - done)
      alphabet.pack(suffix, edit block[done..done + count])
      done += count
    }
  })

  PrefixKeys { keys, width: alphabet.width }
}

fn Alphabet.of(text: [u8], tuning: Tuning) -> Alphabet {
  require not text.is_empty()

  used_by_block = parallel.map(text.chunks(tuning.block).list(), block => {
    var is_used = [false; 256]
    for byte in block { is_used[Int(byte)] = true }
    is_used
  })

  var digits = [u32(0); 256], base: u32 = 1
  for byte in 0..256 {
    if used_by_block.any(is_used => is_used[byte]) {
      digits[byte] = base
      base += 1
    }
  }

  var width = 1, first_weight = 1
  while first_weight * base * base <= 1 << 31 {
    width += 1
    first_weight *= base
  }

  Alphabet { digits, base, width, first_weight: u32(first_weight) }
}

// Writes the keys for the first positions of `suffix`, which runs to the end of its document.
fn Alphabet.pack(self, suffix: [u8], edit keys: [u32]) {
  require keys.size <= suffix.size

  var packed: u32 = 0
  for at in 0..@width { packed = packed * @base + @digit(suffix, at) }
  for at, edit key in keys {
    key = (packed << 1) | if at + @width < suffix.size { goes_on } else { 0 }
    rest = packed - @digit(suffix, at) * @first_weight
    packed = rest * @base + @digit(suffix, at + @width)
  }
}

inline fn Alphabet.digit(self, suffix: [u8], at: Size) -> u32 {
  if at < suffix.size { @digits[Int(suffix[at])] } else { 0 }
}
