import random
import ./plain

test "just 190 of the bytes are letters" {
  every_byte = List.filled_by(256, byte => u8(byte))
  letters = Letters(every_byte, Tuning { block: 1 })
  expect letters.count(0, 256) == 26 + 26 + 10 + 128
  for byte in every_byte { expect letters.count(byte, 1) == plain.letter_count([byte]) }
}

test "every stretch agrees with reading its bytes, wherever the text ends in a word" {
  var rng = random.new(1)
  text = rng.bytes(each(0, 1, 63, 64, 65, 128, 150))
  letters = Letters(text, Tuning { block: each(1, 128) })
  for start in 0..=text.size {
    for end in start..=text.size {
      expect letters.count(start, end - start) == plain.letter_count(text[start..end])
    }
  }
}
