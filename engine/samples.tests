// Inputs that several modules' tests share.

import random
import ./corpus { Corpus }
import ./prefixes
import ./splitters { Splitters }
import ./tuning { Tuning }

// With so few bytes, generated documents repeat a lot. The extremes catch a byte that's mistaken
// for the end of a document.
pub table Letter | byte: u8 {
  lowest         | 0
  middle         | 'a'
  highest        | 255
}

// These are short enough for a slow model to count every passage.
pub type ShortTexts = List<ShortText> where it.size <= 6
pub type ShortText = List<Letter> where it.size <= 50

pub fn bytes_of(texts: ShortTexts) -> List<List<u8>> {
  texts.map(text => text.map(letter => letter.byte))
}

// A document is made of repeated phrases, so that its repeats are longer than a prefix key.
pub data Phrase { letters: List<Letter>, times: Int } where letters.size <= 4, 1 <= times <= 24
pub type Document = List<Phrase> where it.size <= 3

// Each is added as many times as it's picked, so that some suffixes are equal.
pub data Sample { documents: [Document; 3], picks: List<Pick>, uses_all_bytes: Bool }
  where picks.size <= 5

pub type Pick = Int where 0 <= it < 3

pub fn Sample.texts(self) -> List<List<u8>> {
  var texts = @picks.map(pick => {
    @documents[pick].flat_map(phrase => phrase.letters.map(each => each.byte).repeat(phrase.times))
  })

  // This adds the bytes that no letter has.
  if @uses_all_bytes { texts.push(List.filled_by(256, byte => u8(byte))) }
  texts
}

pub fn corpus_of(texts: [List<u8>]) -> Corpus {
  var corpus = Corpus.new()
  for text in texts { corpus.add(text) }
  corpus
}

pub data TinyTuning { block: Int } where 1 <= block <= 40

pub fn TinyTuning.tuning(self) -> Tuning { Tuning { block: @block } }

// Returns the worst kinds of corpus for prefix doubling, each of about `size` bytes.
pub fn repetitive(size: Size) -> List<List<List<u8>>> {
  run = List.filled(size, u8('a'))
  every_byte = List.filled_by(256, byte => u8(byte))
  var fibonacci = copy "ab".bytes, shorter = copy "a".bytes
  while fibonacci.size < size { (fibonacci, shorter) = (fibonacci + shorter, fibonacci) }
  [
    [run],
    [run + ['b']],
    [List.filled(size, u8(0)), every_byte],
    ["abc".bytes.repeat(size / 3)],
    [fibonacci],
    [fibonacci, every_byte],
    [List.filled_by(size, at => u8(u64(at).count_ones() % 2))],
    [every_byte, every_byte, every_byte],
    List.filled(size / 3, copy "aba".bytes),
    List.filled_by(size.isqrt(), length => copy run[..length]),
  ]
}

// Returns versions of one text, each a small edit away from an earlier one, so that long repeats
// gain and lose occurrences all along their length.
pub fn near_copies(seed: u8) -> List<List<u8>> {
  var rng = random.new(seed)
  var texts: List<List<u8>> = [List.filled_by(200, _ => u8(rng.below(3)))]
  for _ in 0..rng.between(1, 5) {
    var text = copy texts[rng.below(texts.size)]
    at = rng.below(text.size)
    text.replace_range(at, min(at + rng.below(3), text.size), rng.bytes(rng.below(2)))
    texts.push(text)
  }

  texts
}

// Returns a text, and pieces of it that each start just as the last one's ties end. So a long
// repeat keeps its number of occurrences while they change.
pub fn relay(seed: u8) -> List<List<u8>> {
  var rng = random.new(seed), start = 0
  whole = rng.bytes(150)
  var texts: List<List<u8>> = [whole]
  while start + prefixes.width < whole.size {
    end = min(start + prefixes.width + rng.between(1, 40), whole.size)
    texts.push(copy whole[start..end])
    start = end - prefixes.width
  }

  if rng.chance(0.5) { texts.push(whole) }
  rng.shuffle(edit texts)
  texts
}

// Returns random bytes, of which those that a split would sample are all close together.
pub fn misleading(seed: u8, size: Size, piece_size: Size) -> List<u8> {
  var rng = random.new(seed)
  var bytes = rng.bytes(size + rng.below(100))
  (lowest, spread) = (rng.choice([0, 128, 252]) else 0, rng.between(1, 4))
  _ = Splitters.choose(bytes.size, piece_size, at => {
    bytes[at] = u8(lowest + rng.below(spread))
    0
  })

  bytes
}
