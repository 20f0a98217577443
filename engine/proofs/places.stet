// The terms and lemmas for the proof that places are listed once each, and in order.

part of places

spec fn Cursor.is_in(self, corpus: Corpus) -> Bool {
  @end == 0
    or (@document < corpus.document_count()
      and @start == corpus.start_of(@document)
      and @end == corpus.end_of(@document))
}

spec fn within(positions: [u32], from: Int, to: Int) -> [u32] {
  positions.filter(position => from <= position < to)
}

// What all the blocks have for a stretch.
spec fn gathered(blocks: [Bins<u32>], stretch: Int) -> [u32] {
  claim result.size == blocks.sum(block => block.contents(stretch).size)

  last = blocks.last() else return []
  gathered(blocks[..blocks.size - 1], stretch) + last.contents(stretch)
}

spec fn is_set(words: [u64], offset: Int) -> Bool {
  0 <= offset < 64 * words.size and has_bit(words[offset / 64], offset % 64)
}

spec fn is_bitmap(words: [u64], first: Int, positions: [u32]) -> Bool {
  every offset in 0..64 * words.size { is_set(words, offset) == lists(positions, first + offset) }
}

proof fn among_adds_up(positions: [u32], from: Int, middle: Int, to: Int) {
  require from <= middle <= to
  decreases to - middle
  claim among(positions, from, to) == among(positions, from, middle) + among(positions, middle, to)

  if middle < to { among_adds_up(positions, from, middle, to - 1) }
}

proof fn among_same(a: [u32], b: [u32], from: Int, to: Int) {
  require every position in from..to { lists(a, position) == lists(b, position) }
  decreases to - from
  claim among(a, from, to) == among(b, from, to)

  if from < to { among_same(a, b, from, to - 1) }
}

proof fn skips_clear_bits(
  words: [u64],
  first: Int,
  positions: [u32],
  word: Int,
  from: Int,
  to: Int,
) {
  require is_bitmap(words, first, positions), 0 <= word < words.size, 0 <= from <= to <= 64
  require every bit in from..to { not has_bit(words[word], bit) }
  claim among(positions, first, first + 64 * word + to)
    == among(positions, first, first + 64 * word + from)
}

proof fn rising_are_among(rising: [u32], from: Int, to: Int) {
  require every position in rising { from <= position < to }
  require every b in 0..rising.size {
    every a in 0..b { rising[a] < rising[b] }
  }

  decreases rising.size
  claim among(rising, from, to) == rising.map(position => Int(position))

  if rising.last() is some(last) {
    rest = rising[..rising.size - 1]
    rising_are_among(rest, from, last)
  } else if from < to {}
}

pub spec fn ascending(positions: [u32]) -> [Int] {
  numbers.sorted_copy(positions).map(position => Int(position))
}

pub proof fn ascending_is_among(positions: [u32], from: Int, to: Int) {
  require are_distinct_in(positions, from, to)
  claim among(positions, from, to) == ascending(positions)
  claim among(positions, from, to).size == positions.size

  sorted = numbers.sorted_copy(positions)
  permutation_has_same_items(sorted, positions)
  rising_are_among(sorted, from, to)
  among_same(sorted, positions, from, to)
}

proof fn one_stretch(positions: [u32], from: Int, to: Int) {
  require positions.all_distinct(position => position), 0 <= from <= to

  spec part = within(positions, from, to)
  claim are_distinct_in(part, from, to) and among(part, from, to).size == part.size
  claim among(positions, 0, to) == among(positions, 0, from) + among(part, from, to)

  ascending_is_among(part, from, to)
  among_same(part, positions, from, to)
  among_adds_up(positions, 0, from, to)
}

proof fn blocks_add_up(
  positions: [u32],
  block_size: Int,
  blocks: [Bins<u32>],
  stretch: Int,
  from: Int,
  to: Int,
) {
  require block_size > 0, (blocks.size - 1) * block_size <= positions.size
  require every at, block in blocks {
    0 <= at * block_size <= positions.size
      and block.contents(stretch)
        == within(positions[at * block_size..min((at + 1) * block_size, positions.size)], from, to)
  }

  decreases blocks.size
  claim gathered(blocks, stretch)
    == within(positions[..min(blocks.size * block_size, positions.size)], from, to)

  if blocks.size > 0 {
    blocks_add_up(positions, block_size, blocks[..blocks.size - 1], stretch, from, to)
  }
}
