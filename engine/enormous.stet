// Splits a group that's too large for one thread into pieces, on all cores.
//
// It's one pass of a sample sort. Some of the group's keys are chosen as splitters, and each gets
// a piece for the members that have exactly that key, and one for those just below it. A key that
// many members share, as in repetitive text, is almost sure to be chosen, so those need no sorting.

import parallel
import sorted/numbers
import ./batches { Round }
import ./slots { Span, entry, position_of, sizes_to_starts, value_of }
import ./tuning { Tuning }

const max_splitters = 1023
const samples_per_splitter = 8
const max_blocks = 256

// `unsorted` has the groups that this round has yet to sort, and `tied` those that it's done with.
// `changed` has the other slots whose ranks have changed.
pub data Pieces { unsorted: List<Span> = [], tied: List<Span> = [], changed: List<Span> = [] }

// The keys rise, and are padded with the highest key to a power of two. Piece `2 * n` is for what's
// between keys `n - 1` and `n`, and piece `2 * n + 1` is for key `n`.
type Splitters { keys: List<u32> }

// Moves each of `members`, which are the entries of `group`, to its piece, and gives it its rank.
pub fn split(
  group: Span,
  edit members: [u64],
  edit scratch: [u32],
  round: Round,
  tuning: Tuning,
) -> Pieces {
  require members.size == group.size(), 0 < members.size <= scratch.size

  old_rank = value_of(members[0])
  splitters = Splitters.choose(members, round, tuning)

  // Each block sorts its positions by piece, into its own part of the scratch space.
  block_size = max(members.size.ceil_div(max_blocks), tuning.block.ceil_div(8))
  block_count = members.size.ceil_div(block_size)
  edit positions = scratch[..members.size]
  var starts = List.filled(block_count, List<u32>())
  parallel.each_index(block_count, block => {
    edit from = members.chunk_up_to(block, block_size)
    edit to = positions.chunk_up_to(block, block_size)
    starts[block] = splitters.sort_block(edit from, edit to, round)
  })

  // A piece is made of a run from each block in turn, so it's still in order of position.
  var bounds: List<Int> = [0], total = 0, ranks = List<u32?>(), pieces = Pieces {}
  for number in 0..splitters.piece_count() {
    start = group.start + total
    for block_starts in starts {
      total += block_starts[number + 1] - block_starts[number]
      bounds.push(total)
    }

    span = Span(start, group.start + total)
    ranks.push(pieces.add(span, splitters.key_of_piece(number), old_rank, round))
  }

  parallel.parts(edit members, bounds, (part, edit run) => {
    if run.is_empty() { return }
    (number, block) = (part / block_count, part % block_count)
    from = positions[block * block_size + starts[block][number]..][..run.size]
    if ranks[number] is some(rank) {
      for at, position in from { run[at] = entry(rank, position) }
    } else {
      first_slot = group.start + bounds[part]
      for at, position in from { run[at] = entry(u32(first_slot + at), position) }
    }
  })

  pieces
}

// Records a piece, whose members all have `key` if there's one. Returns the rank that they share,
// or none if they're settled.
fn Pieces.add(edit self, piece: Span, key: u32?, old_rank: u32, round: Round) -> u32? {
  if piece.size() == 0 { return none }
  if piece.size() == 1 or (key is some(shared_key) and round.is_final(shared_key)) {
    @changed.push(piece)
    return none
  }

  rank = piece.rank_after(old_rank)
  if key is none {
    @unsorted.push(piece)
  } else {
    @tied.push(piece)
    if rank != old_rank { @changed.push(piece) }
  }

  rank
}

// Aims for pieces of about a block.
fn Splitters.choose(members: [u64], round: Round, tuning: Tuning) -> Splitters {
  require not members.is_empty()

  wanted = min(members.size.ceil_div(tuning.block), max_splitters)
  var sample = List.filled_by(wanted * samples_per_splitter, number => {
    // Steps of the golden ratio spread evenly, and don't fall in with a period of the text.
    fraction = u64(number + 1) *% 0x9e37_79b9_7f4a_7c15
    round.key_of(members[Int(fraction.mul_high(u64(members.size)))])
  })

  numbers.sort_u32s(edit sample)
  var keys = sample.chunks(samples_per_splitter).map(chunk => chunk[samples_per_splitter / 2])
  keys.dedup()
  keys.grow_to(1 << keys.size.bit_width(), u32.max_value())
  Splitters { keys }
}

fn Splitters.piece_count(self) -> Size { 2 * @keys.size }

fn Splitters.key_of_piece(self, number: Size) -> u32? {
  if number % 2 == 1 { @keys[number / 2] } else { none }
}

// This is a binary search with no branch that depends on the key.
inline fn Splitters.piece_for(self, key: u32) -> Size {
  var below = 0, step = @keys.size / 2
  while step > 0 {
    below += step * Int(@keys[below + step - 1] < key)
    step /= 2
  }

  2 * below + Int(@keys[below] == key)
}

// Writes the members' positions in order of piece, and returns where each piece starts, and then
// where the last one ends. It overwrites the members' values.
fn Splitters.sort_block(self, edit members: [u64], edit out: [u32], round: Round) -> List<u32> {
  round.fetch_keys(edit members)
  var starts = List.filled(@piece_count() + 1, u32(0))
  for edit member in members {
    number = @piece_for(value_of(member))
    starts[number] += 1
    member = entry(u32(number), position_of(member))
  }

  sizes_to_starts(edit starts)
  var next = copy starts
  for member in members {
    out[next[value_of(member)]] = position_of(member)
    next[value_of(member)] += 1
  }

  starts
}
