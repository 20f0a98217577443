// Splits a group that's too large for one thread into pieces, on all cores.
//
// It's one pass of a sample sort. Some of the group's keys are chosen as splitters, and each gets
// a piece for the members that have exactly that key, and one for those just below it. A key that
// many members share, as in repetitive text, is almost sure to be chosen, so those need no sorting.

import parallel
import sorted/numbers
import ./batches { Round }
import ./slots { Span, entry, position_of, sizes_to_starts, value_of }
import ./tuning { Tuning }

const max_splitters = 1023
const samples_per_splitter = 8
const max_blocks = 256
const lanes = 8

// `unsorted` has the groups that this round has yet to sort, and `tied` those that it's done with.
// `changed` has the other slots whose ranks have changed.
pub data Pieces { unsorted: List<Span> = [], tied: List<Span> = [], changed: List<Span> = [] }

// The keys rise, and are padded with the highest key to a power of two. Piece `2 * n` is for what's
// between keys `n - 1` and `n`, and piece `2 * n + 1` is for key `n`.
type Splitters { keys: List<u32> }

// Moves each of `members`, which are the entries of `group`, to its piece, and gives it its rank.
pub fn split(
  group: Span,
  edit members: [u64],
  edit scratch: [u32],
  round: Round,
  tuning: Tuning,
) -> Pieces {
  require members.size == group.size(), 0 < members.size <= scratch.size

  old_rank = value_of(members[0])
  splitters = Splitters.choose(members, round, tuning)

  // Each block sorts its positions by piece, into its own part of the scratch space.
  block_size = max(members.size.ceil_div(max_blocks), tuning.block.ceil_div(8))
  block_count = members.size.ceil_div(block_size)
  edit positions = scratch[..members.size]
  var starts = List.filled(block_count, List<u32>())
  parallel.each_index(block_count, block => {
    edit from = members.chunk_up_to(block, block_size)
    edit to = positions.chunk_up_to(block, block_size)
    starts[block] = splitters.sort_block(edit from, edit to, round)
  })

  // A piece is made of a run from each block in turn, so it's still in order of position.
  var bounds: List<Int> = [0], total = 0, ranks = List<u32?>(), pieces = Pieces {}
  for number in 0..splitters.piece_count() {
    start = group.start + total
    for block_starts in starts {
      total += block_starts[number + 1] - block_starts[number]
      bounds.push(total)
    }

    span = Span(start, group.start + total)
    ranks.push(pieces.add(span, splitters.key_of_piece(number), old_rank, round))
  }

  parallel.parts(edit members, bounds, (part, edit run) => {
    if run.is_empty() { return }
    (number, block) = (part / block_count, part % block_count)
    from = positions[block * block_size + starts[block][number]..][..run.size]
    if ranks[number] is some(rank) {
      for at, position in from { run[at] = entry(rank, position) }
    } else {
      first_slot = group.start + bounds[part]
      for at, position in from { run[at] = entry(u32(first_slot + at), position) }
    }
  })

  pieces
}

// Records a piece, whose members all have `key` if there's one. Returns the rank that they share,
// or none if they're settled.
fn Pieces.add(edit self, piece: Span, key: u32?, old_rank: u32, round: Round) -> u32? {
  if piece.size() == 0 { return none }
  if piece.size() == 1 or (key is some(shared_key) and round.is_final(shared_key)) {
    @changed.push(piece)
    return none
  }

  rank = piece.rank_after(old_rank)
  if key is none {
    @unsorted.push(piece)
  } else {
    @tied.push(piece)
    if rank != old_rank { @changed.push(piece) }
  }

  rank
}

// Aims for pieces of about a block.
fn Splitters.choose(members: [u64], round: Round, tuning: Tuning) -> Splitters {
  require not members.is_empty()

  wanted = min(members.size.ceil_div(tuning.block), max_splitters)
  var sample = List.filled_by(wanted * samples_per_splitter, number => {
    // Steps of the golden ratio spread evenly, and don't fall in with a period of the text.
    fraction = u64(number + 1) *% 0x9e37_79b9_7f4a_7c15
    round.key_of(members[Int(fraction.mul_high(u64(members.size)))])
  })

  numbers.sort_u32s(edit sample)
  var keys = sample.chunks(samples_per_splitter).map(chunk => chunk[samples_per_splitter / 2])
  keys.dedup()
  keys.grow_to(1 << keys.size.bit_width(), u32.max_value())
  Splitters { keys }
}

fn Splitters.piece_count(self) -> Size { 2 * @keys.size }

fn Splitters.key_of_piece(self, number: Size) -> u32? {
  if number % 2 == 1 { @keys[number / 2] } else { none }
}

// Replaces each member's key with the number of its piece. The binary searches run side by side
// and have no branch that depends on a key, so that none waits for another.
inline fn Splitters.classify<count>(self, edit members: [u64]) {
  require members.size == count

  var below = [0; count], step = @keys.size / 2
  while step > 0 {
    for k in 0..count {
      below[k] += step & -Int(@keys[below[k] + step - 1] < value_of(members[k]))
    }

    step /= 2
  }

  for k in 0..count {
    number = 2 * below[k] + Int(@keys[below[k]] == value_of(members[k]))
    members[k] = entry(u32(number), position_of(members[k]))
  }
}

// Writes the members' positions in order of piece, and returns where each piece starts, and then
// where the last one ends. It overwrites the members' values.
fn Splitters.sort_block(self, edit members: [u64], edit out: [u32], round: Round) -> List<u32> {
  require 0 < members.size == out.size

  round.fetch_keys(edit members)
  var starts = List.filled(@piece_count() + 1, u32(0))
  if slots.have_one_value(members) {
    @classify<1>(edit members[..1])
    starts[value_of(members[0]) + 1..].fill(u32(members.size))
    for at, member in members { out[at] = position_of(member) }
    return starts
  }

  for at in 0..members.size / lanes { @classify<lanes>(edit members.chunk(at, lanes)) }
  for at in members.size / lanes * lanes..members.size { @classify<1>(edit members.chunk(at, 1)) }
  for member in members { starts[value_of(member)] += 1 }
  sizes_to_starts(edit starts)
  var next = copy starts
  for member in members {
    at = next[value_of(member)]
    next[value_of(member)] = at + 1
    out[at] = position_of(member)
  }

  starts
}
