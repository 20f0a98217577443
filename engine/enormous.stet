// Splits a group that's too large for one thread into pieces, on all cores.

import parallel
import ./batches { Group }
import ./bins
import ./slots { Span }
import ./splitters { Splitters, has_one_key }
import ./tuning { Tuning, prefetch_distance }

const max_blocks = 256

// A piece `is_sorted` if this round is done with it. It may have just one member.
pub data Piece { group: Group, is_sorted: Bool }

// Moves each of `members`, which are the positions in `group`, to the piece for its key.
pub fn split(group: Group, edit members: [u32], keys: [u32], tuning: Tuning) -> List<Piece> {
  require 0 < members.size == group.span.size()

  splitters = Splitters.choose(members.size, tuning.block, at => keys[members[at]])
  block_size = max(members.size.ceil_div(max_blocks), tuning.batch())
  block_count = members.size.ceil_div(block_size)
  var starts = List.filled(block_count, List<u32>()), scratch = List.filled(members.size, u32(0))
  parallel.each_index(block_count, block => {
    from = members.chunk_up_to(block, block_size)
    edit to = scratch.chunk_up_to(block, block_size)
    to.copy_from(from)
    starts[block] =
      splitters.sort(edit to, (positions, edit found) => fetch(keys, positions, edit found))
  })

  // A piece is made of a run from each block in turn, so it's still in order of position.
  bounds = bins.bounds(splitters.piece_count() * block_count, part => {
    (number, block) = (part / block_count, part % block_count)
    starts[block][number + 1] - starts[block][number]
  })

  parallel.parts(edit members, bounds, (part, edit run) => {
    (number, block) = (part / block_count, part % block_count)
    run.copy_from(scratch[block * block_size + starts[block][number]..][..run.size])
  })

  var pieces = List<Piece>()
  for number in 0..splitters.piece_count() {
    first = group.span.start
    span = Span(first + bounds[number * block_count], first + bounds[(number + 1) * block_count])
    if span.size() == 0 { continue }
    pieces.push(Piece {
      group: group.piece(span),
      is_sorted: span.size() == 1 or has_one_key(number),
    })
  }

  pieces
}

fn fetch(keys: [u32], positions: [u32], edit found: [u64]) {
  require found.size <= positions.size

  for at, edit key in found {
    if at + prefetch_distance < positions.size { keys.prefetch(positions[at + prefetch_distance]) }
    key = keys[positions[at]]
  }
}
