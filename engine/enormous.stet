// Splits a group that's too large for one thread into pieces, on all cores.

import parallel
import ./batches { Group }
import ./bins
import ./slots { Span }
import ./splitters { Pieces, has_one_key }
import ./tuning { Tuning, prefetch_distance }

const max_blocks = 256

// A piece `is_sorted` if this round is done with it. It may have just one member.
pub data Piece { group: Group, is_sorted: Bool }

// Moves each of `members`, which are the positions in `group`, to the piece for its key.
pub fn split(group: Group, edit members: [u32], keys: [u32], tuning: Tuning) -> List<Piece> {
  require 0 < members.size == group.span.size()
  tested claim every piece in result {
    piece.is_sorted or tuning.is_cut_down(piece.group.span.size(), members.size)
  }

  block_size = max(members.size.ceil_div(max_blocks), tuning.batch())
  runs = Span(0, members.size).cut(block_size)
  Pieces { starts, bounds } = splitters.split(
    edit members,
    runs,
    block_size,
    tuning.block,
    tuning,
    (_, positions, edit found) => fetch(keys, positions, edit found),
  )

  // Each block now has a run for each piece. In repetitive text one piece has nearly every member,
  // so few of them have strayed outside their piece's slots.
  var strays = List<Span>()
  for number in 0..bounds.size - 1 {
    for block, block_starts in starts {
      start = block * block_size + block_starts[number]
      end = block * block_size + block_starts[number + 1]
      for (from, to) in [(start, min(end, bounds[number])), (max(start, bounds[number + 1]), end)] {
        if from < to { strays.push(Span(from, to)) }
      }
    }
  }

  bring_home(edit members, strays)
  var pieces = List<Piece>()
  for number in 0..bounds.size - 1 {
    span = Span(group.span.start + bounds[number], group.span.start + bounds[number + 1])
    if span.size() == 0 { continue }
    pieces.push(Piece {
      group: group.piece(span),
      is_sorted: span.size() == 1 or has_one_key(number),
    })
  }

  pieces
}

// `strays` is in order of piece. A piece's slots hold as many strays as it has lost, so it's enough
// to deal them back into the same slots, from left to right.
fn bring_home(edit members: [u32], strays: [Span]) {
  taken = bins.bounds(strays.size, at => strays[at].size())
  var moving = List.filled(taken[strays.size], u32(0))
  parallel.parts(edit moving, taken, (at, edit run) => {
    run.copy_from(members[strays[at].start..strays[at].end])
  })

  gaps = strays.sorted_by(span => span.start)
  dealt = bins.bounds(gaps.size, at => gaps[at].size())
  bounds = gaps.map(gap => Int(gap.start)) + [members.size]
  parallel.parts(edit members, bounds, (at, edit part) => {
    part[..gaps[at].size()].copy_from(moving[dealt[at]..dealt[at + 1]])
  })
}

fn fetch(keys: [u32], positions: [u32], edit found: [u64]) {
  require found.size <= positions.size

  for at, edit key in found {
    if at + prefetch_distance < positions.size { keys.prefetch(positions[at + prefetch_distance]) }
    key = keys[positions[at]]
  }
}
