import ./samples { TinyTuning }
import ./splitters { Splitters }

// Splits a group that has a member for each key.
fn split_keys(
  keys: [u32],
  rank: u32,
  tiny: TinyTuning,
  start: Int = 100,
) -> (List<u32>, List<Piece>) {
  var members = List.filled_by(keys.size, position => u32(position))
  group = Group { span: Span(start, start + keys.size), rank }
  pieces = split(group, edit members, keys, tiny.tuning())
  (members, pieces)
}

fn expect_pieces_in_order(keys: [u32], tiny: TinyTuning) {
  (members, pieces) = split_keys(keys, 100, tiny)
  var positions = members.map(member => Int(member))
  for piece in pieces {
    span = piece.group.span
    positions[span.start - 100..span.end - 100].sort()
    if not piece.is_sorted {
      positions[span.start - 100..span.end - 100].sort_by(at => keys[at])
    }
  }

  expect positions == keys.sorted_indexes((a, b) => a < b)
}

test "sorting the unsorted pieces sorts the group" (keys: List<u32>, tiny: TinyTuning) {
  if not keys.is_empty() { expect_pieces_in_order(keys, tiny) }
}

// The tested claim on `split` checks the sizes of the pieces.
test "a group is split well, however misleading its sample is" (seed: u8, tiny: TinyTuning) {
  expect_pieces_in_order(
    samples.misleading(seed, 12 * tiny.block, tiny.block).map(byte => u32(byte)),
    tiny,
  )
}

test "members that share a common key need no sorting, and keep their rank" {
  keys = List.filled_by(1000, at => if at < 997 { u32(50) } else { u32(1000 - at) })
  (_, pieces) = split_keys(keys, 600, TinyTuning { block: 40 })
  expect pieces.map(piece => (piece.group.span, piece.is_sorted))
    == [(Span(100, 103), false), (Span(103, 1100), true)]
  expect pieces[1].group.rank == 600
}

test "no piece is much larger than a block, even if the keys have a period" {
  period = each(100, 128, 4000)
  keys = List.filled_by(4000, at => u32(at % period))
  (_, pieces) = split_keys(keys, 100, TinyTuning { block: 40 })
  expect pieces.all(piece => piece.group.span.size() <= 4 * 40)
}

test "threads share a group whose sampled members have the lowest keys" {
  var keys = List.filled_by(4000, at => u32(1 + at))
  _ = Splitters.choose(keys.size, 40, at => {
    keys[at] = 0
    0
  })

  (_, pieces) = split_keys(keys, 100, TinyTuning { block: 40 })
  expect pieces.all(piece => piece.is_sorted or piece.group.span.size() <= 4 * 40)
}

test "a group can end at the last slot of the largest corpus, and have the highest key" {
  top = u32.max_value()
  keys: List<u32> = [top, 0, top, top - 1, top, top, top, top]
  (members, pieces) = split_keys(keys, top - 1, TinyTuning { block: 1 }, start: top - 8)
  expect pieces
      .filter(piece => piece.is_sorted and piece.group.span.size() > 1)
      .map(piece => piece.group.span)
    == [Span(top - 6, top)]
  expect members[..2] == [1, 3] and members[2..].sorted() == [0, 2, 4, 5, 6, 7]
}
