import ./samples { TinyTuning }

// Splits a group that has a member for each key, and starts at slot 100.
fn split_keys(keys: [u32], old_rank: u32, tiny: TinyTuning) -> (List<u64>, Pieces) {
  var members = List.filled_by(keys.size, position => entry(old_rank, u32(position)))
  var scratch = List.filled(keys.size, u32(0))
  round = Round { keys, offset: 0, goes_on: 0 }
  pieces = split(Span(100, 100 + keys.size), edit members, edit scratch, round, tiny.tuning())
  (members, pieces)
}

test "sorting the unsorted pieces sorts the group" (keys: List<u32>, tiny: TinyTuning) {
  if keys.is_empty() { return }
  (members, pieces) = split_keys(keys, 100, tiny)
  var positions = members.map(member => Int(position_of(member)))
  for piece in pieces.unsorted {
    positions[piece.start - 100..piece.end - 100].sort_by(at => keys[at])
  }

  expect positions == keys.sorted_indexes((a, b) => a < b)
}

test "members that share a common key need no sorting, and keep their rank" {
  keys = List.filled_by(1000, at => if at < 997 { u32(50) } else { u32(1000 - at) })
  (members, pieces) = split_keys(keys, 600, TinyTuning { block: 40 })
  expect pieces == Pieces { unsorted: [Span(100, 103)], tied: [Span(103, 1100)], changed: [] }
  expect members[3..].all(member => value_of(member) == 600)
}

test "no piece is much larger than a block, even if the keys have a period" {
  period = each(100, 128, 4000)
  keys = List.filled_by(4000, at => u32(at % period))
  (_, pieces) = split_keys(keys, 100, TinyTuning { block: 40 })
  expect (pieces.unsorted + pieces.tied).all(piece => piece.size() <= 4 * 40)
}

test "a group can end at the last slot of the largest corpus, and have the highest key" {
  top = u32.max_value()
  keys: List<u32> = [top, 0, top, top - 1, top, top, top, top]
  var members = List.filled_by(8, position => entry(top - 1, u32(position)))
  var scratch = List.filled(8, u32(0))
  round = Round { keys, offset: 0, goes_on: 0 }
  tuning = TinyTuning { block: 1 }.tuning()
  pieces = split(Span(top - 8, top), edit members, edit scratch, round, tuning)
  expect pieces.tied == [Span(top - 6, top)]
  expect members.map(member => position_of(member)) == [1, 3, 0, 2, 4, 5, 6, 7]
}
