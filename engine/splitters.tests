import random

test "pieces are in order of key, for any number of splitters" {
  count = each(1, 15, 16, 17, 255, 256, 257, 6000)
  var rng = random.new(count)
  keys = List.filled_by(count, _ => if rng.chance(0.01) { u64.max_value() } else { rng.next() })
  splitters = Splitters.choose(count, 1, at => keys[at])
  var items = List.filled_by(count, at => u32(at))
  starts = splitters.sort(edit items, (rest, edit found) => {
    for at, edit key in found { key = keys[rest[at]] }
  })

  for piece in 0..splitters.piece_count() {
    if not has_one_key(piece) {
      items[starts[piece]..starts[piece + 1]].sort_by(at => keys[at])
    }
  }

  expect items.map(item => Int(item)) == keys.sorted_indexes((a, b) => a < b)
}
