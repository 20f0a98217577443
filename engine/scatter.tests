import random

test "it does what a plain loop does" (size: u8, seed: u8) {
  var rng = random.new(seed), positions = List.filled_by(4 * Int(size), at => u32(at))
  rng.shuffle(edit positions)

  // Each job has a few writes, and some positions have none.
  writes = positions
    .filter(_ => rng.chance(0.8))
    .map(position => Write { position, value: u32(rng.below(999)) })
  var expected = List.filled(positions.size, u32(999))
  for write in writes { expected[write.position] = write.value }

  var target = List.filled(positions.size, u32(999))
  run(edit target, writes.chunks(1 + rng.below(9)).list(), job => copy job)
  expect target == expected
}
