import random

test "it does what a plain loop does" (size: u8, seed: u8) {
  var rng = random.new(seed), positions = List.filled_by(4 * Int(size), at => u32(at))
  rng.shuffle(edit positions)

  // Each job has a few writes, and some positions have none.
  writes = positions
    .filter(_ => rng.chance(0.8))
    .map(position => Write { position, value: u32(rng.below(999)) })
  var expected = List.filled(positions.size, u32(999))
  for write in writes { expected[write.position] = write.value }

  var target = List.filled(positions.size, u32(999))
  run(
    edit target,
    writes.chunks(1 + rng.below(9)).list(),
    (job, table) => Mail(copy job, :store, table.size),
  )
  expect target == expected
}

test "a wide write can cross from one part to the next" {
  position = each(200, 208, 209, 255, 256)
  write = Write { position: u32(position), value: 2, width: 48 }
  var target = List.filled(1000, u32(0))
  deliver(edit target, [
    Mail([write], :copy_from(List.filled_by(50, at => u32(at))), 1000),
    Mail([write], :add, 1000),
  ])
  expect target
    == List.filled_by(1000, at => if 0 <= at - position < 48 { u32(at - position + 4) } else { 0 })
}
