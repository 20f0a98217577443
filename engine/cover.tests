import random

// Any rows will do, in any order, since only the speed depends on those.
test "it agrees with a flag for each byte, however soon it loses patience" (seed: u8, limit: u8?) {
  var rng = random.new(seed)
  var order = List.filled_by(700, position => u32(position))

  // No row has the last positions, so each occurrence fits in the text.
  rng.shuffle(edit order[..600])
  patience: Patience = if limit is some(steps) { :steps_left(steps % 8) } else { :endless }
  var cover = Cover(700, patience), covered = List.filled(700, false)
  for _ in 0..60 {
    (length, count) = (rng.between(1, 2 << rng.below(6)), rng.between(2, 2 << rng.below(5)))
    row = Row { length: u32(length), count: u32(count), first_slot: u32(rng.below(600 - count)) }
    positions = order[row.first_slot..row.end()]
    is_clear = positions.all(position => not covered[position..][..length].has(true))
    expect not (is_clear and cover.overlaps_at_a_glance(order, row))
    expect cover.add_if_clear(order, row) == is_clear
    if is_clear {
      for position in positions { covered[position..][..length].fill(true) }
    }
  }
}
