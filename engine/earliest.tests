import random
import ./samples { TinyTuning }

test "it agrees with sorting each row, whether they nest, cross or are listed twice" (
  seed: u8,
  tiny: TinyTuning,
) {
  var rng = random.new(seed), order = List.filled_by(40, at => u32(at))
  rng.shuffle(edit order)
  rows = List.filled_by(rng.below(30), _ => {
    first = rng.below(order.size)
    Row { length: 1, count: u32(rng.between(1, order.size - first)), first_slot: u32(first) }
  })

  for limit in [0, 1, 3, 10, 1 << 56] {
    expect in_each(order, rows, limit, tiny.tuning())
      == rows.map(row => copy order[row.first_slot..row.end()].sorted().first_items(limit))
  }
}
