import random

test "it agrees with a list of flags, with up to four levels" (seed: u8) {
  var rng = random.new(seed)
  size = rng.choice([1, 64, 65, 4096, 4097, 270_000]) else 0
  var bits = Bits(size), flags = List.filled(size, u8(0))
  for _ in 0..40 {
    start = rng.below(size)
    end = min(start + rng.below(1 << rng.below(20)), size)
    first = flags[start..end].find(1).map(at => start + at)
    expect bits.first_in(start, end) == first and bits.contains(start) == (flags[start] == 1)
    if first is some(member) {
      bits.remove(member)
      flags[member] = 0
    } else {
      until = min(start + rng.below(1 << rng.below(9)), size)
      bits.add_range(start, until)
      flags[start..until].fill(1)
    }
  }
}

test "it finds a lone member from any distance, until that's removed" {
  var bits = Bits(300_000)
  member = each(0, 63, 64, 4095, 4096, 262_143, 262_144, 299_999)
  bits.add_range(member, member + 1)
  expect bits.first_in(0, 300_000) == member
  expect bits.first_in(0, member) is none and bits.first_in(member + 1, 300_000) is none
  bits.remove(member)
  expect bits.first_in(0, 300_000) is none
}

expect Bits(0).first_in(0, 0) is none
