test "each bin has its items, in their first order" (items: List<u8>) {
  sorted = Bins<u8>.of(items, 5, item => item % 5)
  for bin in 0..5 {
    expect sorted.get(bin) == items.filter(item => item % 5 == bin)
  }
}

expect bounds(3, part => 2 * part) == [0, 0, 2, 6]
