test "each bit is for its own item, and those past the end are clear" {
  items = List.filled_by(each(0, 1, 63, 64, 65, 130), at => u32(at))
  for start in 0..=items.size {
    word = bits_where(items, start, item => item % 3 != 1)
    for k in 0..64 {
      expect (((word >> k) & 1) == 1) == (start + k < items.size and (start + k) % 3 != 1)
    }
  }
}
