// Slow, obvious answers, written from the spec. They use none of the package's code.

// Lists what follows each position, up to the end of its document.
pub fn suffixes(texts: [List<u8>]) -> List<List<u8>> {
  texts.flat_map(text => List.filled_by(text.size, at => copy text[at..]))
}

// The sort is stable, so equal suffixes stay in document order.
pub fn suffix_array(texts: [List<u8>]) -> List<u32> {
  all = suffixes(texts)
  all.sorted_indexes((a, b) => a < b).map(position => u32(position))
}

pub fn common_lengths(texts: [List<u8>]) -> List<u32> {
  all = suffixes(texts).sorted()
  List.filled_by(all.size, slot => {
    if slot == 0 { return 0 }
    (a, b) = (all[slot - 1], all[slot])
    var length = 0
    while length < a.size and length < b.size and a[length] == b[length] { length += 1 }
    u32(length)
  })
}
