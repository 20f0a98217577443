import random

test "prefixes whose hashes collide are still sorted, and their copies are still tied" {
  var rng = random.new(1), passages = List<List<u8>>()
  while passages.size < max_probes + 8 {
    passage = rng.bytes(32)
    if (hash(prefixes.load(passage, 0, prefixes.goes_on)) >> 56) == 0 { passages.push(passage) }
  }

  text = passages.flatten().repeat(3)
  positions = List.filled_by(3 * passages.size, at => u32(32 * at))
  suffixes =
    positions.map(position => Suffix { position, length: prefixes.goes_on, before: no_byte })
  var order = List.filled(positions.size, u32(0)), found = List.filled(positions.size, u8(0))
  sort(text, suffixes, edit order, edit found)
  expect order == positions.sorted_by(position => text[position..][..prefixes.width])
  for slot in 1..found.size { expect marks.is_tied(found[slot]) == (slot % 3 != 0) }
}
