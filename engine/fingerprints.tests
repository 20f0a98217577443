test "a change to one byte of any chunk changes the fingerprint" {
  var text = List.filled(2 * chunk_size + 1, u8(0))
  before = of(Corpus.of(text))
  text[each(0, chunk_size - 1, chunk_size, 2 * chunk_size)] = 1
  expect of(Corpus.of(text)) != before
}
