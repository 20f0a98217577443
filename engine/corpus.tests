test "documents are laid end to end" {
  var corpus = Corpus.new()
  for document in ["ab", "", "cde"] { corpus.add(document) }
  expect corpus.text == "abcde".bytes
  expect corpus.document_count() == 3
  expect corpus.suffix(1) == "b".bytes
  expect corpus.suffix(2) == "cde".bytes
  expect corpus.place(3) == Place { document: 2, offset: 1 }
}

test "every position is found, however the documents fall across pages" {
  sizes = [0, 1, page_size - 1, page_size, 2 * page_size + 1]
  chosen = [each(sizes), each(sizes), each(sizes)]
  var corpus = Corpus.new(), expected = List<Place>()
  for document, size in chosen {
    corpus.add(List.filled(size, u8(0)))
    for offset in 0..size { expected.push(Place { document, offset }) }
  }

  expect List.filled_by(corpus.text.size, position => corpus.place(position)) == expected
}

expect "{TooLarge {}}" == "the documents would have more than 4,294,967,295 bytes"
