fn corpus_of(documents: [Str]) -> Corpus {
  var all = Corpus.new()
  for document in documents { all.add(document) }
  all
}

expect sort(Corpus.new()).is_empty()
expect sort(Corpus.of("")).is_empty()
expect sort(Corpus.of("x")) == [0]
expect sort(Corpus.of("banana")) == [5, 3, 1, 0, 4, 2]

test "a suffix ends with its document, and equal ones go in document order" {
  expect sort(corpus_of(["a", "za", "a"])) == [0, 2, 3, 1]
}

test "a zero byte isn't the end of a text, and high bytes come last" {
  expect sort(Corpus.of([0, 255, 0, 0, 127, 128, 0])) == [6, 2, 3, 0, 4, 5, 1]
}

expect Index(Corpus.new()).common.is_empty()
expect Index(Corpus.of("banana")).common == [0, 1, 3, 0, 0, 2]

test "what neighbors share stops at the end of a document" {
  expect Index(corpus_of(["ab", "ab", "ab"])).common == [0, 2, 2, 0, 1, 1]
}
