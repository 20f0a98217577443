import suffixes { Corpus }

test "a right report passes, and one of another kind is caught" {
  var corpus = Corpus.new()
  for document in ["abcd1abcd2xy3xy4xy5xy", "bc", "abc"] { corpus.add(document) }
  index = Index(corpus)
  all = all_counted(index, 2, 0)
  kinds = every_kind(10, 2, 0)
  question = each(kinds)
  right = question.ask(index)
  expect question.check(index, all, right) succeeds

  for wrong in kinds.map(other => other.ask(index)).filter(listed => listed != right) {
    expect question.check(index, all, wrong) fails Wrong { what: "report" }
  }
}

test "a report is caught if it asked for more or fewer letters" {
  index = Index(Corpus.of("--1--2a-3a-4xy5xy"))
  all = all_counted(index, 2, 1)
  question = Question { ..each(every_kind(10, 2, 1)), min_documents: 1 }
  expect question.check(index, all, question.ask(index)) succeeds

  wrong = Question { ..question, min_letters: each(0, 2) }.ask(index)
  expect question.check(index, all, wrong) fails Wrong { what: "report" }
}
