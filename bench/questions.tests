import suffixes { Corpus }

test "a right report passes, and one of another kind is caught" {
  var corpus = Corpus.new()
  for document in ["abcd1abcd2xy3xy4xy5xy", "bc", "abc"] { corpus.add(document) }
  index = Index(corpus)
  all = all_counted(index, 2)
  kinds = every_kind(10, 2)
  question = each(kinds)
  right = question.ask(index)
  expect question.check(index, all, right) succeeds

  for wrong in kinds.map(other => other.ask(index)).filter(listed => listed != right) {
    expect question.check(index, all, wrong) fails Wrong { what: "report" }
  }
}
