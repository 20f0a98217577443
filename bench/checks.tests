test "right arrays pass, and any other order or length is caught" {
  var corpus = Corpus.new()
  for document in ["banana", "", "ana"] { corpus.add(document) }
  index = suffixes.Index(corpus)
  expect arrays(index.corpus, index.order, index.common) succeeds

  var order = copy index.order, common = copy index.common
  slot = each(1..order.size)
  order.swap(slot - 1, slot)
  expect arrays(index.corpus, order, index.common) fails Wrong { what: "order" }
  order[slot] = order[slot - 1]
  expect arrays(index.corpus, order, index.common) fails Wrong { what: "position" }
  common[slot] += 1
  expect arrays(index.corpus, index.order, common) fails Wrong { what: "common length" }
}

test "the check that takes no memory catches any other order or length too" {
  index = Index(Corpus.of("ab".repeat(40)))
  expect arrays_in_place(index.corpus, index.order, index.common) succeeds

  var order = copy index.order, common = copy index.common
  slot = each(1..order.size)
  order.swap(slot - 1, slot)
  expect arrays_in_place(index.corpus, order, index.common) fails Wrong { .. }
  common[slot] = u32.wrap(Int(common[slot]) + each(-1, 1))
  expect arrays_in_place(index.corpus, index.order, common) fails Wrong { .. }
}

fn at(offsets: [Size]) -> List<Place> { offsets.map(offset => Place { document: 0, offset }) }

test "a repeat that can be lengthened is caught" {
  corpus = Corpus.of("banana")
  expect repeat(corpus, "ana", at([1, 3])) succeeds
  expect repeat(corpus, "an", at([1, 3])) fails Wrong { .. }
  expect repeat(corpus, "na", at([2, 4])) fails Wrong { .. }
}

test "a missing, doubled or misplaced occurrence is caught" {
  corpus = Corpus.of("banana")
  expect occurrences(corpus, [5, 3, 1], at([1, 3, 5])) succeeds
  wrong: List<List<Size>> = [[1, 3], [1, 3, 3], [1, 3, 3, 5], [1, 5, 3], [1, 3, 4]]
  expect occurrences(corpus, [5, 3, 1], at(each(wrong))) fails Wrong { .. }
}

test "a report is caught if it leaves out, doubles, misorders or makes up a repeat" {
  index = Index(Corpus.of("mississippi"))
  all = all_repeats(index.corpus, index.order, index.common)
  issi = Row { length: 4, count: 2, first_slot: 2 }
  i = Row { length: 1, count: 4, first_slot: 0 }
  s = Row { length: 1, count: 4, first_slot: 7 }
  p = Row { length: 1, count: 2, first_slot: 5 }
  expect report(all, [issi, i, s, p], 9, 1, by_length) succeeds
  expect report(all, [i, s, issi], 3, 1, by_count) succeeds
  expect report(all, [issi], 3, 2, by_count) succeeds

  wrong: List<List<Row>> = [
    [],
    [issi, i],
    [i, s, p],
    [issi, i, p],
    [issi, i, i],
    [issi, s, i],
    [issi, i, s, p],
    [issi, Row { length: 3, count: 2, first_slot: 9 }, i],
  ]

  expect report(all, each(wrong), 3, 1, by_length) fails Wrong { what: "report" }
}
