test "right arrays pass, and any other order or length is caught" {
  var corpus = Corpus.new()
  for document in ["banana", "", "ana"] { corpus.add(document) }
  index = suffixes.Index(corpus)
  expect arrays(index.corpus, index.order, index.common) succeeds

  var order = copy index.order, common = copy index.common
  slot = each(1..order.size)
  order.swap(slot - 1, slot)
  expect arrays(index.corpus, order, index.common) fails Wrong { what: "order" }
  order[slot] = order[slot - 1]
  expect arrays(index.corpus, order, index.common) fails Wrong { what: "position" }
  common[slot] += 1
  expect arrays(index.corpus, index.order, common) fails Wrong { what: "common length" }
}

test "a repeat that can be lengthened is caught" {
  index = suffixes.Index(Corpus.of("banana"))
  expect repeat(index, Repeat { length: 3, count: 2, first_slot: 1 }) succeeds
  expect repeat(index, Repeat { length: 2, count: 2, first_slot: 1 }) fails Wrong { .. }
  expect repeat(index, Repeat { length: 2, count: 2, first_slot: 4 }) fails Wrong { .. }
}
