test "right arrays pass, and any other order or length is caught" {
  var corpus = Corpus.new()
  for document in ["banana", "", "ana"] { corpus.add(document) }
  index = suffixes.Index(corpus)
  expect arrays(index.corpus, index.order, index.common) succeeds

  var order = copy index.order, common = copy index.common
  slot = each(1..order.size)
  order.swap(slot - 1, slot)
  expect arrays(index.corpus, order, index.common) fails Wrong { what: "order" }
  order[slot] = order[slot - 1]
  expect arrays(index.corpus, order, index.common) fails Wrong { what: "position" }
  common[slot] += 1
  expect arrays(index.corpus, index.order, common) fails Wrong { what: "common length" }
}

fn at(offsets: [Size]) -> List<Place> { offsets.map(offset => Place { document: 0, offset }) }

test "a repeat that can be lengthened is caught" {
  corpus = Corpus.of("banana")
  expect repeat(corpus, "ana", at([1, 3])) succeeds
  expect repeat(corpus, "an", at([1, 3])) fails Wrong { .. }
  expect repeat(corpus, "na", at([2, 4])) fails Wrong { .. }
}
