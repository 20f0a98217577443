import ./samples { Sample, TinyTuning, corpus_of }

fn expect_plain_order(corpus: Corpus, tuning: Tuning) {
  keys = List.filled_by(corpus.text.size, position => prefixes.of(corpus, position))
  Sorted { order, marks } = sort(corpus, tuning)
  expect order == keys.sorted_indexes((a, b) => a[..] < b[..]).map(position => u32(position))
  expect marks == List.filled_by(order.size, slot => mark_at(corpus, order, slot))
}

test "it agrees with a plain sort by prefix" (sample: Sample, tiny: TinyTuning) {
  expect_plain_order(corpus_of(sample.texts()), tiny.tuning())
}

// With smaller blocks, nearly every position would be sampled.
const sparsely_sampled = Tuning { block: 640 }

fn misleading_corpus(seed: u8) -> Corpus {
  corpus_of([samples.misleading(seed, 12 * sparsely_sampled.block, sparsely_sampled.batch())])
}

// The tested claim on `split` checks the sizes of the piles.
test "a pile is split well, however misleading its sample is" (seed: u8) {
  (corpus, tuning) = (misleading_corpus(seed), sparsely_sampled)
  var items = List.filled_by(corpus.text.size, position => {
    item_of(position % tuning.block, min(corpus.text.size - position, prefixes.goes_on), false)
  })

  whole = Pile { first_slot: 0, word: 0, runs: Span(0, items.size).cut(tuning.block) }
  (enormous, small) = whole.split(corpus.text, edit items, tuning)
  expect (enormous + small).sum(pile => pile.size()) == items.size
}

test "it agrees with a plain sort by prefix if the sample is misleading" {
  expect_plain_order(misleading_corpus(u8(each(0..4))), sparsely_sampled)
}
