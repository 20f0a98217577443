import ./samples { Sample, TinyTuning, corpus_of }

test "it agrees with a plain sort by prefix" (sample: Sample, tiny: TinyTuning) {
  corpus = corpus_of(sample.texts())
  keys = List.filled_by(corpus.text.size, position => prefixes.of(corpus, position))
  Sorted { order, marks } = sort(corpus, tiny.tuning())
  expect order == keys.sorted_indexes((a, b) => a[..] < b[..]).map(position => u32(position))
  expect marks == List.filled_by(order.size, slot => mark_at(corpus, order, slot))
}
