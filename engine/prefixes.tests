import ./samples { Sample, corpus_of }

test "prefixes are in the order of the bytes that they stand for" (sample: Sample) {
  texts = sample.texts()
  corpus = corpus_of(texts)
  keys = List.filled_by(corpus.text.size, position => of(corpus, position))
  starts = texts.flat_map(text => {
    List.filled_by(text.size, at => (copy text[at..].first_items(width), text.size - at > width))
  })

  expect keys.map(key => length_of(key) == goes_on) == starts.map(start => start.1)
  order = keys.sorted_indexes((a, b) => a[..] < b[..])
  for at in 1..order.size {
    (a, b) = (order[at - 1], order[at])
    expect if are_equal(keys[a], keys[b]) { starts[a] == starts[b] } else { starts[a] < starts[b] }
    is_tied = starts[a] == starts[b] and starts[a].1
    expect shared_length(keys[a], keys[b])
      == if is_tied { goes_on } else { starts[a].0.common_prefix(starts[b].0).size }
  }
}
