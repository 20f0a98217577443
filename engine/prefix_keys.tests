import ./samples { Sample, TinyTuning, corpus_of }

fn width_for(distinct_bytes: Size) -> Size {
  of(Corpus.of(List.filled_by(distinct_bytes, byte => u8(byte))), Tuning.for_size(0)).width
}

test width_for {
  1   => 31
  4   => 13
  214 => 4
  215 => 3
  256 => 3
}

test "keys are in the order of the prefixes that they stand for" (
  sample: Sample,
  tiny: TinyTuning,
) {
  texts = sample.texts()
  PrefixKeys { keys, width } = of(corpus_of(texts), tiny.tuning())
  prefixes = texts.flat_map(text => {
    List.filled_by(text.size, at => (copy text[at..].first_items(width), text.size - at > width))
  })

  expect keys.map(key => (key & goes_on) != 0) == prefixes.map(prefix => prefix.1)
  order = keys.sorted_indexes((a, b) => a < b)
  for at in 1..order.size {
    (a, b) = (order[at - 1], order[at])
    expect if keys[a] == keys[b] { prefixes[a] == prefixes[b] } else { prefixes[a] < prefixes[b] }
  }
}
