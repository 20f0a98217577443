import ./plain
import ./samples { Sample, TinyTuning, corpus_of }

test "it agrees with a plain sort" (sample: Sample, tiny: TinyTuning) {
  texts = sample.texts()
  expect sort(corpus_of(texts), tiny.tuning()).unpack(tiny.tuning()).order
    == plain.suffix_array(texts)
}

test "it agrees with a plain sort on repetitive text" {
  set_max_claim_steps(20_000_000)
  texts = each(samples.repetitive(300))
  tiny = TinyTuning { block: each(1, 7, 40) }
  expect sort(corpus_of(texts), tiny.tuning()).unpack(tiny.tuning()).order
    == plain.suffix_array(texts)
}

test "it agrees with a plain sort on near copies" (seed: u8, tiny: TinyTuning) {
  texts = samples.near_copies(seed)
  expect sort(corpus_of(texts), tiny.tuning()).unpack(tiny.tuning()).order
    == plain.suffix_array(texts)
}

test "it agrees with a plain sort where occurrences relieve each other" (
  seed: u8,
  tiny: TinyTuning,
) {
  texts = samples.relay(seed)
  expect sort(corpus_of(texts), tiny.tuning()).unpack(tiny.tuning()).order
    == plain.suffix_array(texts)
}
