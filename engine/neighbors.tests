import ./doubling
import ./plain
import ./samples { Sample, TinyTuning, corpus_of }

fn lengths_for(texts: [List<u8>], tiny: TinyTuning) -> List<u32> {
  corpus = corpus_of(texts)
  common_lengths(Edges(corpus, tiny.tuning()), doubling.sort(corpus, tiny.tuning()), tiny.tuning())
}

test "it agrees with comparing bytes" (sample: Sample, tiny: TinyTuning) {
  texts = sample.texts()
  expect lengths_for(texts, tiny) == plain.common_lengths(texts)
}

test "it agrees with comparing bytes on repetitive text" {
  texts = each(samples.repetitive(300))
  expect lengths_for(texts, TinyTuning { block: each(1, 7, 40) }) == plain.common_lengths(texts)
}

test "it agrees with comparing bytes on near copies" (seed: u8, tiny: TinyTuning) {
  texts = samples.near_copies(seed)
  expect lengths_for(texts, tiny) == plain.common_lengths(texts)
}
