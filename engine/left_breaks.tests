import ./doubling
import ./samples { Sample, TinyTuning, corpus_of }

test "it agrees with looking at the byte before each suffix" (sample: Sample, tiny: TinyTuning) {
  texts = sample.texts()
  corpus = corpus_of(texts)
  sorted = doubling.sort(corpus, tiny.tuning()).unpack(tiny.tuning())
  breaks = LeftBreaks(Edges(corpus, tiny.tuning()), sorted, tiny.tuning())
  befores =
    texts.flat_map(text => List.filled_by(text.size, at => text.get(at - 1).map(it => Int(it))))
  for slot in 1..sorted.order.size {
    (a, b) = (befores[sorted.order[slot - 1]], befores[sorted.order[slot]])
    expect breaks.has(slot) == (a is none or a != b)
  }
}
