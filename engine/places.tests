import random
import ./samples { TinyTuning, corpus_of }

test "it agrees with looking up each position, however dense they are" (
  seed: u8,
  tiny: TinyTuning,
) {
  var rng = random.new(seed)
  corpus = corpus_of(List.filled_by(20, _ => List.filled(rng.below(4) * 3000, u8(0))) + [[0]])
  spread = min(1 << rng.below(18), corpus.text.size)
  positions = Set.of(List.filled_by(rng.below(200), _ => u32(rng.below(spread)))).keys()
  expect in_order(corpus, positions, tiny.tuning())
    == positions.sorted().map(position => corpus.place(position))
}
