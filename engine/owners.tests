import random
import ./samples { TinyTuning, corpus_of }

test "two positions have one owner just if they're in one document" (seed: u8, tiny: TinyTuning) {
  var rng = random.new(seed)
  corpus = corpus_of(List.filled_by(rng.below(30), _ => rng.bytes(rng.below(1 << rng.below(8)))))
  owners = Owners(corpus, tiny.tuning())
  var documents = Map<Int, Int>(), numbers = Map<Int, Int>()
  for position in 0..corpus.text.size {
    (owner, document) = (owners.at(position), corpus.place(position).document)
    expect owner < owners.count
    expect documents.get_or_insert(owner, document) == document
    expect numbers.get_or_insert(document, owner) == owner
  }
}
