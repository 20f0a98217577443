import ./plain
import ./samples { ShortTexts, TinyTuning }

type MinLength = Int where 1 <= it <= 4

fn expect_plain_counts(texts: [List<u8>], min_length: Size, tuning: Tuning) {
  corpus = samples.corpus_of(texts)
  (order, common) = (plain.suffix_array(texts), plain.common_lengths(texts))
  tally = Tally(corpus, order, common, min_length, tuning)
  for found in plain.repeats(texts).filter(found => found.passage.size >= min_length) {
    first = order.partition_point(position => corpus.suffix(position) < found.passage[..])
    end = first + found.places.size
    expect tally.documents_in(first, end) == found.document_count()
    expect count(corpus, order[first..end]) == found.document_count()
  }
}

test "both ways agree with listing each repeat's documents" (
  texts: ShortTexts,
  min_length: MinLength,
  tiny: TinyTuning,
) {
  expect_plain_counts(samples.bytes_of(texts), min_length, tiny.tuning())
}

test "both ways agree with listing each repeat's documents in repetitive text" {
  expect_plain_counts(each(samples.repetitive(60)), each(1, 3), Tuning { block: 1 })
}
