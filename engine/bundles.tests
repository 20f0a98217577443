import ./first_round
import ./prefixes
import ./samples { TinyTuning, corpus_of }

// Returns the size and width of each bundle, in text order.
fn bundles_of(texts: [List<u8>]) -> List<(Int, Int)> {
  tuning = TinyTuning { block: 40 }.tuning()
  var sorted = first_round.sort(corpus_of(texts), tuning)
  var scratch = List.filled(sorted.order.size, u32(0))
  agenda = form(edit sorted, edit scratch, tuning)
  leaders = agenda.batches.flat_map(batch => batch.groups) + agenda.enormous
  leaders
    .sorted_by(group => sorted.order[group.span.start])
    .map(group => (Int(group.span.size()), Int(group.width)))
}

// It has no repeats of its own, and `count` suffixes that go on past their prefixes.
fn passage(count: Size) -> List<u8> { List.filled_by(count + prefixes.width, at => u8(at)) }

test "a long repeat makes few bundles" {
  expect bundles_of([passage(100), passage(100), passage(100)]) == [(3, 48), (3, 48), (3, 4)]
}

test "a bundle ends where an occurrence joins or leaves" {
  whole = passage(30)
  expect bundles_of([whole, whole, copy passage(20)[5..]]) == [(2, 5), (3, 15), (2, 10)]
}

test "a bundle ends where one occurrence joins just as another leaves" {
  whole = passage(30)
  expect bundles_of([whole, passage(12), copy whole[12..]]) == [(2, 12), (2, 18)]
}
