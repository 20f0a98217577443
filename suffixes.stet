// Sorts every suffix of a large text on all cores, and reports the passages that repeat in it.

pub module

part proofs/reports

import parallel
import ./engine/corpus
import ./engine/cover
import ./engine/doubling
import ./engine/earliest
import ./engine/edges { Edges }
import ./engine/fingerprints { Fingerprint }
import ./engine/left_breaks { LeftBreaks }
import ./engine/letters { Letters }
import ./engine/neighbors
import ./engine/places
import ./engine/queries { Query }
import ./engine/repeats
import ./engine/rows { Row }
import ./engine/rules
import ./engine/sieve { Counts, Sieve }
import ./engine/tally { Tally }
import ./engine/thinning
import ./engine/tuning { Tuning }

// The documents to be indexed. Start with `Corpus.new()` and `add` each, or use `Corpus.of(text)`.
pub type Corpus = corpus.Corpus
pub type Place = corpus.Place
pub type TooLarge = corpus.TooLarge

// A passage of `length` bytes that occurs `count` times. The suffixes that begin with it are in a
// row in the suffix array, from `first_slot` on. Only a report can make one.
pub type Repeat {
  pub readonly length: Size,
  pub readonly count: Size,
  pub readonly first_slot: Size,
  // That of the documents which it was found in.
  fingerprint: Fingerprint,
}
  claim max(@length, max(@count, @first_slot)) <= corpus.max_size

pub Repeat is Equal

pub Repeat is Shown {
  fn text(self) -> Text {
    "Repeat \{ length: {@length}, count: {@count}, first_slot: {@first_slot} }"
  }
}

// Returns the suffix array, which lists every position of `documents.text` in the byte order of
// what follows it. A suffix ends with its document, and equal ones are in document order.
pub fn sort(documents: Corpus) -> List<u32> {
  tested claim rules.is_suffix_array(documents, result)

  tuning = Tuning.for_size(documents.text.size)
  doubling.sort(documents, tuning).unpack(tuning).order
}

// Documents with their suffixes sorted and measured.
pub type Index {
  pub readonly corpus: Corpus,
  // The suffix array, as `sort` returns it.
  pub readonly order: List<u32>,
  // How many bytes each suffix in `order` shares with the one before it. The first is 0.
  pub readonly common: List<u32>,
  left_breaks: LeftBreaks,
  fingerprint: Fingerprint,
  tuning: Tuning,
}

// The arrays are exactly what the documents call for. Making them so is only tested, and what's
// proved of the reports rests on it.
spec fn Index.is_right(self) -> Bool {
  rules.is_suffix_array(@corpus, @order)
    and @common.size == @order.size
    and (@common.size == 0 or @common[0] == 0)
    and every slot in 1..@order.size {
      (a, b) = (@order[slot - 1], @order[slot])
      rules.share(rules.suffix(@corpus, a), rules.suffix(@corpus, b), @common[slot])
        and @left_breaks.is_set(slot) == not rules.follow_same_byte(@corpus, a, b)
    }
}

fn Repeat.row(self) -> Row {
  Row { length: u32(@length), count: u32(@count), first_slot: u32(@first_slot) }
}

spec fn Index.passage_of(self, row: Row) -> [u8] {
  position = @order.get(row.first_slot) else return []
  suffix = rules.suffix(@corpus, position)
  suffix[..min(row.length, suffix.size)]
}

// Whether a report of this index could list a repeat.
spec fn Index.could_report(self, repeat: Repeat) -> Bool {
  repeat.fingerprint == @fingerprint and repeats.is_row(@common, @left_breaks, repeat.row())
}

// It lists only repeats that qualify, from the best down, and leaves none out without a reason. If
// it's distinct, no two of them overlap.
spec fn Index.is_report(self, query: Query, found: [Repeat]) -> Bool {
  listed = found.map(repeat => @passage_of(repeat.row()))
  rules.lists_repeats(@corpus, query, listed)
    and rules.misses_none(@corpus, query, listed)
    and (not query.distinct or rules.are_apart(@corpus, listed))
}

pub fn Index.new(take documents: Corpus) -> Index {
  claim identical(result.corpus, old documents)
  tested claim result.is_right()

  tuning = Tuning.for_size(documents.text.size)
  Index.with_tuning(documents, tuning)
}

fn Index.with_tuning(take documents: Corpus, tuning: Tuning) -> Index {
  claim identical(result.corpus, old documents)
  tested claim result.is_right()

  fingerprint = fingerprints.of(documents)
  bundled = doubling.sort(documents, tuning)
  edges = Edges(documents, tuning)
  common = neighbors.common_lengths(edges, bundled, tuning)
  sorted = bundled.unpack(tuning)
  left_breaks = LeftBreaks(edges, sorted, tuning)
  Index { corpus: documents, order: take sorted.order, common, left_breaks, fingerprint, tuning }
}

// Returns up to `limit` repeats, longest first. A tie goes to the more repeated, and then to byte
// order. It only considers those of at least `min_length` bytes that are in at least
// `min_documents` documents and have at least `min_letters` letters. A letter is a byte that's A to
// Z, a to z, 0 to 9, or 128 or more.
//
// A `distinct` report goes down that ranking, and keeps each repeat unless an occurrence of it
// shares a byte with an occurrence of one that's already kept. `limit` counts those that are kept.
//
// A repeat is a passage within one document that occurs twice or more, counting overlaps, and that
// would lose an occurrence if it were lengthened at either end.
pub fn Index.longest_repeats(
  self,
  limit: Size,
  min_length: Size = 1,
  min_documents: Size = 1,
  distinct: Bool = false,
  min_letters: Size = 0,
) -> List<Repeat> {
  spec query = Query { measure: :longest, limit, min_length, min_documents, distinct, min_letters }
  claim result.size <= limit and every repeat in result { @could_report(repeat) }
  claim if @is_right() { @is_report(query, result) }

  @best(Query { measure: :longest, limit, min_length, min_documents, distinct, min_letters })
}

// Like `longest_repeats`, but the most repeated come first. A tie goes to the longer, and then to
// byte order.
pub fn Index.most_repeated(
  self,
  limit: Size,
  min_length: Size = 1,
  min_documents: Size = 1,
  distinct: Bool = false,
  min_letters: Size = 0,
) -> List<Repeat> {
  spec query = Query {
    measure: :most_repeated,
    limit,
    min_length,
    min_documents,
    distinct,
    min_letters,
  }

  claim result.size <= limit and every repeat in result { @could_report(repeat) }
  claim if @is_right() { @is_report(query, result) }

  @best(Query { measure: :most_repeated, limit, min_length, min_documents, distinct, min_letters })
}

// Like `longest_repeats`, but those in the most documents come first. A tie goes to the more
// repeated, then to the longer, and then to byte order.
pub fn Index.most_widespread(
  self,
  limit: Size,
  min_length: Size = 1,
  min_documents: Size = 1,
  distinct: Bool = false,
  min_letters: Size = 0,
) -> List<Repeat> {
  spec query = Query {
    measure: :most_widespread,
    limit,
    min_length,
    min_documents,
    distinct,
    min_letters,
  }

  claim result.size <= limit and every repeat in result { @could_report(repeat) }
  claim if @is_right() { @is_report(query, result) }

  @best(Query {
    measure: :most_widespread,
    limit,
    min_length,
    min_documents,
    distinct,
    min_letters,
  })
}

fn Index.best(self, asked: Query) -> List<Repeat> {
  claim result.size <= asked.limit and every repeat in result { @could_report(repeat) }
  claim if @is_right() { @is_report(asked, result) }

  // The empty passage isn't a repeat.
  query = Query { ..asked, min_length: max(asked.min_length, 1) }
  counted = if query.needs_documents() {
    Tally(@corpus, @order, @common, query.min_length, @tuning)
  } else {
    Tally.not_counted
  }

  lettering = if query.min_letters > 0 { Letters(@corpus.text, @tuning) } else { Letters.skipped() }
  counts = Counts { tally: counted, letters: lettering, order: @order }

  rows = if query.distinct {
    thinning.best(@order, @common, @left_breaks, counts, query, @tuning)
  } else {
    repeats.best(@common, @left_breaks, Sieve { counts }, query, @tuning)
  }

  found = rows.map(row => Repeat {
    length: row.length,
    count: row.count,
    first_slot: row.first_slot,
    fingerprint: @fingerprint,
  })

  spec listed = found.map(repeat => @passage_of(repeat.row()))
  prove if @is_right() { @is_report(asked, found) } by {
    best_rows_make_a_report(self, counts, query, rows, listed)
  }

  found
}

// Whether a repeat came from this index, or from another of the same documents. The calls below
// panic on any other.
pub fn Index.has(self, repeat: Repeat) -> Bool { repeat.fingerprint == @fingerprint }

// Returns a repeat's bytes.
pub fn Index.passage(self, repeat: Repeat) -> [u8] {
  require @has(repeat), "the repeat is from an index of other documents"
  claim result == @passage_of(repeat.row()) and result.size == repeat.length
  claim if @is_right() and @could_report(repeat) {
    rules.occurrences(@corpus, result).size == repeat.count
  } by {
    row_has_a_passage(self, repeat.row())
    rows_are_repeats(self, repeat.row(), @passage_of(repeat.row()))
  }

  @corpus.suffix(@order[repeat.first_slot])[..repeat.length]
}

// Returns where a repeat's occurrences start, in order of document and offset.
pub fn Index.places(self, repeat: Repeat) -> List<Place> {
  require @has(repeat), "the repeat is from an index of other documents"
  claim if @is_right() and @could_report(repeat) {
    places.are_at(@corpus, result, rules.occurrences(@corpus, @passage_of(repeat.row())))
  } by {
    row_has_the_occurrences(self, repeat.row())
  }

  places.in_order(@corpus, @order[repeat.first_slot..][..repeat.count], @tuning)
}

// Returns the first `limit` places of each repeat. Unlike calling `places` for each, it reads the
// occurrences that they have in common only once.
pub fn Index.first_places(self, listed: [Repeat], limit: Size) -> List<List<Place>> {
  require listed.all(repeat => @has(repeat)), "a repeat is from an index of other documents"
  claim result.size == listed.size
  claim every at, repeat in listed {
    if @is_right() and @could_report(repeat) {
      all = rules.occurrences(@corpus, @passage_of(repeat.row()))
      places.are_at(@corpus, result[at], all[..min(limit, all.size)])
    }
  }

  firsts = earliest.in_each(@order, listed.map(repeat => repeat.row()), limit, @tuning)
  found = parallel.map(firsts, positions => positions.map(position => @corpus.place(position)))
  prove every at, repeat in listed {
    if @is_right() and @could_report(repeat) {
      all = rules.occurrences(@corpus, @passage_of(repeat.row()))
      places.are_at(@corpus, found[at], all[..min(limit, all.size)])
    }
  } by {
    row_has_the_occurrences(self, repeat.row())
    places.ascending_is_among(@order[repeat.first_slot..][..repeat.count], 0, @order.size)
  }

  found
}

// Returns how many documents a repeat occurs in. Like `places`, it reads all of its occurrences, so
// for a whole report use `document_counts`.
pub fn Index.document_count(self, repeat: Repeat) -> Size {
  require @has(repeat), "the repeat is from an index of other documents"
  claim if @is_right() and @could_report(repeat) {
    result == rules.document_count(@corpus, @passage_of(repeat.row()))
  } by {
    row_has_a_passage(self, repeat.row())
    counts_the_documents(self, repeat.row(), @passage_of(repeat.row()))
  }

  tally.count(@corpus, @order[repeat.first_slot..][..repeat.count])
}

// Returns how many documents each repeat occurs in. It takes about one pass over the index at most,
// however often they occur.
pub fn Index.document_counts(self, listed: [Repeat]) -> List<Size> {
  require listed.all(repeat => @has(repeat)), "a repeat is from an index of other documents"
  claim result.size == listed.size
  claim every at, repeat in listed {
    if @is_right() and @could_report(repeat) {
      result[at] == rules.document_count(@corpus, @passage_of(repeat.row()))
    }
  }

  // A tally takes a pass over every slot, and 4 bytes for each. Reading the occurrences is cheaper
  // until they outnumber the slots, which repeats that hold each other can do many times over.
  if listed.sum(repeat => repeat.count) <= @order.size {
    return parallel.map(listed, repeat => @document_count(repeat))
  }

  shortest = listed.min_by(repeat => repeat.length) else panic("the list has occurrences")
  counted = Tally(@corpus, @order, @common, shortest.length, @tuning)
  found = listed.map(repeat => Size(counted.documents_in(repeat.first_slot, repeat.row().end())))
  prove every at, repeat in listed {
    if @is_right() and @could_report(repeat) {
      found[at] == rules.document_count(@corpus, @passage_of(repeat.row()))
    }
  } by {
    row_has_a_passage(self, repeat.row())
    counts_the_documents(self, repeat.row(), @passage_of(repeat.row()))
  }

  found
}
