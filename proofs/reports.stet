// Proves that the rows which the search finds in an index's arrays are its documents' repeats.

part of suffixes

spec fn Index.position_at(self, slot: Int) -> Int {
  if 0 <= slot < @order.size { @order[slot] } else { -1 }
}

spec fn Index.suffix_at(self, slot: Int) -> [u8] { rules.suffix(@corpus, @position_at(slot)) }

spec fn Index.begins(self, slot: Int, passage: [u8]) -> Bool {
  0 <= slot < @order.size and rules.begins_with(@suffix_at(slot), passage)
}

// The suffixes that begin with the passage are just those in `first..end`.
spec fn Index.holds(self, passage: [u8], first: Int, end: Int) -> Bool {
  0 <= first < end <= @order.size
    and every slot in 0..@order.size { @begins(slot, passage) == (first <= slot < end) }
}

proof fn between_two_that_begin(low: [u8], middle: [u8], high: [u8], passage: [u8]) {
  require low <= middle <= high, rules.begins_with(low, passage), rules.begins_with(high, passage)
  decreases passage.size
  claim rules.begins_with(middle, passage)

  if passage.size > 0 {
    between_two_that_begin(low[1..], middle[1..], high[1..], passage[1..])
  }
}

proof fn are_in_a_row(index: Index, passage: [u8], low: Int, middle: Int, high: Int) {
  require rules.is_suffix_array(index.corpus, index.order), low <= middle <= high
  claim if index.begins(low, passage) and index.begins(high, passage) {
    index.begins(middle, passage)
  }

  if index.begins(low, passage) and index.begins(high, passage) and low < middle < high {
    between_two_that_begin(
      index.suffix_at(low),
      index.suffix_at(middle),
      index.suffix_at(high),
      passage,
    )
  }
}

proof fn neighbors_begin_alike(index: Index, passage: [u8], slot: Int) {
  require index.is_right(), 0 < slot < index.order.size
  claim if index.begins(slot - 1, passage) or index.begins(slot, passage) {
    (index.begins(slot - 1, passage) and index.begins(slot, passage))
      == (index.common[slot] >= passage.size)
  }
}

// A stretch of slots that all share a passage's length, with none beside it, holds that passage.
proof fn stretch_holds(index: Index, passage: [u8], first: Int, end: Int) {
  require index.is_right(), index.begins(first, passage), first < end <= index.order.size
  require index.common[first] < passage.size
  require end == index.order.size or index.common[end] < passage.size
  require every slot in first + 1..end { index.common[slot] >= passage.size }
  claim index.holds(passage, first, end)

  prove every slot in first..end { index.begins(slot, passage) } by {
    if slot > first { neighbors_begin_alike(index, passage, slot) }
  }

  if end < index.order.size { neighbors_begin_alike(index, passage, end) }
  prove every slot in 0..first { not index.begins(slot, passage) } by {
    are_in_a_row(index, passage, slot, first - 1, first)
  }
}

proof fn held_by_a_stretch(index: Index, passage: [u8], first: Int, end: Int) {
  require index.is_right(), index.holds(passage, first, end), passage.size > 0
  claim index.common[first] < passage.size
  claim end == index.order.size or index.common[end] < passage.size
  claim every slot in first + 1..end { index.common[slot] >= passage.size } by {
    neighbors_begin_alike(index, passage, slot)
  }
}

proof fn holds_the_occurrences(index: Index, passage: [u8], first: Int, end: Int) {
  require rules.is_suffix_array(index.corpus, index.order), index.holds(passage, first, end)
  claim every slot in first..end { rules.occurs_at(index.corpus, passage, index.order[slot]) }
  claim every position in 0..index.order.size {
    if rules.occurs_at(index.corpus, passage, position) {
      any slot in first..end { index.order[slot] == position }
    }
  }

  rules.lists_each_position_once(index.corpus, index.order)
}

proof fn counts_the_occurrences(index: Index, passage: [u8], first: Int, end: Int) {
  require rules.is_suffix_array(index.corpus, index.order), index.holds(passage, first, end)
  claim rules.occurrences(index.corpus, passage).size == end - first

  all = rules.occurrences(index.corpus, passage)
  held = index.order[first..end].map(position => Int(position))
  rules.lists_each_position_once(index.corpus, index.order)
  holds_the_occurrences(index, passage, first, end)
  prove every slot in first..end { held[slot - first] == index.order[slot] }
  prove every position in held { range_list(0, index.order.size)[position] == position }
  pigeonhole(all, position => position, held)
  pigeonhole(held, position => position, all)
}

proof fn lengthened_left(documents: Corpus, passage: [u8], byte: u8, position: Int) {
  require passage.size > 0, rules.occurs_at(documents, passage, position)
  claim rules.occurs_at(documents, [byte] + passage, position - 1)
    == (rules.byte_before(documents, position) == byte)
}

// A passage would lose an occurrence, whatever byte came before it, just if its row has a break.
proof fn left_end(index: Index, passage: [u8], first: Int, end: Int) {
  require index.is_right(), index.holds(passage, first, end), passage.size > 0, end - first >= 2
  claim (every byte: u8 { rules.loses_left(index.corpus, passage, byte) })
    == any slot in first + 1..end { index.left_breaks.is_set(slot) }

  holds_the_occurrences(index, passage, first, end)
  prove every slot in first + 1..end {
    if index.left_breaks.is_set(slot) {
      every byte: u8 { rules.loses_left(index.corpus, passage, byte) }
    }
  } by {
    prove every byte: u8 { rules.loses_left(index.corpus, passage, byte) } by {
      lengthened_left(index.corpus, passage, byte, index.order[slot - 1])
      lengthened_left(index.corpus, passage, byte, index.order[slot])
    }
  }

  if every slot in first + 1..end { not index.left_breaks.is_set(slot) } {
    byte: u8 = rules.byte_before(index.corpus, index.order[first]) else 0
    prove every slot in first..end { rules.byte_before(index.corpus, index.order[slot]) == byte }
    prove every slot in first..end {
      rules.occurs_at(index.corpus, [byte] + passage, index.order[slot] - 1)
    }

    prove not rules.loses_left(index.corpus, passage, byte)
  }
}

// The same for the byte after it, just if it's all that some two neighbors share.
proof fn right_end(index: Index, passage: [u8], first: Int, end: Int) {
  require index.is_right(), index.holds(passage, first, end), passage.size > 0, end - first >= 2
  claim (every byte: u8 { rules.loses_right(index.corpus, passage, byte) })
    == any slot in first + 1..end { index.common[slot] == passage.size }

  holds_the_occurrences(index, passage, first, end)
  held_by_a_stretch(index, passage, first, end)
  prove every slot in first + 1..end {
    if index.common[slot] == passage.size {
      every byte: u8 { rules.loses_right(index.corpus, passage, byte) }
    }
  } by {
    prove every byte: u8 { rules.loses_right(index.corpus, passage, byte) } by {
      neighbors_begin_alike(index, passage + [byte], slot)
    }
  }

  if every slot in first + 1..end { index.common[slot] != passage.size } {
    prove index.common[first + 1] > passage.size and index.begins(first, passage)
    byte = index.suffix_at(first)[passage.size]
    holds_the_occurrences(index, passage + [byte], first, end)
    prove not rules.loses_right(index.corpus, passage, byte)
  }
}

spec fn Index.stands_for(self, row: Row, passage: [u8]) -> Bool {
  passage.size == row.length > 0 and @holds(passage, row.first_slot, row.first_slot + row.count)
}

proof fn rows_are_repeats(index: Index, row: Row, passage: [u8]) {
  require index.is_right(), index.stands_for(row, passage)
  claim repeats.is_row(index.common, index.left_breaks, row)
    == rules.is_repeat(index.corpus, passage)
  claim rules.occurrences(index.corpus, passage).size == row.count
  claim index.passage_of(row) == passage

  (first, end) = (row.first_slot, row.first_slot + row.count)
  counts_the_occurrences(index, passage, first, end)
  held_by_a_stretch(index, passage, first, end)
  if row.count >= 2 {
    left_end(index, passage, first, end)
    right_end(index, passage, first, end)
  }
}

proof fn row_has_a_passage(index: Index, row: Row) {
  require index.is_right(), repeats.is_row(index.common, index.left_breaks, row)
  claim index.stands_for(row, index.passage_of(row))

  stretch_holds(index, index.passage_of(row), row.first_slot, row.first_slot + row.count)
}

// Widens `first..end` until it has every suffix that begins with the passage.
proof fn passage_has_a_row(index: Index, passage: [u8], first: Size, end: Size) {
  require index.is_right(), passage.size > 0
  require first < end <= index.order.size and index.begins(first, passage)
  require every slot in first + 1..end { index.common[slot] >= passage.size }
  decreases index.order.size - (end - first)
  claim any row: Row { index.stands_for(row, passage) }

  if index.common[first] >= passage.size {
    passage_has_a_row(index, passage, first - 1, end)
  } else if end < index.order.size and index.common[end] >= passage.size {
    passage_has_a_row(index, passage, first, end + 1)
  } else {
    stretch_holds(index, passage, first, end)
    prove index.stands_for(
      Row { length: u32(passage.size), count: u32(end - first), first_slot: u32(first) },
      passage,
    )
  }
}

proof fn repeat_has_a_row(index: Index, passage: [u8]) {
  require index.is_right(), rules.is_repeat(index.corpus, passage)
  claim any row: Row { index.stands_for(row, passage) }

  rules.lists_each_position_once(index.corpus, index.order)
  prove rules.loses_right(index.corpus, passage, u8(0))
  prove every slot in 0..index.order.size {
    if index.begins(slot, passage) {
      any row: Row { index.stands_for(row, passage) }
    }
  } by {
    passage_has_a_row(index, passage, slot, slot + 1)
  }
}

proof fn counts_the_documents(index: Index, row: Row, passage: [u8]) {
  require index.is_right(), index.stands_for(row, passage)

  spec positions = index.order[row.first_slot..row.end()]
  claim tally.documents_of(index.corpus, positions)
    == rules.document_count(index.corpus, passage)
    >= 1

  documents = range_list(0, index.corpus.document_count())
  holds_the_occurrences(index, passage, row.first_slot, row.end())

  count_same(
    documents,
    document => tally.has_any(index.corpus, positions, document),
    document => rules.occurs_in(index.corpus, passage, document),
  )

  first = index.corpus.place(positions[0]).document
  prove documents[first] == first and tally.has_any(index.corpus, positions, first)
}

proof fn counts_the_letters(index: Index, counts: Counts, query: Query, row: Row, passage: [u8]) {
  require index.is_right(), index.suits(counts, query), index.stands_for(row, passage)
  claim counts.is_lettered(query, row) == (rules.letter_count(passage) >= query.min_letters)

  if query.min_letters > 0 {
    // Any occurrence has the passage's letters, so the first in the row will do.
    position = index.order[row.first_slot]
    prove passage == index.corpus.text[position..position + row.length]

    // The difference of two running totals is the count between them.
    letters.counts_a_stretch(counts.letters, index.corpus.text, position, row.length)
  }
}

// A tally is right if the query needs one, and otherwise gives each row one document. The letters
// are right if the query asks for any.
spec fn Index.suits(self, counts: Counts, query: Query) -> Bool {
  counts.order == @order
    and (query.min_letters == 0 or counts.letters.is_for(@corpus.text))
    and if query.needs_documents() {
      counts.tally.is_right(@corpus, @order, @common, query.min_length)
    } else {
      every row: Row { counts.tally.of(row.first_slot, row.end()) == 1 }
    }
}

// Whether a row is that of a repeat that qualifies, with its documents if the query needs those.
spec fn Index.is_ranked(self, query: Query, row: Row) -> Bool {
  passage = @passage_of(row)
  @stands_for(row, passage)
    and rules.qualifies(@corpus, query, passage)
    and (not query.needs_documents() or row.documents == rules.document_count(@corpus, passage))
}

proof fn qualify_alike(index: Index, counts: Counts, query: Query, row: Row, passage: [u8]) {
  require index.is_right(), index.suits(counts, query), index.stands_for(row, passage)
  require row.documents == counts.tally.of(row.first_slot, row.end())
  claim thinning.qualifies(index.common, index.left_breaks, counts, query, row)
    == rules.qualifies(index.corpus, query, passage)
  claim index.passage_of(row) == passage
  claim if rules.qualifies(index.corpus, query, passage) { index.is_ranked(query, row) }

  rows_are_repeats(index, row, passage)
  counts_the_documents(index, row, passage)
  counts_the_letters(index, counts, query, row, passage)
}

proof fn ranked_alike(index: Index, query: Query, a: Row, b: Row) {
  require index.is_right(), index.is_ranked(query, a), index.is_ranked(query, b)
  claim if query.measure.ranks_above(a, b) {
    rules.ranks_above(index.corpus, query.measure, index.passage_of(a), index.passage_of(b))
  }

  rows_are_repeats(index, a, index.passage_of(a))
  if a.length == b.length and a.count == b.count and a.first_slot < b.first_slot {
    rules.in_order(index.corpus, index.order, a.first_slot, b.first_slot)
    less_before(index.suffix_at(a.first_slot), index.suffix_at(b.first_slot), a.length)
  }
}

proof fn cover_alike(index: Index, row: Row, passage: [u8]) {
  require index.is_right(), index.stands_for(row, passage)
  claim every byte: Int {
    cover.covers(index.order, row, byte) == rules.covers(index.corpus, passage, byte)
  }

  claim every byte: Int {
    if rules.covers(index.corpus, passage, byte) { 0 <= byte < index.corpus.text.size }
  }

  holds_the_occurrences(index, passage, row.first_slot, row.end())
}

proof fn overlap_alike(index: Index, query: Query, a: Row, b: Row) {
  require index.is_right(), index.is_ranked(query, a), index.is_ranked(query, b)
  claim thinning.overlap(index.order, a, b)
    == rules.overlap(index.corpus, index.passage_of(a), index.passage_of(b))

  cover_alike(index, a, index.passage_of(a))
  cover_alike(index, b, index.passage_of(b))
}

// What either search returns.
spec fn Index.are_best(self, counts: Counts, query: Query, rows: [Row]) -> Bool {
  (every row in rows {
    thinning.qualifies(@common, @left_breaks, counts, query, row)
  })
    and (every at in 1..rows.size { query.measure.ranks_above(rows[at - 1], rows[at]) })
    and (not query.distinct or thinning.are_apart(@order, rows))
    and every row: Row {
      if thinning.qualifies(@common, @left_breaks, counts, query, row) {
        query.accounts_for(rows, row)
          or (query.distinct and thinning.is_overlapped(@order, query.measure, rows, row))
      }
    }
}

// Each row is ranked, and `listed` has their passages.
spec fn Index.lists(self, query: Query, rows: [Row], listed: [List<u8>]) -> Bool {
  listed.size == rows.size
    and every at, row in rows { @is_ranked(query, row) and listed[at] == @passage_of(row) }
}

proof fn best_rows_make_a_report(
  index: Index,
  counts: Counts,
  query: Query,
  rows: [Row],
  listed: [List<u8>],
) {
  require index.is_right(), index.suits(counts, query), index.are_best(counts, query, rows)
  require listed.size == rows.size and every at, row in rows { listed[at] == index.passage_of(row) }
  claim rules.lists_repeats(index.corpus, query, listed)
  claim rules.misses_none(index.corpus, query, listed)
  claim not query.distinct or rules.are_apart(index.corpus, listed)

  prove every row in rows { index.is_ranked(query, row) } by {
    row_has_a_passage(index, row)
    qualify_alike(index, counts, query, row, index.passage_of(row))
  }

  prove every at in 1..rows.size {
    rules.ranks_above(index.corpus, query.measure, listed[at - 1], listed[at])
  } by {
    ranked_alike(index, query, rows[at - 1], rows[at])
  }

  if query.distinct { apart_alike(index, query, rows, listed) }
  prove every passage: List<u8> {
    if rules.qualifies(index.corpus, query, passage) and not listed.has(passage) {
      rules.may_leave_out(index.corpus, query, listed, passage)
    }
  } by {
    repeat_has_a_row(index, passage)
    prove every bare: Row {
      if index.stands_for(bare, passage) {
        rules.may_leave_out(index.corpus, query, listed, passage)
      }
    } by {
      row = Row { ..bare, documents: counts.tally.of(bare.first_slot, bare.end()) }
      qualify_alike(index, counts, query, row, passage)
      left_out_alike(index, query, rows, listed, row)
    }
  }
}

proof fn apart_alike(index: Index, query: Query, rows: [Row], listed: [List<u8>]) {
  require index.is_right(), index.lists(query, rows, listed), thinning.are_apart(index.order, rows)
  claim rules.are_apart(index.corpus, listed)

  prove every later in 0..listed.size {
    every earlier in 0..later {
      not rules.overlap(index.corpus, listed[earlier], listed[later])
    }
  } by {
    overlap_alike(index, query, rows[earlier], rows[later])
  }
}

proof fn left_out_alike(index: Index, query: Query, rows: [Row], listed: [List<u8>], row: Row) {
  require index.is_right(),
    index.lists(query, rows, listed),
    index.is_ranked(query, row),
    not rows.has(row)
  require query.accounts_for(rows, row)
    or (query.distinct and thinning.is_overlapped(index.order, query.measure, rows, row))
  claim rules.may_leave_out(index.corpus, query, listed, index.passage_of(row))

  passage = index.passage_of(row)
  prove every at, better in rows {
    (not query.measure.ranks_above(better, row)
        or rules.ranks_above(index.corpus, query.measure, listed[at], passage))
      and thinning.overlap(index.order, better, row)
        == rules.overlap(index.corpus, listed[at], passage)
  } by {
    ranked_alike(index, query, better, row)
    overlap_alike(index, query, better, row)
  }
}

proof fn row_has_the_occurrences(index: Index, row: Row) {
  require index.is_right(), repeats.is_row(index.common, index.left_breaks, row)

  spec positions = index.order[row.first_slot..][..row.count]
  spec passage = index.passage_of(row)
  claim places.are_distinct_in(positions, 0, index.order.size)
  claim places.among(positions, 0, index.order.size) == rules.occurrences(index.corpus, passage)

  (first, end) = (row.first_slot, row.first_slot + row.count)
  rules.lists_each_position_once(index.corpus, index.order)
  row_has_a_passage(index, row)
  holds_the_occurrences(index, passage, first, end)

  among_the_occurrences(index.corpus, passage, positions, index.order.size)
}

proof fn among_the_occurrences(documents: Corpus, passage: [u8], positions: [u32], end: Int) {
  require every position in 0..end {
    places.lists(positions, position) == rules.occurs_at(documents, passage, position)
  }

  decreases end
  claim places.among(positions, 0, end)
    == range_list(0, end).filter(position => rules.occurs_at(documents, passage, position))

  if end > 0 {
    among_the_occurrences(documents, passage, positions, end - 1)
  }
}
