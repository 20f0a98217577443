// Proves that the rows which the search finds in an index's arrays are its documents' repeats.

part of suffixes

spec fn Index.position_at(self, slot: Int) -> Int {
  if 0 <= slot < @order.size { @order[slot] } else { -1 }
}

spec fn Index.suffix_at(self, slot: Int) -> [u8] { rules.suffix(@corpus, @position_at(slot)) }

spec fn Index.begins(self, slot: Int, passage: [u8]) -> Bool {
  0 <= slot < @order.size and rules.begins_with(@suffix_at(slot), passage)
}

// The suffixes that begin with the passage are just those in `first..end`.
spec fn Index.holds(self, passage: [u8], first: Int, end: Int) -> Bool {
  0 <= first < end <= @order.size
    and every slot in 0..@order.size { @begins(slot, passage) == (first <= slot < end) }
}

proof fn between_two_that_begin(low: [u8], middle: [u8], high: [u8], passage: [u8]) {
  require low <= middle <= high, rules.begins_with(low, passage), rules.begins_with(high, passage)
  decreases passage.size
  claim rules.begins_with(middle, passage)

  if passage.size > 0 {
    between_two_that_begin(low[1..], middle[1..], high[1..], passage[1..])
  }
}

proof fn are_in_a_row(index: Index, passage: [u8], low: Int, middle: Int, high: Int) {
  require rules.is_suffix_array(index.corpus, index.order), low <= middle <= high
  claim if index.begins(low, passage) and index.begins(high, passage) {
    index.begins(middle, passage)
  }

  if index.begins(low, passage) and index.begins(high, passage) and low < middle < high {
    between_two_that_begin(
      index.suffix_at(low),
      index.suffix_at(middle),
      index.suffix_at(high),
      passage,
    )
  }
}

proof fn neighbors_begin_alike(index: Index, passage: [u8], slot: Int) {
  require index.is_right(), 0 < slot < index.order.size
  claim if index.begins(slot - 1, passage) or index.begins(slot, passage) {
    (index.begins(slot - 1, passage) and index.begins(slot, passage))
      == (index.common[slot] >= passage.size)
  }
}

// A stretch of slots that all share a passage's length, with none beside it, holds that passage.
proof fn stretch_holds(index: Index, passage: [u8], first: Int, end: Int) {
  require index.is_right(), index.begins(first, passage), first < end <= index.order.size
  require index.common[first] < passage.size
  require end == index.order.size or index.common[end] < passage.size
  require every slot in first + 1..end { index.common[slot] >= passage.size }
  claim index.holds(passage, first, end)

  prove every slot in first..end { index.begins(slot, passage) } by {
    if slot > first { neighbors_begin_alike(index, passage, slot) }
  }

  if end < index.order.size { neighbors_begin_alike(index, passage, end) }
  prove every slot in 0..first { not index.begins(slot, passage) } by {
    are_in_a_row(index, passage, slot, first - 1, first)
  }
}

proof fn held_by_a_stretch(index: Index, passage: [u8], first: Int, end: Int) {
  require index.is_right(), index.holds(passage, first, end), passage.size > 0
  claim index.common[first] < passage.size
  claim end == index.order.size or index.common[end] < passage.size
  claim every slot in first + 1..end { index.common[slot] >= passage.size } by {
    neighbors_begin_alike(index, passage, slot)
  }
}

proof fn holds_the_occurrences(index: Index, passage: [u8], first: Int, end: Int) {
  require rules.is_suffix_array(index.corpus, index.order), index.holds(passage, first, end)
  claim every slot in first..end { rules.occurs_at(index.corpus, passage, index.order[slot]) }
  claim every position in 0..index.order.size {
    if rules.occurs_at(index.corpus, passage, position) {
      any slot in first..end { index.order[slot] == position }
    }
  }

  rules.lists_each_position_once(index.corpus, index.order)
}

proof fn counts_the_occurrences(index: Index, passage: [u8], first: Int, end: Int) {
  require rules.is_suffix_array(index.corpus, index.order), index.holds(passage, first, end)
  claim rules.occurrences(index.corpus, passage).size == end - first

  all = rules.occurrences(index.corpus, passage)
  held = index.order[first..end].map(position => Int(position))
  rules.lists_each_position_once(index.corpus, index.order)
  holds_the_occurrences(index, passage, first, end)
  prove every slot in first..end { held[slot - first] == index.order[slot] }
  prove every position in held { range_list(0, index.order.size)[position] == position }
  pigeonhole(all, position => position, held)
  pigeonhole(held, position => position, all)
}

proof fn lengthened_left(documents: Corpus, passage: [u8], byte: u8, position: Int) {
  require passage.size > 0, rules.occurs_at(documents, passage, position)
  claim rules.occurs_at(documents, [byte] + passage, position - 1)
    == (rules.byte_before(documents, position) == byte)
}

// A passage would lose an occurrence, whatever byte came before it, just if its row has a break.
proof fn left_end(index: Index, passage: [u8], first: Int, end: Int) {
  require index.is_right(), index.holds(passage, first, end), passage.size > 0, end - first >= 2
  claim (every byte: u8 { rules.loses_left(index.corpus, passage, byte) })
    == any slot in first + 1..end { index.left_breaks.is_set(slot) }

  holds_the_occurrences(index, passage, first, end)
  prove every slot in first + 1..end {
    if index.left_breaks.is_set(slot) {
      every byte: u8 { rules.loses_left(index.corpus, passage, byte) }
    }
  } by {
    prove every byte: u8 { rules.loses_left(index.corpus, passage, byte) } by {
      lengthened_left(index.corpus, passage, byte, index.order[slot - 1])
      lengthened_left(index.corpus, passage, byte, index.order[slot])
    }
  }

  if every slot in first + 1..end { not index.left_breaks.is_set(slot) } {
    prove not index.left_breaks.is_set(first + 1)
    byte: u8 = rules.byte_before(index.corpus, index.order[first]) else 0
    prove every slot in first..end { rules.byte_before(index.corpus, index.order[slot]) == byte }
    prove every slot in first..end {
      rules.occurs_at(index.corpus, [byte] + passage, index.order[slot] - 1)
    } by {
      lengthened_left(index.corpus, passage, byte, index.order[slot])
    }

    prove not rules.loses_left(index.corpus, passage, byte)
  }
}

// The same for the byte after it, just if it's all that some two neighbors share.
proof fn right_end(index: Index, passage: [u8], first: Int, end: Int) {
  require index.is_right(), index.holds(passage, first, end), passage.size > 0, end - first >= 2
  claim (every byte: u8 { rules.loses_right(index.corpus, passage, byte) })
    == any slot in first + 1..end { index.common[slot] == passage.size }

  holds_the_occurrences(index, passage, first, end)
  held_by_a_stretch(index, passage, first, end)
  prove every slot in first + 1..end {
    if index.common[slot] == passage.size {
      every byte: u8 { rules.loses_right(index.corpus, passage, byte) }
    }
  } by {
    prove every byte: u8 { rules.loses_right(index.corpus, passage, byte) } by {
      neighbors_begin_alike(index, passage + [byte], slot)
    }
  }

  if every slot in first + 1..end { index.common[slot] != passage.size } {
    prove index.common[first + 1] > passage.size and index.begins(first, passage)
    byte = index.suffix_at(first)[passage.size]
    holds_the_occurrences(index, passage + [byte], first, end)
    prove not rules.loses_right(index.corpus, passage, byte)
  }
}

spec fn Index.stands_for(self, row: Row, passage: [u8]) -> Bool {
  passage.size == row.length > 0 and @holds(passage, row.first_slot, row.first_slot + row.count)
}

proof fn rows_are_repeats(index: Index, row: Row, passage: [u8]) {
  require index.is_right(), index.stands_for(row, passage)
  claim repeats.is_row(index.common, index.left_breaks, row)
    == rules.is_repeat(index.corpus, passage)
  claim rules.occurrences(index.corpus, passage).size == row.count
  claim index.passage_of(row) == passage

  (first, end) = (row.first_slot, row.first_slot + row.count)
  counts_the_occurrences(index, passage, first, end)
  held_by_a_stretch(index, passage, first, end)
  if row.count >= 2 {
    left_end(index, passage, first, end)
    right_end(index, passage, first, end)
  }
}

proof fn row_has_a_passage(index: Index, row: Row) {
  require index.is_right(), repeats.is_row(index.common, index.left_breaks, row)
  claim index.stands_for(row, index.passage_of(row))

  stretch_holds(index, index.passage_of(row), row.first_slot, row.first_slot + row.count)
}

// Widens `first..end` until it has every suffix that begins with the passage.
proof fn passage_has_a_row(index: Index, passage: [u8], first: Size, end: Size) {
  require index.is_right(), passage.size > 0
  require first < end <= index.order.size and index.begins(first, passage)
  require every slot in first + 1..end { index.common[slot] >= passage.size }
  decreases index.order.size - (end - first)
  claim any row: Row { index.stands_for(row, passage) }

  if index.common[first] >= passage.size {
    passage_has_a_row(index, passage, first - 1, end)
  } else if end < index.order.size and index.common[end] >= passage.size {
    passage_has_a_row(index, passage, first, end + 1)
  } else {
    stretch_holds(index, passage, first, end)
    prove index.stands_for(
      Row { length: u32(passage.size), count: u32(end - first), first_slot: u32(first) },
      passage,
    )
  }
}

proof fn repeat_has_a_row(index: Index, passage: [u8]) {
  require index.is_right(), rules.is_repeat(index.corpus, passage)
  claim any row: Row { index.stands_for(row, passage) }

  rules.lists_each_position_once(index.corpus, index.order)
  prove rules.loses_right(index.corpus, passage, u8(0))
  prove every slot in 0..index.order.size {
    if index.begins(slot, passage) {
      any row: Row { index.stands_for(row, passage) }
    }
  } by {
    passage_has_a_row(index, passage, slot, slot + 1)
  }
}

proof fn ranked_alike(index: Index, measure: Measure, a: Row, b: Row) {
  require index.is_right(), measure.ranks_above(a, b)
  require index.stands_for(a, index.passage_of(a)), index.stands_for(b, index.passage_of(b))
  claim rules.ranks_above(index.corpus, measure, index.passage_of(a), index.passage_of(b))

  (first, second) = (index.passage_of(a), index.passage_of(b))
  rows_are_repeats(index, a, first)
  if a.length == b.length and a.count == b.count {
    rules.in_order(index.corpus, index.order, a.first_slot, b.first_slot)
    less_before(index.suffix_at(a.first_slot), index.suffix_at(b.first_slot), a.length)
  }
}

// What the search returns.
spec fn Index.are_best(self, query: Query, rows: [Row]) -> Bool {
  (every row in rows {
    repeats.is_row(@common, @left_breaks, row) and row.length >= query.min_length
  })
    and (every at in 1..rows.size { query.measure.ranks_above(rows[at - 1], rows[at]) })
    and every row: Row {
      if repeats.is_row(@common, @left_breaks, row) { query.accounts_for(rows, row) }
    }
}

proof fn best_rows_are_repeats(index: Index, query: Query, rows: [Row], listed: [List<u8>]) {
  require index.is_right(), index.are_best(query, rows)
  require listed.size == rows.size and every at, row in rows { listed[at] == index.passage_of(row) }
  claim rules.lists_repeats(index.corpus, query, listed)

  prove every row in rows { index.stands_for(row, index.passage_of(row)) } by {
    row_has_a_passage(index, row)
  }

  prove every at, passage in listed {
    passage.size >= query.min_length and rules.is_repeat(index.corpus, passage)
  } by {
    rows_are_repeats(index, rows[at], passage)
  }

  prove every at in 1..rows.size {
    rules.ranks_above(index.corpus, query.measure, listed[at - 1], listed[at])
  } by {
    ranked_alike(index, query.measure, rows[at - 1], rows[at])
  }
}

proof fn best_rows_miss_none(index: Index, query: Query, rows: [Row], listed: [List<u8>]) {
  require index.is_right(), index.are_best(query, rows)
  require listed.size == rows.size and every at, row in rows { listed[at] == index.passage_of(row) }
  claim rules.misses_none(index.corpus, query, listed)

  prove every passage: List<u8> {
    if passage.size >= query.min_length
        and rules.is_repeat(index.corpus, passage)
        and not listed.has(passage) {
      listed.size == query.limit and every better in listed {
        rules.ranks_above(index.corpus, query.measure, better, passage)
      }
    }
  } by {
    repeat_has_a_row(index, passage)
    prove every row: Row {
      if index.stands_for(row, passage) {
        listed.size == query.limit and every better in listed {
          rules.ranks_above(index.corpus, query.measure, better, passage)
        }
      }
    } by {
      rows_are_repeats(index, row, passage)
      prove query.accounts_for(rows, row) and not rows.has(row)
      prove every at, better in listed {
        rules.ranks_above(index.corpus, query.measure, better, passage)
      } by {
        row_has_a_passage(index, rows[at])
        ranked_alike(index, query.measure, rows[at], row)
      }
    }
  }
}

proof fn row_has_the_occurrences(index: Index, row: Row) {
  require index.is_right(), repeats.is_row(index.common, index.left_breaks, row)

  spec positions = index.order[row.first_slot..][..row.count]
  spec passage = index.passage_of(row)
  claim places.are_distinct_in(positions, 0, index.order.size)
  claim places.among(positions, 0, index.order.size) == rules.occurrences(index.corpus, passage)

  (first, end) = (row.first_slot, row.first_slot + row.count)
  rules.lists_each_position_once(index.corpus, index.order)
  row_has_a_passage(index, row)
  holds_the_occurrences(index, passage, first, end)

  among_the_occurrences(index.corpus, passage, positions, index.order.size)
}

proof fn among_the_occurrences(documents: Corpus, passage: [u8], positions: [u32], end: Int) {
  require every position in 0..end {
    places.lists(positions, position) == rules.occurs_at(documents, passage, position)
  }

  decreases end
  claim places.among(positions, 0, end)
    == range_list(0, end).filter(position => rules.occurs_at(documents, passage, position))

  if end > 0 {
    among_the_occurrences(documents, passage, positions, end - 1)
  }
}
