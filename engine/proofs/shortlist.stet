// The terms and lemmas for the proof that a shortlist loses none of the best rows.

part of shortlist

// Each row is better than the one before, going round from the one after `newest`.
spec fn is_streak(query: Query, rows: [Row], newest: Int) -> Bool {
  rows.size <= query.limit
    and (rows.size == 0 or newest == rows.size - 1 or 0 <= newest < rows.size == query.limit)
    and (every row in rows { row.length >= query.min_length })
    and every b in 0..rows.size {
      every a in 0..b {
        if a <= newest < b {
          query.measure.ranks_above(rows[a], rows[b])
        } else {
          query.measure.ranks_above(rows[b], rows[a])
        }
      }
    }
}

pub proof fn short_rows_are_needless(list: Shortlist) {
  claim every row: Row {
    if row.length < list.length_to_reach { list.accounts_for(row) }
  }
}

// If a list accounts for all of another's rows, it does for those that the other left out.
proof fn accounting_is_transitive(query: Query, list: [Row], other: [Row], row: Row) {
  require list.size <= query.limit, query.accounts_for(other, row)
  require other.all_distinct(kept => kept.key())
  require every kept in other {
    kept.length >= query.min_length and query.accounts_for(list, kept)
  }

  claim query.accounts_for(list, row)

  if other.all(kept => list.has(kept)) { pigeonhole(other, kept => kept, list) }
}
