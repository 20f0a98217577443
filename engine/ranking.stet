// Puts rows in order and keeps the best, which is how shortlists are read out and merged.

part proofs/ranking

import ./queries { Measure, Query }
import ./rows { Row }

// Whether the best `limit` of some rows would account for a row.
pub spec fn has_enough_for(query: Query, rows: [Row], row: Row) -> Bool {
  rows.has(row)
    or row.length < query.min_length
    or rows.count(better => query.measure.ranks_above(better, row)) >= query.limit
}

// Whether `listed` has up to `limit` of the rows, once each and from the best down.
pub spec fn is_list_of(query: Query, rows: [Row], listed: [Row]) -> Bool {
  listed.size <= query.limit
    and (every row in listed { rows.has(row) })
    and listed.all_distinct(row => row.key())
    and every at in 1..listed.size { query.measure.ranks_above(listed[at - 1], listed[at]) }
}

// Returns up to `limit` of the rows, from the best down. It's quick if they're in a few sorted
// runs.
pub fn best_of(query: Query, take rows: List<Row>) -> List<Row> {
  proved require rows.all_distinct(row => row.key())
  claim is_list_of(query, old rows, result)
  claim every row: Row {
    if has_enough_for(query, old rows, row) { query.accounts_for(result, row) }
  }

  rows.sort_with((a, b) => query.measure.ranks_above(a, b))
  spec all = rows
  rows.truncate(query.limit)
  prove every row: Row {
    if has_enough_for(query, old rows, row) { query.accounts_for(rows, row) }
  } by {
    prove has_enough_for(query, all, row)
    better_come_first(query.measure, all, row)
  }

  rows
}
