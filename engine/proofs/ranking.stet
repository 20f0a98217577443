// The lemma for the proof that cutting a sorted list short keeps the best rows.

part of ranking

proof fn better_come_first(measure: Measure, rows: [Row], row: Row) {
  require every b in 0..rows.size {
    every a in 0..b { not measure.ranks_above(rows[b], rows[a]) }
  }

  decreases rows.size
  claim every at, each in rows {
    measure.ranks_above(each, row) == (at < rows.count(better => measure.ranks_above(better, row)))
  }

  if rows.size > 0 { better_come_first(measure, rows[..rows.size - 1], row) }
}
