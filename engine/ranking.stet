// Keeps the best few repeats.

// A passage of `length` bytes that occurs `count` times. The suffixes that begin with it are in a
// row in the suffix array, from `first_slot` on. `documents` is 1 if the query has no use for it.
pub data Row { length: u32, count: u32, first_slot: u32, documents: u32 = 1 }

pub inline fn Row.end(self) -> Size { Int(@first_slot) + @count }

// Two rows for one passage tie, even if their `documents` differ.
pub spec fn Row.key(self) -> (Int, Int, Int) { (@length, @count, @first_slot) }

pub type Measure = longest | most_repeated | most_widespread

// A tie goes to the more repeated, then to the longer, and then to byte order.
pub fn Measure.ranks_above(self, a: Row, b: Row) -> Bool {
  claim result == match self {
    :longest => (b.length, b.count, a.first_slot) < (a.length, a.count, b.first_slot)
    :most_repeated => (b.count, b.length, a.first_slot) < (a.count, a.length, b.first_slot)
    :most_widespread => (b.documents, b.count, b.length, a.first_slot)
      < (a.documents, a.count, a.length, b.first_slot)
  }

  if self is :longest and a.length != b.length { return a.length > b.length }
  if self is :most_widespread and a.documents != b.documents { return a.documents > b.documents }
  if a.count != b.count { return a.count > b.count }
  if a.length != b.length { return a.length > b.length }
  a.first_slot < b.first_slot
}

// What a report asks for.
pub data Query {
  measure: Measure,
  limit: Size,
  min_length: Size,
  min_documents: Size = 1,
  distinct: Bool = false,
  min_letters: Size = 0,
}

pub fn Query.needs_documents(self) -> Bool { @measure is :most_widespread or @min_documents > 1 }

// A list may only leave a row out if that's too short, or if the list is full of better ones.
pub spec fn Query.accounts_for(self, listed: [Row], row: Row) -> Bool {
  listed.has(row)
    or row.length < @min_length
    or (listed.size == @limit and every better in listed { @measure.ranks_above(better, row) })
}

// Whether the best `limit` of some rows would account for a row.
pub spec fn Query.has_enough_for(self, rows: [Row], row: Row) -> Bool {
  rows.has(row)
    or row.length < @min_length
    or rows.count(better => @measure.ranks_above(better, row)) >= @limit
}

// The heap has the worst repeat on top.
//
// A run offers millions of repeats that are each better than the last, and each would sink through
// the whole heap. So they wait in `streak` for as long as that goes on. Once it has `limit` of
// them, each takes the place of the oldest, which is the one after `newest`, going round.
pub type Shortlist {
  pub readonly query: Query,
  // Nothing shorter than this can get on the list any more.
  pub readonly length_to_reach: Size,
  kept: Heap<Row> = Heap(),
  streak: List<Row> = [],
  newest: Size = 0,
}
  claim @kept.size <= @query.limit
  claim is_heap(@kept.items(), (a, b) => @query.measure.ranks_above(b, a))
  claim @rows().all_distinct(row => row.key())
  claim every row in @kept.items() { row.length >= @length_to_reach }
  claim @length_to_reach >= @query.min_length
  claim @length_to_reach == @query.min_length
    or (@query.measure is :longest and @kept.size == @query.limit)
  claim is_streak(@query, @streak, @newest)

spec fn is_streak(query: Query, rows: [Row], newest: Int) -> Bool {
  rows.size <= query.limit
    and (rows.size == 0 or newest == rows.size - 1 or 0 <= newest < rows.size == query.limit)
    and (every row in rows { row.length >= query.min_length })
    and every b in 0..rows.size {
      every a in 0..b {
        if a <= newest < b {
          query.measure.ranks_above(rows[a], rows[b])
        } else {
          query.measure.ranks_above(rows[b], rows[a])
        }
      }
    }
}

pub spec fn Shortlist.rows(self) -> [Row] { @kept.items() + @streak }

pub spec fn Shortlist.is_new(self, repeat: Row) -> Bool {
  every row in @rows() { row.key() != repeat.key() }
}

pub spec fn Shortlist.accounts_for(self, row: Row) -> Bool {
  @query.accounts_for(@kept.items(), row) or @query.accounts_for(@streak, row)
}

pub fn Shortlist.new(query: Query) -> Shortlist {
  claim result.query == query and result.rows().size == 0

  Shortlist { query, length_to_reach: query.min_length }
}

pub proof fn short_rows_are_needless(list: Shortlist) {
  claim every row: Row {
    if row.length < list.length_to_reach { list.accounts_for(row) }
  }
}

// Nothing that occurs less often than this can get on the list any more.
pub inline fn Shortlist.count_to_reach(self) -> Size {
  claim every row: Row {
    if row.count < result { @accounts_for(row) }
  }

  if @query.measure is not :most_repeated or @kept.size < @query.limit {
    0
  } else {
    @kept.peek()?.count else 0
  }
}

pub inline fn Shortlist.would_take(self, repeat: Row) -> Bool {
  proved require @is_new(repeat)
  claim result or @accounts_for(repeat)

  @kept.size < @query.limit
    or (@kept.peek() is some(worst) and @query.measure.ranks_above(repeat, worst))
}

pub inline fn Shortlist.offer(edit self, repeat: Row) {
  proved require @is_new(repeat)
  claim @query == old @query and @length_to_reach >= old @length_to_reach
  claim every row in @rows() { row == repeat or (old self).rows().has(row) }
  claim every row: Row {
    if row == repeat or (old self).accounts_for(row) { @accounts_for(row) }
  }

  if repeat.length < @length_to_reach or @query.limit == 0 { return }
  if @streak.get(@newest) is some(last) and not @query.measure.ranks_above(repeat, last) {
    @end_streak()
  }

  if @streak.size < @query.limit {
    @newest = @streak.size
    @streak.push(repeat)
  } else {
    @newest = if @newest + 1 < @streak.size { @newest + 1 } else { 0 }
    @streak[@newest] = repeat
  }
}

fn Shortlist.end_streak(edit self) {
  claim @query == old @query and @length_to_reach >= old @length_to_reach and @streak.is_empty()
  claim every row in @rows() { (old self).rows().has(row) }
  claim every row: Row {
    if (old self).accounts_for(row) { @query.accounts_for(@kept.items(), row) }
  }

  var ended = replace(edit @streak, [])
  for at, repeat in ended {
    invariant every row in @rows() { (old @kept).items().has(row) or ended[..at].has(row) }
    invariant every row: Row {
      if ended[..at].has(row) or @query.accounts_for((old @kept).items(), row) {
        @query.accounts_for(@kept.items(), row)
      }
    }

    @keep(repeat)
  }

  prove every row: Row {
    if @query.accounts_for(ended, row) { @query.accounts_for(@kept.items(), row) }
  } by {
    accounting_is_transitive(@query, @kept.items(), ended, row)
  }

  // Ordinary text has many short streaks, which all use the same memory.
  ended.clear()
  @streak = ended
}

// If a list accounts for all of another's rows, it does for those that the other left out.
proof fn accounting_is_transitive(query: Query, list: [Row], other: [Row], row: Row) {
  require list.size <= query.limit, query.accounts_for(other, row)
  require other.all_distinct(kept => kept.key())
  require every kept in other {
    kept.length >= query.min_length and query.accounts_for(list, kept)
  }

  claim query.accounts_for(list, row)

  if other.all(kept => list.has(kept)) { pigeonhole(other, kept => kept, list) }
}

inline fn Shortlist.keep(edit self, repeat: Row) {
  proved require @streak.is_empty() and @is_new(repeat)
  claim @query == old @query and @length_to_reach >= old @length_to_reach and @streak.is_empty()
  claim every row in @rows() { row == repeat or (old self).rows().has(row) }
  claim every row: Row {
    if row == repeat or @query.accounts_for((old @kept).items(), row) {
      @query.accounts_for(@kept.items(), row)
    }
  }

  if repeat.length < @length_to_reach { return }
  measure = @query.measure
  if @kept.size < @query.limit {
    @kept.push(repeat, (a, b) => measure.ranks_above(b, a))
  } else if @kept.peek() is some(worst) and measure.ranks_above(repeat, worst) {
    @kept.replace_first(repeat, (a, b) => measure.ranks_above(b, a))
    if measure is :longest and @kept.peek() is some(shortest) { @length_to_reach = shortest.length }
  }
}

// Whether `listed` has up to `limit` of the rows, once each and from the best down.
pub spec fn Query.is_list_of(self, rows: [Row], listed: [Row]) -> Bool {
  listed.size <= @limit
    and (every row in listed { rows.has(row) })
    and listed.all_distinct(row => row.key())
    and every at in 1..listed.size { @measure.ranks_above(listed[at - 1], listed[at]) }
}

pub fn Shortlist.best_first(take self) -> List<Row> {
  claim (old @query).is_list_of((old self).rows(), result)
  claim every row in result { row.length >= (old @query).min_length }
  claim every row: Row {
    if (old self).accounts_for(row) { (old @query).accounts_for(result, row) }
  }

  @end_streak()
  @streak = []
  @query.best_of((take @kept).into_list())
}

// Returns up to `limit` of the rows, from the best down. It's quick if they're in a few sorted
// runs.
pub fn Query.best_of(self, take rows: List<Row>) -> List<Row> {
  proved require rows.all_distinct(row => row.key())
  claim @is_list_of(old rows, result)
  claim every row: Row {
    if @has_enough_for(old rows, row) { @accounts_for(result, row) }
  }

  rows.sort_with((a, b) => @measure.ranks_above(a, b))
  spec all = rows
  rows.truncate(@limit)
  prove every row: Row {
    if @has_enough_for(old rows, row) { @accounts_for(rows, row) }
  } by {
    prove @has_enough_for(all, row)
    better_come_first(@measure, all, row)
  }

  rows
}

proof fn better_come_first(measure: Measure, rows: [Row], row: Row) {
  require every b in 0..rows.size {
    every a in 0..b { not measure.ranks_above(rows[b], rows[a]) }
  }

  decreases rows.size
  claim every at, each in rows {
    measure.ranks_above(each, row) == (at < rows.count(better => measure.ranks_above(better, row)))
  }

  if rows.size > 0 { better_come_first(measure, rows[..rows.size - 1], row) }
}
