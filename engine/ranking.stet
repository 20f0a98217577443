// Keeps the best few repeats.

// A passage of `length` bytes that occurs `count` times. The suffixes that begin with it are in a
// row in the suffix array, from `first_slot` on. `documents` is 1 if the query has no use for it.
pub data Row { length: u32, count: u32, first_slot: u32, documents: u32 = 1 }

pub inline fn Row.end(self) -> Size { Int(@first_slot) + @count }

// Two rows for one passage tie, even if their `documents` differ.
pub spec fn Row.key(self) -> (Int, Int, Int) { (@length, @count, @first_slot) }

pub type Measure = longest | most_repeated | most_widespread

// A tie goes to the more repeated, then to the longer, and then to byte order.
pub fn Measure.ranks_above(self, a: Row, b: Row) -> Bool {
  claim result == match self {
    :longest => (b.length, b.count, a.first_slot) < (a.length, a.count, b.first_slot)
    :most_repeated => (b.count, b.length, a.first_slot) < (a.count, a.length, b.first_slot)
    :most_widespread => (b.documents, b.count, b.length, a.first_slot)
      < (a.documents, a.count, a.length, b.first_slot)
  }

  if self is :longest and a.length != b.length { return a.length > b.length }
  if self is :most_widespread and a.documents != b.documents { return a.documents > b.documents }
  if a.count != b.count { return a.count > b.count }
  if a.length != b.length { return a.length > b.length }
  a.first_slot < b.first_slot
}

// What a report asks for.
pub data Query {
  measure: Measure,
  limit: Size,
  min_length: Size,
  min_documents: Size = 1,
  distinct: Bool = false,
  min_letters: Size = 0,
}

pub fn Query.needs_documents(self) -> Bool { @measure is :most_widespread or @min_documents > 1 }

// A list may only leave a row out if that's too short, or if the list is full of better ones.
pub spec fn Query.accounts_for(self, listed: [Row], row: Row) -> Bool {
  listed.has(row)
    or row.length < @min_length
    or (listed.size == @limit and every better in listed { @measure.ranks_above(better, row) })
}

// The heap has the worst repeat on top.
//
// A run offers millions of repeats that are each better than the last, and each would sink through
// the whole heap. So they wait in `streak` for as long as that goes on. Once it has `limit` of
// them, each takes the place of the oldest, which is the one after `newest`, going round.
pub type Shortlist {
  pub readonly query: Query,
  // Nothing shorter than this can get on the list any more.
  pub readonly length_to_reach: Size,
  kept: Heap<Row> = Heap(),
  streak: List<Row> = [],
  newest: Size = 0,
}
  claim @kept.size <= @query.limit
  claim is_heap(@kept.items(), (a, b) => @query.measure.ranks_above(b, a))
  claim @kept.items().all_distinct(row => row.key())
  claim every row in @kept.items() { row.length >= @length_to_reach }
  claim @length_to_reach >= @query.min_length
  claim @length_to_reach == @query.min_length
    or (@query.measure is :longest and @kept.size == @query.limit)

pub spec fn Shortlist.rows(self) -> [Row] { @kept.items() }

pub spec fn Shortlist.is_new(self, repeat: Row) -> Bool {
  every row in @rows() { row.key() != repeat.key() }
}

pub spec fn Shortlist.accounts_for(self, row: Row) -> Bool { @query.accounts_for(@rows(), row) }

pub fn Shortlist.new(query: Query) -> Shortlist {
  claim result.query == query and result.rows().size == 0

  Shortlist { query, length_to_reach: query.min_length }
}

pub proof fn short_rows_are_needless(list: Shortlist) {
  claim every row: Row {
    if row.length < list.length_to_reach { list.accounts_for(row) }
  }
}

// Nothing that occurs less often than this can get on the list any more.
pub inline fn Shortlist.count_to_reach(self) -> Size {
  claim every row: Row {
    if row.count < result { @accounts_for(row) }
  }

  if @query.measure is not :most_repeated or @kept.size < @query.limit {
    0
  } else {
    @kept.peek()?.count else 0
  }
}

pub inline fn Shortlist.would_take(self, repeat: Row) -> Bool {
  proved require @is_new(repeat)
  claim result or @accounts_for(repeat)

  @kept.size < @query.limit
    or (@kept.peek() is some(worst) and @query.measure.ranks_above(repeat, worst))
}

pub inline fn Shortlist.offer(edit self, repeat: Row) {
  proved require @is_new(repeat)
  claim @query == old @query and @length_to_reach >= old @length_to_reach
  claim every row in @rows() { row == repeat or (old self).rows().has(row) }
  claim every row: Row {
    if row == repeat or (old self).accounts_for(row) { @accounts_for(row) }
  }

  if repeat.length < @length_to_reach or @query.limit == 0 { return }
  if @streak.get(@newest) is some(last) and not @query.measure.ranks_above(repeat, last) {
    @end_streak()
  }

  if @streak.size < @query.limit {
    @newest = @streak.size
    @streak.push(repeat)
  } else {
    @newest = if @newest + 1 < @streak.size { @newest + 1 } else { 0 }
    @streak[@newest] = repeat
  }
}

fn Shortlist.end_streak(edit self) {
  for at in 0..@streak.size { @keep(@streak[at]) }
  @streak.clear()
}

inline fn Shortlist.keep(edit self, repeat: Row) {
  if repeat.length < @length_to_reach { return }
  measure = @query.measure
  if @kept.size < @query.limit {
    @kept.push(repeat, (a, b) => measure.ranks_above(b, a))
  } else if @kept.peek() is some(worst) and measure.ranks_above(repeat, worst) {
    @kept.replace_first(repeat, (a, b) => measure.ranks_above(b, a))
    if measure is :longest and @kept.peek() is some(shortest) { @length_to_reach = shortest.length }
  }
}

pub fn Shortlist.best_first(take self) -> List<Row> {
  @end_streak()
  @streak = []
  @query.best_of((take @kept).into_list())
}

// Returns up to `limit` of the rows, from the best down. It's quick if they're in a few sorted
// runs.
pub fn Query.best_of(self, take rows: List<Row>) -> List<Row> {
  rows.sort_with((a, b) => @measure.ranks_above(a, b))
  rows.truncate(@limit)
  rows
}
