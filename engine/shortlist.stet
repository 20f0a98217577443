// Keeps the best `limit` of the rows that it's offered, one at a time and in any order.
//
// A text can have millions of repeats, which are too many to hold and sort. So each part of a
// search offers them to a shortlist of its own. As that fills, it also tells the search which rows
// are no longer worth looking for.

part proofs/shortlist

import ./queries { Query }
import ./ranking
import ./rows { Row }

// `kept` is a heap with the worst row on top.
//
// A run offers millions of rows that are each better than the last, and each would sink through
// the whole heap. So they wait in `streak` for as long as that goes on. Once it has `limit` of
// them, each takes the place of the oldest, which is the one after `newest`, going round.
pub type Shortlist {
  pub readonly query: Query,
  // Nothing shorter than this can get on the list any more.
  pub readonly length_to_reach: Size,
  kept: Heap<Row> = Heap(),
  streak: List<Row> = [],
  newest: Size = 0,
}
  claim @kept.size <= @query.limit
  claim is_heap(@kept.items(), (a, b) => @query.measure.ranks_above(b, a))
  claim @rows().all_distinct(row => row.key())
  claim every row in @kept.items() { row.length >= @length_to_reach }
  claim @length_to_reach >= @query.min_length
  claim @length_to_reach == @query.min_length
    or (@query.measure is :longest and @kept.size == @query.limit)
  claim is_streak(@query, @streak, @newest)

pub spec fn Shortlist.rows(self) -> [Row] { @kept.items() + @streak }

pub spec fn Shortlist.is_new(self, offered: Row) -> Bool {
  every row in @rows() { row.key() != offered.key() }
}

pub spec fn Shortlist.accounts_for(self, row: Row) -> Bool {
  @query.accounts_for(@kept.items(), row) or @query.accounts_for(@streak, row)
}

pub fn Shortlist.new(query: Query) -> Shortlist {
  claim result.query == query and result.rows().size == 0

  Shortlist { query, length_to_reach: query.min_length }
}

// Nothing that occurs less often than this can get on the list any more.
//
// This and `would_take` only go by the heap, which keeps them cheap enough to ask about every row.
// Ignoring the streak can let a row through needlessly, but never keeps one out. The first offer
// that doesn't extend the streak ends it, which brings the heap up to date.
pub inline fn Shortlist.count_to_reach(self) -> Size {
  claim every row: Row {
    if row.count < result { @accounts_for(row) }
  }

  if @query.measure is not :most_repeated or @kept.size < @query.limit {
    0
  } else {
    @kept.peek()?.count else 0
  }
}

// Returns false only if there's no need to offer the row.
pub inline fn Shortlist.would_take(self, offered: Row) -> Bool {
  proved require @is_new(offered)
  claim result or @accounts_for(offered)

  @kept.size < @query.limit
    or (@kept.peek() is some(worst) and @query.measure.ranks_above(offered, worst))
}

pub inline fn Shortlist.offer(edit self, offered: Row) {
  proved require @is_new(offered)
  claim @query == old @query and @length_to_reach >= old @length_to_reach
  claim every row in @rows() { row == offered or (old self).rows().has(row) }
  claim every row: Row {
    if row == offered or (old self).accounts_for(row) { @accounts_for(row) }
  }

  if offered.length < @length_to_reach or @query.limit == 0 { return }
  if @streak.get(@newest) is some(last) and not @query.measure.ranks_above(offered, last) {
    @end_streak()
  }

  if @streak.size < @query.limit {
    @newest = @streak.size
    @streak.push(offered)
  } else {
    @newest = if @newest + 1 < @streak.size { @newest + 1 } else { 0 }
    @streak[@newest] = offered
  }
}

fn Shortlist.end_streak(edit self) {
  claim @query == old @query and @length_to_reach >= old @length_to_reach and @streak.is_empty()
  claim every row in @rows() { (old self).rows().has(row) }
  claim every row: Row {
    if (old self).accounts_for(row) { @query.accounts_for(@kept.items(), row) }
  }

  var ended = replace(edit @streak, [])
  for at, offered in ended {
    invariant every row in @rows() { (old @kept).items().has(row) or ended[..at].has(row) }
    invariant every row: Row {
      if ended[..at].has(row) or @query.accounts_for((old @kept).items(), row) {
        @query.accounts_for(@kept.items(), row)
      }
    }

    @keep(offered)
  }

  prove every row: Row {
    if @query.accounts_for(ended, row) { @query.accounts_for(@kept.items(), row) }
  } by {
    accounting_is_transitive(@query, @kept.items(), ended, row)
  }

  // Ordinary text has many short streaks, which all use the same memory.
  ended.clear()
  @streak = ended
}

inline fn Shortlist.keep(edit self, offered: Row) {
  proved require @streak.is_empty() and @is_new(offered)
  claim @query == old @query and @length_to_reach >= old @length_to_reach and @streak.is_empty()
  claim every row in @rows() { row == offered or (old self).rows().has(row) }
  claim every row: Row {
    if row == offered or @query.accounts_for((old @kept).items(), row) {
      @query.accounts_for(@kept.items(), row)
    }
  }

  if offered.length < @length_to_reach { return }
  measure = @query.measure
  if @kept.size < @query.limit {
    @kept.push(offered, (a, b) => measure.ranks_above(b, a))
  } else if @kept.peek() is some(worst) and measure.ranks_above(offered, worst) {
    @kept.replace_first(offered, (a, b) => measure.ranks_above(b, a))
    if measure is :longest and @kept.peek() is some(shortest) { @length_to_reach = shortest.length }
  }
}

pub fn Shortlist.best_first(take self) -> List<Row> {
  claim ranking.is_list_of(old @query, (old self).rows(), result)
  claim every row in result { row.length >= (old @query).min_length }
  claim every row: Row {
    if (old self).accounts_for(row) { (old @query).accounts_for(result, row) }
  }

  @end_streak()
  @streak = []
  ranking.best_of(@query, (take @kept).into_list())
}
