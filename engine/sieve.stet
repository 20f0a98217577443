// Decides which of the repeats that a search finds are offered to its shortlist.

import ./cover { Cover }
import ./letters { Letters }
import ./queries { Measure, Query }
import ./rows { Row }
import ./shortlist { Shortlist }
import ./tally { Tally }

pub data Sieve { counts: Counts, scope: Scope = :all }

// These count a row's documents and its letters.
pub data Counts { tally: read Tally, letters: read Letters, order: [u32] }

// A sample has the repeats whose hashes are at most its number.
pub type Scope = all | sample(u32) | band(Band)

// The repeats that rank below `after` and no lower than `until`, where none sets no bound. Those
// that overlap the cover needn't be found.
pub data Band { after: Row?, until: Row?, cover: read Cover, order: [u32] }

pub inline fn is_after(measure: Measure, last: Row?, row: Row) -> Bool {
  last is not some(above) or measure.ranks_above(above, row)
}

pub inline fn is_beyond(measure: Measure, until: Row?, row: Row) -> Bool {
  until is some(lowest) and measure.ranks_above(lowest, row)
}

inline fn Band.has(self, measure: Measure, row: Row) -> Bool {
  not is_beyond(measure, @until, row) and is_after(measure, @after, row)
}

pub spec fn Counts.is_lettered(self, query: Query, row: Row) -> Bool {
  query.min_letters == 0
    or (row.first_slot < @order.size
      and @letters.of(@order[row.first_slot], row.length) >= query.min_letters)
}

inline fn Counts.has_enough_letters(self, query: Query, row: Row) -> Bool {
  claim result == @is_lettered(query, row)

  query.min_letters == 0 or @letters.count(@order[row.first_slot], row.length) >= query.min_letters
}

// Whether a row has the number of documents that the tally gives, and enough of those and of
// letters.
pub spec fn is_counted(counts: Counts, query: Query, row: Row) -> Bool {
  row.documents == counts.tally.of(row.first_slot, row.end())
    and row.documents >= query.min_documents
    and counts.is_lettered(query, row)
}

// Whether a search may list a row.
pub spec fn Sieve.allows(self, query: Query, row: Row) -> Bool {
  is_counted(@counts, query, row) and (@scope is not :band(band) or band.has(query.measure, row))
}

// Whether a search has to account for a row.
pub spec fn Sieve.wants(self, query: Query, row: Row) -> Bool {
  @allows(query, row) and match @scope {
    :all => true
    :sample(_) => false
    :band(band) => not band.cover.overlaps(band.order, row)
  }
}

// Whether the suffixes in `first..end` all start on a covered byte, as those of a run do once one
// of its repeats is kept. That's far quicker to see than glancing at each of their rows.
pub inline fn Sieve.is_all_covered(self, first: Size, end: Size) -> Bool {
  claim if result {
    every query: Query {
      every row: Row {
        if row.length > 0 and first <= row.first_slot < row.end() <= end { not @wants(query, row) }
      }
    }
  }

  @scope is :band(band) and band.cover.has_all(band.order[first..end])
}

pub spec fn is_at(row: Row, length: Int, first: Int, end: Int) -> Bool {
  row.length == length and row.first_slot == first and row.end() == end
}

pub inline fn Sieve.offer(self, length: u32, first: u32, end: Size, edit found: Shortlist) {
  proved require first < end and every row in found.rows() { not is_at(row, length, first, end) }
  claim found.query == old found.query and found.length_to_reach >= old found.length_to_reach
  claim every row in found.rows() {
    (old found).rows().has(row)
      or (is_at(row, length, first, end)
        and length >= old found.length_to_reach
        and @allows(found.query, row))
  }

  claim every row: Row {
    if (old found).accounts_for(row)
        or (is_at(row, length, first, end) and @wants(found.query, row)) {
      found.accounts_for(row)
    }
  }

  if length < found.length_to_reach { return }
  documents = @counts.tally.documents_in(first, end)
  row = Row { length, count: u32(end - first), first_slot: first, documents }
  if documents < found.query.min_documents { return }
  is_in_scope = match @scope {
    :all => true
    :sample(highest) => hash(row) <= highest
    :band(band) => band.has(found.query.measure, row)
  }

  // The cheaper tests come first. Nothing covers a run with no letters, so a glance at each of its
  // rows would be wasted.
  if not is_in_scope or not found.would_take(row) { return }
  if not @counts.has_enough_letters(found.query, row) { return }
  if @scope is :band(band) and band.cover.overlaps_at_a_glance(band.order, row) { return }
  found.offer(row)
}

inline fn hash(row: Row) -> u32 { (row.first_slot *% 0x85eb_ca6b +% row.length) *% 0x9e37_79b1 }
