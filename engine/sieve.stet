// Decides which of the repeats that a search finds are offered to its shortlist.

import ./cover { Cover }
import ./ranking { Query, Row, Shortlist }
import ./tally { Tally }

pub data Sieve { tally: read Tally, progress: Progress? = none }

// A distinct report has dealt with every repeat down to `last`.
pub data Progress { last: Row, cover: read Cover, order: [u32] }

// Whether a row has the number of documents that the tally gives, and that's enough.
pub spec fn is_counted(tally: Tally, query: Query, row: Row) -> Bool {
  row.documents == tally.of(row.first_slot, row.end()) and row.documents >= query.min_documents
}

// Whether a search may list a row.
pub spec fn Sieve.allows(self, query: Query, row: Row) -> Bool {
  is_counted(@tally, query, row)
    and (@progress is not some(progress) or query.measure.ranks_above(progress.last, row))
}

// Whether a search has to account for a row.
pub spec fn Sieve.wants(self, query: Query, row: Row) -> Bool {
  @allows(query, row)
    and (@progress is not some(progress) or not progress.cover.overlaps(progress.order, row))
}

pub spec fn is_at(row: Row, length: Int, first: Int, end: Int) -> Bool {
  row.length == length and row.first_slot == first and row.end() == end
}

pub inline fn Sieve.offer(self, length: u32, first: u32, end: Size, edit found: Shortlist) {
  proved require first < end and every row in found.rows() { not is_at(row, length, first, end) }
  claim found.query == old found.query and found.length_to_reach >= old found.length_to_reach
  claim every row in found.rows() {
    (old found).rows().has(row)
      or (is_at(row, length, first, end)
        and length >= old found.length_to_reach
        and @allows(found.query, row))
  }

  claim every row: Row {
    if (old found).accounts_for(row)
        or (is_at(row, length, first, end) and @wants(found.query, row)) {
      found.accounts_for(row)
    }
  }

  if length < found.length_to_reach { return }
  documents = @tally.documents_in(first, end)
  row = Row { length, count: u32(end - first), first_slot: first, documents }
  if documents < found.query.min_documents { return }
  if @progress is some(progress) {
    if not (found.would_take(row) and found.query.measure.ranks_above(progress.last, row)) {
      return
    }

    if progress.cover.overlaps_at_a_glance(progress.order, row) { return }
  }

  found.offer(row)
}
