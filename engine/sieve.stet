// Decides which of the repeats that a search finds are offered to its shortlist.

import ./cover { Cover }
import ./ranking { Row, Shortlist }
import ./tally { Tally }

pub data Sieve { tally: read Tally, progress: Progress? = none }

// A distinct report has dealt with every repeat down to `last`.
pub data Progress { last: Row, cover: read Cover, order: [u32] }

pub inline fn Sieve.offer(self, length: u32, first: u32, end: Size, edit found: Shortlist) {
  if length < found.length_to_reach { return }
  documents = @tally.documents_in(first, end)
  row = Row { length, count: u32(end - first), first_slot: first, documents }
  if documents < found.query.min_documents { return }
  if @progress is some(progress) {
    if not (found.would_take(row) and found.query.measure.ranks_above(progress.last, row)) {
      return
    }

    if progress.cover.overlaps_at_a_glance(progress.order, row) { return }
  }

  found.offer(row)
}
