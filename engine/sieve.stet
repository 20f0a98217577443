// Decides which of the repeats that a search finds are offered to its shortlist.

import ./ranking { Row, Shortlist }
import ./tally { Tally }

pub data Sieve { tally: read Tally }

pub inline fn Sieve.offer(self, length: u32, first: u32, end: Size, edit found: Shortlist) {
  if length < found.length_to_reach { return }
  documents = @tally.documents_in(first, end)
  if documents >= found.query.min_documents {
    found.offer(Row { length, count: u32(end - first), first_slot: first, documents })
  }
}
