// Decides how a search is cut up among threads. More parts share the work better, but each has a
// shortlist of its own, which may fill with `limit` rows. No answer depends on this.

import ./sieve { Scope }
import ./tuning { Tuning }

const max_parts = 64

// In all, the shortlists of a plain report have room for this many times its limit, and for
// `spare_rows` more.
const least_parts = 4
const spare_rows = 64_000

// With this many slots in a part for each row of a distinct report's batch, the shortlists take at
// most four bytes for each byte of text, even if the sample misleads.
const slots_per_row = 4

// Returns how many of the slots each part has.
pub fn size(slots: Size, scope: Scope, limit: Size, tuning: Tuning) -> Size {
  claim result > 0

  to_save_memory = match scope {
    :all => slots.ceil_div(least_parts + spare_rows / max(limit, 1))
    :band(_) => slots_per_row * limit
    // A sample has too few rows to matter.
    :sample(_) => 0
  }

  max(to_save_memory, max(slots.ceil_div(max_parts), tuning.block))
}
