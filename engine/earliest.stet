// Finds the first few positions of each row in a report.
//
// In a run, each row holds the next, and reading them all would take quadratic time. So the inner
// rows go first, and an outer one takes their answers in place of reading their slots again.

import sorted/numbers
import ./ranking { Row }
import ./tuning { Tuning }

pub spec fn lowest_of(positions: [u32], limit: Int) -> [u32] {
  numbers.sorted_copy(positions)[..max(min(limit, positions.size), 0)]
}

// Returns the lowest `limit` positions of each row, in order.
pub fn in_each(order: [u32], rows: [Row], limit: Size, tuning: Tuning) -> List<List<u32>> {
  claim result.size == rows.size and every at, row in rows {
    row.end() <= order.size and result[at] == lowest_of(order[row.first_slot..row.end()], limit)
  }

  // `outermost` has the finished rows that no other finished row holds, from left to right.
  var found = List.filled(rows.size, List<u32>()), outermost = List<Int>()
  for at in rows.sorted_indexes((a, b) => (a.end(), a.count) < (b.end(), b.count)) {
    first = Int(rows[at].first_slot)
    var lowest = List<u32>(), from = rows[at].end()
    while outermost.last() is some(inner)
        and first <= rows[inner].first_slot
        and rows[inner].end() <= from {
      add(edit lowest, order[rows[inner].end()..from], limit, tuning)
      add(edit lowest, found[inner], limit, tuning)
      from = rows[inner].first_slot
      _ = outermost.pop()
    }

    add(edit lowest, order[first..from], limit, tuning)
    trim(edit lowest, limit)
    found[at] = copy lowest[..]
    outermost.push(at)
  }

  found
}

// It only trims once that would drop half of the list, so that a large limit takes few sorts.
fn add(edit lowest: List<u32>, positions: [u32], limit: Size, tuning: Tuning) {
  for chunk in positions.chunks(min(tuning.batch(), 1024)) {
    lowest.extend(chunk)
    if lowest.size / 2 > limit { trim(edit lowest, limit) }
  }
}

fn trim(edit lowest: List<u32>, limit: Size) {
  numbers.sort_u32s(edit lowest)
  lowest.truncate(limit)
}
