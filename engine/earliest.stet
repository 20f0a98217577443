// Finds the first few positions of each row in a report.
//
// In a run, each row holds the next, and reading them all would take quadratic time. So the inner
// rows go first, and an outer one takes their answers in place of reading their slots again.

part proofs/earliest

import sorted/numbers
import ./rows { Row }
import ./tuning { Tuning }

// Sorting takes less time for each position in a short list.
const largest_chunk = 1024

pub spec fn lowest_of(positions: [u32], limit: Int) -> [u32] {
  numbers.sorted_copy(positions)[..max(min(limit, positions.size), 0)]
}

// Returns the lowest `limit` positions of each row, in order.
pub fn in_each(order: [u32], rows: [Row], limit: Size, tuning: Tuning) -> List<List<u32>> {
  require every row in rows { row.end() <= order.size }
  claim result.size == rows.size and every at, row in rows {
    result[at] == lowest_of(order[row.first_slot..row.end()], limit)
  }

  // `outermost` has the finished rows that no other finished row holds, from left to right.
  var found = List.filled(rows.size, List<u32>()), outermost = List<Int>()
  inner_first = rows.sorted_indexes((a, b) => (a.end(), a.count) < (b.end(), b.count))
  for done, at in inner_first {
    invariant every each in 0..done { is_done(order, rows, limit, found, inner_first[each]) }
    invariant every each in outermost { is_done(order, rows, limit, found, each) }

    (first, end) = (Int(rows[at].first_slot), rows[at].end())
    var lowest = List<u32>(), from = end
    while outermost.last() is some(inner)
        and first <= rows[inner].first_slot
        and rows[inner].end() <= from {
      invariant every each in outermost { is_done(order, rows, limit, found, each) }
      invariant first <= from <= end and stands_for(lowest, order[from..end], limit)

      (inner_start, inner_end) = (Int(rows[inner].first_slot), rows[inner].end())
      add(edit lowest, order[inner_end..from], limit, tuning)
      add(edit lowest, found[inner], limit, tuning)
      proof lowest_stand_for_all(order[inner_start..inner_end], limit)
      from = inner_start
      _ = outermost.pop()
    }

    add(edit lowest, order[first..from], limit, tuning)
    proof have_the_same_lowest(lowest, order[first..end], limit)
    trim(edit lowest, limit)
    found[at] = copy lowest[..]
    outermost.push(at)
  }

  found
}

// It only trims once that would drop half of the list, so that a large limit takes few sorts.
fn add(edit lowest: List<u32>, positions: [u32], limit: Size, tuning: Tuning) {
  claim has_added(old lowest, positions, limit, lowest)

  var done = 0
  while done < positions.size {
    invariant 0 <= done <= positions.size
      and has_added(old lowest, positions[..done], limit, lowest)

    end = min(done + min(tuning.batch(), largest_chunk), positions.size)
    lowest.extend(positions[done..end])
    proof lowest_stand_for_all(lowest, limit)
    if lowest.size / 2 > limit { trim(edit lowest, limit) }
    done = end
  }
}

fn trim(edit lowest: List<u32>, limit: Size) {
  claim lowest == lowest_of(old lowest, limit)

  numbers.sort_u32s(edit lowest)
  lowest.truncate(limit)
}
