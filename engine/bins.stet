// Sorts items into numbered bins. A thread may only write its own part of a list, so this is how it
// hands items to the threads that own the other parts.

// Items are handled this many at a time, with the loads first. Many virtual machines won't let a
// load pass a store whose address isn't known yet, so otherwise each item would wait for the last.
const stride = 8

// `starts` has where each bin starts in `items`, and then where the last one ends.
pub type Bins<Item: Plain> { items: List<Item>, starts: List<u32> }

pub inline fn Bins.of(items: [Item], bin_count: Size, bin_of: pure fn(Item) -> Int) -> Bins<Item> {
  var sorted = copy items
  starts = sort(items, edit sorted, bin_count, at => bin_of(items[at]))
  Bins { items: sorted, starts }
}

pub inline fn Bins.get(self, bin: Int) -> [Item] { @items[@starts[bin]..@starts[bin + 1]] }

// Copies the items to `sorted` in order of bin, keeping their order within each. Returns where each
// bin starts, and then where the last one ends.
pub inline fn sort<Item: Plain>(
  items: [Item],
  edit sorted: [Item],
  bin_count: Size,
  bin_at: pure fn(Int) -> Int,
) -> List<u32> {
  require sorted.size == items.size

  // Each bin's cursor is one place on, so it ends up as the start of the next bin.
  var starts = List.filled(bin_count + 1, u32(0)), total: u32 = 0
  edit cursors = starts[1..]
  whole = items.size - items.size % stride
  var next = [0; stride]
  for first in 0..whole by stride {
    for k in 0..stride { next[k] = bin_at(first + k) }
    for k in 0..stride { cursors[next[k]] += 1 }
  }

  for at in whole..items.size { cursors[bin_at(at)] += 1 }
  for edit cursor in cursors { total += replace(edit cursor, total) }
  for first in 0..whole by stride {
    for k in 0..stride { next[k] = bin_at(first + k) }
    for k in 0..stride { next[k] = advance(edit cursors[next[k]]) }
    for k in 0..stride { sorted[next[k]] = items[first + k] }
  }

  for at in whole..items.size { sorted[advance(edit cursors[bin_at(at)])] = items[at] }
  starts
}

inline fn advance(edit cursor: u32) -> u32 { replace(edit cursor, cursor + 1) }

// Returns where each of `count` parts starts if they're laid end to end, and then the total size.
pub inline fn bounds(count: Size, size_of: fn(Int) -> Int) -> List<Int> {
  var all: List<Int> = [0]
  for part in 0..count { all.push(all[part] + size_of(part)) }
  all
}
