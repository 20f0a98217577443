// Sorts items into numbered bins. A thread may only write its own part of a list, so this is how it
// hands items to the threads that own the other parts.

// `starts` has where each bin starts in `items`, and then where the last one ends.
pub type Bins<Item: Plain> { items: List<Item>, starts: List<u32> }

pub inline fn Bins.of(items: [Item], bin_count: Size, bin_of: pure fn(Item) -> Int) -> Bins<Item> {
  var sorted = copy items
  starts = sort(items, edit sorted, bin_count, at => bin_of(items[at]))
  Bins { items: sorted, starts }
}

pub inline fn Bins.get(self, bin: Int) -> [Item] { @items[@starts[bin]..@starts[bin + 1]] }

// Copies the items to `sorted` in order of bin, keeping their order within each. Returns where each
// bin starts, and then where the last one ends.
pub inline fn sort<Item: Plain>(
  items: [Item],
  edit sorted: [Item],
  bin_count: Size,
  bin_at: pure fn(Int) -> Int,
) -> List<u32> {
  require sorted.size == items.size

  // Each bin's cursor is one place on, so it ends up as the start of the next bin.
  var starts = List.filled(bin_count + 1, u32(0)), total: u32 = 0
  edit cursors = starts[1..]

  // Taking four items at a time, with the loads first, keeps each from waiting for the last's
  // store.
  whole = items.size - items.size % 4
  for at in 0..items.size - 3 by 4 {
    (a, b, c, d) = (bin_at(at), bin_at(at + 1), bin_at(at + 2), bin_at(at + 3))
    cursors[a] += 1
    cursors[b] += 1
    cursors[c] += 1
    cursors[d] += 1
  }

  for at in whole..items.size { cursors[bin_at(at)] += 1 }
  for edit cursor in cursors { total += replace(edit cursor, total) }
  for at in 0..items.size - 3 by 4 {
    (a, b, c, d) = (bin_at(at), bin_at(at + 1), bin_at(at + 2), bin_at(at + 3))
    first = advance(edit cursors[a])
    second = advance(edit cursors[b])
    third = advance(edit cursors[c])
    fourth = advance(edit cursors[d])
    sorted[first] = items[at]
    sorted[second] = items[at + 1]
    sorted[third] = items[at + 2]
    sorted[fourth] = items[at + 3]
  }

  for at in whole..items.size { sorted[advance(edit cursors[bin_at(at)])] = items[at] }
  starts
}

inline fn advance(edit cursor: u32) -> u32 { replace(edit cursor, cursor + 1) }

// Returns where each of `count` parts starts if they're laid end to end, and then the total size.
pub inline fn bounds(count: Size, size_of: fn(Int) -> Int) -> List<Int> {
  var all: List<Int> = [0]
  for part in 0..count { all.push(all[part] + size_of(part)) }
  all
}
