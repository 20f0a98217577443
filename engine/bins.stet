// Sorts items into numbered bins. A thread may only write its own part of a list, so this is how it
// hands items to the threads that own the other parts.

part proofs/bins

// Bins often go by the high bits of a position. This is how many of the low bits they ignore.
pub type Shift = Int where 0 <= it <= 52

// Where a bin starts, if each item is in the bin that `keys` gives.
pub spec fn start_of(keys: [Int], bin: Int) -> Int { keys.count(key => key < bin) }

// Where an item goes.
pub spec fn slot_of(keys: [Int], at: Int) -> Int {
  require 0 <= at < keys.size

  next_in(keys, keys[at], at)
}

// `starts` has where each bin starts in `items`, and then where the last one ends.
pub type Bins<Item: Plain> { items: List<Item>, starts: List<u32> }

pub inline fn Bins.of(items: [Item], bin_count: Size, bin_of: pure fn(Item) -> Int) -> Bins<Item> {
  spec keys = range_list(0, items.size).map(at => bin_of(items[at]))
  claim every item in items { 0 <= bin_of(item) < bin_count }
  claim every bin in 0..bin_count {
    identical(result.contents(bin), items.filter(item => bin_of(item) == bin))
  }

  var sorted = copy items
  starts = sort(items, edit sorted, bin_count, at => bin_of(items[at]))
  prove every bin in 0..bin_count {
    starts[bin] <= starts[bin + 1] <= sorted.size
      and identical(sorted[starts[bin]..starts[bin + 1]], items.filter(item => bin_of(item) == bin))
  } by {
    bin_ends_at_next(keys, bin)
    bin_has_its_items(keys, items, sorted, bin, items.size, item => bin_of(item) == bin)
  }

  Bins { items: sorted, starts }
}

pub spec fn Bins.contents(self, bin: Int) -> [Item] {
  if 0 <= bin < @starts.size - 1 and @starts[bin] <= @starts[bin + 1] <= @items.size {
    @items[@starts[bin]..@starts[bin + 1]]
  } else {
    []
  }
}

pub inline fn Bins.get(self, bin: Int) -> [Item] {
  claim identical(result, @contents(bin))

  @items[@starts[bin]..@starts[bin + 1]]
}

// Copies the items to `sorted` in order of bin, keeping their order within each. Returns where each
// bin starts, and then where the last one ends.
pub inline fn sort<Item: Plain>(
  items: [Item],
  edit sorted: [Item],
  bin_count: Size,
  bin_at: pure fn(Int) -> Int,
) -> List<u32> {
  require sorted.size == items.size
  spec keys = range_list(0, items.size).map(at => bin_at(at))
  claim every key in keys { 0 <= key < bin_count }
  claim result.size == bin_count + 1 and every bin, start in result { start == start_of(keys, bin) }
  claim has_placed(keys, items.size, items, sorted)

  // Each bin's cursor is one place on, so it ends up as the start of the next bin.
  var starts = List.filled(bin_count + 1, u32(0)), total: u32 = 0
  edit cursors = starts[1..]
  count_items(items.size, edit cursors, bin_at)
  for bin, edit cursor in cursors {
    invariant total == start_of(keys, bin)

    proof bin_ends_at_next(keys, bin)
    total += replace(edit cursor, total)
  }

  deal(items, edit sorted, edit cursors, bin_at)
  starts
}

// Taking four items at a time, with the loads first, keeps each from waiting for the last's store.
inline fn count_items(size: Size, edit counts: [u32], bin_at: pure fn(Int) -> Int) {
  spec keys = range_list(0, size).map(at => bin_at(at))
  proved require every count in counts { count == 0 }
  claim has_counted(keys, size, counts)

  for four in 0..size / 4 {
    invariant has_counted(keys, 4 * four, counts)

    at = 4 * four
    (a, b, c, d) = (bin_at(at), bin_at(at + 1), bin_at(at + 2), bin_at(at + 3))
    counts[a] += 1
    prove has_counted(keys, at + 1, counts)
    counts[b] += 1
    counts[c] += 1
    counts[d] += 1
  }

  for at in size / 4 * 4..size {
    invariant has_counted(keys, at, counts)

    counts[bin_at(at)] += 1
  }
}

inline fn deal<Item: Plain>(
  items: [Item],
  edit sorted: [Item],
  edit cursors: [u32],
  bin_at: pure fn(Int) -> Int,
) {
  spec keys = range_list(0, items.size).map(at => bin_at(at))
  proved require has_advanced(keys, 0, cursors)
  claim has_advanced(keys, items.size, cursors) and has_placed(keys, items.size, items, sorted)

  proof slots_differ(keys)
  for four in 0..items.size / 4 {
    invariant has_advanced(keys, 4 * four, cursors) and has_placed(keys, 4 * four, items, sorted)

    at = 4 * four
    (a, b, c, d) = (bin_at(at), bin_at(at + 1), bin_at(at + 2), bin_at(at + 3))
    prove a == keys[at] and b == keys[at + 1] and c == keys[at + 2] and d == keys[at + 3]
    first = advance(edit cursors[a])
    prove first == slot_of(keys, at) and has_advanced(keys, at + 1, cursors)
    second = advance(edit cursors[b])
    prove second == slot_of(keys, at + 1) and has_advanced(keys, at + 2, cursors)
    third = advance(edit cursors[c])
    prove third == slot_of(keys, at + 2) and has_advanced(keys, at + 3, cursors)
    fourth = advance(edit cursors[d])
    prove fourth == slot_of(keys, at + 3) and has_advanced(keys, at + 4, cursors)
    sorted[first] = items[at]
    prove has_placed(keys, at + 1, items, sorted)
    sorted[second] = items[at + 1]
    prove has_placed(keys, at + 2, items, sorted)
    sorted[third] = items[at + 2]
    prove has_placed(keys, at + 3, items, sorted)
    sorted[fourth] = items[at + 3]
  }

  for at in items.size / 4 * 4..items.size {
    invariant has_advanced(keys, at, cursors) and has_placed(keys, at, items, sorted)

    sorted[advance(edit cursors[bin_at(at)])] = items[at]
  }
}

inline fn advance(edit cursor: u32) -> u32 { replace(edit cursor, cursor + 1) }

// Returns where each of `count` parts starts if they're laid end to end, and then the total size.
pub inline fn bounds(count: Size, size_of: pure fn(Int) -> Int) -> List<Int> {
  claim result.size == count + 1 and result[0] == 0
  claim every part in 0..count { result[part + 1] == result[part] + size_of(part) }

  var all: List<Int> = [0]
  for part in 0..count { all.push(all[part] + size_of(part)) }
  all
}
