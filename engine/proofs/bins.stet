// The terms and lemmas for the proof of the counting sort.

part of bins

// How many of the first `done` items are in a bin.
spec fn count_in(keys: [Int], bin: Int, done: Int) -> Int {
  decreases done

  if 0 < done <= keys.size { count_in(keys, bin, done - 1) + Int(keys[done - 1] == bin) } else { 0 }
}

// Where a bin's next item goes, after the first `done` items.
spec fn next_in(keys: [Int], bin: Int, done: Int) -> Int {
  start_of(keys, bin) + count_in(keys, bin, done)
}

spec fn has_counted(keys: [Int], done: Int, counts: [u32]) -> Bool {
  0 <= done <= keys.size
    and (every at in 0..done { 0 <= keys[at] < counts.size })
    and every bin, count in counts { count == count_in(keys, bin, done) }
}

spec fn has_advanced(keys: [Int], done: Int, cursors: [u32]) -> Bool {
  every bin, cursor in cursors { cursor == next_in(keys, bin, done) }
}

spec fn has_placed<Item: Exact>(keys: [Int], done: Int, items: [Item], sorted: [Item]) -> Bool {
  0 <= done <= keys.size == items.size and every at in 0..done {
    0 <= slot_of(keys, at) < sorted.size and identical(sorted[slot_of(keys, at)], items[at])
  }
}

proof fn bin_ends_at_next(keys: [Int], bin: Int) {
  claim next_in(keys, bin, keys.size) == start_of(keys, bin + 1)
}

proof fn slot_is_in_bin(keys: [Int], at: Int) {
  require 0 <= at < keys.size
  claim start_of(keys, keys[at]) <= slot_of(keys, at) < start_of(keys, keys[at] + 1)
}

proof fn starts_grow(keys: [Int], bin: Int, later: Int) {
  claim if bin <= later { start_of(keys, bin) <= start_of(keys, later) }
}

proof fn slots_differ(keys: [Int]) {
  claim every b in 0..keys.size {
    every a in 0..b { slot_of(keys, a) != slot_of(keys, b) }
  } by {
    slot_is_in_bin(keys, a)
    slot_is_in_bin(keys, b)
    starts_grow(keys, keys[b] + 1, keys[a])
  }
}

proof fn bin_has_its_items<Item: Exact>(
  keys: [Int],
  items: [Item],
  sorted: [Item],
  bin: Int,
  done: Int,
  is_in_bin: fn(Item) -> Bool,
) {
  require has_placed(keys, items.size, items, sorted), 0 <= done <= items.size == sorted.size
  require every at, item in items { is_in_bin(item) == (keys[at] == bin) }
  decreases done
  claim 0 <= start_of(keys, bin) <= next_in(keys, bin, done) <= sorted.size
  claim identical(
    sorted[start_of(keys, bin)..next_in(keys, bin, done)],
    items[..done].filter(is_in_bin),
  )

  if done > 0 {
    bin_has_its_items(keys, items, sorted, bin, done - 1, is_in_bin)
  }
}
