// One pass of a sample sort. Some keys are chosen as splitters, and each gets a piece for the items
// that have exactly that key, and one for those just below it. A key that many items share, as in
// repetitive text, is almost sure to be chosen, so those need no sorting.

import hint
import sorted/numbers
import ./bins

const max_splitters = 4095
const samples_per_splitter = 8
const lanes = 8
const keys_at_once = 512

// The keys rise, and are padded with the highest key to a power of two. Piece `2 * n` is for what's
// between keys `n - 1` and `n`, and piece `2 * n + 1` is for key `n`. `tree` has the same keys as a
// search tree, where the children of node `n` are `2 * n` and `2 * n + 1`.
pub type Splitters { keys: List<u64>, tree: List<u64> }

// Aims for pieces of about `piece_size`, among `count` items.
pub fn Splitters.choose(count: Size, piece_size: Size, key_at: fn(Int) -> u64) -> Splitters {
  require count > 0, piece_size > 0

  wanted = min(count.ceil_div(piece_size), max_splitters)
  var sample = List.filled_by(wanted * samples_per_splitter, number => {
    // Steps of the golden ratio spread evenly, and don't fall in with a period of the text.
    fraction = u64(number + 1) *% 0x9e37_79b9_7f4a_7c15
    key_at(Int(fraction.mul_high(u64(count))))
  })

  numbers.sort_u64s(edit sample)
  var keys = sample.chunks(samples_per_splitter).map(chunk => chunk[samples_per_splitter / 2])
  keys.dedup()
  levels = keys.size.bit_width()
  keys.grow_to(1 << levels, u64.max_value())
  tree = List.filled_by(keys.size, node => {
    if node == 0 {
      0
    } else {
      keys[((2 * node + 1) << (levels - node.bit_width())) - keys.size - 1]
    }
  })

  Splitters { keys, tree }
}

pub fn Splitters.piece_count(self) -> Size { 2 * @keys.size }

// Whether all the items of a piece have the same key.
pub fn has_one_key(piece: Size) -> Bool { piece % 2 == 1 }

// Puts the items in order of piece, keeping their order within each. Returns where each piece
// starts, and then where the last one ends. `fetch_keys` fills in the keys of the first few items
// that it's given.
pub inline fn Splitters.sort(
  self,
  edit items: [u32],
  fetch_keys: pure fn([u32], edit [u64]),
) -> List<u32> {
  var pieces = List.filled(items.size, u16(0))
  var keys = List.filled(min(items.size, keys_at_once), u64(0))
  for first in 0..items.size by keys_at_once {
    count = min(keys_at_once, items.size - first)
    fetch_keys(items[first..], edit keys[..count])
    @classify_all(keys[..count], edit pieces[first..first + count])
  }

  sort_by_piece(edit items, pieces, @piece_count())
}

fn sort_by_piece(edit items: [u32], pieces: [u16], piece_count: Size) -> List<u32> {
  require pieces.size == items.size

  if pieces.first() is some(first) and pieces.all(piece => piece == first) {
    return List.filled_by(piece_count + 1, piece => if piece > first { u32(items.size) } else { 0 })
  }

  unsorted = copy items
  bins.sort(unsorted, edit items, piece_count, at => pieces[at])
}

// This isn't `simd`, since moving the searches' nodes in and out of vectors is far slower.
fn Splitters.classify_all(self, keys: [u64], edit pieces: [u16]) {
  require 0 < keys.size == pieces.size

  hint.no_inline()
  if keys.all(key => key == keys[0]) {
    @classify<1>(keys[..1], edit pieces[..1])
    pieces.fill(pieces[0])
    return
  }

  for at in 0..keys.size / lanes {
    @classify<lanes>(keys.chunk(at, lanes), edit pieces.chunk(at, lanes))
  }

  for at in keys.size / lanes * lanes..keys.size {
    @classify<1>(keys.chunk(at, 1), edit pieces.chunk(at, 1))
  }
}

// The searches run side by side and have no branch that depends on a key, so that none waits for
// another.
inline fn Splitters.classify<count>(self, keys: [u64], edit pieces: [u16]) {
  require keys.size == count, pieces.size == count

  tree = @tree[..]
  var nodes = [1; count]
  for _ in 1..tree.size.bit_width() {
    for k in 0..count { nodes[k] = Int(tree[nodes[k]] < keys[k]) + 2 * nodes[k] }
  }

  for k in 0..count {
    below = nodes[k] - tree.size
    pieces[k] = u16(Int(@keys[below] == keys[k]) + 2 * below)
  }
}
