// Sorts a few thousand suffixes by their prefixes, on one thread. Most prefixes in real text are
// copies, so a hash table finds the different ones, and only those are sorted.

import sorted/numbers
import ./bins
import ./marks { left_break }
import ./prefixes { Prefix }

// Each suffix takes two lines of the cache, so this is shorter than the usual distance.
const fetch_ahead = 24

// How many prefixes are hashed before any is looked up.
const hashes_at_once = 128

// A lookup gives up after this many cells, so that text which is made to collide isn't slow.
const max_probes = 32

// A suffix's position, the Length of its prefix, and the byte before it. Until that byte has been
// read, `before` is 0.
pub data Suffix { position: u32, length: u16, before: u16 }

// Stands for the byte before the start of a document.
pub const no_byte: u16 = 256

// Writes the positions to `order`, with equal prefixes in the order given, and writes their marks.
// The suffixes are those of `text`, in order of position. The first mark is left for the caller,
// who knows what's before it.
pub fn sort(text: [u8], take suffixes: List<Suffix>, edit order: [u32], edit marks: [u8]) {
  require 0 < suffixes.size, order.size == suffixes.size, marks.size == suffixes.size
  require suffixes[suffixes.size - 1].position < text.size

  Census { kinds, kind_of } = Census.of(text, edit suffixes)
  sorted_kinds = in_order(kinds)
  var place_of = List.filled(kinds.size, u32(0))
  for place, kind in sorted_kinds { place_of[kind] = u32(place) }

  var sorted = List.filled(suffixes.size, Suffix { position: 0, length: 0, before: 0 })
  starts = bins.sort(suffixes, edit sorted, kinds.size, at => place_of[kind_of[at]])
  var last = no_byte
  for slot, suffix in sorted {
    order[slot] = suffix.position
    breaks = (suffix.before != last) | (suffix.before == no_byte)
    marks[slot] = u8(suffix.length) | (u8(breaks) * left_break)
    last = suffix.before
  }

  mark_first_members(kinds, sorted_kinds, starts, edit marks)
}

simd fn mark_first_members(kinds: [Prefix], sorted_kinds: [u32], starts: [u32], edit marks: [u8]) {
  lengths = List.filled_by(sorted_kinds.size - 1, at => {
    if sorted_kinds.get(at + fetch_ahead) is some(ahead) { kinds.prefetch(ahead) }
    prefixes.shared_length(kinds[sorted_kinds[at]], kinds[sorted_kinds[at + 1]])
  })

  for at, length in lengths {
    edit mark = marks[starts[at + 1]]
    mark = (mark & left_break) | length
  }
}

// `kinds` has each different prefix, and `kind_of` says which of them each suffix has. A prefix
// that found no room in the table gets a new kind each time.
type Census { kinds: List<Prefix>, kind_of: List<u32> }

// This also reads the byte before each suffix, while it's in the cache.
fn Census.of(text: [u8], edit suffixes: [Suffix]) -> Census {
  // A cell has 0, or one more than the number of a kind.
  table_bits = suffixes.size.bit_width() + 1
  var cells = List.filled(1 << table_bits, u32(0)), kinds = List<Prefix>()
  var kind_of = List.filled(suffixes.size, u32(0))
  var loaded = [[u64(0); 4]; hashes_at_once], homes = [0; hashes_at_once]
  kinds.reserve(suffixes.size)
  for first in 0..suffixes.size by hashes_at_once {
    edit rest = suffixes[first..]
    count = min(rest.size, hashes_at_once)
    for k in 0..count {
      if k + fetch_ahead < rest.size {
        ahead = Int(rest[k + fetch_ahead].position)
        text.prefetch(ahead - 1)
        text.prefetch(ahead + prefixes.width)
      }

      position = Int(rest[k].position)
      prefix = prefixes.load(text, position, rest[k].length)
      if rest[k].before != no_byte { rest[k].before = text[position - 1] }
      home = Int(hash(prefix) >> (64 - table_bits))
      cells.prefetch(home)
      (loaded[k], homes[k]) = (prefix, home)
    }

    for k in 0..count { kinds.prefetch(Int(cells[homes[k]]) - 1) }
    for k in 0..count {
      kind_of[first + k] = find_or_add(edit cells, edit kinds, loaded[k], homes[k])
    }
  }

  Census { kinds, kind_of }
}

inline fn find_or_add(
  edit cells: [u32],
  edit kinds: List<Prefix>,
  prefix: Prefix,
  home: Int,
) -> u32 {
  var cell = home, probes = 0
  while cells[cell] != 0 and probes < max_probes {
    kind = cells[cell] - 1
    if prefixes.are_equal(kinds[kind], prefix) { return kind }
    cell = (cell + 1) & (cells.size - 1)
    probes += 1
  }

  kinds.push(prefix)
  if probes < max_probes { cells[cell] = u32(kinds.size) }
  u32(kinds.size - 1)
}

inline fn hash(prefix: Prefix) -> u64 {
  var mixed: u64 = 0
  for word in prefix {
    mixed = (mixed.rotate_left(29) ^ word) *% 0x9e37_79b9_7f4a_7c15
  }

  mixed
}

// Returns the numbers of some prefixes, in the order of the prefixes and then in their own.
simd fn in_order(kinds: [Prefix]) -> List<u32> {
  // A key is a kind's number, below as many bits of its prefix as fit.
  number_bits = kinds.size.bit_width()
  number_mask = (u64(1) << number_bits) - 1
  var keys = List.filled_by(kinds.size, kind => u64(kind)), pending = List<(Int, Int)>()
  if keys.size > 1 { pending.push((0, keys.size)) }
  while pending.pop() is some((start, end)) {
    edit part = keys[start..end]
    first = kinds[Int(part[0] & number_mask)]
    var differences: Prefix = [0; 4]
    for key in part[1..] {
      other = kinds[Int(key & number_mask)]
      for k in 0..4 { differences[k] |= first[k] ^ other[k] }
    }

    if prefixes.are_equal(differences, [0; 4]) { continue }
    skipped = prefixes.shared_bits(differences, [0; 4])
    for edit key in part {
      kind = key & number_mask
      key = (prefixes.bits_after(kinds[Int(kind)], skipped) & ~number_mask) | kind
    }

    if part.size == 2 {
      (part[0], part[1]) = (min(part[0], part[1]), max(part[0], part[1]))
      continue
    }

    numbers.sort_u64s(edit part)
    var run_start = 0
    for at in 1..=part.size {
      if at < part.size and (part[at] ^ part[at - 1]) <= number_mask { continue }
      if at - run_start > 1 { pending.push((start + run_start, start + at)) }
      run_start = at
    }
  }

  keys.map(key => u32(key & number_mask))
}
