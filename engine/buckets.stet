// Sorts a few thousand suffixes by their prefixes, on one thread. Most prefixes in real text are
// copies, so a hash table finds the different ones, and only those are sorted.

import sorted/numbers
import ./marks { left_break }
import ./prefixes { Prefix }

// Each suffix takes two lines of the cache, so this is shorter than the usual distance.
const fetch_ahead = 24

// A suffix's position, the Length of its prefix, and whether it's the whole of its document.
pub data Suffix { position: u32, length: u8, starts_document: Bool }

// Stands for the byte before the start of a document.
const no_byte: u16 = 256

// Writes the positions to `order`, with equal prefixes in the order given, and writes their marks.
// The first mark is left for the caller, who knows what's before it.
pub simd fn sort(text: [u8], suffixes: [Suffix], edit order: [u32], edit marks: [u8]) {
  require 0 < suffixes.size, order.size == suffixes.size, marks.size == suffixes.size

  census = Census.of(text, suffixes)
  kinds = census.kinds[..]
  var tallies = kinds.map(kind => Tally { slot: 0, mark: prefixes.length_of(kind) })
  for member in census.members { tallies[member.kind].slot += 1 }

  sorted_kinds = in_order(kinds)
  var total: u32 = 0
  for kind in sorted_kinds { total += replace(edit tallies[kind].slot, total) }

  var befores = List.filled(suffixes.size, u16(0))
  for at, member in census.members {
    edit tally = tallies[member.kind]
    slot = tally.slot
    tally.slot = slot + 1
    order[slot] = suffixes[at].position
    marks[slot] = tally.mark
    befores[slot] = member.before
  }

  for at in 1..sorted_kinds.size {
    (last, kind) = (sorted_kinds[at - 1], sorted_kinds[at])
    marks[tallies[last].slot] = prefixes.shared_length(kinds[last], kinds[kind])
  }

  for slot in 1..marks.size {
    breaks = (befores[slot] != befores[slot - 1]) | (befores[slot] == no_byte)
    marks[slot] |= if breaks { left_break } else { 0 }
  }
}

// Where a kind's next member goes, and its mark if it isn't the first.
type Tally { slot: u32, mark: u8 }

// `kinds` has each different prefix, and `members` has each suffix's kind and the byte before it.
type Census { kinds: List<Prefix>, members: List<Member> }
type Member { kind: u32, before: u16 }

simd fn Census.of(text: [u8], suffixes: [Suffix]) -> Census {
  // A cell has 0, or one more than the number of a kind.
  table_bits = suffixes.size.bit_width() + 1
  var cells = List.filled(1 << table_bits, u32(0)), kinds = List<Prefix>()
  var members = List.filled(suffixes.size, Member { kind: 0, before: 0 })
  kinds.reserve(suffixes.size)
  for at, suffix in suffixes {
    if at + fetch_ahead < suffixes.size {
      ahead = Int(suffixes[at + fetch_ahead].position)
      text.prefetch(ahead - 1)
      text.prefetch(ahead + prefixes.width)
    }

    prefix = prefixes.load(text, suffix.position, suffix.length)
    var cell = Int(hash(prefix) >> (64 - table_bits))
    loop {
      if cells[cell] == 0 {
        kinds.push(prefix)
        cells[cell] = u32(kinds.size)
        break
      }

      if prefixes.are_equal(kinds[cells[cell] - 1], prefix) { break }
      cell = (cell + 1) & (cells.size - 1)
    }

    before = if suffix.starts_document { no_byte } else { u16(text[suffix.position - 1]) }
    members[at] = Member { kind: cells[cell] - 1, before }
  }

  Census { kinds, members }
}

inline fn hash(prefix: Prefix) -> u64 {
  var mixed: u64 = 0
  for word in prefix {
    mixed = (mixed.rotate_left(29) ^ word) *% 0x9e37_79b9_7f4a_7c15
  }

  mixed
}

// Returns the numbers of some prefixes, which all differ, in the order of the prefixes.
simd fn in_order(kinds: [Prefix]) -> List<u32> {
  // A key is a kind's number, below as many bits of its prefix as fit.
  number_bits = kinds.size.bit_width()
  number_mask = (u64(1) << number_bits) - 1
  var keys = List.filled_by(kinds.size, kind => u64(kind)), pending = List<(Int, Int)>()
  if keys.size > 1 { pending.push((0, keys.size)) }
  while pending.pop() is some((start, end)) {
    edit part = keys[start..end]
    first = kinds[Int(part[0] & number_mask)]
    var differences: Prefix = [0; 4]
    for key in part[1..] {
      other = kinds[Int(key & number_mask)]
      for k in 0..4 { differences[k] |= first[k] ^ other[k] }
    }

    skipped = prefixes.shared_bits(differences, [0; 4])
    for edit key in part {
      kind = key & number_mask
      key = (prefixes.bits_after(kinds[Int(kind)], skipped) & ~number_mask) | kind
    }

    if part.size == 2 {
      (part[0], part[1]) = (min(part[0], part[1]), max(part[0], part[1]))
      continue
    }

    numbers.sort_u64s(edit part)
    var run_start = 0
    for at in 1..=part.size {
      if at < part.size and (part[at] ^ part[at - 1]) <= number_mask { continue }
      if at - run_start > 1 { pending.push((start + run_start, start + at)) }
      run_start = at
    }
  }

  keys.map(key => u32(key & number_mask))
}
