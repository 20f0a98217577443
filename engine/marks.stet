// A mark is a byte for each slot, which says how its suffix relates to the previous slot's. Its low
// bits are the number of bytes that they share, or at least `tied` if their prefixes can't tell.

import masks
import parallel
import ./corpus { Corpus }
import ./prefixes
import ./slots { Span }

pub const tied: u8 = prefixes.goes_on

// This bit is set unless the same byte comes before both suffixes.
pub const left_break: u8 = 128

// No byte comes before the start of a document.
pub fn follow_same_byte(corpus: Corpus, a: Size, b: Size) -> Bool {
  a > 0
    and b > 0
    and corpus.text[a - 1] == corpus.text[b - 1]
    and corpus.place(a).offset > 0
    and corpus.place(b).offset > 0
}

pub inline fn code_of(mark: u8) -> u8 { mark & ~left_break }
pub inline fn is_tied(mark: u8) -> Bool { code_of(mark) >= tied }

// Returns a bit for each of the 64 slots from `start` on, which is set if its mark passes the test.
pub inline fn bits_where(marks: [u8], start: Size, passes: pure fn(u8) -> Bool) -> u64 {
  rest = marks[start..]
  if rest.size >= 64 { return masks.bitmask_x64(k => passes(rest[k])) }
  var bits: u64 = 0
  for k, mark in rest { bits |= u64(passes(mark)) << k }
  bits
}

// Returns the groups of tied suffixes that start in a block, however far they run.
pub simd fn groups_in(marks: [u8], block: Span) -> List<Span> {
  var groups = List<Span>()
  for first in Int(block.start)..Int(block.end) by 64 {
    starts = ~bits_where(marks, first, is_tied) & bits_where(marks, first + 1, is_tied)
    slots.each_set(starts, first, block.end, start => {
      var end = start + 1
      loop {
        run = (~bits_where(marks, end, is_tied)).trailing_zeros()
        end += run
        if run < 64 { break }
      }

      groups.push(Span(start, end))
    })
  }

  groups
}

// Returns the slots of a block whose suffixes were tied with the previous slot's.
pub simd fn tied_slots(marks: [u8], block: Span) -> List<u32> {
  var found = List<u32>()
  for first in Int(block.start)..Int(block.end) by 64 {
    slots.each_set(
      bits_where(marks, first, is_tied),
      first,
      block.end,
      slot => found.push(u32(slot)),
    )
  }

  found
}

// Cuts the slots into parts of about `size`, without cutting a group, and returns their bounds.
pub fn bounds_between_groups(marks: [u8], size: Size) -> List<Int> {
  starts = parallel.map(Span(0, marks.size).cut(size), block => {
    marks[block.start..block.end].find_where(mark => not is_tied(mark)).map(at => block.start + at)
  })

  starts.filter_map(start => start) + [marks.size]
}

// A group is mixed unless the same byte comes before all of its members. Sorting it can move its
// left breaks, so this gives it one at each of its tied slots.
pub fn mark_mixed_groups(edit marks: [u8], part_size: Size) {
  parallel.parts(edit marks, bounds_between_groups(marks, part_size), (_, edit part) => {
    for group in groups_in(part, Span(0, part.size)) {
      edit rest = part[group.start + 1..group.end]
      if rest.any(is_mixed) { rest.fill(tied | left_break) }
    }
  })
}

pub inline fn is_mixed(mark: u8) -> Bool { mark >= (tied | left_break) }
