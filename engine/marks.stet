// A mark is a byte for each slot, which says how its suffix relates to the previous slot's. Its low
// bits are the number of bytes that they share, or at least `tied` if their prefixes can't tell.
//
// So a group is a slot and the tied slots after it. Once bundles are formed, all of those tied
// slots have the same mark. It has a leader's width or a follower's distance from its leader, and
// has a left break if the group is mixed, which means that no one byte comes before all its
// members.

import masks
import parallel
import ./prefixes
import ./slots { Span }

pub const tied: u8 = prefixes.goes_on

// How many groups a bundle can have. Leaders and followers each get half of the tied codes.
pub const max_width = 48

// This bit is set unless the same byte comes before both suffixes.
pub const left_break: u8 = 128

pub inline fn code_of(mark: u8) -> u8 { mark & ~left_break }
pub inline fn is_tied(mark: u8) -> Bool { code_of(mark) >= tied }
pub inline fn is_follower(mark: u8) -> Bool { code_of(mark) >= tied + max_width }
pub inline fn is_leader(mark: u8) -> Bool { is_tied(mark) & (code_of(mark) < tied + max_width) }
pub inline fn is_mixed(mark: u8) -> Bool { mark >= (tied | left_break) }

pub inline fn for_leader(width: Int) -> u8 { u8(width - 1 + tied) }
pub inline fn width_of(leader: u8) -> u32 { code_of(leader) - tied + 1 }
pub inline fn for_follower(distance: Int) -> u8 { u8(distance + tied + max_width) }
pub inline fn distance_of(follower: u8) -> u32 { code_of(follower) - tied - max_width }

// Returns a bit for each of the 64 slots from `start` on, which is set if its mark passes the test.
pub inline fn bits_where(marks: [u8], start: Size, passes: pure fn(u8) -> Bool) -> u64 {
  rest = marks[start..]
  if rest.size >= 64 { return masks.bitmask_x64(k => passes(rest[k])) }
  var bits: u64 = 0
  for k, mark in rest { bits |= u64(passes(mark)) << k }
  bits
}

// Returns the groups that start in a block, however far they run, and whose tied slots pass the
// test.
pub simd fn groups_in(marks: [u8], block: Span, passes: pure fn(u8) -> Bool) -> List<Span> {
  // These are each group's first slot and then its last.
  var edges = List<u32>(), is_open: u64 = 0
  start = first_failing(marks[..block.end], block.start, passes)
  for first in start..Int(block.end) by 64 {
    continues = bits_where(marks, first + 1, passes)
    changes = continues ^ ((continues <<% 1) | is_open)
    slots.each_set(changes, first, block.end, slot => edges.push(u32(slot)))
    is_open = continues >> 63
  }

  if edges.size % 2 == 1 { edges.push(u32(first_failing(marks, block.end, passes) - 1)) }
  List.filled_by(edges.size / 2, at => Span { start: edges[2 * at], end: edges[2 * at + 1] + 1 })
}

inline fn first_failing(marks: [u8], from: Size, passes: pure fn(u8) -> Bool) -> Size {
  var slot = from
  loop {
    run = (~bits_where(marks, slot, passes)).trailing_zeros()
    slot += run
    if run < 64 { return slot }
  }
}

pub inline fn has_mixed(marks: [u8], group: Span) -> Bool {
  first_failing(marks, group.start + 1, mark => is_tied(mark) & (mark < left_break)) < group.end
}

// Returns the tied slots of a block's leaders.
pub simd fn leader_slots(marks: [u8], block: Span) -> List<u32> {
  var found = List<u32>()
  for first in Int(block.start)..Int(block.end) by 64 {
    slots.each_set(
      bits_where(marks, first, is_leader),
      first,
      block.end,
      slot => found.push(u32(slot)),
    )
  }

  found
}

// Cuts the slots into parts of about `size`, without cutting a group, and returns their bounds.
pub fn bounds_between_groups(marks: [u8], size: Size) -> List<Int> {
  starts = parallel.map(Span(0, marks.size).cut(size), block => {
    marks[block.start..block.end].find_where(mark => not is_tied(mark)).map(at => block.start + at)
  })

  starts.filter_map(start => start) + [marks.size]
}
