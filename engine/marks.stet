// A mark is a byte for each slot, which says how its suffix relates to the previous slot's. Its low
// bits are the number of bytes that they share, or at least `tied` if their prefixes can't tell.
//
// So a group is a slot and the tied slots after it. Once bundles are formed, all of those tied
// slots have the same mark. It has a leader's width or a follower's distance from its leader, and
// has a left break if the group is mixed, which means that no one byte comes before all its
// members.

import parallel
import ./bit_words { bits_where }
import ./corpus { Corpus }
import ./prefixes
import ./rules
import ./slots { Span }

pub const tied: u8 = prefixes.goes_on

// How many groups a bundle can have. Leaders and followers each get half of the tied codes.
pub const max_width = 48

// This bit is set unless the same byte comes before both suffixes.
pub const left_break: u8 = 128

pub inline fn code_of(mark: u8) -> u8 { mark & ~left_break }
pub inline fn is_tied(mark: u8) -> Bool { code_of(mark) >= tied }
pub inline fn is_follower(mark: u8) -> Bool { code_of(mark) >= tied + max_width }
pub inline fn is_leader(mark: u8) -> Bool { is_tied(mark) & (code_of(mark) < tied + max_width) }
pub inline fn is_mixed(mark: u8) -> Bool { mark >= (tied | left_break) }

pub inline fn for_leader(width: Int) -> u8 { u8(width - 1 + tied) }
pub inline fn width_of(leader: u8) -> u32 { code_of(leader) - tied + 1 }
pub inline fn for_follower(distance: Int) -> u8 { u8(distance + tied + max_width) }
pub inline fn distance_of(follower: u8) -> u32 { code_of(follower) - tied - max_width }

// Whether this is the first round's mark for the suffix at `b`, if the one at `a` comes before it.
pub spec fn describes(mark: u8, corpus: Corpus, a: Int, b: Int) -> Bool {
  (first, second) = (rules.suffix(corpus, a), rules.suffix(corpus, b))
  (mark >= left_break) == not rules.follow_same_byte(corpus, a, b)
    and if rules.are_tied(first, second, prefixes.width) {
      code_of(mark) == tied
    } else {
      code_of(mark) < tied and rules.share(first, second, code_of(mark))
    }
}

// Every width and distance fits beside a left break, and neither is taken for the other.
pub proof fn roles_read_back(width: Int, distance: Int, mixed: u8) {
  require 1 <= width <= max_width, 0 < distance < max_width, mixed == 0 or mixed == left_break

  spec leader = for_leader(width) | mixed
  spec follower = for_follower(distance) | mixed
  claim is_tied(leader) and is_leader(leader) and not is_follower(leader)
  claim is_tied(follower) and is_follower(follower) and not is_leader(follower)
  claim width_of(leader) == width and distance_of(follower) == distance
  claim is_mixed(leader) == (mixed != 0) and is_mixed(follower) == (mixed != 0)
}

// Returns the groups that start in a block, however far they run, and whose tied slots pass the
// test.
pub simd fn groups_in(marks: [u8], block: Span, passes: pure fn(u8) -> Bool) -> List<Span> {
  // These are each group's first slot and then its last.
  var edges = List<u32>(), is_open: u64 = 0
  start = first_failing(marks[..block.end], block.start, passes)
  for first in start..Int(block.end) by 64 {
    continues = bits_where(marks, first + 1, passes)
    changes = continues ^ ((continues <<% 1) | is_open)
    slots.each_set(changes, first, block.end, slot => edges.push(u32(slot)))
    is_open = continues >> 63
  }

  if edges.size % 2 == 1 { edges.push(u32(first_failing(marks, block.end, passes) - 1)) }
  List.filled_by(edges.size / 2, at => Span { start: edges[2 * at], end: edges[2 * at + 1] + 1 })
}

inline fn first_failing(marks: [u8], from: Size, passes: pure fn(u8) -> Bool) -> Size {
  claim from <= result <= marks.size and every slot in from..result { passes(marks[slot]) }
  claim result == marks.size or not passes(marks[result])

  var slot = from
  loop {
    invariant from <= slot
      and every passed in from..slot { passed < marks.size and passes(marks[passed]) }

    run = (~bits_where(marks, slot, passes)).trailing_zeros()
    slot += run
    if run < 64 { return slot }
  }
}

pub inline fn has_mixed(marks: [u8], group: Span) -> Bool {
  claim if group.end <= marks.size
      and every slot in group.start + 1..group.end { is_tied(marks[slot]) } {
    result == any slot in group.start + 1..group.end { is_mixed(marks[slot]) }
  }

  first_failing(marks, group.start + 1, mark => is_tied(mark) & (mark < left_break)) < group.end
}

// Returns the tied slots of a block's leaders.
pub simd fn leader_slots(marks: [u8], block: Span) -> List<u32> {
  var found = List<u32>()
  for first in Int(block.start)..Int(block.end) by 64 {
    slots.each_set(
      bits_where(marks, first, is_leader),
      first,
      block.end,
      slot => found.push(u32(slot)),
    )
  }

  found
}

// Cuts the slots into parts of about `size`, without cutting a group, and returns their bounds.
pub fn bounds_between_groups(marks: [u8], size: Size) -> List<Int> {
  starts = parallel.map(Span(0, marks.size).cut(size), block => {
    marks[block.start..block.end].find_where(mark => not is_tied(mark)).map(at => block.start + at)
  })

  starts.filter_map(start => start) + [marks.size]
}
