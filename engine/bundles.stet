// Lets a round sort a long repeat's groups together.
//
// A passage that occurs at 100 and 700 makes the groups {100, 700}, {101, 701}, {102, 702} and so
// on. Each is the next with the same byte in front, so they all split in the same way. They form a
// bundle, whose last group is the leader, and whose others are followers. A round sorts only the
// leader, and changes the ranks of the whole bundle, which are side by side in the table.

import masks
import parallel
import ./batches { Agenda, Group }
import ./corpus { Corpus }
import ./first_round { Sorted }
import ./marks { max_width }
import ./rules
import ./scatter { Mail, Write }
import ./slots { Span }
import ./tuning { Tuning }

const groups_ahead = 24

// Why a follower can take its order and its shared lengths from the next group of its bundle.
pub proof fn followers_split_alike(corpus: Corpus, a: Int, b: Int, length: Int) {
  require rules.follow_same_byte(corpus, a, b)
  claim rules.sorts_before(corpus, a - 1, b - 1) == rules.sorts_before(corpus, a, b)
  claim if rules.share(rules.suffix(corpus, a), rules.suffix(corpus, b), length) {
    rules.share(rules.suffix(corpus, a - 1), rules.suffix(corpus, b - 1), length + 1)
  }
}

// Whether each group is in exactly one bundle, and each follower is the whole of the next group
// with one byte in front. Each rank has to be the first slot of its group.
pub spec fn are_formed(corpus: Corpus, sorted: Sorted, ranks: [u32]) -> Bool {
  (order, all_marks) = (sorted.order, sorted.marks)
  every slot, mark in all_marks {
    position = Int(order[slot])
    if not marks.is_tied(mark) {
      ranks[position] == slot
    } else {
      neighbor = Int(order[slot - 1])

      // Where the same member of another group is.
      member = slot - ranks[position]
      ranks[position] == ranks[neighbor]
        and if marks.is_leader(mark) {
          every back in 1..Int(marks.width_of(mark)) {
            marks.code_of(all_marks[ranks[position - back] + member]) == marks.for_follower(back)
          }
        } else {
          distance = Int(marks.distance_of(mark))
          (next, leader) = (ranks[position + 1] + member, ranks[position + distance] + member)
          order[next] == position + 1
            and order[next - 1] == neighbor + 1
            and rules.follow_same_byte(corpus, neighbor + 1, position + 1)
            and ends_group(all_marks, next) == ends_group(all_marks, slot)
            and marks.is_leader(all_marks[leader])
            and marks.width_of(all_marks[leader]) > distance
        }
    }
  }
}

spec fn ends_group(all_marks: [u8], slot: Int) -> Bool {
  not marks.is_tied(all_marks.get(slot + 1) else 0)
}

// Like Sorted, except that a follower's slots in `order` aren't filled in. Its first has the first
// slot of its leader.
pub data Bundled { order: List<u32>, marks: List<u8> }

// Marks each group as a leader or a follower, and returns the leaders. `scratch` has a zero for
// each position, and is overwritten only at the first member of each group.
pub fn form(edit sorted: Sorted, edit scratch: [u32], tuning: Tuning) -> Agenda {
  size = scratch.size
  blocks = Span(0, size).cut(4 * tuning.batch())
  scatter.run(
    edit scratch,
    blocks,
    (block, _) => Mail(describe_groups(sorted, block), :store, size),
  )
  follows =
    parallel.filled_by(size.ceil_div(max_width), row => followers_in(scratch[row * max_width..]))

  bounds = marks.bounds_between_groups(sorted.marks, tuning.block)
  found = parallel.map_parts(edit sorted.marks, bounds, (at, edit part) => {
    Agenda.of(assign_roles(edit part, bounds[at], sorted.order, follows), tuning)
  })

  var agenda = Agenda {}
  for part in take found { agenda.append(part) }
  agenda
}

// Each group's first member gets twice the group's size, plus one if it isn't mixed.
simd fn describe_groups(sorted: Sorted, block: Span) -> List<Write> {
  marks.groups_in(sorted.marks, block, marks.is_tied).filter_map(group => {
    is_pure = not marks.has_mixed(sorted.marks, group)

    // A group that's too large for this is the only one of its size, and so has no bundle to join.
    Write {
      position: sorted.order[group.start],
      value: try u32.of(2 * group.size() + Int(is_pure)),
    }
  })
}

// Returns a bit for each position of a row whose group follows the next position's. If the next
// group isn't mixed, then the positions just before its members are all in one group, and if the
// sizes are equal, they're the whole of it. No bundle goes past the end of a row.
//
// This can't use `bits_where`, since each bit compares two neighbors.
simd fn followers_in(described: [u32]) -> u64 {
  claim every k in 0..64 {
    has_bit(result, k)
      == (k + 1 < min(described.size, max_width) and described[k + 1] == (described[k] | 1))
  }

  if described.size > 64 {
    bits = masks.bitmask_x64(k => described[k + 1] == (described[k] | 1))
    return bits & ((1 << (max_width - 1)) - 1)
  }

  var bits: u64 = 0
  for k in 0..min(described.size, max_width) - 1 {
    bits |= u64(described[k + 1] == (described[k] | 1)) << k
  }

  bits
}

// Returns how far a column's group is from its leader, and how wide its bundle is up to it.
inline fn role_in(row: u64, column: Size) -> (Int, Int) {
  require column < max_width
  claim every k in 0..64 { not (column <= k < column + result.0) or has_bit(row, k) } by bits
  claim every k in 0..64 { not (column - result.1 < k < column) or has_bit(row, k) } by bits
  claim not has_bit(row, column + result.0) and not has_bit(row, column - result.1) by bits
  claim 0 <= result.0 and 1 <= result.1 <= column + 1 by bits
  claim if row < 1 << (max_width - 1) { column + result.0 < max_width } by bits

  ((~(row >> column)).trailing_zeros(), 1 + (~((row <<% (63 - column)) <<% 1)).leading_zeros())
}

// `part` has the marks from slot `first` on.
simd fn assign_roles(edit part: [u8], first: Size, order: [u32], follows: [u64]) -> List<Group> {
  var leaders = List<Group>()
  groups = marks.groups_in(part, Span(0, part.size), marks.is_tied)
  for at, group in groups {
    if groups.get(at + groups_ahead) is some(ahead) {
      follows.prefetch(order[first + ahead.start] / max_width)
    }

    position = Int(order[first + group.start])
    (distance, width) = role_in(follows[position / max_width], position % max_width)
    if distance == 0 {
      span = Span(first + group.start, first + group.end)
      leaders.push(Group { span, rank: span.start, width: u8(width) })
    }

    code = if distance == 0 { marks.for_leader(width) } else { marks.for_follower(distance) }
    mixed = if marks.has_mixed(part, group) { marks.left_break } else { 0 }
    part[group.start + 1..group.end].fill(code | mixed)
  }

  leaders
}

// Points each follower to its leader. Each rank is still the first slot of its group.
pub fn Bundled.new(take sorted: Sorted, ranks: [u32], tuning: Tuning) -> Bundled {
  bounds = marks.bounds_between_groups(sorted.marks, 4 * tuning.batch())
  parallel.parts(edit sorted.order, bounds, (number, edit part) => {
    part_marks = sorted.marks[bounds[number]..][..part.size]
    followers = marks.groups_in(part_marks, Span(0, part.size), marks.is_follower)
    for group in followers {
      part[group.start] += marks.distance_of(part_marks[group.start + 1])
    }

    for at, group in followers {
      if followers.get(at + groups_ahead) is some(ahead) { ranks.prefetch(part[ahead.start]) }
      part[group.start] = ranks[part[group.start]]
    }
  })

  Bundled { order: take sorted.order, marks: take sorted.marks }
}

// Gives each follower its leader's order.
pub fn Bundled.unpack(take self, tuning: Tuning) -> Sorted {
  rewrite_parts(edit @order, @marks, tuning, (order, part) => with_positions(order, @marks, part))
  Sorted { order: take @order, marks: take @marks }
}

// Gives each follower its shared lengths, from those of its leader.
pub fn Bundled.spread_lengths(self, edit common: [u32], tuning: Tuning) {
  rewrite_parts(edit common, @marks, tuning, (lengths, part) => with_lengths(lengths, self, part))
}

// Replaces each part of a table with what `rewritten` returns for it, unless that's none. Threads
// can't read a table that others are writing, so they make copies of their parts, a wave at a time.
fn rewrite_parts(
  edit table: [u32],
  all_marks: [u8],
  tuning: Tuning,
  rewritten: pure fn([u32], Span) -> List<u32>?,
) {
  bounds = marks.bounds_between_groups(all_marks, tuning.batch())
  for first in 0..bounds.size - 1 by scatter.wave_size {
    wave = bounds[first..].first_items(scatter.wave_size + 1)
    filled = parallel.filled_by(wave.size - 1, at => rewritten(table, Span(wave[at], wave[at + 1])))
    parallel.parts(edit table, wave, (at, edit part) => {
      if filled[at] is some(values) { part.copy_from(values) }
    })
  }
}

// A follower's suffixes start `distance` bytes before its leader's.
simd fn with_positions(order: [u32], all_marks: [u8], part: Span) -> List<u32>? {
  with_followers(order, order, all_marks, part, (leader, distance, edit follower) => {
    for k in 0..leader.size { follower[k] = leader[k] - distance }
  })
}

// They share `distance` bytes more. The first one's neighbor is outside the group, so it's left.
simd fn with_lengths(common: [u32], bundled: Bundled, part: Span) -> List<u32>? {
  with_followers(common, bundled.order, bundled.marks, part, (leader, distance, edit follower) => {
    for k in 1..leader.size { follower[k] = leader[k] + distance }
  })
}

// Returns a copy of part of a table, in which `fill` has made each follower's entries from its
// leader's, or none if the part has no followers. `links` is the order of a Bundled.
inline fn with_followers(
  table: [u32],
  links: [u32],
  all_marks: [u8],
  part: Span,
  fill: fn([u32], u32, edit [u32]),
) -> List<u32>? {
  followers = marks.groups_in(all_marks, part, marks.is_follower)
  if followers.is_empty() { return none }
  var values = copy table[part.start..part.end]
  for at, group in followers {
    if followers.get(at + groups_ahead) is some(ahead) {
      table.prefetch(links[ahead.start])
      table.prefetch(links[ahead.start] + min(ahead.size() - 1, 16))
    }

    distance = marks.distance_of(all_marks[group.start + 1])
    leader = table[links[group.start]..][..group.size()]
    fill(leader, distance, edit values[group.start - part.start..][..leader.size])
  }

  values
}
