// Sorts many small groups on one thread.

import sorted/numbers
import ./scatter { Write }
import ./slots { Span }
import ./tuning { Tuning, prefetch_distance }

// A span of two or more slots whose suffixes can't be told apart yet. Its members share a rank,
// which is one of the group's slots. A suffix that's in no group is settled, and its rank is its
// slot. The group leads a bundle of `width` groups, counting itself.
pub data Group { span: Span, rank: u32, width: u8 = 1 }

// Returns some of a group's slots as a group of their own.
pub inline fn Group.piece(self, span: Span) -> Group {
  require span.size() > 0

  Group { ..self, span, rank: span.rank_after(@rank) }
}

// Cuts a group into parts that threads can share.
pub fn Group.cut(self, size: Int) -> List<Group> {
  @span.cut(size).map(span => Group { ..self, span })
}

// Returns what to add to the ranks of a member and its followers, if it had `old_rank` before.
pub inline fn Group.change(self, member: u32, old_rank: u32) -> Write {
  claim result.position + result.width == member + 1 and result.width == @width
  claim old_rank +% result.value == @rank

  Write { position: member - (@width - 1), value: @rank -% old_rank, width: @width }
}

// Returns the change for every member. In a run of one byte they're side by side, and are joined.
pub fn Group.changes(self, order: [u32], old_rank: u32) -> List<Write> {
  var all = List<Write>(), last = @change(order[@span.start], old_rank)
  for member in order[@span.start + 1..@span.end] {
    next = @change(member, old_rank)
    if next.position == Int(last.position) + last.width
        and last.width.checked_add(@width) is some(width) {
      last.width = width
    } else {
      all.push(replace(edit last, next))
    }
  }

  all.push(last)
  all
}

// Some groups, in order, with no other group between them. `size` counts their members.
pub data Batch { groups: List<Group>, size: Size }

pub fn Batch.start(self) -> Size { @groups[0].span.start }
pub fn Batch.end(self) -> Size { @groups[@groups.size - 1].span.end }

// The groups that a round has to sort.
pub data Agenda { batches: List<Batch> = [], enormous: List<Group> = [] }

// Deals out groups, which are in order with no other group between them.
pub fn Agenda.of(groups: [Group], tuning: Tuning) -> Agenda {
  var agenda = Agenda {}, start = 0, size = 0
  for at, group in groups {
    is_enormous = tuning.is_enormous(group.span.size())
    if is_enormous { agenda.enormous.push(group) } else { size += group.span.size() }
    if is_enormous or size >= tuning.batch() or at + 1 == groups.size {
      end = if is_enormous { at } else { at + 1 }
      if size > 0 {
        agenda.batches.push(Batch { groups: copy groups[start..end], size })
      }

      (start, size) = (at + 1, 0)
    }
  }

  agenda
}

pub fn Agenda.append(edit self, take other: Agenda) {
  @batches.append(take other.batches)
  @enormous.append(take other.enormous)
}

pub fn Agenda.is_empty(self) -> Bool { @batches.is_empty() and @enormous.is_empty() }

// The groups that are left after a round, and the ranks that it changed.
pub data Outcome { groups: List<Group> = [], changes: List<Write> = [] }

// Sorts each group by the keys at its members' positions, and splits it where they differ. `order`
// begins at `@start()`.
pub simd fn Batch.refine(self, edit order: [u32], keys: [u32]) -> Outcome {
  first = @start()

  // Fetching the keys a group at a time would leave a tiny one waiting for memory.
  var positions = List<u32>()
  positions.reserve(@size)
  for at, group in @groups {
    if @groups.get(at + 16) is some(ahead) { order.prefetch(ahead.span.start - first) }
    positions.extend(order[group.span.start - first..group.span.end - first])
  }

  var entries = List.filled_by(positions.size, at => {
    if at + prefetch_distance < positions.size { keys.prefetch(positions[at + prefetch_distance]) }
    entry(keys[positions[at]], positions[at])
  })

  var outcome = Outcome {}, done = 0
  outcome.changes.reserve(@size)
  for group in @groups {
    edit members = entries[done..done + group.span.size()]
    done += members.size

    // In repetitive text, most groups come through most rounds whole.
    if members.all(member => key_of(member) == key_of(members[0])) {
      outcome.groups.push(group)
    } else {
      numbers.sort_u64s(edit members)
      outcome.split(group, members, edit order[group.span.start - first..group.span.end - first])
    }
  }

  outcome
}

// Stores a group's sorted members, and keeps each run of equal keys as a group.
inline fn Outcome.split(edit self, group: Group, members: [u64], edit order: [u32]) {
  require order.size == members.size

  for at, member in members { order[at] = position_of(member) }
  var start = 0
  while start < members.size {
    var end = start + 1
    while end < members.size and key_of(members[end]) == key_of(members[start]) { end += 1 }
    piece = group.piece(Span(group.span.start + start, group.span.start + end))
    if end - start > 1 { @groups.push(piece) }
    if piece.rank != group.rank {
      for position in order[start..end] { @changes.push(piece.change(position, group.rank)) }
    }

    start = end
  }
}

// An entry is a position with its key above it. So sorting entries as plain numbers orders them by
// key, and equal keys by position.
inline fn entry(key: u32, position: u32) -> u64 { (u64(key) << 32) | u64(position) }
inline fn key_of(packed: u64) -> u32 { u32(packed >> 32) }
inline fn position_of(packed: u64) -> u32 { u32.wrap(packed) }

pub proof fn entries_sort_by_key(key: u32, position: u32, other: u64) {
  claim key_of(entry(key, position)) == key and position_of(entry(key, position)) == position
  claim (entry(key, position) < other) == ((key, position) < (key_of(other), position_of(other)))
}
