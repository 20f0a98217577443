// Sorts many small groups on one thread.
//
// A group is a span of two or more slots whose suffixes can't be told apart yet. Its members are
// in order of position, and they share a rank, which is one of the group's slots. A suffix that's
// in no group is settled, and its rank is its slot.

import sorted/numbers
import ./slots { Span, entry, position_of, value_of }
import ./tuning { prefetch_distance }

// How many entries have their keys fetched together. Fetching a group at a time would leave a tiny
// one waiting for memory.
const fetch_size = 2048

// What one round sorts by. A suffix's key is the one that's `offset` bytes on. If a key lacks the
// bits of `goes_on`, its document ends there, and so position breaks any tie.
pub data Round { keys: [u32], offset: Size, goes_on: u32 }

pub inline fn Round.is_final(self, key: u32) -> Bool { (key & @goes_on) != @goes_on }
pub inline fn Round.key_of(self, member: u64) -> u32 { @keys[position_of(member) + @offset] }

// Replaces each entry's value with its key.
pub fn Round.fetch_keys(self, edit members: [u64]) {
  keys = @keys[@offset..]
  for at in 0..members.size {
    if at + prefetch_distance < members.size {
      keys.prefetch(position_of(members[at + prefetch_distance]))
    }

    position = position_of(members[at])
    members[at] = entry(keys[position], position)
  }
}

// Some groups, in order, with no other group between them. They're new if they were split from an
// enormous group in this round, so that all of their ranks have yet to be published.
pub data Batch { groups: List<Span>, is_new: Bool = false }

// The groups that are left after a round, and the slots whose ranks it changed.
pub data Outcome { groups: List<Span> = [], changed: List<Span> = [] }

pub fn Batch.start(self) -> Size { @groups[0].start }

// Sorts each group by its keys, and splits it where they differ. `entries` begins at `@start()`.
pub fn Batch.refine(self, edit entries: [u64], round: Round) -> Outcome {
  first = @start()
  var outcome = Outcome {}, keyed = List<u64>(), done = 0
  while done < @groups.size {
    keyed.clear()
    var fetched = done
    while fetched < @groups.size and keyed.size < fetch_size {
      group = @groups[fetched]
      keyed.extend(entries[group.start - first..group.end - first])
      fetched += 1
    }

    round.fetch_keys(edit keyed)
    var at = 0
    for group in @groups[done..fetched] {
      edit members = keyed[at..at + group.size()]
      at += members.size
      if is_tied(members, round) {
        outcome.groups.push(group)
      } else {
        numbers.sort_u64s(edit members)
        outcome.split(group, members, edit entries[group.start - first..group.end - first], round)
      }
    }

    done = fetched
  }

  if @is_new { outcome.changed = @groups }
  outcome
}

// In repetitive text, most groups come through most rounds whole.
inline fn is_tied(members: [u64], round: Round) -> Bool {
  slots.have_one_value(members) and not round.is_final(value_of(members[0]))
}

// Stores a group's sorted members with their new ranks, and keeps each run of equal keys as a
// group.
inline fn Outcome.split(edit self, group: Span, members: [u64], edit entries: [u64], round: Round) {
  require entries.size == members.size

  old_rank = value_of(entries[0])
  var start = 0, unchanged = Span(group.end, group.end)
  while start < members.size {
    key = value_of(members[start])
    var end = start + 1
    if not round.is_final(key) {
      while end < members.size and value_of(members[end]) == key { end += 1 }
    }

    run = Span(group.start + start, group.start + end)
    rank = run.rank_after(old_rank)
    for at in start..end { entries[at] = entry(rank, position_of(members[at])) }
    if run.size() > 1 { @groups.push(run) }
    if rank == old_rank { unchanged = run }
    start = end
  }

  @mark_changed(Span(group.start, unchanged.start))
  @mark_changed(Span(unchanged.end, group.end))
}

inline fn Outcome.mark_changed(edit self, span: Span) {
  if span.size() > 0 { @changed.push(span) }
}

// Deals groups, in order, into batches of about `size` slots.
pub fn deal(groups: [Span], size: Int) -> List<Batch> {
  var batches = List<Batch>(), start = 0, total = 0
  for at, group in groups {
    total += group.size()
    if total >= size or at + 1 == groups.size {
      batches.push(Batch { groups: copy groups[start..=at] })
      (start, total) = (at + 1, 0)
    }
  }

  batches
}
