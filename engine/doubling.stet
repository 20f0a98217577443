// Sorts suffixes by prefix doubling.
//
// Between rounds, the members of each group agree on their first `depth` bytes, and go on past
// them. So sorting a group by the ranks of the suffixes that are `depth` bytes on orders it by
// twice as many bytes, and never looks past the end of a document.

import parallel
import ./batches { Batch, Round }
import ./corpus { Corpus }
import ./enormous
import ./first_round { Sorted }
import ./marks
import ./prefixes
import ./scatter { Job }
import ./slots { Span, entry, position_of }
import ./tuning { Tuning }

type Sorter {
  // Each slot's position and rank.
  entries: List<u64>,
  // Every group is in one of these two.
  batches: List<Batch> = [],
  enormous_groups: List<Span> = [],
  scratch: List<u32>,
  tuning: Tuning,
}

// Returns every position in the order of their suffixes, with the first round's marks.
pub fn sort(corpus: Corpus, tuning: Tuning) -> Sorted {
  size = corpus.text.size
  var first = first_round.sort(corpus, tuning)
  marks.mark_mixed_groups(edit first.marks, tuning.block)
  var sorter = Sorter.new(first, tuning), depth = prefixes.width
  var ranks = List.filled(size, u32(0)), stale = scatter.jobs_for(Span(0, size), tuning)
  while not sorter.is_settled() {
    sorter.publish(stale, edit ranks)
    stale = sorter.refine(Round { keys: ranks, offset: depth, goes_on: 0 })
    depth *= 2
  }

  ranks.parallel_chunks(tuning.block, (start, edit block) => {
    for at, edit position in block { position = position_of(sorter.entries[start + at]) }
  })

  Sorted { order: ranks, marks: take first.marks }
}

fn Sorter.new(first: Sorted, tuning: Tuning) -> Sorter {
  size = first.order.size
  entries = parallel.filled_by(size, slot => entry(u32(slot), first.order[slot]))
  var sorter = Sorter { entries, scratch: List.filled(size, u32(0)), tuning }, small = List<Span>()
  for group in marks.groups_in(first.marks, Span(0, size)) {
    for slot in group.start..group.end {
      sorter.entries[slot] = entry(group.start, first.order[slot])
    }

    if tuning.is_enormous(group.size()) {
      sorter.enormous_groups.push(group)
      sorter.batches.append(batches.deal(small.take(), tuning.block))
    } else {
      small.push(group)
    }
  }

  sorter.batches.append(batches.deal(small, tuning.block))
  sorter
}

fn Sorter.add_group(edit self, group: Span) {
  if @tuning.is_enormous(group.size()) {
    @enormous_groups.push(group)
  } else {
    @batches.push(Batch { groups: [group] })
  }
}

fn Sorter.is_settled(self) -> Bool { @batches.is_empty() and @enormous_groups.is_empty() }

// Runs a round, and returns the slots whose ranks it changed.
fn Sorter.refine(edit self, round: Round) -> List<Job> {
  var to_sort = replace(edit @batches, []), stale = List<Job>()
  for group in replace(edit @enormous_groups, []) {
    edit members = @entries[group.start..group.end]
    pieces = enormous.split(group, edit members, edit @scratch, round, @tuning)
    for piece in pieces.unsorted { to_sort.push(Batch { groups: [piece], is_new: true }) }
    for piece in pieces.tied { @add_group(piece) }
    for piece in pieces.changed { stale.append(scatter.jobs_for(piece, @tuning)) }
  }

  to_sort.sort_by_int(batch => batch.start())
  stale + @refine_batches(to_sort, round)
}

fn Sorter.refine_batches(edit self, to_sort: [Batch], round: Round) -> List<Job> {
  bounds = to_sort.map(batch => Int(batch.start())) + [@entries.size]
  block = @tuning.block
  outcomes = parallel.map_parts(edit @entries, bounds, (at, edit entries) => {
    outcome = to_sort[at].refine(edit entries, round)
    (batches.deal(outcome.groups, block), take outcome.changed)
  })

  var stale = List<Job>()
  for (left, changed) in take outcomes {
    @batches.append(left)
    if not changed.is_empty() { stale.push(Job { spans: changed }) }
  }

  stale
}

// Copies ranks from the slots to `ranks`, where the next round looks them up by position.
fn Sorter.publish(edit self, stale: [Job], edit ranks: [u32]) {
  entries = @entries[..]
  scatter.write(edit ranks, stale, edit @scratch, @tuning, slot => entries[slot])
}
