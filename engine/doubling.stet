// Sorts suffixes by prefix doubling.
//
// Between rounds, the members of each group agree on their first `depth` bytes, and go on past
// them. So sorting a group by the ranks of the suffixes that are `depth` bytes on orders it by
// twice as many bytes, and never looks past the end of a document.

import parallel
import ./batches { Batch, Round }
import ./corpus { Corpus }
import ./prefix_keys { PrefixKeys }
import ./scatter { Job }
import ./slots { Span, entry, position_of }
import ./tuning { Tuning }

// Nearly every rank changes in the first rounds, so up to this depth it's quicker to sort by prefix
// keys and publish no ranks.
const prefix_depth = 8

// `entries` has each slot's position and rank, and `batches` has the groups that aren't settled.
type Sorter { entries: List<u64>, batches: List<Batch>, scratch: List<u32>, tuning: Tuning }

// Returns every position, in the order of their suffixes.
pub fn sort(corpus: Corpus, tuning: Tuning) -> List<u32> {
  var sorter = Sorter.new(corpus.text.size, tuning), depth = 0
  PrefixKeys { keys, width } = take prefix_keys.of(corpus, tuning)
  while depth < prefix_depth and not sorter.is_settled() {
    _ = sorter.refine(Round { keys, offset: depth, goes_on: prefix_keys.goes_on })
    depth += width
  }

  // The keys' memory now holds each position's rank.
  var ranks = take keys, stale = scatter.jobs_for(Span(0, corpus.text.size), tuning)
  while not sorter.is_settled() {
    sorter.publish(stale, edit ranks)
    stale = sorter.refine(Round { keys: ranks, offset: depth, goes_on: 0 })
    depth *= 2
  }

  ranks.parallel_chunks(tuning.block, (start, edit block) => {
    for at, edit position in block { position = position_of(sorter.entries[start + at]) }
  })

  ranks
}

// Starts with every suffix in one group.
fn Sorter.new(size: Size, tuning: Tuning) -> Sorter {
  Sorter {
    entries: parallel.filled_by(size, position => entry(0, u32(position))),
    batches: if size > 1 { [Batch { groups: [Span(0, size)] }] } else { [] },
    scratch: List.filled(size, u32(0)),
    tuning,
  }
}

fn Sorter.is_settled(self) -> Bool { @batches.is_empty() }

// Runs a round, and returns the slots whose ranks it changed.
fn Sorter.refine(edit self, round: Round) -> List<Job> {
  batches_before = replace(edit @batches, [])
  bounds = batches_before.map(batch => Int(batch.start())) + [@entries.size]
  block = @tuning.block
  outcomes = parallel.map_parts(edit @entries, bounds, (at, edit entries) => {
    outcome = batches_before[at].refine(edit entries, round)
    (batches.deal(outcome.groups, block), take outcome.changed)
  })

  var stale = List<Job>()
  for (left, changed) in take outcomes {
    @batches.append(left)
    if not changed.is_empty() { stale.push(Job { spans: changed }) }
  }

  stale
}

// Copies ranks from the slots to `ranks`, where the next round looks them up by position.
fn Sorter.publish(edit self, stale: [Job], edit ranks: [u32]) {
  entries = @entries[..]
  scatter.write(edit ranks, stale, edit @scratch, @tuning, slot => entries[slot])
}
