// Builds the table of each position's rank, from what the first round found.

import ./batches { Agenda, Group }
import ./bit_words { bits_where }
import ./first_round { Sorted }
import ./marks
import ./scatter { Mail, Write }
import ./slots { Span }
import ./tuning { Tuning }

// Gives each position the first slot of its group, or its own if it's settled.
pub fn publish_first(edit ranks: [u32], sorted: Sorted, leaders: Agenda, tuning: Tuning) {
  blocks = Span(0, ranks.size).cut(tuning.batch())
  scatter.run(edit ranks, blocks, (block, table) => Mail(untied(sorted, block), :store, table.size))
  scatter.run(
    edit ranks,
    leaders.batches,
    (batch, table) => tied(batch.groups, sorted.order, table),
  )
  parts = leaders.enormous.flat_map(group => group.cut(tuning.batch()))
  scatter.run(edit ranks, parts, (part, table) => tied([part], sorted.order, table))
}

// Ranks the suffixes that are settled or are first in their group.
simd fn untied(sorted: Sorted, block: Span) -> List<Write> {
  var writes = List<Write>()
  writes.reserve(block.size())
  for first in Int(block.start)..Int(block.end) by 64 {
    slots.each_set(~bits_where(sorted.marks, first, marks.is_tied), first, block.end, slot => {
      writes.push(Write { position: sorted.order[slot], value: u32(slot) })
    })
  }

  writes
}

// Copies each bundle's ranks from its first member to the others.
simd fn tied(leaders: [Group], order: [u32], ranks: [u32]) -> Mail {
  var writes = List<Write>(), values = List<u32>()
  writes.reserve(leaders.sum(group => group.span.size()))
  for at, group in leaders {
    if leaders.get(at + 32) is some(far) { order.prefetch(far.rank) }
    if leaders.get(at + 16) is some(near) {
      ranks.prefetch(order[near.rank])
      ranks.prefetch(order[near.rank] - (near.width - 1))
    }

    (width, value) = (group.width, u32(values.size))
    values.extend(ranks[order[group.rank] - (width - 1)..][..width])
    for member in order[max(group.span.start, group.rank + 1)..group.span.end] {
      writes.push(Write { position: member - (width - 1), value, width })
    }
  }

  Mail(writes, :copy_from(values), ranks.size)
}
