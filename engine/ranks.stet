// Builds the table of each position's rank, from what the first round found.

import parallel
import ./batches { Agenda, Group }
import ./first_round { Sorted }
import ./marks
import ./scatter { Write }
import ./slots { Span }
import ./tuning { Tuning }

// Returns the groups that the first round left.
pub fn first_groups(sorted: Sorted, tuning: Tuning) -> Agenda {
  found = parallel.map(Span(0, sorted.order.size).cut(tuning.block), block => {
    Agenda.of(
      marks.groups_in(sorted.marks, block).map(span => Group { span, rank: span.start }),
      tuning,
    )
  })

  var agenda = Agenda {}
  for part in take found { agenda.append(part) }
  agenda
}

// Gives each position the first slot of its group, or its own if it's settled.
pub fn publish_first(edit ranks: [u32], sorted: Sorted, agenda: Agenda, tuning: Tuning) {
  scatter.run(
    edit ranks,
    Span(0, ranks.size).cut(2 * tuning.batch()),
    block => untied(sorted, block),
  )
  scatter.run(edit ranks, agenda.batches, batch => members_of(batch.groups, sorted.order))
  parts = agenda.enormous.flat_map(group => group.span.cut(tuning.batch())
    .map(span => Group { ..group, span }))
  scatter.run(edit ranks, parts, part => members_of([part], sorted.order))
}

// Ranks the suffixes that are settled or are first in their group.
simd fn untied(sorted: Sorted, block: Span) -> List<Write> {
  var writes = List<Write>()
  writes.reserve(block.size())
  for first in Int(block.start)..Int(block.end) by 64 {
    slots.each_set(
      ~marks.bits_where(sorted.marks, first, marks.is_tied),
      first,
      block.end,
      slot => {
        writes.push(Write { position: sorted.order[slot], value: u32(slot) })
      },
    )
  }

  writes
}

pub fn members_of(groups: [Group], order: [u32]) -> List<Write> {
  var writes = List<Write>()
  for group in groups {
    for position in order[group.span.start..group.span.end] {
      writes.push(Write { position, value: group.rank })
    }
  }

  writes
}
