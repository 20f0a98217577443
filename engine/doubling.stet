// Sorts suffixes by prefix doubling.
//
// Between rounds, the members of each group agree on their first `depth` bytes, and go on past
// them. So sorting a group by the ranks of the suffixes that are `depth` bytes on orders it by
// twice as many bytes, and never looks past the end of a document.
//
// A round publishes new ranks as it goes, which only makes its later keys sharper. That's safe as
// long as all the ranks that one split changes are published before any of them is read, so that
// the ranks are sound at every read.

part proofs/doubling

import parallel
import ./batches { Agenda, Batch, Group }
import ./bundles { Bundled }
import ./corpus { Corpus }
import ./enormous
import ./first_round
import ./marks
import ./prefixes
import ./ranks
import ./rules
import ./scatter { Mail }
import ./tuning { Tuning }

// Ranks never go against the true order, and only suffixes that are tied share one.
spec fn are_sound(corpus: Corpus, true_order: [u32], by_position: [u32], depth: Int) -> Bool {
  by_position.size == true_order.size
    and (every position in true_order { position < by_position.size })
    and every slot in 1..true_order.size {
      (a, b) = (true_order[slot - 1], true_order[slot])
      by_position[a] < by_position[b]
        or (by_position[a] == by_position[b] and are_tied(corpus, a, b, depth))
    }
}

spec fn are_tied(corpus: Corpus, a: Int, b: Int, depth: Int) -> Bool {
  rules.are_tied(rules.suffix(corpus, a), rules.suffix(corpus, b), depth)
}

// Sorting a group by sound ranks never puts two members out of order, and doubles their depth.
pub proof fn keys_double_the_depth(
  corpus: Corpus,
  true_order: [u32],
  by_position: [u32],
  depth: Int,
  a: Int,
  b: Int,
) {
  require rules.is_suffix_array(corpus, true_order),
    are_sound(corpus, true_order, by_position, depth)
  require a != b, are_tied(corpus, a, b, depth)
  claim 0 <= a + depth < by_position.size and 0 <= b + depth < by_position.size
  claim if by_position[a + depth] < by_position[b + depth] { rules.sorts_before(corpus, a, b) }
  claim if by_position[a + depth] == by_position[b + depth] { are_tied(corpus, a, b, 2 * depth) }

  the_rest_decides(corpus, a, b, depth)
  any_two_are_ranked(corpus, true_order, by_position, depth, a + depth, b + depth)
}

// Returns every position in the order of their suffixes, once the result is unpacked.
pub fn sort(corpus: Corpus, tuning: Tuning) -> Bundled {
  spec true_order = range_list(0, corpus.text.size)
    .map(position => u32(position))
    .sorted_by(position => corpus.suffix(position))
  tested claim before Sorter.refine(state, _, reached) {
    are_sound(corpus, true_order, state.ranks, reached)
  }

  tested claim before Sorter.split_enormous(state, _, reached) {
    are_sound(corpus, true_order, state.ranks, reached)
  }

  tested claim before Bundled.new(formed, first_ranks, _) {
    bundles.are_formed(corpus, formed, first_ranks)
  }

  var sorted = first_round.sort(corpus, tuning)
  if parallel.find_where(sorted.marks, marks.is_tied) is none {
    return Bundled { order: take sorted.order, marks: take sorted.marks }
  }

  var by_position = List.filled(corpus.text.size, u32(0))
  leaders = bundles.form(edit sorted, edit by_position, tuning)
  ranks.publish_first(edit by_position, sorted, leaders, tuning)
  bundled = Bundled(sorted, by_position, tuning)

  var sorter = Sorter { order: take bundled.order, ranks: by_position, next: leaders, tuning }
  var depth = prefixes.width
  while not sorter.next.is_empty() {
    sorter.run_round(depth)
    depth *= 2
  }

  Bundled { order: take sorter.order, marks: take bundled.marks }
}

// `order` has each slot's position, and `ranks` has each position's rank.
type Sorter { order: List<u32>, ranks: List<u32>, next: Agenda, tuning: Tuning }

fn Sorter.run_round(edit self, depth: Size) {
  var waiting = @next.batches.take()
  for group in @next.enormous.take() { waiting.append(@split_enormous(group, depth)) }
  waiting.sort_by_int(batch => -batch.start())
  while not waiting.is_empty() {
    var wave = List<Batch>(), size = 0
    while size < scatter.wave_size * @tuning.batch() and waiting.pop() is some(batch) {
      // A large group counts for only a few batches, so that a wave has work for every thread.
      size += min(batch.size, 4 * @tuning.batch())
      wave.push(batch)
    }

    @refine(wave, depth)
  }
}

// Returns the pieces that this round has yet to sort.
fn Sorter.split_enormous(edit self, group: Group, depth: Size) -> List<Batch> {
  edit members = @order[group.span.start..group.span.end]
  pieces = enormous.split(group, edit members, @ranks[depth..], @tuning)
  var unsorted = List<Batch>(), changed = List<Group>()
  for enormous.Piece { group: piece, is_sorted } in pieces {
    if piece.rank != group.rank { changed.append(piece.cut(@tuning.batch())) }
    if not is_sorted {
      unsorted.push(Batch { groups: [piece], size: piece.span.size() })
    } else if piece.span.size() > 1 {
      @next.append(Agenda.of([piece], @tuning))
    }
  }

  order = @order[..]
  scatter.run(edit @ranks, changed, (part, table) => {
    Mail(part.changes(order, group.rank), :add, table.size)
  })

  unsorted
}

fn Sorter.refine(edit self, wave: [Batch], depth: Size) {
  bounds = wave.map(batch => Int(batch.start())) + [wave[wave.size - 1].end()]
  (keys, size, tuning) = (@ranks[depth..], @ranks.size, @tuning)
  outcomes = parallel.map_parts(edit @order, bounds, (at, edit part) => {
    outcome = wave[at].refine(edit part, keys)
    (Agenda.of(outcome.groups, tuning), Mail(take outcome.changes, :add, size))
  })

  var changes = List<Mail>()
  for (left, mail) in take outcomes {
    @next.append(left)
    changes.push(mail)
  }

  scatter.deliver(edit @ranks, changes)
}
