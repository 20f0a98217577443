// Measures what each suffix has in common with the one before it in the suffix array.
//
// The marks have the short lengths. For the rest this is the sparse form of Kärkkäinen, Manzini and
// Puglisi's method. In text order, each suffix shares at most one byte less than the last did. So
// evenly spaced samples can be measured in linear time, however long the repeats are, and they tell
// any other suffix where to start comparing.

import parallel
import ./bundles { Bundled }
import ./corpus { Corpus }
import ./marks
import ./slots { Span }
import ./tuning { Tuning }

const spacing = 64

// How many slots have their memory asked for together.
const fetch_size = 64

// Returns how many bytes each slot's suffix shares with the previous slot's, which is 0 for slot 0.
pub fn common_lengths(corpus: Corpus, sorted: Bundled, tuning: Tuning) -> List<u32> {
  samples = measure_samples(corpus, neighbors_of_samples(sorted, tuning), tuning)
  var common = List.filled(sorted.order.size, u32(0))
  common.parallel_chunks(tuning.block, (start, edit block) => {
    measure_slots(corpus, sorted, samples, start, edit block)
  })

  sorted.spread_lengths(edit common, tuning)
  common
}

// A sample that wasn't tied with its neighbor is given itself.
fn neighbors_of_samples(sorted: Bundled, tuning: Tuning) -> List<u32> {
  order = sorted.order[..]
  found = parallel.map(Span(0, order.size).cut(tuning.block), block => {
    var pairs = List<(u32, u32)>()
    for slot in marks.leader_slots(sorted.marks, block) {
      past_sample = order[slot] % spacing
      if past_sample < marks.width_of(sorted.marks[slot]) {
        pairs.push((order[slot] / spacing, order[slot - 1] - past_sample))
      }
    }

    pairs
  })

  var neighbors = List.filled_by(order.size.ceil_div(spacing), sample => u32(sample * spacing))
  for pairs in found {
    for (sample, neighbor) in pairs { neighbors[sample] = neighbor }
  }

  neighbors
}

// Replaces each sample's neighbor with the length that they share.
fn measure_samples(corpus: Corpus, take samples: List<u32>, tuning: Tuning) -> List<u32> {
  // The first of each block is measured in order, since if each block started from nothing, they'd
  // all read through the same long repeat.
  block_size = tuning.block.ceil_div(spacing)
  var first_lengths = List<Int>()
  for sample in 0..samples.size by block_size {
    known = max((first_lengths.last() else 0) - block_size * spacing, 0)
    first_lengths.push(measure(corpus, sample * spacing, samples[sample], known))
  }

  samples.parallel_chunks(block_size, (start, edit block) => {
    var known = first_lengths[start / block_size]
    for at, edit sample in block {
      sample = u32(measure(corpus, (start + at) * spacing, sample, known))
      known = max(Int(sample) - spacing, 0)
    }
  })

  samples
}

// Fills in `block`, which begins at slot `start`.
simd fn measure_slots(
  corpus: Corpus,
  sorted: Bundled,
  samples: [u32],
  start: Size,
  edit block: [u32],
) {
  order = sorted.order[..]
  for at, mark in sorted.marks[start..start + block.size] { block[at] = marks.code_of(mark) }

  var known = [0; fetch_size]
  for tied in marks.leader_slots(sorted.marks, Span(start, start + block.size)).chunks(fetch_size) {
    for at, slot in tied {
      position = Int(order[slot])
      known[at] = max(samples[position / spacing] - position % spacing, marks.tied - 1)
    }

    for at, slot in tied {
      corpus.text.prefetch(order[slot] + known[at])
      corpus.text.prefetch(order[slot - 1] + known[at])
    }

    for at, slot in tied {
      block[slot - start] = u32(measure(corpus, order[slot], order[slot - 1], known[at]))
    }
  }
}

// Returns how many bytes two suffixes share, given that they share at least `known`.
inline fn measure(corpus: Corpus, position: Int, neighbor: Int, known: Int) -> Int {
  if neighbor == position { return 0 }

  // The neighbor sorts first, so if the match runs to the end of either document, its own ends
  // no later.
  known + corpus.suffix(neighbor)[known..].common_prefix(corpus.text[position + known..]).size
}
