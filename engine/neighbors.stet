// Measures what each suffix has in common with the one before it in the suffix array.
//
// The marks have the short lengths. For the rest this is the sparse form of Kärkkäinen, Manzini and
// Puglisi's method. In text order, each suffix shares at most one byte less than the last did. So
// evenly spaced samples can be measured in linear time, however long the repeats are, and they tell
// any other suffix where to start comparing.

import parallel
import ./bundles { Bundled }
import ./edges { Edges }
import ./marks
import ./prefixes
import ./slots { Span }
import ./tuning { Tuning, prefetch_distance }

const spacing = 64

// A comparison takes several lines of the cache, so this is shorter than the usual distance.
const compare_ahead = 12

// Returns how many bytes each slot's suffix shares with the previous slot's, which is 0 for slot 0.
pub fn common_lengths(edges: Edges, sorted: Bundled, tuning: Tuning) -> List<u32> {
  samples = measure_samples(edges, neighbors_of_samples(sorted, tuning), tuning)
  var common = List.filled(sorted.order.size, u32(0))
  common.parallel_chunks(4 * tuning.batch(), (start, edit block) => {
    measure_slots(edges, sorted, samples, start, edit block)
  })

  sorted.spread_lengths(edit common, tuning)
  common
}

// A sample that wasn't tied with its neighbor is given itself.
fn neighbors_of_samples(sorted: Bundled, tuning: Tuning) -> List<u32> {
  order = sorted.order[..]
  found = parallel.map(Span(0, order.size).cut(tuning.block), block => {
    var pairs = List<(u32, u32)>()
    for slot in marks.leader_slots(sorted.marks, block) {
      past_sample = order[slot] % spacing
      if past_sample < marks.width_of(sorted.marks[slot]) {
        pairs.push((order[slot] / spacing, order[slot - 1] - past_sample))
      }
    }

    pairs
  })

  var neighbors = List.filled_by(order.size.ceil_div(spacing), sample => u32(sample * spacing))
  for pairs in found {
    for (sample, neighbor) in pairs { neighbors[sample] = neighbor }
  }

  neighbors
}

// Replaces each sample's neighbor with the length that they share.
fn measure_samples(edges: Edges, take samples: List<u32>, tuning: Tuning) -> List<u32> {
  // The first of each block is measured in order, since if each block started from nothing, they'd
  // all read through the same long repeat.
  block_size = tuning.block.ceil_div(spacing)
  var first_lengths = List<Int>()
  for sample in 0..samples.size by block_size {
    known = (first_lengths.last() else 0) - block_size * spacing
    first_lengths.push(measure(edges, sample * spacing, samples[sample], known))
  }

  samples.parallel_chunks(block_size, (start, edit block) => {
    var known = first_lengths[start / block_size]
    for at in 0..block.size {
      if block.get(at + compare_ahead) is some(ahead) {
        edges.prefetch(Int(ahead) + prefixes.width)
      }

      length = measure(edges, (start + at) * spacing, block[at], known)
      block[at] = u32(length)
      known = length - spacing
    }
  })

  samples
}

// Fills in `block`, which begins at slot `start`.
simd fn measure_slots(
  edges: Edges,
  sorted: Bundled,
  samples: [u32],
  start: Size,
  edit block: [u32],
) {
  order = sorted.order[..]
  for at, mark in sorted.marks[start..start + block.size] { block[at] = marks.code_of(mark) }

  tied = marks.leader_slots(sorted.marks, Span(start, start + block.size))
  known = List.filled_by(tied.size, at => {
    if tied.get(at + prefetch_distance) is some(ahead) { samples.prefetch(order[ahead] / spacing) }
    position = Int(order[tied[at]])
    u32(max(samples[position / spacing] - position % spacing, prefixes.width))
  })

  for at, slot in tied {
    if tied.get(at + compare_ahead) is some(ahead) {
      skipped = Int(known[at + compare_ahead])
      edges.prefetch_match(order[ahead - 1] + skipped, order[ahead] + skipped)
    }

    block[slot - start] = u32(edges.shared_length(order[slot - 1], order[slot], known[at]))
  }
}

// Returns how many bytes a sample shares with its neighbor, given that they share at least `known`.
simd fn measure(edges: Edges, position: Size, neighbor: Size, known: Int) -> Int {
  if neighbor == position { return 0 }
  edges.shared_length(neighbor, position, max(known, prefixes.width))
}
