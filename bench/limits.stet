// Runs the engine where its packed numbers have the least room. Sorting the largest corpus would
// take 44 GB, so each stage gets just the end of one.

import random
import ../engine/batches { Batch, Group }
import ../engine/buckets { Suffix }
import ../engine/corpus { Corpus, max_size }
import ../engine/doubling
import ../engine/edges { Edges }
import ../engine/enormous
import ../engine/letters { Letters }
import ../engine/neighbors
import ../engine/places
import ../engine/prefixes
import ../engine/scatter { Mail }
import ../engine/slots { Span }
import ../engine/tuning { Tuning, max_block }
import ./checks { Wrong }
import ./shapes { Shape }

const largest = Tuning { block: max_block }

fn main() {
  sort_in_largest_blocks()
  count_the_most_letters()

  full = largest_corpus()
  positions =
    [1 << 31, max_size - 100].flat_map(middle => List.filled_by(200, at => u32(middle - 100 + at)))
  sort_a_bucket(full, positions)
  compare_suffixes(full, positions)
  split_groups(positions)
  checks.occurrences(full, positions, places.in_order(full, positions.reversed(), largest))
  dense = List.filled_by(2_000_000, at => u32(max_size - 1 - at)) + positions[..200]
  checks.occurrences(full, dense, places.in_order(full, dense, largest))
}

// The run is long enough to be an enormous group.
fn sort_in_largest_blocks() {
  var documents = Shape.source_lines.corpus(max_block + 1000)
  documents.add(List.filled(4 * max_block + 1000, u8(255)))
  bundled = doubling.sort(documents, largest)
  common = neighbors.common_lengths(Edges(documents, largest), bundled, largest)
  checks.arrays(documents, bundled.unpack(largest).order, common)
}

// Every byte but the first is a letter, so the totals come as near to 2^32 as they can.
fn count_the_most_letters() {
  var text = List.filled(max_size, u8('a'))
  text[0] = ' '
  all = Letters(text, largest)
  for start in [0, 1, (1 << 31) - 1, 1 << 31, max_size - 100] {
    for length in [1, 100, max_size - start] {
      if all.count(start, length) != length - Int(start == 0) { fail Wrong { what: "letters" } }
    }
  }
}

// Zeros, with copies of a short document on both sides of 2^31 and at the very end.
fn largest_corpus() -> Corpus {
  var rng = random.new(1), full = Corpus.new()
  document = List.filled_by(70, _ => u8(255 * rng.below(2)))
  for end in [(1 << 31) + 105, max_size] {
    full.add(List.filled(end - 3 * document.size - full.text.size, u8(0)))
    for _ in 0..3 { full.add(document) }
  }

  full
}

fn sort_a_bucket(full: Corpus, positions: [u32]) {
  all = positions.map(position => {
    Suffix { position, length: u16(min(full.suffix(position).size, prefixes.goes_on)), before: 0 }
  })

  var order = List.filled(all.size, u32(0)), marks = List.filled(all.size, u8(0))
  buckets.sort(full.text, all, edit order, edit marks)
  expected = positions.sorted_by(position => {
    (full.suffix(position).first_items(prefixes.width), full.suffix(position).size > prefixes.width)
  })

  if order != expected { fail Wrong { what: "order of a bucket" } }
}

fn compare_suffixes(full: Corpus, positions: [u32]) {
  bitmap = Edges(full, largest)
  order = positions.sorted_by(position => full.suffix(position))
  for slot in 1..order.size {
    (a, b) = (order[slot - 1], order[slot])
    length = full.suffix(a).common_prefix(full.suffix(b)).size
    if length > 0 and bitmap.shared_length(a, b, 1) != length {
      fail Wrong { what: "common length" }
    }

    is_same =
      full.place(a).offset > 0 and full.place(b).offset > 0 and full.text[a - 1] == full.text[b - 1]
    if bitmap.follow_same_byte(a, b) != is_same { fail Wrong { what: "byte before" } }
  }
}

// Splits a group in the last slots, in both ways. Only the pages of `ranks` that are written take
// any memory.
fn split_groups(positions: [u32]) {
  group = Group { span: Span(max_size - positions.size, max_size), rank: max_size - 1 }
  var ranks = List.filled(max_size, u32(0))
  for at, position in positions { ranks[position] = u32(max_size - 1 - at * 10_000_000) }

  var order = copy positions
  for piece in enormous.split(group, edit order, ranks, Tuning { block: 40 }) {
    span = piece.group.span
    order[span.start - group.span.start..][..span.size()].sort_by(position => ranks[position])
  }

  if order != positions.reversed() { fail Wrong { what: "order of an enormous group" } }

  order = copy positions
  outcome = Batch { groups: [group], size: positions.size }.refine(edit order, ranks)
  if order != positions.reversed() { fail Wrong { what: "order of a group" } }

  for position in positions { ranks[position] = group.rank }
  scatter.deliver(edit ranks, [Mail(outcome.changes, :add, max_size)])
  for at, position in order {
    if ranks[position] != group.span.start + at { fail Wrong { what: "rank" } }
  }
}
