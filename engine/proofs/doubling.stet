// The lemmas for the proof that a round of doubling is right, if the ranks that it reads are sound.

part of doubling

proof fn the_rest_decides(corpus: Corpus, a: Int, b: Int, depth: Int) {
  require are_tied(corpus, a, b, depth)
  claim 0 <= a + depth < corpus.text.size and 0 <= b + depth < corpus.text.size
  claim rules.sorts_before(corpus, a, b) == rules.sorts_before(corpus, a + depth, b + depth)
  claim if are_tied(corpus, a + depth, b + depth, depth) { are_tied(corpus, a, b, 2 * depth) }

  less_past(rules.suffix(corpus, a), rules.suffix(corpus, b), depth)
}

proof fn ranks_rise(
  corpus: Corpus,
  true_order: [u32],
  by_position: [u32],
  depth: Int,
  low: Int,
  high: Int,
) {
  require are_sound(corpus, true_order, by_position, depth), 0 <= low < high < true_order.size

  spec a = true_order[low]
  spec b = true_order[high]

  decreases high - low

  claim by_position[a] < by_position[b]
    or (by_position[a] == by_position[b] and are_tied(corpus, a, b, depth))

  if low + 1 < high {
    ranks_rise(corpus, true_order, by_position, depth, low, high - 1)
  }
}

proof fn any_two_are_ranked(
  corpus: Corpus,
  true_order: [u32],
  by_position: [u32],
  depth: Int,
  a: Int,
  b: Int,
) {
  require rules.is_suffix_array(corpus, true_order),
    are_sound(corpus, true_order, by_position, depth)
  require 0 <= a < by_position.size, 0 <= b < by_position.size, a != b
  claim if by_position[a] < by_position[b] { rules.sorts_before(corpus, a, b) }
  claim if by_position[a] == by_position[b] { are_tied(corpus, a, b, depth) }

  rules.lists_each_position_once(corpus, true_order)
  slot_of_a = true_order.find_where(position => position == a) else 0
  slot_of_b = true_order.find_where(position => position == b) else 0
  (low, high) = (min(slot_of_a, slot_of_b), max(slot_of_a, slot_of_b))
  rules.in_order(corpus, true_order, low, high)
  ranks_rise(corpus, true_order, by_position, depth, low, high)
}
