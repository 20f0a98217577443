// The first round of doubling, which has no ranks to go by. It sorts every suffix by its prefix.
//
// All threads split the suffixes into piles by eight bytes at a time, until a pile is small enough
// for one thread to finish. A suffix stays in its own block of `items` meanwhile, so a pile is made
// of a run from each block.

import parallel
import ./buckets { Suffix }
import ./corpus { Corpus, max_size }
import ./marks { left_break }
import ./prefixes { Length }
import ./rules
import ./slots { Span }
import ./splitters { has_one_key }
import ./tuning { Tuning, max_block, prefetch_distance }

// Every position in the order of their prefixes, and then in their own, with a mark for each slot.
pub data Sorted { order: List<u32>, marks: List<u8> }

spec fn Sorted.is_right_for(self, corpus: Corpus) -> Bool {
  @order.size == @marks.size == corpus.text.size
    and (every position in @order { position < corpus.text.size })
    and every slot in 1..@order.size {
      (a, b) = (@order[slot - 1], @order[slot])
      marks.describes(@marks[slot], corpus, a, b)
        and if marks.is_tied(@marks[slot]) { a < b } else { rules.sorts_before(corpus, a, b) }
    }
}

pub fn sort(corpus: Corpus, tuning: Tuning) -> Sorted {
  tested claim result.is_right_for(corpus)

  size = corpus.text.size
  var order = List.filled(size, u32(0)), marks = List.filled(size, u8(0))
  var items = List.filled(size, u32(0))
  items.parallel_chunks(tuning.block, (start, edit block) => write_items(corpus, start, edit block))

  var piles = List<Pile>(), seams = List<Int>()
  if size > 0 {
    piles.push(Pile { first_slot: 0, word: 0, runs: Span(0, size).cut(tuning.block) })
  }

  while piles.pop() is some(pile) {
    (enormous, small) = pile.split(corpus.text, edit items, tuning)
    piles.append(enormous)
    for bucket in small { seams.push(bucket.first_slot) }
    if small.is_empty() { continue }
    source = Source { text: corpus.text, items, block: tuning.block }
    first = small[0].first_slot
    source.finish(small, edit order[first..], edit marks[first..])
  }

  for slot in seams { marks[slot] = mark_at(corpus, order, slot) }
  Sorted { order, marks }
}

// An item is a Suffix in 32 bits, whose position is counted from the start of its block.
inline fn item_of(offset: Size, length: Length, starts_document: Bool) -> u32 {
  require offset < max_block
  claim never panics

  u32((2 * length + Int(starts_document)) * max_block + offset)
}

inline fn suffix_of(item: u32, block_start: Size) -> Suffix {
  Suffix {
    position: u32(block_start + item % max_block),
    length: u16(item / max_block / 2),
    before: u16(item / max_block % 2) * buckets.no_byte,
  }
}

pub proof fn items_read_back(
  block_start: Size,
  offset: Size,
  length: Length,
  starts_document: Bool,
) {
  require offset < max_block, block_start + offset < max_size

  spec suffix = suffix_of(item_of(offset, length, starts_document), block_start)
  claim suffix.position == block_start + offset and suffix.length == length
  claim suffix.before == if starts_document { buckets.no_byte } else { 0 }
}

spec fn is_item(corpus: Corpus, block_start: Int, offset: Int, item: u32) -> Bool {
  length = min(rules.suffix(corpus, block_start + offset).size, prefixes.goes_on)
  0 <= offset < max_block
    and item == item_of(offset, length, rules.byte_before(corpus, block_start + offset) is none)
}

simd fn write_items(corpus: Corpus, start: Size, edit block: [u32]) {
  require block.size <= max_block
  claim every at, item in block { is_item(corpus, start, at, item) }

  var done = 0
  while done < block.size {
    invariant 0 <= done
      and every at in 0..min(done, block.size) { is_item(corpus, start, at, block[at]) }

    document = corpus.document_at(start + done)
    end = corpus.end_of(document) - start
    for at in done..min(end, block.size) {
      block[at] = item_of(at, min(end - at, prefixes.goes_on), false)
    }

    starts_document = corpus.start_of(document) == start + done
    block[done] = item_of(done, min(end - done, prefixes.goes_on), starts_document)
    done = end
  }
}

// Suffixes that go in a row from `first_slot` on, and whose prefixes agree before `word`. `runs`
// has their span of each block of the items.
type Pile { first_slot: Size, word: Size, runs: List<Span> }

fn Pile.size(self) -> Size { @runs.sum(run => run.size()) }

// Returns the piles that are still enormous, and then the others in order.
fn Pile.split(self, text: [u8], edit items: [u32], tuning: Tuning) -> (List<Pile>, List<Pile>) {
  // So no text makes a suffix wait for more than one split for each word.
  tested claim every pile in result.0 + result.1 {
    pile.word > @word or tuning.is_cut_down(pile.size(), @size())
  }

  found = splitters.split(
    edit items,
    @runs,
    tuning.block,
    tuning.batch(),
    tuning,
    (start, rest, edit keys) => @fetch_keys(text, rest, start, edit keys),
  )

  pieces = parallel.filled_by(found.count(), piece => {
    List.filled_by(@runs.size, block => {
      (first, starts) = (@runs[block].start, found.starts[block][..])
      Span(first + starts[piece], first + starts[piece + 1])
    })
  })

  var enormous = List<Pile>(), small = List<Pile>(), first_slot = @first_slot
  for piece, runs in take pieces {
    pile = Pile { first_slot, word: @word + Int(has_one_key(piece)), runs }
    size = pile.size()
    first_slot += size
    if size == 0 { continue }
    if pile.word == prefixes.word_count {
      small.append(pile.in_parts(tuning.block))
    } else if tuning.is_enormous(size) {
      enormous.push(pile)
    } else {
      small.push(pile)
    }
  }

  (enormous, small)
}

fn Pile.fetch_keys(self, text: [u8], items: [u32], block_start: Size, edit keys: [u64]) {
  require keys.size <= items.size, @word < prefixes.word_count

  (rest, word) = (text[block_start..], @word)
  for at, edit key in keys {
    if at + prefetch_distance < items.size {
      rest.prefetch(items[at + prefetch_distance] % max_block)
    }

    suffix = suffix_of(items[at], 0)
    key = prefixes.load_word(rest, suffix.position, suffix.length, word)
  }
}

// Cuts a pile whose prefixes are all equal, and so are in order already.
fn Pile.in_parts(self, part_size: Size) -> List<Pile> {
  var parts = List<Pile>(), first_slot = @first_slot, size = 0
  for run in @runs {
    if run.size() == 0 { continue }
    if parts.is_empty() or size >= part_size {
      parts.push(Pile { first_slot, word: @word, runs: [] })
      size = 0
    }

    parts[parts.size - 1].runs.push(run)
    first_slot += run.size()
    size += run.size()
  }

  parts
}

type Source { text: [u8], items: [u32], block: Size }

// Sorts each pile on a thread of its own. `order` and `marks` begin at the first pile's slot. No
// parallel loop edits uneven parts of two lists, so this halves the work instead.
fn Source.finish(self, piles: [Pile], edit order: [u32], edit marks: [u8]) {
  require not piles.is_empty()
  decreases piles.size

  if piles is [pile] {
    size = pile.size()
    buckets.sort(@text, @gather(pile), edit order[..size], edit marks[..size])
    return
  }

  half = piles.size / 2
  cut = piles[half].first_slot - piles[0].first_slot
  order.edit_split(cut, (edit low_order, edit high_order) => {
    marks.edit_split(cut, (edit low_marks, edit high_marks) => {
      _ = parallel.both_complete(
        () => @finish(piles[..half], edit low_order, edit low_marks),
        () => @finish(piles[half..], edit high_order, edit high_marks),
      )
    })
  })
}

simd fn Source.gather(self, pile: Pile) -> List<Suffix> {
  var suffixes = List.filled(pile.size(), Suffix { position: 0, length: 0, before: 0 })
  var done = 0
  for at, run in pile.runs {
    if pile.runs.get(at + 4) is some(ahead) {
      for slot in Int(ahead.start)..min(Int(ahead.end), Int(ahead.start) + 256) by 16 {
        @items.prefetch(slot)
      }
    }

    block_start = run.start - run.start % @block
    edit part = suffixes[done..done + run.size()]
    for k, item in @items[run.start..run.end] { part[k] = suffix_of(item, block_start) }
    done += run.size()
  }

  suffixes
}

fn mark_at(corpus: Corpus, order: [u32], slot: Size) -> u8 {
  claim slot == 0 or marks.describes(result, corpus, order[slot - 1], order[slot])

  if slot == 0 { return left_break }
  (a, b) = (order[slot - 1], order[slot])
  (first, second) = (prefixes.of(corpus, a), prefixes.of(corpus, b))
  proof prefixes.share_what_bytes_do(
    first,
    second,
    rules.suffix(corpus, a),
    rules.suffix(corpus, b),
  )
  length = prefixes.shared_length(first, second)
  at_start = corpus.place(a).offset == 0 or corpus.place(b).offset == 0
  if at_start or corpus.text[a - 1] != corpus.text[b - 1] { length | left_break } else { length }
}
