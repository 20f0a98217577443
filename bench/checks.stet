// Checks answers that are too large for a plain sort. It shares no code with the package's sorting,
// measuring or searching.

import parallel
import suffixes { Corpus, Index, Place, Repeat }

pub data Wrong { what: Text }

// Fails unless `order` and `common` are exactly right.
pub fn arrays(corpus: Corpus, order: [u32], common: [u32]) {
  text = corpus.text[..]
  if order.size != text.size or common.size != text.size { fail Wrong { what: "size" } }
  var slot_of = List.filled(text.size, u32.max_value())
  for slot, position in order {
    if position >= text.size or slot_of[position] != u32.max_value() {
      fail Wrong { what: "position" }
    }

    slot_of[position] = u32(slot)
  }

  var is_last = List.filled(text.size, false)
  for document in 0..corpus.document_count() {
    if corpus.end_of(document) > 0 { is_last[corpus.end_of(document) - 1] = true }
  }

  // By induction, the suffixes are in order if their first bytes are, and the array itself puts
  // the rest of them in order when those are equal.
  var previous = (-1, 0)
  for position in order {
    rest = if is_last[position] { position - text.size } else { Int(slot_of[position + 1]) }
    current = (Int(text[position]), rest)
    if current <= previous { fail Wrong { what: "order" } }
    previous = current
  }

  // This is Kasai's algorithm.
  var length = 0
  for position, slot in slot_of {
    if slot > 0 {
      other = Int(order[slot - 1])
      while (length == 0 or not (is_last[position + length - 1] or is_last[other + length - 1]))
          and text[position + length] == text[other + length] {
        length += 1
      }
    }

    if common[slot] != length { fail Wrong { what: "common length" } }
    length = max(length - 1, 0)
  }
}

// Like `arrays`, but it takes almost no memory, unless the text has many different long repeats.
pub fn arrays_in_place(corpus: Corpus, order: [u32], common: [u32]) {
  size = corpus.text.size
  if order.size != size or common.size != size { fail Wrong { what: "size" } }
  if order.any(position => position >= size) { fail Wrong { what: "position" } }
  if size > 0 and common[0] != 0 { fail Wrong { what: "common length" } }

  // If each suffix is above the last, then none is listed twice.
  parallel.each_index(16, part => {
    // How many bytes are known to match just before two positions.
    var matched = Map<(Int, Int), Int>()
    for slot in max(size * part / 16, 1)..size * (part + 1) / 16 {
      (a, b, length) = (Int(order[slot - 1]), Int(order[slot]), Int(common[slot]))
      (lower, higher) = (corpus.suffix(a), corpus.suffix(b))
      var unchecked = length
      if length > 64 {
        edit known = matched.get_or_insert((a + length, b + length), 0)
        unchecked = max(length - known, 0)
        known += unchecked
      }

      if length > min(lower.size, higher.size)
          or lower[..unchecked] != higher[..unchecked]
          or (length < lower.size and lower.get(length) == higher.get(length)) {
        fail Wrong { what: "common length" }
      }

      if (lower[length..], a) >= (higher[length..], b) { fail Wrong { what: "order" } }
    }
  })
}

// The suffixes that begin with a repeat.
pub data Row { length: u32, count: u32, first_slot: u32 }

pub fn Row.of(found: Repeat) -> Row {
  Row { length: u32(found.length), count: u32(found.count), first_slot: u32(found.first_slot) }
}

// Lists every repeat that can't be lengthened, if the arrays are right.
pub fn all_repeats(corpus: Corpus, order: [u32], common: [u32]) -> List<Row> {
  // How often the byte before the suffix has changed, up to each slot.
  var changes = List.filled(order.size, u32(0)), last: u8? = none
  for slot, position in order {
    before = if corpus.place(position).offset > 0 { some(corpus.text[position - 1]) } else { none }
    if slot > 0 {
      changes[slot] = changes[slot - 1] + u32(before is none or before != last)
    }

    last = before
  }

  // The next slot that shares less than each does.
  var ends = List.filled(order.size, u32(0))
  for slot in reverse 0..order.size {
    var end = slot + 1
    while end < order.size and common[end] >= common[slot] { end = ends[end] }
    ends[slot] = u32(end)
  }

  // The last slot before each that shares no more. If it shares as much, it's in the same row.
  var firsts = List.filled(order.size, u32(0)), all = List<Row>()
  for slot in 1..order.size {
    var first = u32(slot - 1)
    while first > 0 and common[first] > common[slot] { first = firsts[first] }
    firsts[slot] = first
    if common[first] < common[slot] and changes[ends[slot] - 1] > changes[first] {
      all.push(Row { length: common[slot], count: ends[slot] - first, first_slot: first })
    }
  }

  all
}

// These put the best first. Of two passages of one length, the first in byte order has the first
// row.
pub fn by_length(row: Row) -> (Int, Int, Int) {
  (-Int(row.length), -Int(row.count), row.first_slot)
}

pub fn by_count(row: Row) -> (Int, Int, Int) { (-Int(row.count), -Int(row.length), row.first_slot) }

// Fails unless `listed` is exactly the best of all the repeats, in order.
pub fn report(
  all: [Row],
  listed: [Row],
  limit: Size,
  min_length: Size,
  key: fn(Row) -> (Int, Int, Int),
) {
  // It would take too long to sort those that rank below the end of a full list.
  cutoff = listed.get(limit - 1).map(last => key(last)) else (0, 0, 0)
  best =
    all.filter(row => row.length >= min_length and key(row) <= cutoff).sorted_by(row => key(row))
  if listed != best { fail Wrong { what: "report" } }
}

// Fails unless `places` has each of the positions once, in order of document and offset.
pub fn occurrences(corpus: Corpus, take positions: List<u32>, places: [Place]) {
  if places.size != positions.size { fail Wrong { what: "number of places" } }
  positions.sort()
  for at, position in positions {
    if places[at] != corpus.place(position) { fail Wrong { what: "list of places" } }
  }
}

// Fails unless the repeat is at each of its places, and can't be lengthened.
pub fn repeat(corpus: Corpus, passage: [u8], places: [Place]) {
  var before = Set<Int>(), after = Set<Int>()
  for place in places {
    document = corpus.text[corpus.start_of(place.document)..corpus.end_of(place.document)]
    if not document[place.offset..].starts_with(passage) { fail Wrong { what: "place" } }

    if before.size >= 2 and after.size >= 2 { continue }

    // The edge of a document is like no byte, and no other document's edge.
    edge = -1 - place.document
    before.add(document.get(place.offset - 1).map(byte => Int(byte)) else edge)
    after.add(document.get(place.offset + passage.size).map(byte => Int(byte)) else edge)
  }

  if before.size < 2 or after.size < 2 { fail Wrong { what: "repeat that can be lengthened" } }
}

// Fails unless the arrays are right, and so are reports of several sizes. The passages and places
// are checked for each of `shown`.
pub fn everything(index: Index, shown: [Repeat]) {
  _ = parallel.both_complete(
    () => {
      reports(index, [(10, 1), (10, 12), (1000, 40)])
      passages_and_places(index, shown)
    },
    () => arrays(index.corpus, index.order, index.common),
  )
}

// Checks both reports. Every repeat of `min_length` bytes has to be in the slots from `start` on.
pub fn reports(index: Index, sizes: [(Size, Size)], start: Size = 0) {
  var all = all_repeats(index.corpus, index.order[start..], index.common[start..])
  for edit row in all { row.first_slot += u32(start) }
  for (limit, min_length) in sizes {
    report(all, index.longest_repeats(limit, min_length).map(Row.of), limit, min_length, by_length)
    report(all, index.most_repeated(limit, min_length).map(Row.of), limit, min_length, by_count)
  }
}

pub fn passages_and_places(index: Index, shown: [Repeat]) {
  for found in shown {
    (passage, places) = (index.passage(found), index.places(found))
    if passage.size != found.length { fail Wrong { what: "passage" } }
    occurrences(index.corpus, copy index.order[found.first_slot..][..found.count], places)
    repeat(index.corpus, passage, places)
  }
}
