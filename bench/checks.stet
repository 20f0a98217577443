// Checks answers that are too large for a plain sort. It takes linear time on one thread, and
// shares no code with the package's sorting, measuring or searching.

import suffixes { Corpus, Place }

pub data Wrong { what: Text }

// Fails unless `order` and `common` are exactly right.
pub fn arrays(corpus: Corpus, order: [u32], common: [u32]) {
  text = corpus.text[..]
  if order.size != text.size or common.size != text.size { fail Wrong { what: "size" } }
  var slot_of = List.filled(text.size, u32.max_value())
  for slot, position in order {
    if position >= text.size or slot_of[position] != u32.max_value() {
      fail Wrong { what: "position" }
    }

    slot_of[position] = u32(slot)
  }

  var is_last = List.filled(text.size, false)
  for document in 0..corpus.document_count() {
    if corpus.end_of(document) > 0 { is_last[corpus.end_of(document) - 1] = true }
  }

  // By induction, the suffixes are in order if their first bytes are, and the array itself puts
  // the rest of them in order when those are equal.
  var previous = (-1, 0)
  for position in order {
    rest = if is_last[position] { position - text.size } else { Int(slot_of[position + 1]) }
    current = (Int(text[position]), rest)
    if current <= previous { fail Wrong { what: "order" } }
    previous = current
  }

  // This is Kasai's algorithm.
  var length = 0
  for position, slot in slot_of {
    if slot > 0 {
      other = Int(order[slot - 1])
      while (length == 0 or not (is_last[position + length - 1] or is_last[other + length - 1]))
          and text[position + length] == text[other + length] {
        length += 1
      }
    }

    if common[slot] != length { fail Wrong { what: "common length" } }
    length = max(length - 1, 0)
  }
}

// Fails unless the repeat is at each of its places, and can't be lengthened.
pub fn repeat(corpus: Corpus, passage: [u8], places: [Place]) {
  var before = Set<Int>(), after = Set<Int>()
  for place in places {
    document = corpus.text[corpus.start_of(place.document)..corpus.end_of(place.document)]
    if not document[place.offset..].starts_with(passage) { fail Wrong { what: "place" } }

    // The edge of a document is like no byte, and no other document's edge.
    edge = -1 - place.document
    before.add(document.get(place.offset - 1).map(byte => Int(byte)) else edge)
    after.add(document.get(place.offset + passage.size).map(byte => Int(byte)) else edge)
  }

  if before.size < 2 or after.size < 2 { fail Wrong { what: "repeat that can be lengthened" } }
}
