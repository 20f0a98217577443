// The rules of NOTES.md, in words that claims can use. None of this runs in a program.

import ./corpus { Corpus }
import ./queries { Measure, Query }

// The bytes from a position to the end of its document.
pub spec fn suffix(documents: Corpus, position: Int) -> [u8] {
  opaque

  if 0 <= position < documents.text.size { documents.suffix(position) } else { [] }
}

// No byte comes before the start of a document.
pub spec fn byte_before(documents: Corpus, position: Int) -> u8? {
  opaque

  if 0 < position < documents.text.size and documents.place(position).offset > 0 {
    documents.text[position - 1]
  } else {
    none
  }
}

pub proof fn within_a_document(documents: Corpus, document: Int) {
  require 0 <= document < documents.document_count()

  spec start = documents.start_of(document)
  spec end = documents.end_of(document)
  claim start <= end <= documents.text.size and byte_before(documents, end) is none
  claim every position in start..end {
    suffix(documents, position) == documents.text[position..end]
  }

  claim every position in start..end {
    (byte_before(documents, position) is none) == (position == start)
  }
}

pub proof fn suffix_before(documents: Corpus, position: Int) {
  require 0 < position < documents.text.size
  claim if byte_before(documents, position) is some(byte) {
    suffix(documents, position - 1) == [byte] + suffix(documents, position)
  } else {
    suffix(documents, position - 1).size == 1
  }
}

pub spec fn follow_same_byte(documents: Corpus, a: Int, b: Int) -> Bool {
  byte_before(documents, a) is some(byte) and byte_before(documents, b) == byte
}

// Equal suffixes go in document order.
pub spec fn sorts_before(documents: Corpus, a: Int, b: Int) -> Bool {
  (suffix(documents, a), a) < (suffix(documents, b), b)
}

// Every position is listed once, in true byte order.
pub spec fn is_suffix_array(documents: Corpus, order: [u32]) -> Bool {
  order.size == documents.text.size
    and (every position in order { position < documents.text.size })
    and every slot in 1..order.size { sorts_before(documents, order[slot - 1], order[slot]) }
}

pub proof fn in_order(documents: Corpus, order: [u32], low: Int, high: Int) {
  require is_suffix_array(documents, order), 0 <= low < high < order.size
  decreases high - low
  claim sorts_before(documents, order[low], order[high])

  if low + 1 < high { in_order(documents, order, low, high - 1) }
}

pub proof fn lists_each_position_once(documents: Corpus, order: [u32]) {
  require is_suffix_array(documents, order)
  claim order.all_distinct(position => Int(position))
  claim every position in 0..order.size {
    any slot in 0..order.size { order[slot] == position }
  }

  // Each entry sorts before all later ones, so no two are equal, and there are as many as
  // positions.
  prove every high in 0..order.size {
    every low in 0..high { order[low] != order[high] }
  } by {
    in_order(documents, order, low, high)
  }

  pigeonhole_in_range(order, position => Int(position), 0, order.size)
}

// Whether two strings share exactly their first `length` bytes.
pub spec fn share(a: [u8], b: [u8], length: Int) -> Bool {
  0 <= length <= min(a.size, b.size)
    and a[..length] == b[..length]
    and (length == min(a.size, b.size) or a[length] != b[length])
}

// Whether two strings agree on their first `depth` bytes, and both go on past them.
pub spec fn are_tied(a: [u8], b: [u8], depth: Int) -> Bool {
  0 <= depth < min(a.size, b.size) and a[..depth] == b[..depth]
}

pub spec fn begins_with(bytes: [u8], passage: [u8]) -> Bool {
  passage.size <= bytes.size and every at in 0..passage.size { bytes[at] == passage[at] }
}

// An occurrence lies within one document.
pub spec fn occurs_at(documents: Corpus, passage: [u8], position: Int) -> Bool {
  0 <= position < documents.text.size and begins_with(suffix(documents, position), passage)
}

pub spec fn occurrences(documents: Corpus, passage: [u8]) -> List<Int> {
  range_list(0, documents.text.size).filter(position => occurs_at(documents, passage, position))
}

pub spec fn occurs_in(documents: Corpus, passage: [u8], document: Int) -> Bool {
  0 <= document < documents.document_count()
    and any position in documents.start_of(document)..documents.end_of(document) {
      occurs_at(documents, passage, position)
    }
}

// How many documents a passage occurs in.
pub spec fn document_count(documents: Corpus, passage: [u8]) -> Int {
  range_list(0, documents.document_count())
    .count(document => occurs_in(documents, passage, document))
}

// Whether a passage would lose an occurrence if a byte were put before it.
pub spec fn loses_left(documents: Corpus, passage: [u8], byte: u8) -> Bool {
  any position in 0..documents.text.size {
    occurs_at(documents, passage, position)
      and not occurs_at(documents, [byte] + passage, position - 1)
  }
}

pub spec fn loses_right(documents: Corpus, passage: [u8], byte: u8) -> Bool {
  any position in 0..documents.text.size {
    occurs_at(documents, passage, position) and not occurs_at(documents, passage + [byte], position)
  }
}

// It occurs twice or more, and would lose an occurrence if it were lengthened at either end.
pub spec fn is_repeat(documents: Corpus, passage: [u8]) -> Bool {
  passage.size > 0
    and occurrences(documents, passage).size >= 2
    and (every byte: u8 { loses_right(documents, passage, byte) })
    and every byte: u8 { loses_left(documents, passage, byte) }
}

pub spec fn ranks_above(documents: Corpus, measure: Measure, a: [u8], b: [u8]) -> Bool {
  (count_a, count_b) = (occurrences(documents, a).size, occurrences(documents, b).size)
  match measure {
    :longest => (-a.size, -count_a, a) < (-b.size, -count_b, b)
    :most_repeated => (-count_a, -a.size, a) < (-count_b, -b.size, b)
    :most_widespread => (-document_count(documents, a), -count_a, -a.size, a)
      < (-document_count(documents, b), -count_b, -b.size, b)
  }
}

pub spec fn is_letter(byte: u8) -> Bool {
  'A' <= byte <= 'Z' or 'a' <= byte <= 'z' or '0' <= byte <= '9' or byte >= 128
}

pub spec fn letter_count(passage: [u8]) -> Int { passage.count(byte => is_letter(byte)) }

// It's a repeat that has the least length, and the least numbers of documents and of letters.
pub spec fn qualifies(documents: Corpus, query: Query, passage: [u8]) -> Bool {
  is_repeat(documents, passage)
    and passage.size >= query.min_length
    and document_count(documents, passage) >= query.min_documents
    and letter_count(passage) >= query.min_letters
}

// Asking for one letter is enough to be rid of every ruler and all indentation.
pub proof fn decoration_never_qualifies(documents: Corpus, query: Query, passage: [u8]) {
  require query.min_letters > 0
  require every byte in passage {
    byte is ' ' | '\t' | '\r' | '\n' | '#' | '-' | '=' | '_' | '*' | '/'
  }

  claim not qualifies(documents, query, passage)
}

// It lists only repeats that qualify, from the best down.
pub spec fn lists_repeats(documents: Corpus, query: Query, listed: [List<u8>]) -> Bool {
  (every passage in listed { qualifies(documents, query, passage) })
    and every at in 1..listed.size {
      ranks_above(documents, query.measure, listed[at - 1], listed[at])
    }
}

// Whether a byte of the text belongs to an occurrence of a passage.
pub spec fn covers(documents: Corpus, passage: [u8], byte: Int) -> Bool {
  any position in 0..documents.text.size {
    occurs_at(documents, passage, position) and position <= byte < position + passage.size
  }
}

pub spec fn overlap(documents: Corpus, a: [u8], b: [u8]) -> Bool {
  any byte in 0..documents.text.size { covers(documents, a, byte) and covers(documents, b, byte) }
}

// No byte of the text belongs to two of the passages.
pub spec fn are_apart(documents: Corpus, listed: [List<u8>]) -> Bool {
  every later in 0..listed.size {
    every earlier in 0..later { not overlap(documents, listed[earlier], listed[later]) }
  }
}

// A repeat may be left out if the list is full of better ones, or if it's distinct and has a better
// one that overlaps it.
pub spec fn may_leave_out(
  documents: Corpus,
  query: Query,
  listed: [List<u8>],
  passage: [u8],
) -> Bool {
  (listed.size == query.limit
      and every better in listed { ranks_above(documents, query.measure, better, passage) })
    or (query.distinct and any better in listed {
      ranks_above(documents, query.measure, better, passage) and overlap(documents, better, passage)
    })
}

pub spec fn misses_none(documents: Corpus, query: Query, listed: [List<u8>]) -> Bool {
  every passage: List<u8> {
    if qualifies(documents, query, passage) and not listed.has(passage) {
      may_leave_out(documents, query, listed, passage)
    }
  }
}
