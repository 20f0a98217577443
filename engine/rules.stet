// The rules of NOTES.md, in words that claims can use. None of this runs in a program.

import ./corpus { Corpus }
import ./ranking { Measure }

// Every position is listed once, in true byte order. Equal suffixes are in document order.
pub spec fn is_suffix_array(documents: Corpus, order: [u32]) -> Bool {
  order.size == documents.text.size
    and (every position in order { position < documents.text.size })
    and every slot in 1..order.size {
      (documents.suffix(order[slot - 1]), order[slot - 1])
        < (documents.suffix(order[slot]), order[slot])
    }
}

// An occurrence lies within one document.
pub spec fn occurs_at(documents: Corpus, passage: [u8], position: Int) -> Bool {
  0 <= position < documents.text.size and passage.is_prefix_of(documents.suffix(position))
}

pub spec fn occurrences(documents: Corpus, passage: [u8]) -> List<Int> {
  range_list(0, documents.text.size).filter(position => occurs_at(documents, passage, position))
}

// No byte comes before the start of a document.
pub spec fn follow_same_byte(documents: Corpus, a: Int, b: Int) -> Bool {
  0 < a < documents.text.size
    and 0 < b < documents.text.size
    and documents.place(a).offset > 0
    and documents.place(b).offset > 0
    and documents.text[a - 1] == documents.text[b - 1]
}

// Whether two suffixes begin with the same `length` bytes.
pub spec fn agree(documents: Corpus, a: Int, b: Int, length: Int) -> Bool {
  0 <= a < documents.text.size
    and 0 <= length <= documents.suffix(a).size
    and occurs_at(documents, documents.suffix(a)[..length], b)
}

// It occurs twice or more, and would lose an occurrence if it were lengthened at either end.
pub spec fn is_repeat(documents: Corpus, passage: [u8]) -> Bool {
  all = occurrences(documents, passage)
  passage.size > 0
    and (any a in all {
      any b in all { a != b and not follow_same_byte(documents, a, b) }
    })
    and (any a in all {
      any b in all { a != b and not agree(documents, a, b, passage.size + 1) }
    })
}

pub spec fn ranks_above(documents: Corpus, measure: Measure, a: [u8], b: [u8]) -> Bool {
  (count_a, count_b) = (occurrences(documents, a).size, occurrences(documents, b).size)
  match measure {
    :longest => (-a.size, -count_a, a) < (-b.size, -count_b, b)
    :most_repeated => (-count_a, -a.size, a) < (-count_b, -b.size, b)
  }
}

// It lists only repeats that are long enough, from the best down.
pub spec fn lists_repeats(
  documents: Corpus,
  measure: Measure,
  min_length: Int,
  listed: [List<u8>],
) -> Bool {
  (every passage in listed { passage.size >= min_length and is_repeat(documents, passage) })
    and every at in 1..listed.size { ranks_above(documents, measure, listed[at - 1], listed[at]) }
}

// A repeat that's long enough is only left out if the list is full of better ones.
pub spec fn misses_none(
  documents: Corpus,
  measure: Measure,
  limit: Int,
  min_length: Int,
  listed: [List<u8>],
) -> Bool {
  every position in 0..documents.text.size {
    suffix = documents.suffix(position)
    every length in max(min_length, 1)..suffix.size + 1 {
      passage = suffix[..length]
      listed.has(passage)
        or not is_repeat(documents, passage)
        or (listed.size == limit
          and every better in listed { ranks_above(documents, measure, better, passage) })
    }
  }
}
