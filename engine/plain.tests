// Slow, obvious answers, written from the spec. They use none of the package's code.

// Lists what follows each position, up to the end of its document.
pub fn suffixes(texts: [List<u8>]) -> List<List<u8>> {
  texts.flat_map(text => List.filled_by(text.size, at => copy text[at..]))
}

// The sort is stable, so equal suffixes stay in document order.
pub fn suffix_array(texts: [List<u8>]) -> List<u32> {
  all = suffixes(texts)
  all.sorted_indexes((a, b) => a < b).map(position => u32(position))
}

pub fn common_lengths(texts: [List<u8>]) -> List<u32> {
  all = suffixes(texts).sorted()
  List.filled_by(all.size, slot => {
    if slot == 0 { return 0 }
    (a, b) = (all[slot - 1], all[slot])
    var length = 0
    while length < a.size and length < b.size and a[length] == b[length] { length += 1 }
    u32(length)
  })
}

pub fn letter_count(passage: [u8]) -> Size {
  alphabet = "ABCDEFGHIJKLMNOPQRSTUVWXYZabcdefghijklmnopqrstuvwxyz0123456789"
  passage.count(byte => byte >= 128 or alphabet.bytes.has(byte))
}

// A passage, and the document and offset of each of its occurrences.
pub data Found { passage: List<u8>, places: List<(Int, Int)> }

pub fn Found.document_count(self) -> Size { Set.of(@places.map(place => place.0)).size }

// Returns each passage that occurs twice or more, and would lose an occurrence if it were a byte
// longer at either end. They're in byte order.
pub fn repeats(texts: [List<u8>]) -> List<Found> {
  var places = Map<[u8], List<(Int, Int)>>()
  for document, text in texts {
    for start in 0..text.size {
      for end in start + 1..=text.size {
        places.get_or_insert(text[start..end], []).push((document, start))
      }
    }
  }

  var can_lengthen = Set<[u8]>()
  for longer, its_places in places {
    for shorter in [longer[1..], longer[..longer.size - 1]] {
      if places.get(shorter)?.size == its_places.size { can_lengthen.add(shorter) }
    }
  }

  var found = List<Found>()
  for passage, its_places in places {
    if its_places.size > 1 and not can_lengthen.has(passage) {
      found.push(Found { passage: copy passage, places: its_places })
    }
  }

  found.sorted_by(each => each.passage)
}

// Goes down a ranking, and keeps each passage that shares no byte with one that's already kept.
pub fn distinct(ranking: [Found]) -> List<Found> {
  var kept = List<Found>(), covered = Set<(Int, Int)>()
  for found in ranking {
    size = found.passage.size
    if found.places.any(
      ((document, offset)) => (any at in offset..offset + size { covered.has((document, at)) })
    ) {
      continue
    }

    for (document, offset) in found.places {
      for at in offset..offset + size { covered.add((document, at)) }
    }

    kept.push(found)
  }

  kept
}
