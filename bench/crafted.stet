// Makes a text against the first round's sample, as someone who had read the code could.

import suffixes { Corpus }
import ../engine/splitters { Splitters }
import ../engine/tuning { Tuning }

// Each record has the highest byte and then a number, which starts out as high as it can be.
const record: List<u8> = [255, 254, 254, 0, 0, 0, 0, 0]

// The records that a split samples get a lower number than all that it doesn't. So those others all
// land in its last piece, where the next split is treated in the same way.
pub fn against_the_sample(size: Size) -> Corpus {
  tuning = Tuning.for_size(size)
  var bytes = record.repeat(size / record.size)
  var pile = List.filled_by(size / record.size, at => u32(at * record.size)), number = 0

  // The first split samples every position, and the later ones only the records that are left.
  var chosen =
    sampled(bytes.size, tuning).filter(at => at % record.size == 0).map(at => at / record.size)
  while tuning.is_enormous(pile.size) {
    for at in chosen {
      (bytes[pile[at] + 1], bytes[pile[at] + 2]) = (u8(number / 254), u8(number % 254))
    }

    remove_all(edit pile, chosen)
    chosen = sampled(pile.size, tuning)
    number += 1
  }

  Corpus.of(bytes)
}

// Returns which of `count` items are sampled, in order.
fn sampled(count: Size, tuning: Tuning) -> List<Int> {
  var asked = Set<Int>()
  if count > 0 {
    _ = Splitters.choose(count, tuning.batch(), at => {
      asked.add(at)
      0
    })
  }

  asked.keys().sorted()
}

// The indexes are in order.
fn remove_all(edit items: List<u32>, indexes: [Int]) {
  for removed, at in indexes {
    end = indexes.get(removed + 1) else items.size
    items.copy_items(at + 1, at - removed, end - at - 1)
  }

  items.truncate(items.size - indexes.size)
}
