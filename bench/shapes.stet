// Makes large texts of the kinds that are hard in different ways. They're the same on every run.

import random
import suffixes { Corpus }
import ./crafted
import ./lifelike
import ./overlaps
import ./word_lists

pub type Shape =
  | words
  | noise
  | dna
  | run
  | period
  | fibonacci
  | twins
  | revisions
  | tiny_documents
  | source_tree
  | logs
  | genomes
  | source_lines
  | crafted
  | typos
  | twin_runs
  | grazed_runs
  | staircase
  | ladder
  | buried_run
  | word_list
  | four_letter_words
  | single_letters
  | tally_marks
  | holed_log
  | erased_log
  | striped_log
  | even_runs

// These are only tried if they're named, as the scripts that time them do.
pub fn Shape.is_worst_case(self) -> Bool {
  self is :crafted | :typos | :twin_runs | :grazed_runs | :staircase | :ladder | :buried_run
    or self is :word_list | :four_letter_words | :single_letters | :tally_marks
    or self is :holed_log | :erased_log | :striped_log | :even_runs
}

pub fn Shape.corpus(self, size: Size) -> Corpus {
  var rng = random.new(1), corpus = Corpus.new()
  match self {
    :words => corpus.add(words(edit rng, size))
    :noise => corpus.add(rng.bytes(size))
    :dna => corpus.add(List.filled_by(size, _ => "ACGT"[rng.below(4)]))
    :run => corpus.add(List.filled(size, u8('a')))
    :period => corpus.add(rng.bytes(1000).repeat(size.ceil_div(1000))[..size])
    :fibonacci => corpus.add(fibonacci(size))
    :twins => {
      text = words(edit rng, size / 2)
      corpus.add(text)
      corpus.add(text)
    }
    :revisions => {
      var text = words(edit rng, size.ceil_div(100))
      while corpus.text.size < size {
        corpus.add(text)
        for _ in 0..10 { text[rng.below(text.size)] = u8(rng.below(256)) }
      }
    }
    :tiny_documents => while corpus.text.size < size {
      corpus.add(List.filled_by(rng.below(16), _ => u8(rng.below(2))))
    }
    :even_runs => for run in 0..64 { corpus.add(List.filled(size / 64, u8(64 + run))) }
    :source_tree => return lifelike.source_tree(edit rng, size)
    :logs => return lifelike.logs(edit rng, size)
    :genomes => return lifelike.genomes(edit rng, size)
    :source_lines => return lifelike.source_lines(edit rng, size)
    :holed_log => return lifelike.holed_log(edit rng, size, [0], lines_before: 0)
    :erased_log => return lifelike.holed_log(edit rng, size, [255], lines_before: size / 20)
    :striped_log => return lifelike.holed_log(edit rng, size, "FREE", lines_before: size / 10)
    :crafted => corpus.add(crafted.text(size))
    :grazed_runs => return overlaps.grazed_runs(size)
    :staircase => return overlaps.staircase(edit rng, size)
    :ladder => return overlaps.ladder(size)
    :buried_run => return overlaps.buried_run(edit rng, size)
    :word_list => return word_lists.random_words(edit rng, size, 0, 8, letters: 26)
    :four_letter_words => return word_lists.four_letter_words(size)
    :single_letters => return word_lists.random_words(edit rng, size, 0, 1, letters: 26)
    :tally_marks => return word_lists.random_words(edit rng, size, 0, 8, letters: 1)

    // In these two, nearly every group is mixed after the first round, so bundles don't help.
    :typos => {
      var text = fibonacci(size)
      for _ in 0..100 { text[rng.below(text.size)] = u8(rng.below(256)) }
      corpus.add(text)
    }
    :twin_runs => {
      var text = List<u8>()
      while text.size < size / 2 {
        text.grow_by(rng.below(100), 'a')
        text.push('b')
      }

      corpus.add(text)
      corpus.add(text)
    }
  }

  corpus
}

// A few of the words are very common and most are rare, as in real prose.
fn words(edit rng: random.Rng, size: Size) -> List<u8> {
  vocabulary = List.filled_by(1 << 16, _ => {
    List.filled_by(rng.between(2, 9), _ => u8('a' + rng.below(26)))
  })

  var text = List<u8>()
  while text.size < size {
    text.extend(vocabulary[rng.below(2 << rng.below(16))])
    text.push(' ')
  }

  text.truncate(size)
  text
}

fn fibonacci(size: Size) -> List<u8> {
  var text = copy "ab".bytes, last_size = 1
  while text.size < size {
    // Each Fibonacci word is the last one, and then the one before that, which is its prefix.
    shorter = copy text[..last_size]
    last_size = text.size
    text.append(shorter)
  }

  text.truncate(size)
  text
}
