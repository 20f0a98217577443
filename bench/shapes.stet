// Makes large texts of the kinds that are hard in different ways. They're the same on every run.

import random
import suffixes { Corpus }
import ./crafted
import ./lifelike
import ./ordinary
import ./overlaps
import ./repetitive
import ./word_lists

// A program that's given no shapes tries the default ones. The others are for particular scripts.
pub table Shape     | is_default: Bool {
  words             | true
  noise             | true
  dna               | true
  run               | true
  period            | true
  fibonacci         | true
  twins             | true
  revisions         | true
  tiny_documents    | true
  source_tree       | true
  logs              | true
  genomes           | true
  source_lines      | true
  crafted           | false
  typos             | false
  twin_runs         | false
  grazed_runs       | false
  staircase         | false
  ladder            | false
  buried_run        | false
  word_list         | false
  four_letter_words | false
  single_letters    | false
  tally_marks       | false
  holed_log         | false
  erased_log        | false
  striped_log       | false
  even_runs         | false
}

pub fn named_or_default(named: [Shape]) -> List<Shape> {
  if named.is_empty() { Shape.all.filter(shape => shape.is_default) } else { copy named }
}

pub fn Shape.corpus(self, size: Size) -> Corpus {
  var rng = random.new(1)
  match self {
    :words => ordinary.words(edit rng, size)
    :noise => ordinary.noise(edit rng, size)
    :dna => ordinary.dna(edit rng, size)

    :run => repetitive.run(size)
    :even_runs => repetitive.even_runs(size)
    :period => repetitive.period(edit rng, size)
    :fibonacci => repetitive.fibonacci(size)
    :twins => repetitive.twins(edit rng, size)
    :revisions => repetitive.revisions(edit rng, size)
    :typos => repetitive.typos(edit rng, size)
    :twin_runs => repetitive.twin_runs(edit rng, size)

    :source_tree => lifelike.source_tree(edit rng, size)
    :source_lines => lifelike.source_lines(edit rng, size)
    :genomes => lifelike.genomes(edit rng, size)
    :logs => lifelike.logs(edit rng, size)
    :holed_log => lifelike.holed_log(edit rng, size, [0], lines_before: 0)
    :erased_log => lifelike.holed_log(edit rng, size, [255], lines_before: size / 20)
    :striped_log => lifelike.holed_log(edit rng, size, "FREE", lines_before: size / 10)

    :tiny_documents => word_lists.tiny_documents(edit rng, size)
    :four_letter_words => word_lists.four_letter_words(size)
    :word_list => word_lists.random_words(edit rng, size, 0, 8, letters: 26)
    :single_letters => word_lists.random_words(edit rng, size, 0, 1, letters: 26)
    :tally_marks => word_lists.random_words(edit rng, size, 0, 8, letters: 1)

    :grazed_runs => overlaps.grazed_runs(size)
    :staircase => overlaps.staircase(edit rng, size)
    :ladder => overlaps.ladder(size)
    :buried_run => overlaps.buried_run(edit rng, size)

    :crafted => crafted.against_the_sample(size)
  }
}
