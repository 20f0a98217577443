import random
import sim
import tasks
import ./engine/plain { Found }
import ./engine/queries { Measure }
import ./engine/samples { ShortTexts, TinyTuning, corpus_of }

// ---- Helpers

fn index_of(documents: [Str]) -> Index {
  Index(corpus_of(documents.map(document => copy document.bytes)))
}

fn Index.report(
  self,
  measure: Measure,
  limit: Size,
  min_length: Size,
  min_documents: Size = 1,
  distinct: Bool = false,
  min_letters: Size = 0,
) -> List<Repeat> {
  match measure {
    :longest => @longest_repeats(limit, min_length, min_documents, distinct, min_letters)
    :most_repeated => @most_repeated(limit, min_length, min_documents, distinct, min_letters)
    :most_widespread => @most_widespread(limit, min_length, min_documents, distinct, min_letters)
  }
}

fn Index.described(self, found: [Repeat]) -> List<Text> {
  found.map(repeat => "{@passage(repeat).utf8_lossy()} x{repeat.count}")
}

// Also expects the calls for one repeat to agree with those for a list.
fn Index.in_full(self, found: [Repeat]) -> List<Found> {
  (document_counts, first_places) = (@document_counts(found), @first_places(found, 3))
  List.filled_by(found.size, at => {
    repeat = found[at]
    all = @places(repeat)
    places = all.map(place => (Int(place.document), Int(place.offset)))
    in_full = Found { passage: copy @passage(repeat), places }
    expect @document_count(repeat) == in_full.document_count() == document_counts[at]
    expect first_places[at] == all.first_items(3)
    in_full
  })
}

fn longest_in(documents: [Str]) -> List<Text> {
  index = index_of(documents)
  index.described(index.longest_repeats(9))
}

fn distinct_in(documents: [Str], measure: Measure, limit: Size = 10) -> List<Text> {
  index = index_of(documents)
  index.described(index.report(measure, limit, min_length: 2, distinct: true))
}

fn Index.with_letters(self, measure: Measure, min_letters: Size, limit: Size = 10) -> List<Text> {
  @described(@report(measure, limit, min_length: 2, min_letters: min_letters))
}

fn ranked(all: [Found], measure: Measure) -> List<Found> {
  match measure {
    :longest => all.sorted_by(it => (-it.passage.size, -it.places.size))
    :most_repeated => all.sorted_by(it => (-it.places.size, -it.passage.size))
    :most_widespread =>
      all.sorted_by(it => (-it.document_count(), -it.places.size, -it.passage.size))
  }
}

fn expect_plain_reports(texts: [List<u8>], tiny: TinyTuning) {
  index = Index.with_tuning(corpus_of(texts), tiny.tuning())
  all = plain.repeats(texts)
  minimums = [(0, 0, 0), (2, 1, 0), (5, 1, 0), (1, 3, 0), (3, 2, 0), (1, 1, 3), (3, 2, 1)]
  for (min_length, min_documents, min_letters) in minimums {
    wanted = all.filter(it => {
      it.passage.size >= min_length
        and it.document_count() >= min_documents
        and plain.letter_count(it.passage) >= min_letters
    })

    for measure in Measure.all {
      ranking = ranked(wanted, measure)
      for distinct in [false, true] {
        whole = index.report(measure, 1 << 56, min_length, min_documents, distinct, min_letters)
        expect index.in_full(whole) == if distinct { plain.distinct(ranking) } else { ranking }
        for limit in [1, 3] {
          expect index.report(measure, limit, min_length, min_documents, distinct, min_letters)
            == whole.first_items(limit)
        }
      }
    }
  }
}

fn expect_right_arrays(seed: u8, tiny: TinyTuning) {
  for texts in [samples.near_copies(seed), samples.relay(seed)] {
    expect Index.with_tuning(corpus_of(texts), tiny.tuning()).common == plain.common_lengths(texts)
  }
}

// ---- The order and the shared lengths

expect sort(Corpus.new()).is_empty()
expect sort(Corpus.of("")).is_empty()
expect sort(Corpus.of("x")) == [0]
expect sort(Corpus.of("banana")) == [5, 3, 1, 0, 4, 2]

test "a suffix ends with its document, and equal ones go in document order" {
  expect sort(corpus_of([['a'], ['z', 'a'], ['a']])) == [0, 2, 3, 1]
}

test "a zero byte isn't the end of a text, and high bytes come last" {
  expect sort(Corpus.of([0, 255, 0, 0, 127, 128, 0])) == [6, 2, 3, 0, 4, 5, 1]
}

expect Index(Corpus.new()).common.is_empty()
expect Index(Corpus.of("banana")).common == [0, 1, 3, 0, 0, 2]

test "what neighbors share stops at the end of a document" {
  expect index_of(["ab", "ab", "ab"]).common == [0, 2, 2, 0, 1, 1]
}

test "the arrays are right where repeats are long" (seed: u8, tiny: TinyTuning) {
  expect_right_arrays(seed, tiny)
}

// The tested claim on `with_tuning` checks all that the proofs of the reports rest on. A test with
// parameters can't give it enough steps for texts this long.
test "the tested claims hold where repeats are long" {
  set_max_claim_steps(50_000_000)
  expect_right_arrays(u8(each(0..8)), TinyTuning { block: each(1, 40) })
}

// ---- What counts as a repeat

test "a text with no repeats reports none" {
  expect longest_in([]).is_empty() and longest_in(["", ""]).is_empty()
  expect longest_in(["abc"]).is_empty()
}

test "every report of no text is empty" {
  index = index_of(each("", "|").split('|').list())
  expect index.report(each(Measure.all), 10, 0, each(0, 2), each(false, true), each(0, 1))
    .is_empty()
  expect Index(Corpus.new()).most_widespread(10, distinct: true).is_empty()
}

test "a repeat that could be lengthened at either end isn't reported" {
  expect longest_in(["banana"]) == ["ana x2", "a x3"]
  expect longest_in(["1abc2abc3"]) == ["abc x2"]
}

test "occurrences may overlap" { expect longest_in(["aaaa"]) == ["aaa x2", "aa x3", "a x4"] }

test "a repeat never spans two documents" {
  expect longest_in(["ab", "cd", "abcd"]) == ["ab x2", "cd x2"]
}

test "the end of one document doesn't lengthen a repeat at the start of the next" {
  expect longest_in(["x", "ab", "xab"]) == ["ab x2", "x x2"]
}

// ---- How reports rank repeats

test "each report ranks the same documents in its own way" {
  index = index_of(["mississippi", "", "missing", "sip"])
  expect index.described(index.longest_repeats(10, 2)) == ["missi x2", "issi x3", "sip x2", "si x4"]
  expect index.described(index.most_widespread(10, 2)) == ["si x4", "issi x3", "missi x2", "sip x2"]
  expect index.described(index.longest_repeats(10, 2, distinct: true)) == ["missi x2", "sip x2"]
  expect index.described(index.most_widespread(10, 2, distinct: true)) == ["si x4"]
}

test "the most widespread are those in the most documents" {
  index = index_of(["xy1xy2xy3xy", "", "pq", "pq"])
  expect index.described(index.most_widespread(10, 2)) == ["pq x2", "xy x4"]
}

test "among the equally widespread, the more repeated come first, and then the longer" {
  index = index_of(["abc1xy2pq3mn4xy", "mn5pq6xy7abc"])
  found = index.most_widespread(10, 2)
  expect index.described(found) == ["xy x3", "abc x2", "mn x2", "pq x2"]
  expect found.all(repeat => index.document_count(repeat) == 2)
}

// ---- The least numbers of documents and letters

test "a repeat in too few documents doesn't count toward the limit" {
  index = index_of(["xy1xy2xy3xy", "", "pq", "pq"])
  measure = each(Measure.all)
  expect index.described(index.report(measure, 1, 2, min_documents: 2)) == ["pq x2"]
  expect index.report(measure, 10, 2, min_documents: each(3, 1 << 32)).is_empty()
  expect index.report(measure, 10, 2, min_documents: 0) == index.report(measure, 10, 2)
}

test "a repeat with too few letters doesn't count toward the limit" {
  index = Index(Corpus.of("---1---2---3ab4ab"))
  measure = each(Measure.all)
  expect index.described(index.most_repeated(10, 2)) == ["-- x6", "--- x3", "ab x2"]
  expect index.with_letters(measure, 1, limit: each(10, 1)) == ["ab x2"]
  expect index.with_letters(measure, each(3, 1 << 32, 1 << 56)).is_empty()
}

test "the letters needn't be together, and a repeat with enough is listed whole" {
  index = index_of(["(a-b)", "(a-b)"])
  measure = each(Measure.all)
  expect index.in_full(index.report(measure, 10, 2, min_letters: 2))
    == [Found { passage: copy "(a-b)".bytes, places: [(0, 0), (1, 0)] }]
  expect index.with_letters(measure, 3).is_empty()
}

test "the letters around a passage don't count" {
  index = index_of(["a--b", "c--d"])
  measure = each(Measure.all)
  expect index.described(index.report(measure, 10, 2)) == ["-- x2"]
  expect index.with_letters(measure, 1).is_empty()
}

test "digits are letters, and the underscore and the bytes beside each range aren't" {
  letters = copy "09AZaz".bytes
  others: List<u8> = [0, 47, 58, 64, 91, 95, 96, 123, 127]
  index = Index(corpus_of([letters, letters, others, others]))
  measure = each(Measure.all)
  expect index.with_letters(measure, each(1, 6)) == ["09AZaz x2"]
  expect index.with_letters(measure, 7).is_empty()
}

test "each byte from 128 on is a letter" {
  accented = copy "é".bytes
  high: List<u8> = [128, 255]
  index = Index(corpus_of([accented, accented, high, high]))
  measure = each(Measure.all)
  found = index.report(measure, 10, 2, min_letters: 2)
  expect found.map(repeat => copy index.passage(repeat)) == [high, accented]
  expect index.with_letters(measure, 3).is_empty()
}

test "a repeat has to have the length, the documents and the letters" {
  index = index_of(["xy1xy2xy", "pq", "pq", "==", "==", "=="])
  measure = each(Measure.all)
  expect index.described(index.most_widespread(10, 2, min_documents: 2)) == ["== x3", "pq x2"]
  expect index.with_letters(:most_widespread, 2) == ["pq x2", "xy x3"]
  expect index.described(index.report(measure, 10, 2, min_documents: 2, min_letters: 2))
    == ["pq x2"]
  expect index.report(measure, 10, 3, min_documents: 2, min_letters: 2).is_empty()
}

// ---- Distinct reports

test "a distinct report lists one repeat for a run, though its own occurrences overlap" {
  index = Index(Corpus.of("aaaaaa"))
  expect index.described(index.most_repeated(10, 2)) == ["aa x5", "aaa x4", "aaaa x3", "aaaaa x2"]
  expect distinct_in(["aaaaaa"], :most_repeated) == ["aa x5"]
  expect distinct_in(["aaaaaa"], :longest) == ["aaaaa x2"]
}

test "occurrences that only touch don't overlap, but one shared byte is enough" {
  measure = each(Measure.all)
  expect distinct_in(["abcd", "ab", "cd"], measure) == ["ab x2", "cd x2"]
  expect distinct_in(["abc", "ab", "bc"], measure) == ["ab x2"]
}

test "a repeat that's left out keeps no other out, and doesn't count toward the limit" {
  documents = ["abcdefgh", "abcde", "defg", "gh"]
  index = index_of(documents)
  expect index.described(index.longest_repeats(10, 2)) == ["abcde x2", "defg x2", "de x3", "gh x2"]
  expect distinct_in(documents, :longest, limit: each(10, 2)) == ["abcde x2", "gh x2"]
  expect distinct_in(documents, each(:most_repeated, :most_widespread)) == ["de x3", "gh x2"]
  expect distinct_in(documents, :longest, limit: 0).is_empty()
}

test "a repeat is left out whole, and one that's in too few documents keeps no other out" {
  expect distinct_in(["abcd1abcd", "bc"], :longest) == ["abcd x2"]
  index = index_of(["abcd1abcd", "bc"])
  found = index.longest_repeats(10, 2, min_documents: 2, distinct: true)
  expect index.in_full(found)
    == [Found { passage: copy "bc".bytes, places: [(0, 1), (0, 6), (1, 0)] }]
}

test "a repeat is left out if one that's kept lies inside it" {
  index = index_of(["1bc2", "3bc4", "5bc6", "abcd7abcd"])
  found = index.most_repeated(10, 2, distinct: true)
  expect index.described(found) == ["bc x5"] and index.document_count(found[0]) == 4
}

test "a repeat with too few letters keeps no other out" {
  documents = ["ab--", "ab--", "b--"]
  expect distinct_in(documents, :most_repeated) == ["b-- x3"]
  index = index_of(documents)
  measure: Measure = each(:most_repeated, :most_widespread)
  expect index.described(index.report(measure, 10, 2, distinct: true, min_letters: 2))
    == ["ab-- x2"]
}

test "a distinct report on source lists a licence once, and indentation once" {
  index = index_of([
    "// MIT licence\n      one()",
    "// MIT licence\n        two()",
    "// MIT licence\nthree(        )",
  ])
  found = index.most_widespread(10, min_length: 4, min_documents: 2, distinct: true)
  expect index.described(found) == ["     x13", "// MIT licence\n x3"]
  expect found.map(repeat => index.document_count(repeat)) == [3, 3]
  expect index.most_widespread(10, min_length: 4, min_documents: 2).map(repeat => repeat.length)
    == [4, 5, 6, 15, 7, 21, 8]
  expect index.described(index.most_widespread(10, 4, 2, distinct: true, min_letters: 1))
    == ["// MIT licence\n x3"]
}

// ---- A repeat's places and documents

test "the most repeated passages come with their places" {
  index = index_of(["to be or not to be", "", "let it be"])
  found = index.most_repeated(2, min_length: 3)
  expect index.described(found) == [" be x3", "to be x2"]
  expect index.places(found[0]).map(it => (it.document, it.offset)) == [(0, 2), (0, 15), (2, 6)]
  expect index.most_repeated(0).is_empty()
  expect index.most_repeated(2, min_length: 1 << 32).is_empty()
}

test "a document counts once, and equal documents count separately" {
  index = index_of(["xy1xy2xy3xy", "", "pq", "pq"])
  found = index.most_repeated(10, min_length: 2)
  expect index.described(found) == ["xy x4", "pq x2"]
  expect found.map(repeat => index.document_count(repeat)) == [1, 2]
}

test "a caller gets as many of the first places as they ask for" {
  index = index_of(["xabab", "", "abyab"])
  found = index.most_repeated(10, min_length: 2)
  expect index.described(found) == ["ab x4"] and index.document_counts(found) == [2]

  all = [(0, 1), (0, 3), (2, 0), (2, 3)].map(((document, offset)) => Place { document, offset })
  expect index.first_places(found, 3) == [copy all[..3]]
  expect index.first_places(found, each(10, 1 << 56)) == [all]
  expect index.first_places(found, 0) == [[]]
}

test "the counts and first places may be for several reports at once, or for none" {
  index = index_of(["aaaab", "", "aab", "b"])
  found = index.longest_repeats(2) + index.most_repeated(9) + index.most_widespread(1)
  expect index.document_counts(found) == found.map(repeat => index.document_count(repeat))
  expect index.first_places(found, 2) == found.map(repeat => copy index.places(repeat)[..2])
  expect index.document_counts([]).is_empty() and index.first_places([], 3).is_empty()
}

test "the counts and first places follow a list in any order, even with a repeat twice" {
  index = index_of(["mississippi", "", "missing", "sip"])
  longest = index.longest_repeats(10, 2)
  found = [2, 0, 1, 3, 3].map(at => longest[at])
  expect index.described(found) == ["sip x2", "missi x2", "issi x3", "si x4", "si x4"]
  expect index.document_counts(found) == [2, 2, 2, 3, 3]

  firsts = index.first_places(found, 2)
  expect firsts.map(places => places.map(it => "{it.document}:{it.offset}").join(" "))
    == ["0:6 3:0", "0:0 2:0", "0:1 0:4", "0:3 0:6", "0:3 0:6"]
}

// ---- Repeats from another index

test "a repeat can be used with any index of the same documents" {
  repeat = Index(Corpus.of("banana")).longest_repeats(1)[0]
  again = Index.with_tuning(Corpus.of("banana"), Tuning { block: 1 })
  expect again.passage(repeat) == "ana".bytes
  expect Set.of(again.longest_repeats(9)).has(repeat)
  expect "{repeat}" == `Repeat { length: 3, count: 2, first_slot: 1 }`
}

test "a repeat from other documents is refused, even if they have the same arrays or text" {
  sim.allow_panics(5)
  repeat = Index(Corpus.of("banana")).longest_repeats(1)[0]
  other = index_of(each("abcdefgh", "bazaza", "ban|ana", "|banana", "").split('|').list())
  expect not other.has(repeat)
  expect tasks.isolated(() => other.passage(repeat).size) fails tasks.StopReport { .. }
  expect tasks.isolated(() => other.places(repeat)) fails tasks.StopReport { .. }
  expect tasks.isolated(() => other.document_count(repeat)) fails tasks.StopReport { .. }

  mixed = other.most_repeated(9) + [repeat]
  expect tasks.isolated(() => other.first_places(mixed, 0)) fails tasks.StopReport { .. }
  expect tasks.isolated(() => other.document_counts(mixed)) fails tasks.StopReport { .. }
}

// These two texts have the same XXH64.
test "a repeat is refused by documents that were made to pass for its own" {
  repeat = Index(Corpus.of("abcdefghabcdefgh")).longest_repeats(1)[0]
  forged = Index(Corpus.of(concat(["12345678", [196, 127, 97, 51, 48, 79, 178, 156]])))
  expect not forged.has(repeat)
}

// ---- Whole reports against the slow model

test "the reports agree with counting every passage" (texts: ShortTexts, tiny: TinyTuning) {
  expect_plain_reports(samples.bytes_of(texts), tiny)
}

test "the reports agree with counting every passage of repetitive text" {
  set_max_claim_steps(20_000_000)
  expect_plain_reports(each(samples.repetitive(100)), TinyTuning { block: each(1, 40) })
}

test "the reports agree with counting every passage of long random text" (
  seed: u8,
  tiny: TinyTuning,
) {
  var rng = random.new(seed)

  // The first of these two bytes isn't a letter, and the second is.
  texts = List.filled_by(8, _ => List.filled_by(rng.below(60), _ => u8(255 * rng.below(2))))
  expect_plain_reports(texts, tiny)
}
