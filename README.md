# suffixes
A Stet package that sorts every suffix of a large text on all cores, and reports its longest, most repeated and most widespread passages. The text can be one document or many, and can hold any bytes.

Add it to your project with `stet add PATH/TO/THIS/FOLDER local/suffixes`.

```stet
import local/suffixes { Corpus, Index }

fn main() {
  var corpus = Corpus.new()
  corpus.add("to be or not to be")
  corpus.add("let it be")
  index = Index(corpus)

  repeats = index.longest_repeats(10, min_length: 3)
  first_places = index.first_places(repeats, 3)
  for at, repeat in repeats {
    Console.print("'{index.passage(repeat).utf8_lossy()}' occurs {repeat.count} times")
    for place in first_places[at] {
      Console.print("  in document {place.document} at byte {place.offset}")
    }
  }
}
```
That finds `to be` twice, and ` be` three times.

On real text, one passage and its variants can fill a report. Ask for a distinct one, and no byte of the text belongs to two of its repeats:

```stet
var corpus = Corpus.new()
corpus.add("// MIT licence\n      one()")
corpus.add("// MIT licence\n        two()")
corpus.add("// MIT licence\nthree(        )")
index = Index(corpus)

repeats = index.most_widespread(10, min_length: 4, min_documents: 2, distinct: true)
for at, documents in index.document_counts(repeats) {
  Console.print("{repeats[at].length} bytes, {repeats[at].count} times in {documents} documents")
}
```
That lists one run of spaces, and the licence's line:

    4 bytes, 13 times in 3 documents
    15 bytes, 3 times in 3 documents

Without `distinct`, it also lists runs of 5, 6, 7 and 8 spaces, and the licence with the spaces that follow it. To leave out indentation and rulers, ask for a least number of letters. With `min_letters: 1`, the report above lists just the licence's line.

| Call | What it does |
|-|-|
| `Corpus.new()`, `corpus.add(bytes)`, `Corpus.of(bytes)` | Lays documents end to end in `corpus.text`. It fails with `TooLarge` if they'd reach 4 GiB. |
| `suffixes.sort(corpus)` | Returns just the suffix array. A suffix ends with its document, and equal ones go in document order. |
| `Index(corpus)` | Sorts and measures. `index.order` is the suffix array, and `index.common` has the bytes that each suffix shares with the one before. |
| `index.longest_repeats(limit, min_length, min_documents, distinct, min_letters)` | Lists the longest repeats. Ties go to the more repeated, and then to byte order. |
| `index.most_repeated(…)` | Lists the most repeated. Ties go to the longer, and then to byte order. Give a `min_length`, or you'll get single bytes. |
| `index.most_widespread(…)` | Lists those in the most documents. Ties go to the more repeated, then to the longer, and then to byte order. |
| `index.passage(repeat)`, `index.places(repeat)`, `index.document_count(repeat)` | Return a repeat's bytes, where it occurs, and in how many documents. The last two read every occurrence. They panic if it came from an index of other documents, which `index.has(repeat)` tells you. |
| `index.document_counts(repeats)`, `index.first_places(repeats, limit)` | Return how many documents each repeat of a list is in, and its first `limit` places. Use these for a whole report, since they stay quick where the repeats have millions of occurrences. They panic as the calls above do. |
| `index.corpus.place(position)`, `index.corpus.suffix(position)` | Turn a position into a document and an offset, or into the bytes that follow it. |

A *repeat* lies within one document, occurs at least twice, counting overlaps, and can't be lengthened at either end without losing an occurrence.

The three reports take the same arguments. A repeat *qualifies* if it has at least `min_length` bytes, is in at least `min_documents` documents, and has at least `min_letters` letters. The defaults are 1, 1 and 0, which leave nothing out. With `distinct: true`, a report goes down the whole ranking of those, and keeps each unless an occurrence of it shares a byte with an occurrence of one that's already kept. `limit` counts those that are kept.

A *letter* is a byte that's `A` to `Z`, `a` to `z`, `0` to `9`, or 128 or more. So `_` isn't one, and `é` in UTF-8 is two, while a ruler drawn with `─` is all letters. They may be anywhere in the passage, which is still listed whole.

The work uses every core, and never more threads than that. To use fewer, set `STET_CORES`, or call `cores.at_most(n)` in your program.

## The demo
    stet build demo/main.stet -o tmp/repeats
    tmp/repeats README.md SPEC.md NOTES.md --count 3 --min-length 12
    tmp/repeats engine/*.stet --distinct --min-documents 3 --min-letters 10

It prints all three reports, and the options apply to each. A preview shows a passage's first 60 bytes, even if they're all spaces. It leaves out a last character that's cut off, even by the end of the passage, so Latin-1 `café` shows as `"caf"...`. A backslash, a line break, a carriage return and a tab print as `\\`, `\n`, `\r` and `\t`. Any other byte that isn't UTF-8, or is part of a control character or a direction mark, prints in hex, as in `\x00`.

## Speed
These are seconds on four cores of a shared 2.1 GHz Xeon with AVX-512, where times vary by a quarter from run to run. The whole job adds 100 MB of documents, indexes them, and lists the 100 longest and the 100 most repeated passages of 40 bytes or more, with their places.

| Text | Indexing | The whole job | Peak memory |
|-|-:|-:|-:|
| A source tree of 8,000 files | 3.1 | 3.7 | 1.13 GB |
| Ten web server logs | 2.2 | 2.3 | 1.13 GB |
| Twenty similar genomes | 2.0 | 2.0 | 1.06 GB |
| 2.8 million lines of code, each a document | 2.7 | 3.8 | 1.14 GB |

Those texts are generated, and the runs of spaces in the code have over 100 million places to list. The index keeps about 9 bytes for each byte of text, and building and searching it takes up to 20 on some repetitive text.

These are the slowest of the three reports on the same texts, with a limit of 1,000 and a least length of 40. A report counts documents if it's the most widespread, or has a `min_documents` above 1. That takes 4 more bytes for each byte of text, and 4 for each document on each thread, until it returns. If the documents average under 512 bytes, it also takes a byte for every 4.

| Text | Distinct | Counting documents | Both | Peak memory |
|-|-:|-:|-:|-:|
| The source tree | 0.5 | 0.9 | 1.1 | 1.35 GB |
| The logs | 0.3 | 0.9 | 1.0 | 1.35 GB |
| The genomes | 0.1 | 0.8 | 0.9 | 1.35 GB |
| The lines of code | 0.3 | 0.8 | 1.0 | 1.4 GB |

A `min_letters` above 0 adds about 0.03 s to those, and 3 bytes for every 16 of text until the report returns.

On the repetitive and hostile texts that we've tried, a distinct report with no limit takes up to 3 or 4 times as long as indexing prose does. It stays within 20 bytes for each byte, besides the 8 that a corpus keeps for each document. Below a million repeats, a report takes at most 200 bytes more for each repeat than at a limit of 1,000. To keep to that, a large limit is searched on as few as four threads. A distinct report is excused from the 200 bytes, since its time comes first. A million repeats can take 2 s from 20 MB of DNA, and 5 s from as much of runs.

On 20 MB in five million tiny documents, a report of 1,000 that counts documents takes about half as long as indexing did, or up to 1.5 times as long if it's distinct. `document_counts` takes at most about as long as a report that counts documents, and as much memory. `first_places` reads each occurrence once, however many of the repeats share it.

A Fibonacci word and one repeated byte each take 5 s to index. One thread searches a run, so a report on the repeated byte, or on a log that's mostly a hole, takes up to about half as long as indexing it did, or 80% if it's distinct. The slowest texts that we've found have very long repeats that are themselves made of short ones. A Fibonacci word with 100 typos takes about 5 times as long as prose, and two copies of a text of short runs take 6 times as long. To time your own machine:

    stet build bench/load.stet -o tmp/load
    tmp/load source_tree    # or logs, genomes or source_lines
    stet build bench/main.stet -o tmp/bench
    tmp/bench 100 --unchecked > /dev/null
    stet build bench/reports.stet -o tmp/reports
    tmp/reports 100000000 --shape logs --unchecked > /dev/null

## How it works
The first round (engine/first_round.stet) has no ranks to go by, so it sorts every suffix by its first 31 bytes. It splits them by a sample of their keys, or by all of the keys if the sample misleads it (splitters.stet). doubling.stet runs the rest. Each sorts the groups of suffixes that are still tied by twice as many bytes, and drops those that are settled. Small groups are dealt to threads in batches (batches.stet), and all threads split an enormous one together (enormous.stet). Only the ranks that changed are written back (scatter.stet).

A long repeat makes many groups that are one another shifted by a byte. They all split in the same way, so a round sorts up to 48 of them for the price of one (bundles.stet).

The first round also finds the short shared lengths. neighbors.stet measures the long ones in linear time, and repeats.stet reads the repeats from those.

tally.stet counts every repeat's documents in one pass, with a table from owners.stet if they're tiny. earliest.stet finds a repeat's first places from those of the longer ones that begin with it, and letters.stet counts the letters of any repeat in a few steps. A distinct report (thinning.stet) searches for the ranking in batches, and tests each repeat against the bytes that are already covered (cover.stet), usually without reading many of its occurrences.

## What's proved, and what's tested
In short, building the index is tested, and reading the reports from it is proved. engine/rules.stet states the rules, and the longer proofs are in proofs/ and engine/proofs/. The proofs are about the answers that calls return, so they don't rule out a panic or a long wait. They also assume that threads give the result that one thread would.

**Proved,** for every input:
- A corpus holds exactly the bytes that were added. A document is refused only if the total would reach 4 GiB, and that changes nothing.
- An index holds the very corpus that it was given.
- The count of letters in any stretch of a text is exact.
- `place` gives the document and offset that a position is at, and `suffix` stops exactly at the end of that document.

**Proved, if the index is right.** An index is right if its order, its shared lengths, and its record of which neighbors come after the same byte are all exact. That much is only tested.
- A report lists only repeats. Each occurs twice or more, never spans two documents, and would lose an occurrence if a byte were added at either end.
- Each of them qualifies: it has at least `min_length` bytes and `min_letters` letters, and is in at least `min_documents` documents.
- A report lists at most `limit` repeats, once each, ranked as the table of calls says.
- A repeat that qualifies is left out only if the report is full of higher ones, or if the report is distinct and lists a higher one that overlaps it.
- No byte of the text belongs to two repeats of a distinct report.
- For a repeat that the index reported, `count` is how often its passage occurs, `document_count` is how many documents hold it, and `places` lists just those occurrences, once each and in order. `document_counts` gives the same number for each repeat of a list, and `first_places` gives exactly the first `limit` of those occurrences, or all if there are fewer.

**Proved of parts of the building.** These don't add up to a proof of the whole, since the code between them is only tested. Below, two suffixes are *tied* if they agree on all the bytes compared so far, and both go on. Ranks are *sound* if they never go against the true order, and only tied suffixes share one.

| Part | What's proved | Where the proof stops |
|-|-|-|
| Prefixes | They hold a suffix's first 31 bytes, compare as those do, and give the exact length that two share, if they aren't tied. | Sorting them, in buckets.stet, splitters.stet and first_round.stet |
| Items, marks and entries | Each reads back as it was packed, at any position and block size. Every position gets the right item. | Writing the marks, and finding the groups in them |
| A round | If the ranks are sound, sorting a group by them keeps the true order, and compares twice as many bytes. | That the ranks are sound, and sorting and splitting the groups |
| Bundles | Suffixes that come after the same byte keep their order with that byte in front, and share one byte more. Widths and distances are read correctly from a row of bits. | Forming the bundles, and filling in the followers |
| Edges | The bitmap has just the edges of documents. Given two suffixes in order and a length that they do share, a comparison returns exactly what they share. | Choosing what to compare, and where to start |
| Bins | The counting sort puts each item in its bin, and keeps their order. | Choosing the bins |
| The scatter | A wave that only adds, or that replaces an item at most once, does to it what its writes say. Other items are left alone. | Making the writes, and cutting the jobs into waves |

**Only tested:**
- **The index.** It's compared with slow, obvious versions on generated and repetitive documents, with the work cut so small that short texts have enormous groups too. So are whole reports. Tested claims also check the first round's order and marks, the shape of the bundles, that the ranks are sound whenever a round reads them, and that a split leaves no enormous piece of differing keys.
- **Real threads and large text.** On thirteen shapes of text, an independent check confirms both arrays in full, whole reports of up to 1,000 repeats, and the places of twenty. That runs on 20 MB, and on 3 MB at 1, 2, 3 and 4 threads, where the reports must be identical. The scripts also ask for 16, but get no more threads than the machine has cores, and have only been run on four. Distinct and widespread reports, and those with a least number of documents or letters, are checked against going down the whole ranking, on 1 MB at those numbers of threads, and with no limit on smaller texts. So are their counts of documents, and the first places of up to five repeats in each.
- **The limits.** test/limits.sh sorts in blocks of the largest size, and runs single stages, and the counting of letters, on positions around 2^31 and at the end of a 4 GiB corpus. It's skipped with less than 20 GB free. slow/huge.sh indexes and checks 2.2 GB, needs 24 GB, and is run by hand. Nothing indexes a whole 4 GiB, and no script counts documents or makes a distinct report on more than 100 MB.
- **Speed.** On 20 MB, none of those thirteen shapes may take more than 2.5 times as long as prose on one thread, or 5 times on four. Three worst cases are checked and timed on four threads. A text made against the sample may take 3 times as long, and the two slowest texts 8 and 9 times. Four threads have to index at least twice as fast as one, which is skipped with fewer cores. On 100 MB of source, logs and genomes, no kind of report of 1,000 repeats may take longer than indexing did. On 20 MB of ten repetitive or hostile texts, no distinct report with no limit may take more than 6 times as long as indexing prose. slow/letter_speed.sh holds reports with a `min_letters` to those last two limits, and is run by hand. On four kinds of hole, no report of 1,000 may take longer than indexing did, and on five kinds of tiny document, none may take over twice as long. On 10 MB of eight repetitive or hostile texts, `document_counts` and `first_places` for a report of up to 100,000 may take twice as long as indexing prose, and the demo gets 10 s for a long run. No script limits the time of `places` or `document_count`, and on a long run, calling them for every repeat of a report can take minutes. slow/memory.sh checks the peaks of the demo and of large reports that aren't distinct, and is run by hand.
- **The rest:** that calls return, that a repeat works with another index of the same documents, and what the demo prints, including that a preview can be read back as its bytes.

**Checked at run time:** `passage`, `places`, `first_places`, `document_count` and `document_counts` panic on a repeat from other documents, which they tell by SHA-256. Any list access or arithmetic that isn't proved safe is guarded, so it panics instead of going out of range.
