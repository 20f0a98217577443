# suffixes
This Stet package finds the passages that repeat in a large text, such as copied code in a source tree, the commonest lines in a log, or the stretches that genomes share. It sorts every suffix of the text on all cores, and then reports the longest, the most repeated or the most widespread passages. The text can be one document or many, and can hold any bytes, up to 4 GiB less one byte in all.

## Try it on some files
Run these commands in this folder to build the demo and give it two small files.

```sh
stet build demo/main.stet -o tmp/repeats
printf 'to be or not to be' > tmp/a.txt
printf 'let it be' > tmp/b.txt
tmp/repeats tmp/a.txt tmp/b.txt --count 1 --min-length 3
```
The last command prints three reports, with the file and byte offset of each passage's first few places.

```text
Longest repeats:
  5 bytes, 2 times in 1 document: "to be"
    at tmp/a.txt:0, tmp/a.txt:13
Most repeated:
  3 bytes, 3 times in 2 documents: " be"
    at tmp/a.txt:2, tmp/a.txt:15, tmp/b.txt:6
Most widespread:
  3 bytes, 3 times in 2 documents: " be"
    at tmp/a.txt:2, tmp/a.txt:15, tmp/b.txt:6
```
On real files, try `--distinct --min-letters 10`, which leaves out overlapping passages and indentation. `--help` lists all the options.

A preview shows a passage's first 60 bytes, even if they're all spaces. It leaves out a last character that's cut off, even by the end of the passage, so Latin-1 `café` shows as `"caf"...`. A backslash, a line break, a carriage return and a tab print as `\\`, `\n`, `\r` and `\t`. Any other byte that isn't UTF-8, or is part of a control character or a direction mark, prints in hex, as in `\x00`.

## Use it in a program
Add the package to your project with `stet add PATH/TO/THIS/FOLDER local/suffixes`. Then put the documents in a corpus, index it, and ask for a report.

```stet
import local/suffixes { Corpus, Index }

fn main() {
  var corpus = Corpus.new()
  corpus.add("to be or not to be")
  corpus.add("let it be")
  index = Index(corpus)

  repeats = index.longest_repeats(10, min_length: 3)
  first_places = index.first_places(repeats, 3)
  for at, repeat in repeats {
    Console.print("'{index.passage(repeat).utf8_lossy()}' occurs {repeat.count} times")
    for place in first_places[at] {
      Console.print("  in document {place.document} at byte {place.offset}")
    }
  }
}
```
That prints:

```text
'to be' occurs 2 times
  in document 0 at byte 0
  in document 0 at byte 13
' be' occurs 3 times
  in document 0 at byte 2
  in document 0 at byte 15
  in document 1 at byte 6
```

| Call | What it does |
|-|-|
| `Corpus.new()`, `corpus.add(bytes)`, `Corpus.of(bytes)` | These lay documents end to end in `corpus.text`, and fail with `TooLarge` if they'd reach 4 GiB. |
| `suffixes.sort(corpus)` | This returns just the suffix array. A suffix ends with its document, and equal ones go in document order. |
| `Index(corpus)` | This sorts and measures. `index.order` is the suffix array, and `index.common` has how many bytes each suffix shares with the one before. |
| `index.longest_repeats(limit, …)` | This lists the longest repeats. Ties go to the more repeated, and then to byte order. |
| `index.most_repeated(limit, …)` | This lists the most repeated. Ties go to the longer, and then to byte order. Give a `min_length`, or you'll get single bytes. |
| `index.most_widespread(limit, …)` | This lists those in the most documents. Ties go to the more repeated, then to the longer, and then to byte order. |
| `index.passage(repeat)` | This returns a repeat's bytes. |
| `index.document_counts(repeats)`, `index.first_places(repeats, limit)` | These return how many documents each repeat is in, and its first `limit` places. Use them for a whole report. |
| `index.document_count(repeat)`, `index.places(repeat)` | These do the same for one repeat, with all of its places. They read every occurrence, so on a long run of one byte, calling them for a whole report can take minutes. |
| `index.has(repeat)` | This says whether a repeat came from an index of the same documents. If it didn't, the five calls above panic. |
| `corpus.place(position)`, `corpus.suffix(position)` | These turn a position into a document and an offset, or into the bytes that follow it. An index keeps its corpus in `index.corpus`. |

A *repeat* lies within one document, occurs at least twice, and can't be lengthened at either end without losing an occurrence. Its occurrences may overlap, so `aa` occurs three times in `aaaa`.

After `limit`, the three reports take the same four options. The defaults leave nothing out.
- `min_length` leaves out repeats of fewer bytes.
- `min_documents` leaves out those that are in fewer documents.
- `distinct: true` stops one passage and its variants from filling a report. The report goes down the ranking, and keeps each repeat unless an occurrence of it shares a byte with an occurrence of one that's already kept. `limit` counts those that are kept.
- `min_letters` leaves out those with fewer letters, such as indentation and rulers. A *letter* is a byte that's `A` to `Z`, `a` to `z`, `0` to `9`, or 128 or more. So `_` isn't one, `é` in UTF-8 is two, and a ruler drawn with `─` is all letters.

The work uses every core, and never more threads than that. To use fewer, set `STET_CORES`, or call `cores.at_most(n)` in your program.

## Time and memory
These are seconds for 100 MB of generated text, on four cores of a shared Xeon with AVX-512. Times can vary twofold from day to day. The last column is for the slowest kind of report, with 1,000 repeats of 40 bytes or more.

| Text | Indexing | A report |
|-|-:|-:|
| A source tree of 8,000 files | 4.3 | 1.0 |
| Ten web server logs | 3.8 | 1.0 |
| Twenty similar genomes | 3.0 | 0.7 |
| 2.8 million lines of code, each a document | 3.4 | 0.7 |

Highly repetitive text, such as one repeated byte, takes up to about 3 times as long to index as prose. The slowest texts that we've found have very long repeats that are themselves made of short ones, and take 5 or 6 times as long, or about 9 on a bad day. To time your own machine, run `stet build bench/load.stet -o tmp/load`, and then `tmp/load logs`.

Indexing takes about 11 bytes of memory for each byte of ordinary text, and the index keeps about 9. A report that counts documents takes 4 more until it returns. Some repetitive text takes up to 20 in all, besides the 8 bytes that a corpus keeps for each document.

A report of under a million repeats may peak as high as it would at a limit of 1,000, plus 200 bytes for each repeat that it lists. To keep to that, a large limit is searched on as few as four threads. A larger report has no such bound. A distinct report is excused from the 200 bytes too, since its time comes first.

## What's proved, and what's only tested
In short, building the index is tested, and reading the reports from it is proved. engine/rules.stet states the rules. The proofs are about the answers that calls return, so they don't rule out a panic or a long wait. They also assume that threads give the result that one thread would.

**These are proved for every input.**
- A corpus holds exactly the bytes that were added. A document is refused only if the total would reach 4 GiB, and that changes nothing.
- An index holds the very corpus that it was given.
- `place` gives the document and offset that a position is at, and `suffix` stops exactly at the end of that document.

**These are proved if the index is right.** It's right if its order, its shared lengths, and its record of which neighbors come after the same byte are all exact.
- A report lists only repeats, and each has the length, the documents and the letters that you asked for.
- It lists at most `limit` of them, once each, ranked as the table of calls says.
- It leaves out such a repeat only if it's full of higher ones, or if it's distinct and lists a higher one that overlaps it.
- No byte of the text belongs to two repeats of a distinct report.
- For a repeat that the index reported, `count` is how often its passage occurs, and `document_count` and `document_counts` say how many documents hold it. `places` lists just those occurrences, once each and in order, and `first_places` gives the first `limit` of them.

**The rest is only tested.**
- That the index is right is tested. Some of the steps that build it have proofs, but those don't add up to a proof of the whole. It's compared with a slow, obvious version on small texts, and an independent check confirms both arrays on 20 MB of many shapes of text.
- Scripts test that the answers are the same on one to four threads. They also ask for 16, but have only been run on four cores.
- The largest text that a script indexes has 2.2 GB, and that one is run by hand and needs 24 GB of memory. Only single stages are tried at the end of a 4 GiB corpus, and no script counts documents or makes a distinct report on more than 100 MB.
- Scripts test time and memory, and each says at its top what its limits are. None of them limits the time of `places` or `document_count`.
- Tests cover what the demo prints, and that a repeat works with another index of the same documents.

Any list access or arithmetic that isn't proved safe is checked at run time, so it panics instead of going out of range.

## Working on the package
Run `stet prove --thorough` for the proofs, and `stet test --thorough --scripts` for the tests and the scripts in test/. Together they take about a quarter of an hour. Run the scripts in slow/ by hand. The programs in bench/ generate the scripts' texts, and time and check the answers. NOTES.md has the rules that a change must keep.

suffixes.stet has the calls, and engine/ does the work. Each file there begins by saying what it's for, and the longer proofs are in proofs/ and engine/proofs/.
- **Sorting** starts in first_round.stet, which orders the suffixes by their first 31 bytes. In each later round, doubling.stet sorts those that are still tied by twice as many. Threads take small groups in batches (batches.stet), and split an enormous one together (enormous.stet). Groups that must split alike share one sort (bundles.stet).
- **Measuring** what neighboring suffixes share is done in neighbors.stet.
- **Reporting** starts in repeats.stet, which reads the repeats from those lengths and offers them to a shortlist (shortlist.stet). tally.stet counts their documents, letters.stet counts their letters, and thinning.stet makes a distinct report.
