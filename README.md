# suffixes
A Stet package that sorts every suffix of a large text on all cores, and reports its longest repeats and most repeated passages. The text can be one document or many, and can hold any bytes.

Add it to your project with `stet add PATH/TO/THIS/FOLDER local/suffixes`.

```stet
import local/suffixes { Corpus, Index }

fn main() {
  var corpus = Corpus.new()
  corpus.add("to be or not to be")
  corpus.add("let it be")
  index = Index(corpus)

  for repeat in index.longest_repeats(10, min_length: 3) {
    Console.print("'{index.passage(repeat).utf8_lossy()}' occurs {repeat.count} times")
    for place in index.places(repeat) {
      Console.print("  in document {place.document} at byte {place.offset}")
    }
  }
}
```
That finds `to be` twice, and ` be` three times.

| Call | What it does |
|-|-|
| `Corpus.new()`, `corpus.add(bytes)`, `Corpus.of(bytes)` | Lays documents end to end in `corpus.text`. It fails with `TooLarge` if they'd reach 4 GiB. |
| `suffixes.sort(corpus)` | Returns just the suffix array. A suffix ends with its document. |
| `Index(corpus)` | Sorts and measures. `index.order` is the suffix array, and `index.common` has the bytes that each suffix shares with the one before. |
| `index.longest_repeats(limit, min_length)` | Lists the longest repeats. Ties go to the more repeated, and then to byte order. |
| `index.most_repeated(limit, min_length)` | Lists the most repeated. Ties go to the longer, and then to byte order. Give a `min_length`, or you'll get single bytes. |
| `index.passage(repeat)`, `index.places(repeat)` | Return a repeat's bytes, and where it occurs. They panic if it came from an index of other documents, which `index.has(repeat)` tells you. |
| `index.corpus.place(position)`, `index.corpus.suffix(position)` | Turn a position into a document and an offset, or into the bytes that follow it. |

A *repeat* lies within one document, occurs at least twice, counting overlaps, and can't be lengthened at either end without losing an occurrence.

The work uses every core. To use fewer, set `STET_CORES`, or call `cores.at_most(n)` in your program.

## The demo
    stet build demo/main.stet -o tmp/repeats
    tmp/repeats README.md SPEC.md NOTES.md --count 3 --min-length 12

## Speed
These are seconds on four cores of a shared 2.1 GHz Xeon with AVX-512, where times vary by a quarter from run to run. The whole job adds 100 MB of documents, indexes them, and lists the 100 longest and the 100 most repeated passages of 40 bytes or more, with their places.

| Text | Indexing | The whole job | Peak memory |
|-|-:|-:|-:|
| A source tree of 8,000 files | 3.1 | 3.7 | 1.13 GB |
| Ten web server logs | 2.2 | 2.3 | 1.13 GB |
| Twenty similar genomes | 2.0 | 2.0 | 1.06 GB |
| 2.8 million lines of code, each a document | 2.7 | 3.8 | 1.14 GB |

Those texts are generated, and the runs of spaces in the code have over 100 million places to list. The index keeps about 9 bytes for each byte of text. The slowest texts that we've found are a Fibonacci word and one repeated byte, which each take 5 s to index. A report on the repeated byte takes 2 s, since one thread does the search. To time your own machine:

    stet build bench/load.stet -o tmp/load
    tmp/load source_tree    # or logs, genomes or source_lines
    stet build bench/main.stet -o tmp/bench
    tmp/bench 100 --unchecked > /dev/null

## How it works
The first round (engine/first_round.stet) has no ranks to go by, so it sorts every suffix by its first 31 bytes. doubling.stet runs the rest. Each sorts the groups of suffixes that are still tied by twice as many bytes, and drops those that are settled. Small groups are dealt to threads in batches (batches.stet), and all threads split an enormous one together (enormous.stet). Only the ranks that changed are written back (scatter.stet).

A long repeat makes many groups that are one another shifted by a byte. They all split in the same way, so a round sorts up to 48 of them for the price of one (bundles.stet).

The first round also finds the short shared lengths. neighbors.stet measures the long ones in linear time, and repeats.stet reads the repeats from those.

## What's proved, and what's tested
**Proved,** for every input:
- A corpus holds exactly the bytes that were added. A document is refused only if the total would reach 4 GiB, and that changes nothing.
- `place` gives the document and offset that a position is at, and `suffix` stops exactly at the end of that document.
- The comparison of two repeats follows the order in the table above. Picking the best ones with it is only tested.

**Only tested:** the order of the array, the shared lengths, and that the reports have the right repeats and places.
- They're compared with slow, obvious versions on generated and repetitive documents, with the work cut so small that short texts have enormous groups too.
- On thirteen shapes of text, an independent check confirms both arrays in full, and that a sample of the reported repeats are real and can't be lengthened. That runs at 1, 2, 3, 4 and 16 threads on 3 MB, where the reports must be identical, and again on 20 MB, where no shape may be far slower than words.

**Checked at run time:** `passage` panics before it would return bytes from two documents. Indexes and arithmetic that aren't proved are guarded, so they panic instead of going out of range.
