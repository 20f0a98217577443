# Notes

## Rules that must always hold
1. The array lists every position once, in true byte order.
2. What two neighboring suffixes are said to have in common is exactly what they do.
3. I get the same answers with any number of threads.
4. A reported repeat never spans two documents. It's at just the places that are reported, and its
   counts of occurrences and of documents are exact.
5. A repeat is reported only if it can't be lengthened at either end without losing an occurrence.
6. A report lists only repeats that have the length, the documents and the letters that I asked for.
   One that has them is left out only if the report is full of higher ones, or if it's distinct and
   lists a higher one that overlaps it.
7. No byte of the text belongs to two repeats of one distinct report.
8. Highly repetitive text doesn't make me wait much longer than ordinary text does, and nobody can
   write a document that makes the time grow with the square of its size. That goes for the index,
   for any report at any limit, for its counts of documents and first few places, and for the demo.
   Listing all of a repeat's places may take time in proportion to their number.
9. Two previews are alike only if the bytes that they show are alike.

## Other rules
README.md gives the rules for the calls, the demo and memory. These are the rest.

### Answers
- An empty document is allowed. It has a number like any other, and no positions.
- A `min_length` or a `min_documents` of 0 is the same as 1. The empty passage is never a repeat.
- Only a report can make a `Repeat`. It works with any index of the same documents, which are told
  from others by SHA-256.
- A document counts once, however often it holds a passage, and equal documents count separately.
- Letters anywhere in a passage count, and those around it don't. A repeat with enough of them ranks
  as it would without the option.
- A repeat that's left out, for whatever reason, takes up none of the limit and keeps no other out.
- A distinct report never trims a repeat, or lists it with fewer places. Occurrences that only touch
  don't overlap.

### Time and memory
- Text whose long repeats are made of short ones may take 5 or 6 times as long to index as prose.
  The owner accepts that, since only induced sorting would take the same time on any text.
- On 100 MB of source, logs or genomes, a report of 1,000 repeats of 40 bytes or more takes no
  longer than indexing did, even if most of a log is a hole of zeros.
- On millions of tiny documents, a report takes at most twice as long as indexing did.
- With its default options, the demo keeps to 20 bytes for each byte of a long run.

### Method
- The first round ranks every position on 31 bytes, read from the text. Each later one ranks every
  tied position on at least twice as many, though groups that must split alike may share one sort.
  Doubling only a sample of the positions isn't the spec's method, and nor is induced sorting.
- No call makes a pass to check the finished arrays.
- Tests have to use as many threads as the machine has cores, and the documentation mustn't promise
  more. On four cores, asking for 16 starts four.
