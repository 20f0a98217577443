# Notes

## Open questions about the spec
- **Does the limit on a large report's memory cover a distinct one?** We take rules 7 and 8 to come
  first. A distinct report that has to go further down the ranking may search in larger batches,
  which take up to about a byte for each byte of text. On a text that's made against it, a distinct
  `longest_repeats` also takes 4 bytes for each byte to avoid quadratic time. Neither depends on how
  many repeats it lists, so either can pass the 200 bytes for each: on 20 MB of the `staircase`
  shape, 1,824 repeats peak 100 MB above 1,000.
- **Should a preview show a last byte that starts a character?** It leaves out a character that's
  cut off, even by the end of the passage, and prints `...`. So Latin-1 `café` shows as `"caf"...`,
  and not as `"caf\xe9"`.

## Decisions
The owner has settled these.
- **How quick is quick on highly repetitive input?** Prefix doubling takes a round for each doubling
  of the longest repeat. Bundles hide that cost for most text, but not where the long repeats are
  made of short ones, which takes 5 or 6 times as long as prose. We accept that. Forming bundles
  again in later rounds might help, but only induced sorting would take the same time on any text.
- **How much memory may it use?** It takes about 11 bytes for each byte of ordinary text, and up
  to 20 for some repetitive text. We accept that. The 20 needn't cover the corpus's own 8 bytes
  for each document. Below a million repeats, a report may peak as high as at a limit of 1,000, plus
  200 bytes for each repeat that it lists. A larger one has no limit.
- **Where does a suffix end when there are several documents?** We end it with its document, so
  what's in the next document never affects its order. Equal suffixes go in document order.
- **How large is a large text?** Positions take 32 bits, which halves the memory that sorting needs,
  so the documents can have 4 GiB less one byte in all. More than that is refused.
- **May a repeat's occurrences overlap?** We count them all, so "aa" occurs three times in "aaaa".
- **Does "lengthened" mean at either end?** We take it so. A passage isn't reported if the same byte
  comes before all of its occurrences, or the same byte comes after them all.
- **Should a report thin out repeats that overlap each other?** Only if it's asked to be distinct.
  Otherwise one long run of spaces can fill a report with runs of 20, 21, 22 and so on.
- **How literally must each round be prefix doubling?** The first round ranks every position on 31
  bytes, read from the text. Each later one ranks every tied position on at least twice as many, but
  groups that must split alike share one sort. We take that to be the spec's method, and take
  doubling only a sample of the positions, or induced sorting, not to be.
- **Should each call check the finished arrays?** No. They stay tested, with no checking pass.
- **Does a ruler drawn with `─` count as letters?** Yes.
- **Should a preview skip indentation?** No. It shows the passage's first 60 bytes, even if they're
  all spaces.
- **How many threads must it be tested on?** As many as the machine has cores. The documentation
  mustn't promise more: on four cores, asking for 16 starts four.

## Rules that must always hold
1. The array lists every position once, in true byte order.
2. I get the same answers with any number of threads.
3. What two neighboring suffixes are said to have in common is exactly what they do.
4. A reported repeat never spans two documents, and it's at just the places that are reported.
5. A repeat is reported only if it can't be lengthened without losing an occurrence.
6. A repeat that has the least length and the least numbers of documents and of letters is left out
   only if the report is full of higher ones, or it's distinct and lists a higher one that overlaps
   it.
7. Highly repetitive text doesn't make me wait much longer than ordinary text does, for the index,
   for any report at any limit, for its counts of documents and first few places, or for the demo.
   Listing all of a repeat's places may take time in proportion to their number.
8. Nobody can write a document that makes the time grow with the square of its size.
9. No byte of the text belongs to two repeats of one distinct report.
10. A repeat's counts of occurrences and of documents are exact.
11. Every repeat that a report lists has at least the letters that I asked for.
12. Programs that don't ask for letters keep working unchanged.
13. Two previews are alike only if the bytes that they show are alike.

## Other rules
- An empty document is allowed. It has a number like any other, and no positions.
- The empty passage is never a repeat, so a `min_length` of 0 is the same as 1.
- Only a report can make a `Repeat`. It works with any index of the same documents, which are told
  from others by SHA-256.
- A document counts once, however often it holds a passage, and equal documents count separately.
- A `min_documents` of 0 is the same as 1.
- A letter is a byte that's `A` to `Z`, `a` to `z`, `0` to `9`, or 128 or more. Those anywhere in a
  passage count, and those around it don't.
- A repeat with too few letters takes up none of the limit, and keeps no other out. One with enough
  is listed whole, and ranks as it would without the option.
- A distinct report never trims a repeat, or lists it with fewer places. Occurrences that only touch
  don't overlap, and a repeat that's left out keeps no other out.
- On 100 MB of source, logs or genomes, a report of 1,000 repeats of 40 bytes or more takes no
  longer than indexing did, even if most of a log is a hole of zeros.
- On millions of tiny documents, a report takes at most twice as long as indexing did.
- With its default options, the demo keeps to 20 bytes for each byte of a long run.
