# Reviews

## 2027-01-07, at 72e50fb
No wrong answer and no panic was found. There are two bugs, one of time and one of memory. Times
are on four cores.

### What I tried
- A separate implementation, which shares no code with the package, agreed with it on both arrays
  and on whole reports, and on the passages, places and documents of each report's first twelve.
  That was on 23,000 generated corpora of 0 to 2 MB with ten reports each, at 1, 2, 3, 4 and 16
  threads. They had runs, periods, near copies, and empty, equal and nested documents, with limits
  from 0 to 2^56, and least lengths, documents and letters from 0 to past 2^32. It also agreed on
  eleven repetitive texts of 20 MB, and on 128 MB of real Python source.
- Two passages planted in 1.2 GB of noise were found, with the right counts, by distinct reports and
  by those that count documents or letters. I didn't try more than 1.2 GB.
- I timed and measured some twenty shapes of text, changing one argument at a time.
- The demo got a folder, empty, linked, piped and repeated files, bad numbers, and control
  bytes in files and names. README.md's distinct example works from another project.

### Bugs
**1. The demo takes minutes on a file with a long run of one byte, and with a large `--count` its
time grows nearly with the square of the run.**

    head -c 20000000 /dev/zero > zeros; printf 'to be or not to be' > a.txt
    tmp/repeats zeros a.txt -n 1000

It should take seconds, as it prints only two lines for each repeat. SPEC.md says that it "must stay
quick on highly repetitive input", and rule 7 of NOTES.md says so "for any report, at any limit". It
took 245 s, and 28 s with `-n 100`. With 20 MB of prose in place of the zeros, `-n 1000` took 0.6 s.
A real file does it too: a mostly empty ext4 image of 20 MB took 121 s with `-n 1000`.

With `-n 1000000`, files of 25, 50, 100 and 200 KB of zeros took 6, 20, 68 and 207 s, which rule 8
rules out. 200 KB of prose took 0.08 s, even with `--min-length 1`.

A caller of the package meets it too. On the two documents above, `most_widespread(1000, 20)` took
1.5 s, and asking `document_count` of its repeats, the number that they're ranked by, took 52 s more.
README.md does say that `document_count` and `places` read every occurrence, but rules 7 and 8 make
no exception for that, and the demo's user asks for neither.

**2. A report of well under a million repeats takes more than 20 bytes for each byte.** This is
minor. Take 64 documents, where number `i` is the byte `64 + i` repeated 312,500 times, so 20 MB in
all. Index them, and call `most_repeated(300000)`.

The peak should be about 400 MB, since NOTES.md excuses only "a report of millions of repeats". It
was 570 MB, or 29 bytes for each byte, where a limit of 1,000 gives 21. With runs five times as long,
`most_widespread(900000)` peaked at 2.4 GB, or 24 for each byte. README.md warns of this at a limit
of a million.

### For the owner to decide
- **Should rulers drawn with `─` count as letters?** They do, as the ticket and README.md say. On
  three lines of words, each under a ruler of 30 `─`, `--distinct --min-letters 10` gives seven `─`
  as the most repeated. So the ticket's complaint stands for source that's decorated that way.
- **Is counting documents quick enough on millions of tiny ones?** On 20 MB of documents of 0 to 15
  random bytes `0` and `1`, `most_widespread(1000)` took 0.8 to 1.6 s. On prose it takes 0.06 s, and
  indexing the prose takes 0.4 s. That strains rule 7.
- **Should there be a way to get just the first few places?** `places` returns them all, at 16 bytes
  each. So the demo peaks at 29 bytes for each byte of the zeros above, even with its default
  options, to show three places of each repeat.
