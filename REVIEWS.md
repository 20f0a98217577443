# Reviews

## 2027-01-07, at 72e50fb
No wrong answer and no panic was found. There are two bugs, one of time and one of memory. Times
are on four cores.

### What I tried
- A separate implementation, which shares no code with the package, agreed with it on both arrays
  and on whole reports, and on the passages, places and documents of each report's first twelve.
  That was on 23,000 generated corpora of 0 to 2 MB with ten reports each, at 1, 2, 3, 4 and 16
  threads. They had runs, periods, near copies, and empty, equal and nested documents, with limits
  from 0 to 2^56, and least lengths, documents and letters from 0 to past 2^32. It also agreed on
  eleven repetitive texts of 20 MB, and on 128 MB of real Python source.
- Two passages planted in 1.2 GB of noise were found, with the right counts, by distinct reports and
  by those that count documents or letters. I didn't try more than 1.2 GB.
- I timed and measured some twenty shapes of text, changing one argument at a time.
- The demo got a folder, empty, linked, piped and repeated files, bad numbers, and control
  bytes in files and names. README.md's distinct example works from another project.

### Bugs
**1. The demo takes minutes on a file with a long run of one byte, and with a large `--count` its
time grows nearly with the square of the run.**

    head -c 20000000 /dev/zero > zeros; printf 'to be or not to be' > a.txt
    tmp/repeats zeros a.txt -n 1000

It should take seconds, as it prints only two lines for each repeat. SPEC.md says that it "must stay
quick on highly repetitive input", and rule 7 of NOTES.md says so "for any report, at any limit". It
took 245 s, and 28 s with `-n 100`. With 20 MB of prose in place of the zeros, `-n 1000` took 0.6 s.
A real file does it too: a mostly empty ext4 image of 20 MB took 121 s with `-n 1000`.

With `-n 1000000`, files of 25, 50, 100 and 200 KB of zeros took 6, 20, 68 and 207 s, which rule 8
rules out. 200 KB of prose took 0.08 s, even with `--min-length 1`.

A caller of the package meets it too. On the two documents above, `most_widespread(1000, 20)` took
1.5 s, and asking `document_count` of its repeats, the number that they're ranked by, took 52 s more.
README.md does say that `document_count` and `places` read every occurrence, but rules 7 and 8 make
no exception for that, and the demo's user asks for neither.

**2. A report of well under a million repeats takes more than 20 bytes for each byte.** This is
minor. Take 64 documents, where number `i` is the byte `64 + i` repeated 312,500 times, so 20 MB in
all. Index them, and call `most_repeated(300000)`.

The peak should be about 400 MB, since NOTES.md excuses only "a report of millions of repeats". It
was 570 MB, or 29 bytes for each byte, where a limit of 1,000 gives 21. With runs five times as long,
`most_widespread(900000)` peaked at 2.4 GB, or 24 for each byte. README.md warns of this at a limit
of a million.

### For the owner to decide
- **Should rulers drawn with `─` count as letters?** They do, as the ticket and README.md say. On
  three lines of words, each under a ruler of 30 `─`, `--distinct --min-letters 10` gives seven `─`
  as the most repeated. So the ticket's complaint stands for source that's decorated that way.
- **Is counting documents quick enough on millions of tiny ones?** On 20 MB of documents of 0 to 15
  random bytes `0` and `1`, `most_widespread(1000)` took 0.8 to 1.6 s. On prose it takes 0.06 s, and
  indexing the prose takes 0.4 s. That strains rule 7.
- **Should there be a way to get just the first few places?** `places` returns them all, at 16 bytes
  each. So the demo peaks at 29 bytes for each byte of the zeros above, even with its default
  options, to show three places of each repeat.

## 2027-01-07, at 71ce2ba
No new bug was found. The code hasn't changed since the review above, so its two bugs and three
questions are still open. Times are on four cores.

### What I tried
- **The index, which is only tested.** A separate check agreed with the order, the shared lengths and
  the record of which neighbors come after the same byte, on 20,000 generated corpora of up to 20 MB.
  They nested runs, periods, copies and typos, were rich in the bytes 0 and 255, and had documents
  that end at or beside 31, 62 and 124 bytes. That was in a scratch copy, so that 17,800 of them
  could have the work cut small. About 3,000 ran without AVX-512. Three reports on each didn't panic.
- **Large and repetitive at once.** Both arrays were right on 1.15 GB of zeros, and on 1.3 GB of
  source, logs and genomes with whole copies in it. I didn't try 2^31 bytes or more.
- **Other repetitive text.** Both arrays were right on 35 texts of 20 MB, such as the Thue-Morse,
  Cantor and Zimin words, and ladders and grazed runs made against distinct reports. Indexing took
  up to about 6 times as long as for prose, and a distinct report with no limit about 3 times as long
  as indexing prose. Two copies of a text of runs peaked at up to 21 bytes for each byte at 20 MB,
  and 20 at 100 MB. That's all about what NOTES.md and README.md say.
- **Real and lifelike text.** On 100 MB of Go source, of C headers, of logs, and of genomes with a gap
  of up to 33 million `N`, nine kinds of report of 1,000 repeats each took less time than indexing.
- **As someone else's package.** A project that added it could be tested, run and released, and a
  small test passed as JavaScript and as Wasm. Twelve callers at once, with their own indexes or
  sharing one, got the same answers as they did in turn, and as under `cores.at_most(1)`.
- **The demo** got 60,000 files, a missing file, a file in /proc, a name that isn't UTF-8, and
  Japanese, Russian, Latin-1, UTF-16 and CR LF text. It refused 4 GiB, in one file and in two.

### For the owner to decide
- **Does the limit on a report's time cover a log with a hole?** A log that's truncated while it's
  being written can begin with zeros. Take 80 MB of zeros and then 10 MB of log lines as one document,
  and 10 MB of lines as another. In four runs `most_widespread(1000, 40)` took 5.4 to 9.5 s, and
  longer than indexing in three of them. On 100 MB of ordinary logs it takes under 1 s. That strains
  rule 7 and the last rule of NOTES.md. README.md does say that one thread searches a run.
- **Should it be checked on more than four threads?** On this machine `STET_CORES=16` starts only
  four. So test/threads.sh, run here, doesn't reach the 16 threads that README.md names, and the
  review above probably didn't either. Nor could I, so rule 2 and the memory limit are untried there.
- **Should the demo's previews tell passages apart?** The counts and places are right, but:
  - A backslash and an `n` print just as a line break does. After
    `printf 'C:\\new 1C:\\new,C:\new 2C:\new;' > a`, `--min-length 5` lists two repeats as `"C:\new"`.
  - Every carriage return prints as `�`, so every line break of a Windows file has one.
  - Only the first 60 bytes are shown. So with `--min-letters 10`, a line that's indented by 70
    spaces still shows as nothing but spaces.
