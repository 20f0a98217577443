// Lists one report on a generated text. The repeats go to standard output and the times to standard
// error.

import cli
import io
import suffixes { Index }
import ./questions { Question, Report }
import ./shapes { Shape }

// Lists each repeat's length, its counts of occurrences and documents, and its first byte.
data Options {
  shape: Shape,
  bytes: Size,
  report: Report,
  limit: Size = 1000,       // how many repeats it may list
  min_length: Size = 1,     // leave out passages of fewer bytes
  min_documents: Size = 1,  // leave out passages that are in fewer documents
  distinct: Bool,           // leave out passages that overlap one listed above them
  only_size: Bool,          // print just how many repeats it has
}

Options is cli.Cli { shape as "SHAPE", bytes as "BYTES", report as "REPORT" }

fn main() -> u8 {
  options = cli.read<Options>("listing") catch e { return cli.report(e) }
  Options { report, limit, min_length, min_documents, distinct, .. } = options
  corpus = options.shape.corpus(options.bytes)
  started = Clock.monotonic()
  index = Index(corpus)
  indexed = Clock.monotonic()
  listed =
    Question { report, limit, min_length, min_documents, distinct, min_letters: 0 }.ask(index)
  (indexing, reporting) = (indexed - started, Clock.monotonic() - indexed)
  io.print_error("{options.shape.name}: {indexing.ms()} ms to index, {reporting.ms()} ms to report")

  if options.only_size {
    Console.print("{listed.size}")
    return 0
  }

  for at, documents in index.document_counts(listed) {
    Console.print(
      "{listed[at].length} {listed[at].count} {documents} {index.passage(listed[at])[0]}"
    )
  }

  0
}
