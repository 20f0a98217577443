// Times and lists one report on a generated text.

import cli
import ./questions { Question, Report }
import ./shapes { Shape }
import ./trials { Trial }

// Lists each repeat's length, its counts of occurrences and documents, and its first byte.
data Options {
  shape: Shape,
  bytes: Size,
  report: Report,
  limit: Size = 1000,       // how many repeats it may list
  min_length: Size = 1,     // leave out passages of fewer bytes
  min_documents: Size = 1,  // leave out passages that are in fewer documents
  distinct: Bool,           // leave out passages that overlap one listed above them
  only_size: Bool,          // print just how many repeats it has
}

Options is cli.Cli { shape as "SHAPE", bytes as "BYTES", report as "REPORT" }

fn main() -> u8 {
  options = cli.read<Options>("listing") catch e { return cli.report(e) }
  Options { report, limit, min_length, min_documents, distinct, .. } = options
  question = Question { report, limit, min_length, min_documents, distinct, min_letters: 0 }
  var trial = Trial(options.shape)
  index = trial.build_index(options.bytes)
  listed = trial.time("report/{question.name()}", () => question.ask(index))
  if options.only_size {
    Console.print("{listed.size}")
    return 0
  }

  for at, documents in index.document_counts(listed) {
    Console.print(
      "{listed[at].length} {listed[at].count} {documents} {index.passage(listed[at])[0]}"
    )
  }

  0
}
