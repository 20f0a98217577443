// Times and checks every kind of report on generated texts.

import cli
import suffixes { Index, Repeat }
import ./questions { Details, Question }
import ./shapes { Shape }
import ./trials { Trial }

// Times each report: plain and distinct, and with at least one and two documents.
data Options {
  bytes: Size,
  shapes: List<Shape>,    // the shapes to try, or the default ones if none is named
  limit: Size = 1000,     // how many repeats a report may list
  min_length: Size = 40,  // leave out passages of fewer bytes
  min_letters: Size = 0,  // leave out passages of fewer letters
  only_distinct: Bool,    // skip the plain reports
  details: Bool,          // also time the counts of documents and the first places of each report
  unchecked: Bool,        // skip the checks, which take longer than the work does
}

Options is cli.Cli { bytes as "BYTES", shapes as "--shape" }

fn main() -> u8 {
  options = cli.read<Options>("reports") catch e { return cli.report(e) }
  for shape in shapes.named_or_default(options.shapes) { try_reports(shape, options) }

  0
}

fn try_reports(shape: Shape, options: Options) {
  Options { limit, min_length, min_letters, .. } = options
  var trial = Trial(shape)
  index = trial.build_index(options.bytes)
  all = if options.unchecked { [] } else { questions.all_counted(index, min_length, min_letters) }
  for question in questions.every_kind(limit, min_length, min_letters) {
    if options.only_distinct and not question.distinct { continue }
    listed = trial.time("report/{question.name()}", () => question.ask(index))
    if options.details {
      details = trial.time("details/{question.name()}", () => Details.of(index, listed))
      Console.print("{shape.name}, {title(question)}: {totals(details)}")
    }

    Console.print("{shape.name}, {title(question)}: {summary(index, listed)}")
    if not options.unchecked { question.check(index, all, listed) }
  }
}

fn title(question: Question) -> Text {
  "{question.kind()} {question.report.name} in {question.min_documents} or more"
}

fn summary(index: Index, listed: [Repeat]) -> Text {
  first = listed.first() else return "none"
  "{listed.size} listed, first {first.length} bytes, {first.count} times in {index.document_count(first)}"
}

fn totals(details: Details) -> Text {
  "{details.documents.sum()} documents and {details.places.sum(places => places.size)} places in all"
}
