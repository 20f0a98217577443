// Times and checks every kind of report on generated texts. The reports go to standard output and
// the times to standard error, so that runs can be compared.

import cli
import io
import suffixes { Index, Repeat }
import ./questions { Details, Question }
import ./shapes { Shape }

// Times each report: plain and distinct, and with at least one and two documents.
data Options {
  bytes: Size,
  shapes: List<Shape>,    // the shapes to try, or all but the worst cases if none is named
  limit: Size = 1000,     // how many repeats a report may list
  min_length: Size = 40,  // leave out passages of fewer bytes
  min_letters: Size = 0,  // leave out passages of fewer letters
  only_distinct: Bool,    // skip the plain reports
  details: Bool,          // time just the counts of documents and the first places of each report
  unchecked: Bool,        // skip the checks, which take longer than the work does
}

Options is cli.Cli { bytes as "BYTES", shapes as "--shape" }

fn main() -> u8 {
  options = cli.read<Options>("reports") catch e { return cli.report(e) }
  Options { limit, min_length, min_letters, .. } = options
  usual = Shape.all.filter(shape => not shape.is_worst_case())
  for shape in if options.shapes.is_empty() { usual[..] } else { options.shapes[..] } {
    corpus = shape.corpus(options.bytes)
    started = Clock.monotonic()
    index = Index(corpus)
    indexing = Clock.monotonic() - started
    all = if options.unchecked { [] } else { questions.all_counted(index, min_length, min_letters) }

    var times = List<Int>()
    for question in questions.every_kind(limit, min_length, min_letters) {
      if options.only_distinct and not question.distinct { continue }
      var asked = Clock.monotonic()
      listed = question.ask(index)
      if options.details {
        asked = Clock.monotonic()
        Console.print("{shape.name}, {title(question)}: {totals(Details.of(index, listed))}")
      }

      times.push((Clock.monotonic() - asked).ms())
      Console.print("{shape.name}, {title(question)}: {summary(index, listed)}")
      if not options.unchecked { question.check(index, all, listed) }
    }

    slowest = times.max() else 0
    io.print_error(
      "{shape.name}: {indexing.ms()} ms to index, {slowest} ms for the slowest of {times}"
    )
  }

  0
}

fn title(question: Question) -> Text {
  kind = if question.distinct { "distinct" } else { "plain" }
  "{kind} {question.report.name} in {question.min_documents} or more"
}

fn summary(index: Index, listed: [Repeat]) -> Text {
  first = listed.first() else return "none"
  "{listed.size} listed, first {first.length} bytes, {first.count} times in {index.document_count(first)}"
}

fn totals(details: Details) -> Text {
  "{details.documents.sum()} documents and {details.places.sum(places => places.size)} places in all"
}
