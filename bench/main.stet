// Times the package on generated texts, and checks its answers. The reports go to standard output
// and the times to standard error, so that runs can be compared.

import cli
import io
import suffixes
import ./checks
import ./shapes { Shape }

// Times indexing and searching on each shape of text.
data Options {
  megabytes: Megabytes,
  shapes: List<Shape>,  // the shapes to try, or all but the worst cases if none is named
  unchecked: Bool,      // skip the checks, which take longer than the work does
}

type Megabytes = Int where 1 <= it <= 4294

Options is cli.Cli { megabytes as "MEGABYTES", shapes as "--shape" }

fn main() -> u8 {
  options = cli.read<Options>("bench") catch e { return cli.report(e) }
  usual = Shape.all.filter(shape => not shape.is_worst_case())
  for shape in if options.shapes.is_empty() { usual[..] } else { options.shapes[..] } {
    corpus = shape.corpus(options.megabytes * 1_000_000)
    started = Clock.monotonic()
    index = suffixes.Index(corpus)
    indexed = Clock.monotonic()
    longest = index.longest_repeats(10)
    most_repeated = index.most_repeated(10, min_length: 12)
    searched = Clock.monotonic()
    io.print_error(
      "{shape.name}: {(indexed - started).ms()} ms to index, {(searched - indexed).ms()} ms to search"
    )

    Console.print("{shape.name}: {longest} {most_repeated}")
    if not options.unchecked { checks.everything(index, longest + most_repeated) }
  }

  0
}
