// Times the package on generated texts, and checks its answers.

import cli
import ./checks
import ./shapes { Shape }
import ./trials { Trial }

// Times indexing and searching on each shape of text.
data Options {
  megabytes: Megabytes,
  shapes: List<Shape>,  // the shapes to try, or the default ones if none is named
  unchecked: Bool,      // skip the checks, which take longer than the work does
}

type Megabytes = Int where 1 <= it <= 4294

Options is cli.Cli { megabytes as "MEGABYTES", shapes as "--shape" }

fn main() -> u8 {
  options = cli.read<Options>("bench") catch e { return cli.report(e) }
  for shape in shapes.named_or_default(options.shapes) {
    var trial = Trial(shape)
    index = trial.build_index(options.megabytes * 1_000_000)
    longest = trial.time("search/longest", () => index.longest_repeats(10))
    most_repeated =
      trial.time("search/most_repeated", () => index.most_repeated(10, min_length: 12))
    trial.print_total()

    Console.print("{shape.name}: {longest} {most_repeated}")
    if not options.unchecked { checks.everything(index, longest + most_repeated) }
  }

  0
}
