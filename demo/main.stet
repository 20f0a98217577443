// Prints the longest repeats and the most repeated passages in some files.

import cli
import io
import printf
import suffixes { Corpus, Index, Repeat }

const shown_bytes = 60
const shown_places = 3

// Finds the passages that repeat in some files.
data Options {
  files: Files,
  count: Size = 5,        // how many of each to list
  min_length: Size = 20,  // leave out passages of fewer bytes
}

type Files = List<cli.File> where it.size > 0

Options is cli.Cli { files as "FILE", count as "-n --count" }

fn main() -> u8 {
  options = cli.read<Options>("repeats") catch e { return cli.report(e) }
  paths = options.files.map(file => file.path())
  var corpus = Corpus.new()
  for path in paths { corpus.add(io.read(path)) }

  index = Index(corpus)
  print_report(
    "Longest repeats",
    index,
    index.longest_repeats(options.count, options.min_length),
    paths,
  )
  print_report(
    "Most repeated",
    index,
    index.most_repeated(options.count, options.min_length),
    paths,
  )
  0
}

fn print_report(title: Str, index: Index, repeats: [Repeat], paths: [Path]) {
  Console.print("{title}:")
  if repeats.is_empty() { Console.print("  none") }
  for repeat in repeats {
    size = repeat.length.with_noun("byte", "bytes")
    Console.print("  {size}, {repeat.count} times: {preview(index.passage(repeat))}")
    places = index.places(repeat).first_items(shown_places).map(place => {
      printf.replace_control_chars("{paths[place.document]}:{place.offset}")
    })

    Console.print(
      "    at {places.join(", ")}{if repeat.count > shown_places { ", ..." } else { "" }}"
    )
  }
}

// Returns the start of a passage, as one line that's safe to print.
fn preview(passage: [u8]) -> Text {
  shown = passage.first_items(shown_bytes).trim_partial_char()
  start = shown.utf8_lossy().replace("\n", "\\n").replace("\t", "\\t")
  "\"{printf.replace_control_chars(start)}\"{if passage.size > shown.size { "..." } else { "" }}"
}
