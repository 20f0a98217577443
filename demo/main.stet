// Prints the longest, the most repeated and the most widespread passages in some files.

import cli
import io
import printf
import suffixes { Corpus, Index, Repeat }

const shown_bytes = 60
const shown_places = 3
const hex_digits = "0123456789abcdef".char_list()

// Finds the passages that repeat in some files.
data Options {
  files: Files,
  count: Size = 5,          // how many of each to list
  min_length: Size = 20,    // leave out passages of fewer bytes
  min_documents: Size = 1,  // leave out passages that are in fewer files
  min_letters: Size = 0,    // leave out passages with fewer letters, digits and non-ASCII bytes
  distinct: Bool,           // leave out passages that overlap one listed above them
}

type Files = List<cli.File> where it.size > 0

Options is cli.Cli { files as "FILE", count as "-n --count" }

fn main() -> u8 {
  options = cli.read<Options>("repeats") catch e { return cli.report(e) }
  paths = options.files.map(file => file.path())
  var corpus = Corpus.new()
  for path in paths { corpus.add(io.read(path)) }

  index = Index(corpus)
  Options { count, min_length, min_documents, min_letters, distinct, .. } = options
  longest = index.longest_repeats(count, min_length, min_documents, distinct, min_letters)
  print_report("Longest repeats", index, longest, paths)
  most_repeated = index.most_repeated(count, min_length, min_documents, distinct, min_letters)
  print_report("Most repeated", index, most_repeated, paths)
  most_widespread = index.most_widespread(count, min_length, min_documents, distinct, min_letters)
  print_report("Most widespread", index, most_widespread, paths)
  0
}

fn print_report(title: Str, index: Index, repeats: [Repeat], paths: [Path]) {
  Console.print("{title}:")
  if repeats.is_empty() { Console.print("  none") }
  document_counts = index.document_counts(repeats)
  first_places = index.first_places(repeats, shown_places)
  for at, repeat in repeats {
    size = repeat.length.with_noun("byte", "bytes")
    documents = document_counts[at].with_noun("document", "documents")
    Console.print("  {size}, {repeat.count} times in {documents}: {preview(index.passage(repeat))}")
    places = first_places[at].map(place => {
      printf.replace_control_chars("{paths[place.document]}:{place.offset}")
    })

    Console.print(
      "    at {places.join(", ")}{if repeat.count > shown_places { ", ..." } else { "" }}"
    )
  }
}

// Returns the start of a passage, as one line that's safe to print.
fn preview(passage: [u8]) -> Text {
  shown = passage.first_items(shown_bytes).trim_partial_char()
  var line = "\"", at = 0
  while at < shown.size {
    if shown.decode_char(at) is some((char, size))
        and char != '\\'
        and not char.is_unsafe_to_print() {
      line.push_char(char)
      at += size
    } else {
      add_escape(edit line, shown[at])
      at += 1
    }
  }

  "{line}\"{if passage.size > shown.size { "..." } else { "" }}"
}

fn add_escape(edit line: Text, byte: u8) {
  match byte {
    '\\' => line.add(`\\`)
    '\n' => line.add(`\n`)
    '\r' => line.add(`\r`)
    '\t' => line.add(`\t`)
    else => line.add("\\x{hex_digits[byte / 16]}{hex_digits[byte % 16]}")
  }
}
