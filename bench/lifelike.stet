// Makes corpora like the ones that callers have: source code, logs and genomes.

import random { Rng }
import suffixes { Corpus }

const largest_file = 200_000

// Files of about 12 KB on average. A few have from 2 to 60 near copies, which are half of the text.
pub fn source_tree(edit rng: Rng, size: Size) -> Corpus {
  language = Language(edit rng)
  var corpus = Corpus.new()
  while corpus.text.size < size {
    var file = language.file(edit rng)
    copies = if rng.chance(0.06) { rng.between(2, rng.between(2, 60)) } else { 0 }
    for _ in 0..=copies {
      if corpus.text.size < size { corpus.add(file.join("\n")) }
      for _ in 0..rng.between(1, 4) { file[rng.below(file.size)] = language.comment(edit rng) }
    }
  }

  corpus
}

// Lines of about 40 bytes on average, each a document.
pub fn source_lines(edit rng: Rng, size: Size) -> Corpus {
  language = Language(edit rng)
  var corpus = Corpus.new()
  while corpus.text.size < size {
    for line in language.file(edit rng) { corpus.add(line) }
  }

  corpus
}

// Ten days of a web server's log, in lines of about 156 bytes.
pub fn logs(edit rng: Rng, size: Size) -> Corpus {
  language = Language(edit rng)
  paths = List.filled_by(4096, _ => "/{language.word(edit rng)}/{language.word(edit rng)}.html")
  clients = List.filled_by(1 << 15, _ => {
    (List.filled_by(4, _ => "{rng.below(256)}").join("."), browser(edit rng))
  })

  var corpus = Corpus.new()
  for day in 10..20 {
    var log = ""
    while log.size < size / 10 {
      (address, agent) = clients[skewed(edit rng, 15)]
      query = if rng.chance(0.2) { "?id={rng.below(100_000)}" } else { "" }
      page = skewed(edit rng, 12)
      reply = if rng.chance(0.9) { "200 {500 + page * 7919 % 50_000}" } else { "304 0" }
      log.add("{address} - - [{day}/Mar/2026:{time_of_day(log.size * 864_000 / size)} +0000] ")
      log.add("\"GET {paths[page]}{query} HTTP/1.1\" {reply} \"-\" \"{agent}\"\n")
    }

    corpus.add(log)
  }

  corpus
}

// Two logs. The first has a hole that's four fifths of the text, after some bytes of its lines.
pub fn holed_log(edit rng: Rng, size: Size, filler: [u8], lines_before: Size) -> Corpus {
  lines = logs(edit rng, size / 5).text
  hole = filler.repeat(size * 4 / 5 / filler.size)
  var corpus = Corpus.of(concat([lines[..lines_before], hole, lines[lines_before..size / 10]]))
  corpus.add(lines[size / 10..])
  corpus
}

// Twenty genomes, each of which differs from their ancestor in about one letter in a thousand.
pub fn genomes(edit rng: Rng, size: Size) -> Corpus {
  ancestor = List.filled_by(size / 20, _ => u8(rng.below(4)))
  var corpus = Corpus.new()
  for _ in 0..20 {
    corpus.add(ancestor.map(letter => {
      "ACGT"[(letter + if rng.below(1000) == 0 { rng.between(1, 3) } else { 0 }) % 4]
    }))
  }

  corpus
}

fn time_of_day(second: Int) -> Text {
  [second / 3600, second / 60 % 60, second % 60].map(part => part.zero_pad(2)).join(":")
}

fn browser(edit rng: Rng) -> Text {
  systems = ["Windows NT 10.0; Win64; x64", "X11; Linux x86_64", "iPhone; CPU iPhone OS 17_4"]
  names = ["Chrome", "Firefox", "Safari"]
  "Mozilla/5.0 ({systems[rng.below(3)]}) {names[rng.below(3)]}/{120 + skewed(edit rng, 3)}.0"
}

// Returns a number of up to `bits` bits. Small ones are far more common.
fn skewed(edit rng: Rng, bits: Int) -> Int { rng.below(2 << rng.below(bits)) }

// What the files of one source tree share. An idiom is a line that's written again and again.
type Language { words: List<Text>, idioms: List<Text> = [], licences: List<List<Text>> = [] }

fn Language.new(edit rng: Rng) -> Language {
  words = List.filled_by(1 << 14, _ => {
    List.filled_by(rng.between(3, 9), _ => u8('a' + rng.below(26))).into_text_lossy()
  })

  var language = Language { words }
  language.idioms = List.filled_by(4096, _ => statement(edit rng, language.words))
  language.licences = List.filled_by(4, _ => List.filled_by(14, _ => language.comment(edit rng)))
  language
}

fn Language.word(self, edit rng: Rng) -> Text { @words[skewed(edit rng, 14)] }

fn Language.comment(self, edit rng: Rng) -> Text {
  "// {List.filled_by(rng.between(5, 11), _ => @word(edit rng)).join(" ")}"
}

// Returns a file's lines.
fn Language.file(self, edit rng: Rng) -> List<Text> {
  size = if rng.chance(0.05) { rng.below(largest_file) } else { rng.below(16_000) }
  names = List.filled_by(64, _ => "{@word(edit rng)}_{@word(edit rng)}")
  var lines = copy @licences[skewed(edit rng, 2)], total = lines.sum(line => line.size), depth = 1
  while total < size {
    depth = (depth + rng.between(-1, 1)).clamp(0, 4)
    indent = " ".repeat(4 * depth)
    line = match rng.below(100) {
      0..=13 => ""
      14..=27 => indent + "}"
      28..=47 => indent + @idioms[skewed(edit rng, 12)]
      48..=57 => indent + @comment(edit rng)
      58..=60 => (indent + names[rng.below(64)]).pad_end(rng.between(60, 160)) + "\\"
      else => indent + statement(edit rng, names)
    }

    total += line.size + 1
    lines.push(line)
  }

  lines
}

fn statement(edit rng: Rng, names: [Text]) -> Text {
  (a, b, c) = (names[skewed(edit rng, 6)], names[skewed(edit rng, 6)], names[skewed(edit rng, 6)])
  match rng.below(5) {
    0 => "{a} = {b}({c});"
    1 => "if ({a} < {rng.below(1000)}) \{"
    2 => "return {a};"
    3 => "{a}->{b} = {c};"
    else => "for (int i = 0; i < {a}; i++) \{"
  }
}
