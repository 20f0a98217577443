// Times a caller's whole job: it adds the documents, indexes them, and asks for the 100 longest and
// the 100 most repeated passages of 40 bytes or more, with their bytes and places. It prints a
// digest of the answers.

import cli
import suffixes { Corpus, Index, Repeat }
import ./shapes { Shape }
import ./trials { Trial }

// Times adding, indexing and reporting on one shape of text.
data Options {
  shape: Shape,
  bytes: Size = 100_000_000,  // the size of the text
}

Options is cli.Cli { shape as "SHAPE" }

fn main() -> u8 {
  options = cli.read<Options>("load") catch e { return cli.report(e) }
  var trial = Trial(options.shape)
  corpus = add_again(options.shape.corpus(options.bytes), edit trial)
  index = trial.index(corpus)
  found = trial.time("search", () => {
    index.longest_repeats(100, min_length: 40) + index.most_repeated(100, min_length: 40)
  })

  hash = trial.time("places", () => digest(index, found))
  trial.print_total()
  Console.print("{found.sum(repeat => repeat.count)} places, digest {hash.hex(16)}")
  0
}

// Copies the documents to a new corpus, so that the time leaves out generating them.
fn add_again(take generated: Corpus, edit trial: Trial) -> Corpus {
  trial.time("add", () => {
    var corpus = Corpus.new()
    for document in 0..generated.document_count() {
      corpus.add(generated.text[generated.start_of(document)..generated.end_of(document)])
    }

    corpus
  })
}

fn digest(index: Index, found: [Repeat]) -> u64 {
  var hash: u64 = 0
  for repeat in found {
    for byte in index.passage(repeat) { hash = hash *% 33 +% u64(byte) }
    for place in index.places(repeat) {
      hash = hash *% 33 +% (u64(place.document).rotate_left(32) ^ u64(place.offset))
    }
  }

  hash
}
