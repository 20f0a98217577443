// Asks for reports of every kind, and checks them the slow way. It shares no code with the
// package's counting of documents or letters, or its search for overlaps.

import sorted
import suffixes { Index, Place, Repeat }
import ./checks { Row, Wrong }

pub type Report = longest | most_repeated | most_widespread

pub data Question {
  report: Report,
  limit: Size,
  min_length: Size,
  min_documents: Size,
  distinct: Bool,
  min_letters: Size,
}

pub fn every_kind(limit: Size, min_length: Size, min_letters: Size) -> List<Question> {
  var all = List<Question>()
  for distinct in [false, true] {
    for min_documents in [1, 2] {
      for report in Report.all {
        all.push(Question { report, limit, min_length, min_documents, distinct, min_letters })
      }
    }
  }

  all
}

pub fn Question.kind(self) -> Str {
  if @distinct { "distinct" } else { "plain" }
}

// This goes in the name of a time.
pub fn Question.name(self) -> Text { "{@kind()}/{@report.name}_in_{@min_documents}" }

pub fn Question.ask(self, index: Index) -> List<Repeat> {
  match @report {
    :longest => index.longest_repeats(@limit, @min_length, @min_documents, @distinct, @min_letters)
    :most_repeated =>
      index.most_repeated(@limit, @min_length, @min_documents, @distinct, @min_letters)
    :most_widespread =>
      index.most_widespread(@limit, @min_length, @min_documents, @distinct, @min_letters)
  }
}

// What the demo shows of each repeat in a report.
pub data Details { documents: List<Size>, places: List<List<Place>> }

const shown_places = 3

pub fn Details.of(index: Index, listed: [Repeat]) -> Details {
  Details {
    documents: index.document_counts(listed),
    places: index.first_places(listed, shown_places),
  }
}

pub data Counted { row: Row, documents: Size }

// Lists every repeat that has enough bytes and letters, if the arrays are right.
pub fn all_counted(index: Index, min_length: Size, min_letters: Size) -> List<Counted> {
  letters = letters_before(index.corpus.text)
  rows = checks.all_repeats(index.corpus, index.order, index.common).filter(row => {
    start = index.order[row.first_slot]
    row.length >= min_length and letters[start + row.length] - letters[start] >= min_letters
  })

  if index.corpus.document_count() == 1 { return rows.map(row => Counted { row, documents: 1 }) }

  documents = index.order.map(position => u32(index.corpus.place(position).document))
  var last_row_in = List.filled(index.corpus.document_count(), -1), all = List<Counted>()
  for at, row in rows {
    var found = 0
    for document in documents[row.first_slot..][..row.count] {
      found += Int(replace(edit last_row_in[document], at) != at)
    }

    all.push(Counted { row, documents: found })
  }

  all
}

fn letters_before(text: [u8]) -> List<u32> {
  var totals = List.filled(text.size + 1, u32(0))
  for at, byte in text {
    totals[at + 1] = totals[at] + u32(byte.is_letter() or byte.is_digit() or byte >= 128)
  }

  totals
}

// Fails unless `listed` is what going down the whole ranking gives.
pub fn Question.check(self, index: Index, all: [Counted], listed: [Repeat]) {
  ranking = all.filter(it => it.documents >= @min_documents).sorted_by(it => match @report {
    :longest => (0, checks.by_length(it.row))
    :most_repeated => (0, checks.by_count(it.row))
    :most_widespread => (-it.documents, checks.by_count(it.row))
  })

  var kept = List<Counted>(), covered = List.filled(index.order.size, u8(0))
  for each in ranking {
    if kept.size == @limit { break }
    if not @distinct or cover_if_clear(index, each.row, edit covered) { kept.push(each) }
  }

  if listed.map(Row.of) != kept.map(it => it.row) { fail Wrong { what: "report" } }
  for at, repeat in listed.first_items(20) {
    if index.document_count(repeat) != kept[at].documents { fail Wrong { what: "documents" } }
  }

  details = Details.of(index, listed)
  if details.documents != kept.map(it => it.documents) { fail Wrong { what: "documents" } }

  // Reading the occurrences of them all would take quadratic time.
  for at in 0..listed.size by listed.size / 5 + 1 {
    positions = index.order[listed[at].first_slot..][..listed[at].count]
    lowest = sorted.smallest(positions, shown_places, (a, b) => a < b)
    checks.occurrences(index.corpus, lowest, details.places[at])
  }
}

fn cover_if_clear(index: Index, row: Row, edit covered: [u8]) -> Bool {
  positions = index.order[row.first_slot..][..row.count]
  if positions.any(position => covered[position..][..row.length].find(1) is not none) {
    return false
  }

  for position in positions { covered[position..][..row.length].fill(1) }
  true
}
