// Says what a report asks for, and how it ranks rows.

import ./rows { Row }

pub type Measure = longest | most_repeated | most_widespread

// A tie goes to the more repeated, then to the longer, and then to byte order.
pub fn Measure.ranks_above(self, a: Row, b: Row) -> Bool {
  claim result == match self {
    :longest => (b.length, b.count, a.first_slot) < (a.length, a.count, b.first_slot)
    :most_repeated => (b.count, b.length, a.first_slot) < (a.count, a.length, b.first_slot)
    :most_widespread => (b.documents, b.count, b.length, a.first_slot)
      < (a.documents, a.count, a.length, b.first_slot)
  }

  if self is :longest and a.length != b.length { return a.length > b.length }
  if self is :most_widespread and a.documents != b.documents { return a.documents > b.documents }
  if a.count != b.count { return a.count > b.count }
  if a.length != b.length { return a.length > b.length }
  a.first_slot < b.first_slot
}

pub data Query {
  measure: Measure,
  limit: Size,
  min_length: Size,
  min_documents: Size = 1,
  distinct: Bool = false,
  min_letters: Size = 0,
}

pub fn Query.needs_documents(self) -> Bool { @measure is :most_widespread or @min_documents > 1 }

// A list may only leave a row out if that's too short, or if the list is full of better ones.
pub spec fn Query.accounts_for(self, listed: [Row], row: Row) -> Bool {
  listed.has(row)
    or row.length < @min_length
    or (listed.size == @limit and every better in listed { @measure.ranks_above(better, row) })
}
