// The documents to be indexed, laid end to end with nothing between them, so that they may hold
// any bytes at all.

// Positions are stored in 32 bits.
pub const max_size = 0xffff_ffff

// A page is the stretch of text that one entry of `first_in_page` covers.
const page_size = 4096

// A byte of one document. Documents are numbered from 0, in the order that they were added.
pub data Place { document: Size, offset: Size }

pub data TooLarge {}

pub TooLarge is Shown {
  fn text(self) -> Text {
    "the documents would have more than {max_size.with_commas()} bytes"
  }
}

// `ends` has the position just past each document. `first_in_page` has the document of each page's
// first byte, which keeps a lookup quick among millions of documents.
pub type Corpus { pub readonly text: List<u8>, ends: List<Size>, first_in_page: List<Size> }
  claim @text.size <= max_size
  claim @text.size == (@ends.last() else 0)
  claim every a in 0..@ends.size {
    every b in a..@ends.size { @ends[a] <= @ends[b] }
  }
  claim @first_in_page.size == @text.size.ceil_div(page_size)
  claim every page, document in @first_in_page {
    document < @ends.size
      and page * page_size < @ends[document]
      and (document == 0 or @ends[document - 1] <= page * page_size)
  }

pub fn Corpus.new() -> Corpus {
  claim result.document_count() == 0 and result.text.is_empty()

  Corpus { text: [], ends: [], first_in_page: [] }
}

// Returns a corpus of one document.
pub fn Corpus.of(document: [u8]) -> Corpus fails TooLarge {
  claim fails == (document.size >= 1 << 32)
  claim if succeeds { result.document_count() == 1 and result.text == document }

  var corpus = Corpus.new()
  corpus.add(document)
  corpus
}

// Copies in another document.
pub fn Corpus.add(edit self, document: [u8]) fails TooLarge {
  claim fails == (old @text.size + document.size >= 1 << 32)
  claim if fails { identical(self, old self) }
  claim if succeeds {
    @text == old @text + document and @ends == old @ends + [@text.size]
  }

  if document.size > max_size - @text.size { fail TooLarge {} }
  @text.extend(document)
  @first_in_page.grow_to(@text.size.ceil_div(page_size), @ends.size)
  @ends.push(@text.size)
}

pub fn Corpus.document_count(self) -> Size { @ends.size }

// Returns the position in `text` where a document starts.
pub fn Corpus.start_of(self, document: Int) -> Size {
  require 0 <= document < @document_count()

  if document == 0 { 0 } else { @ends[document - 1] }
}

// Returns the position in `text` just past a document.
pub fn Corpus.end_of(self, document: Int) -> Size {
  require 0 <= document < @document_count()

  @ends[document]
}

// Returns the number of the document that holds a position of `text`.
pub inline fn Corpus.document_at(self, position: Int) -> Size {
  require 0 <= position < @text.size
  claim result < @document_count() and @start_of(result) <= position < @end_of(result)

  page = position / page_size
  first = @first_in_page[page]
  if position < @ends[first] { return first }
  last = if page + 1 < @first_in_page.size { @first_in_page[page + 1] } else { @ends.size - 1 }
  first + @ends[first..last].partition_point(end => end <= position)
}

pub fn Corpus.place(self, position: Int) -> Place {
  require 0 <= position < @text.size
  claim result.document < @document_count()
  claim @start_of(result.document) + result.offset == position
  claim position < @end_of(result.document)

  document = @document_at(position)
  Place { document, offset: position - @start_of(document) }
}

// Returns the bytes from a position to the end of its document.
pub inline fn Corpus.suffix(self, position: Int) -> [u8] {
  require 0 <= position < @text.size
  claim every document in 0..@document_count() {
    if @start_of(document) <= position < @end_of(document) {
      result == @text[position..@end_of(document)]
    }
  }

  @text[position..@ends[@document_at(position)]]
}
