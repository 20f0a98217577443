// A slot is an index into the suffix array, and a position is an index into the text.

import masks

// Some slots in a row.
pub data Span { start: u32, end: u32 } where start <= end

pub inline fn Span.new(start: Int, end: Int) -> Span { Span { start: u32(start), end: u32(end) } }
pub inline fn Span.size(self) -> Size { @end - @start }

// Returns the rank for a piece of a group that had `old_rank`. Any of the piece's slots would do,
// but one that doesn't change needn't be published again. In repetitive text a group often loses a
// few members at either end each round, so a rank in the middle lasts the longest.
pub inline fn Span.rank_after(self, old_rank: u32) -> u32 {
  require @size() > 0
  claim @start <= result < @end

  if @start <= old_rank < @end { old_rank } else { @start + (@end - @start) / 2 }
}

// Cuts a span into spans of at most `size` slots.
pub fn Span.cut(self, size: Int) -> List<Span> {
  require size > 0

  List.filled_by(@size().ceil_div(size), part => {
    start = @start + part * size
    Span(start, min(start + size, @end))
  })
}

// Visits each slot before `end` whose bit is set, where the lowest bit is for slot `first`.
pub inline fn each_set(bits: u64, first: Size, end: Size, visit: fn(Size)) {
  require first < end

  var left = bits & (u64.max_value() >> max(first + 64 - end, 0))
  while left != 0 {
    visit(first + masks.first_set_bit(left))
    left = masks.clear_first_set_bit(left)
  }
}
