// Keeps the best few repeats.

// A passage of `length` bytes that occurs `count` times. The suffixes that begin with it are in a
// row in the suffix array, from `first_slot` on.
pub data Row { length: Size, count: Size, first_slot: Size }

pub type Measure = longest | most_repeated

// A tie goes to the other measure, and then to byte order.
pub fn Measure.ranks_above(self, a: Row, b: Row) -> Bool {
  claim result == match self {
    :longest => (-a.length, -a.count, a.first_slot) < (-b.length, -b.count, b.first_slot)
    :most_repeated => (-a.count, -a.length, a.first_slot) < (-b.count, -b.length, b.first_slot)
  }

  if self is :longest and a.length != b.length { return a.length > b.length }
  if a.count != b.count { return a.count > b.count }
  if a.length != b.length { return a.length > b.length }
  a.first_slot < b.first_slot
}

// The heap has the worst repeat on top.
pub type Shortlist { measure: Measure, limit: Size, min_length: Size, kept: Heap<Row> = Heap() }

pub fn Shortlist.new(measure: Measure, limit: Size, min_length: Size) -> Shortlist {
  Shortlist { measure, limit, min_length }
}

// Nothing shorter than this can get on the list any more.
pub inline fn Shortlist.length_to_reach(self) -> Size { @min_length }

// Nor can anything that occurs less often than this.
pub inline fn Shortlist.count_to_reach(self) -> Size {
  if @measure is :longest or @kept.size < @limit { 0 } else { @kept.peek()?.count else 0 }
}

pub inline fn Shortlist.offer(edit self, repeat: Row) {
  if repeat.length < @min_length { return }
  measure = @measure
  if @kept.size < @limit {
    @kept.push(repeat, (a, b) => measure.ranks_above(b, a))
  } else if @kept.peek() is some(worst) and measure.ranks_above(repeat, worst) {
    @kept.replace_first(repeat, (a, b) => measure.ranks_above(b, a))
    if measure is :longest and @kept.peek() is some(shortest) { @min_length = shortest.length }
  }
}

pub fn Shortlist.merge(edit self, other: Shortlist) {
  for repeat in other.kept.unordered() { @offer(repeat) }
}

pub fn Shortlist.best_first(take self) -> List<Row> {
  measure = @measure
  var repeats = (take @kept).into_list()
  repeats.sort_with((a, b) => measure.ranks_above(a, b))
  repeats
}
