// One pass of a sample sort. Some keys are chosen as splitters, and each gets a piece for the items
// that have exactly that key, and one for those just below it. A key that many items share, as in
// repetitive text, is almost sure to be chosen, so those need no sorting.

import masks
import parallel
import sorted/numbers
import ./bins
import ./slots { Span }
import ./tuning { Tuning }

const fan_out = 16
const max_splitters = fan_out * fan_out * fan_out - 1
const samples_per_splitter = 8
const keys_at_once = 512

// `starts` has where each piece starts in each run, and `bounds` where it would if the runs were
// merged. Each list then has where the last piece ends.
pub data Pieces { starts: List<List<u32>>, bounds: List<Int> }

pub fn Pieces.count(self) -> Size { @bounds.size - 1 }

fn Pieces.are_lopsided(self, tuning: Tuning) -> Bool {
  for piece in 0..@count() {
    if not has_one_key(piece) and tuning.is_enormous(@bounds[piece + 1] - @bounds[piece]) {
      return true
    }
  }

  false
}

// Puts each run in order of piece, on all cores. Items with equal keys keep their order. Run `n` is
// in block `n` of the items, and `fetch_keys` is also told where that block starts.
pub inline fn split(
  edit items: [u32],
  runs: [Span],
  block_size: Size,
  piece_size: Size,
  tuning: Tuning,
  fetch_keys: pure fn(Size, [u32], edit [u64]),
) -> Pieces {
  run_bounds = bins.bounds(runs.size, block => runs[block].size())
  count = run_bounds[runs.size]
  sampled = Splitters.choose(count, piece_size, at => {
    block = run_bounds.partition_point(bound => bound <= at) - 1
    item = items[runs[block].start + at - run_bounds[block]]
    var key = [u64(0)]
    fetch_keys(block * block_size, [item], edit key)
    key[0]
  })

  pieces = sampled.sort_runs(edit items, runs, block_size, fetch_keys)
  if not pieces.are_lopsided(tuning) { return pieces }

  // A text can be made to mislead any sample that's known beforehand, so this one reads every key.
  // Between two of its keys, each run hides fewer than `step` items, or under a block in all.
  step = tuning.block.ceil_div(runs.size)
  survey = parallel.filled_by(runs.size, block => {
    var keys = List.filled(runs[block].size(), u64(0))
    fetch_keys(block * block_size, items[runs[block].start..runs[block].end], edit keys)
    numbers.sort_u64s(edit keys)
    keys.chunks(step).map(chunk => chunk[0])
  })

  surveyed = Splitters.among(survey.flatten(), wanted_for(count, piece_size))
  surveyed.sort_runs(edit items, runs, block_size, fetch_keys)
}

// Piece `2 * n` is for what's between keys `n - 1` and `n`, and piece `2 * n + 1` is for key `n`.
// The three lists are the levels of a search tree, where each has the last key of every row of the
// next. They're padded with the highest key to whole rows, and `count` includes one such key.
pub type Splitters { count: Size, top: List<u64>, middle: List<u64>, keys: List<u64> }

// Aims for pieces of about `piece_size`, among `count` items.
pub fn Splitters.choose(count: Size, piece_size: Size, key_at: fn(Int) -> u64) -> Splitters {
  require count > 0, piece_size > 0

  wanted = wanted_for(count, piece_size)
  sample = List.filled_by(wanted * samples_per_splitter, number => {
    // Steps of the golden ratio spread evenly, and don't fall in with a period of the text.
    fraction = u64(number + 1) *% 0x9e37_79b9_7f4a_7c15
    key_at(Int(fraction.mul_high(u64(count))))
  })

  Splitters.among(sample, wanted)
}

fn wanted_for(count: Size, piece_size: Size) -> Size {
  min(count.ceil_div(piece_size), max_splitters)
}

// Picks up to `wanted` keys, which are evenly spaced among those of the sample.
fn Splitters.among(take sample: List<u64>, wanted: Size) -> Splitters {
  numbers.sort_u64s(edit sample)
  var keys = sample.chunks(sample.size.ceil_div(wanted)).map(chunk => chunk[chunk.size / 2])
  keys.dedup()
  keys.push(u64.max_value())
  chosen = keys.size
  var middle = level_above(edit keys), top = level_above(edit middle)
  top.grow_to(fan_out, u64.max_value())
  Splitters { count: chosen, top, middle, keys }
}

// Pads a level to whole rows, and returns the last key of each.
fn level_above(edit level: List<u64>) -> List<u64> {
  level.grow_to(level.size.round_up(fan_out), u64.max_value())
  level.chunks(fan_out).map(row => row[fan_out - 1])
}

fn Splitters.piece_count(self) -> Size { 2 * @count }

// Whether all the items of a piece have the same key.
pub fn has_one_key(piece: Size) -> Bool { piece % 2 == 1 }

inline fn Splitters.sort_runs(
  self,
  edit items: [u32],
  runs: [Span],
  block_size: Size,
  fetch_keys: pure fn(Size, [u32], edit [u64]),
) -> Pieces {
  var starts = List.filled(runs.size, List<u32>())
  parallel.each_index(runs.size, block => {
    (run, start) = (runs[block], block * block_size)
    edit all = items.chunk_up_to(block, block_size)
    edit part = all[run.start - start..run.end - start]
    starts[block] = @sort(edit part, (rest, edit keys) => fetch_keys(start, rest, edit keys))
  })

  var bounds = List.filled(@piece_count() + 1, 0)
  for run_starts in starts {
    for piece, start in run_starts { bounds[piece] += start }
  }

  Pieces { starts, bounds }
}

// Puts the items in order of piece, keeping their order within each. Returns where each piece
// starts, and then where the last one ends. `fetch_keys` fills in the keys of the first few items
// that it's given.
inline fn Splitters.sort(
  self,
  edit items: [u32],
  fetch_keys: pure fn([u32], edit [u64]),
) -> List<u32> {
  var pieces = List.filled(items.size, u16(0))
  var keys = List.filled(min(items.size, keys_at_once), u64(0))
  for first in 0..items.size by keys_at_once {
    count = min(keys_at_once, items.size - first)
    fetch_keys(items[first..], edit keys[..count])
    @classify(keys[..count], edit pieces[first..first + count])
  }

  sort_by_piece(edit items, pieces, @piece_count())
}

fn sort_by_piece(edit items: [u32], pieces: [u16], piece_count: Size) -> List<u32> {
  require pieces.size == items.size

  if pieces.first() is some(first) and are_all(pieces, first) {
    return List.filled_by(piece_count + 1, piece => if piece > first { u32(items.size) } else { 0 })
  }

  unsorted = copy items
  bins.sort(unsorted, edit items, piece_count, at => pieces[at])
}

simd fn are_all(pieces: [u16], wanted: u16) -> Bool {
  pieces.chunks(256).all(chunk => {
    var differences: u16 = 0
    for piece in chunk { differences |= piece ^ wanted }
    differences == 0
  })
}

// Finds each key's piece. The searches go down a level together and have no branch that depends on
// a key, so that none waits for another.
simd fn Splitters.classify(self, keys: [u64], edit pieces: [u16]) {
  require 0 < keys.size == pieces.size

  count = if keys.all(key => key == keys[0]) { 1 } else { keys.size }
  (top, middle, bottom) = (@top[..fan_out], @middle[..], @keys[..])
  for at in 0..count { pieces[at] = u16(descend(top, 0, keys[at])) }
  for at in 0..count { pieces[at] = u16(descend(middle, pieces[at], keys[at])) }
  for at in 0..count {
    below = descend(bottom, pieces[at], keys[at])
    pieces[at] = u16(Int(bottom[below] == keys[at]) + 2 * below)
  }

  pieces[count..].fill(pieces[0])
}

// Returns how many of a level's keys are below `key`, given how many of its whole rows are.
inline fn descend(level: [u64], rows: u16, key: u64) -> Int {
  // Without this copy, the comparisons aren't vectorized.
  from = level.chunk(rows, fan_out)
  var row = [u64(0); fan_out]
  for k in 0..fan_out { row[k] = from[k] }
  Int(rows) * fan_out + masks.bitmask_x16(k => row[k] < key).count_ones()
}
