// Writes values all over a large table, on all cores.
//
// A thread may only write its own part of a list. So each job first sorts its writes into a bin
// for each part of the table, and then each part collects its bins. That's quicker than direct
// writes anyway, since a part fits in a core's cache.

import parallel
import ./slots { Span, position_of, sizes_to_starts, value_of }
import ./tuning { Tuning }

const max_bins = 512

// The slots whose writes one thread sorts.
pub data Job { spans: List<Span> }

// Returns jobs that cover a span.
pub fn jobs_for(span: Span, tuning: Tuning) -> List<Job> {
  span.cut(tuning.block).map(part => Job { spans: [part] })
}

// Takes the entry of each of the jobs' slots, and stores its value at its position in `target`.
// The jobs are done in waves that fit in `scratch`, which only grows if a single job doesn't.
pub inline fn write(
  edit target: [u32],
  jobs: [Job],
  edit scratch: List<u32>,
  tuning: Tuning,
  entry_at: pure fn(Int) -> u64,
) {
  shift = (max(tuning.block, target.size.ceil_div(max_bins)) - 1).bit_width()
  bin_count = target.size.ceil_div(1 << shift)

  // A write takes two words, which are its position and its value.
  words = parallel.map(jobs, job => 2 * job.spans.sum(span => span.size()))
  scratch.grow_to(words.max() else 0, 0)

  var done = 0
  while done < jobs.size {
    bounds = next_wave(words[done..], scratch.size)
    bins = parallel.map_parts(edit scratch, bounds, (job, edit writes) => {
      sort_into_bins(jobs[done + job], shift, bin_count, edit writes, entry_at)
    })

    collect(edit target, shift, scratch, bounds, bins)
    done += bins.size
  }
}

// Returns where the jobs start and end in scratch space, for as many as it has room for.
fn next_wave(words: [Int], room: Size) -> List<Int> {
  var bounds: List<Int> = [0], total = 0
  for count in words {
    total += count
    if total > room { break }
    bounds.push(total)
  }

  bounds
}

// Returns where each bin starts, counted in writes, and then where the last one ends.
inline fn sort_into_bins(
  job: Job,
  shift: Int,
  bin_count: Size,
  edit writes: [u32],
  entry_at: pure fn(Int) -> u64,
) -> List<u32> {
  require 0 <= shift <= 32

  var starts = List.filled(bin_count + 1, u32(0))
  for span in job.spans {
    for slot in Int(span.start)..Int(span.end) {
      starts[Int(position_of(entry_at(slot))) >> shift] += 1
    }
  }

  sizes_to_starts(edit starts)
  var next = copy starts
  for span in job.spans {
    for slot in Int(span.start)..Int(span.end) {
      entry = entry_at(slot)
      bin = Int(position_of(entry)) >> shift
      at = 2 * Int(next[bin])
      next[bin] += 1
      writes[at] = position_of(entry)
      writes[at + 1] = value_of(entry)
    }
  }

  starts
}

fn collect(edit target: [u32], shift: Int, scratch: [u32], bounds: [Int], bins: [List<u32>]) {
  require 0 <= shift <= 32

  target.parallel_chunks(1 << shift, (first, edit part) => {
    bin = first >> shift
    for job, starts in bins {
      writes = scratch[bounds[job]..bounds[job + 1]]
      for at in Int(starts[bin])..Int(starts[bin + 1]) {
        part[writes[2 * at] - first] = writes[2 * at + 1]
      }
    }
  })
}
