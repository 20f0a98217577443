// Writes values all over a large table, on all cores.
//
// A thread may only write its own part of a list. So each job first sorts its writes into a bin for
// each part of the table, and then each part collects its bins.

import parallel
import ./bins { Bins }

const max_parts = 32
const write_ahead = 32

// How many jobs run before their writes are delivered, which bounds the memory that those take.
pub const wave_size = 128

pub data Write { position: u32, value: u32 }

// One job's writes, ready to be delivered.
pub type Mail { bins: Bins<Write> }

fn shift_for(table_size: Size) -> Int { (table_size / max_parts).bit_width() }

pub simd fn Mail.new(writes: [Write], table_size: Size) -> Mail {
  shift = shift_for(table_size)
  Mail { bins: Bins<Write>.of(writes, max_parts, write => Int(write.position) >> shift) }
}

pub fn deliver(edit target: [u32], wave: [Mail]) {
  shift = shift_for(target.size)
  target.parallel_chunks(1 << shift, (first, edit part) => {
    for mail in wave {
      writes = mail.bins.get(first >> shift)
      for write in writes.first_items(write_ahead) { part.prefetch(write.position - first) }
      for at, write in writes {
        if at + write_ahead < writes.size {
          part.prefetch(writes[at + write_ahead].position - first)
        }

        part[write.position - first] = write.value
      }
    }
  })
}

// Makes and delivers each job's writes.
pub inline fn run<Job>(edit target: [u32], jobs: [Job], writes_of: pure fn(Job) -> List<Write>) {
  size = target.size
  for wave in jobs.chunks(wave_size) {
    deliver(edit target, parallel.map(wave, job => Mail(writes_of(job), size)))
  }
}
