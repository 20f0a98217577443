// Writes values all over a large table, on all cores.
//
// A thread may only write its own part of a list. So each job first sorts its writes into a bin for
// each part of the table, and then each part collects its bins.

import parallel
import ./bins { Bins, Shift }

const max_parts = 32
const write_ahead = 32

// How many jobs run before their writes are delivered, which bounds the memory that those take.
pub const wave_size = 128

// Changes `width` items in a row, from `position` on.
pub data Write { position: u32, value: u32, width: u8 = 1 }

// What a write does with its value. `store` is for one item. `add` is modulo 2^32, so that it can
// subtract too. For `copy_from`, the value is where the new items start in the list.
pub type Action = store | add | copy_from(List<u32>)

// One job's writes, ready to be delivered.
pub type Mail { action: Action, bins: Bins<Write> }

// A part is larger than any write, which therefore touches at most two.
fn shift_for(table_size: Size) -> Shift { max((table_size / max_parts).bit_width(), 8) }

pub fn Mail.new(take writes: List<Write>, take action: Action, table_size: Size) -> Mail {
  shift = shift_for(table_size)
  if action is not :store { split_between_parts(edit writes, action, shift) }
  Mail { action, bins: Bins<Write>.of(writes, max_parts, write => Int(write.position) >> shift) }
}

fn split_between_parts(edit writes: List<Write>, action: Action, shift: Shift) {
  var overhangs = List<Write>()
  for edit write in writes {
    room = (((Int(write.position) >> shift) + 1) << shift) - write.position
    if write.width > room {
      value = if action is :copy_from(_) { u32(write.value + room) } else { write.value }
      overhangs.push(Write {
        position: u32(write.position + room),
        value,
        width: u8(write.width - room),
      })

      write.width = u8(room)
    }
  }

  writes.append(overhangs)
}

pub fn deliver(edit target: [u32], wave: [Mail]) {
  shift = shift_for(target.size)
  target.parallel_chunks(1 << shift, (first, edit part) => {
    for at, mail in wave {
      if wave.get(at + 1) is some(next) {
        for write in next.bins.get(first >> shift).first_items(write_ahead) {
          part.prefetch(write.position - first)
        }
      }

      apply(mail.bins.get(first >> shift), mail.action, first, edit part)
    }
  })
}

// `part` begins at position `first`.
simd fn apply(writes: [Write], action: Action, first: Size, edit part: [u32]) {
  if action is :store {
    for at, write in writes {
      if writes.get(at + write_ahead) is some(ahead) { part.prefetch(ahead.position - first) }
      part[write.position - first] = write.value
    }

    return
  }

  for at, write in writes {
    if writes.get(at + write_ahead) is some(ahead) {
      part.prefetch(ahead.position - first)
      part.prefetch(ahead.position - first + ahead.width / 2)
      part.prefetch(ahead.position - first + ahead.width - 1)
    }

    edit items = part[write.position - first..][..write.width]
    if action is :copy_from(values) {
      items.copy_from(values[write.value..][..items.size])
    } else {
      for edit item in items { item = item +% write.value }
    }
  }
}

// Makes and delivers each job's writes. A job may read the table, as the earlier waves left it.
pub inline fn run<Job>(edit target: [u32], jobs: [Job], mail_of: pure fn(Job, [u32]) -> Mail) {
  for wave in jobs.chunks(wave_size) {
    mail = parallel.map(wave, job => mail_of(job, target))
    deliver(edit target, mail)
  }
}
