// Writes values all over a large table, on all cores.
//
// A thread may only write its own part of a list. So each job first sorts its writes into a bin for
// each part of the table, and then each part collects its bins.

part proofs/scatter

import parallel
import ./bins { Bins, Shift }

const max_parts = 32
const write_ahead = 32

// How many jobs run before their writes are delivered, which bounds the memory that those take.
pub const wave_size = 128

// Changes `width` items in a row, from `position` on.
pub data Write { position: u32, value: u32, width: u8 = 1 }

// What a write does with its value. `store` is for one item. `add` is modulo 2^32, so that it can
// subtract too. For `copy_from`, the value is where the new items start in the list.
pub type Action = store | add | copy_from(List<u32>)

// One job's writes, ready to be delivered.
pub type Mail { action: Action, bins: Bins<Write> }

// How many writes reach a position, and the sum of the values that they bring it.
pub spec data Effect { writes: Int, total: Int }

pub spec fn effect_of(writes: [Write], action: Action, position: Int) -> Effect {
  Effect {
    writes: writes.sum(write => Int(write.reaches(action, position))),
    total: writes.sum(write => write.value_for(action, position)),
  }
}

// What a wave should make of an item. It's left open if several writes replace that one.
pub spec fn Effect.allows(self, is_adding: Bool, before: u32, after: u32) -> Bool {
  if is_adding {
    after == (before + @total) % (1 << 32)
  } else {
    @writes >= 2 or after == if @writes == 0 { Int(before) } else { @total }
  }
}

// A part is larger than any write, which therefore touches at most two.
fn shift_for(table_size: Size) -> Shift { max((table_size / max_parts).bit_width(), 8) }

pub fn Mail.new(take writes: List<Write>, take action: Action, table_size: Size) -> Mail {
  claim result.action == old action
  claim every position in 0..table_size {
    result.effect(shift_for(table_size), position) == effect_of(old writes, old action, position)
  }

  shift = shift_for(table_size)
  if action is not :store { split_between_parts(edit writes, action, shift) }
  bins = Bins<Write>.of(writes, max_parts, write => Int(write.position) >> shift)
  prove every position in 0..table_size {
    effect_of(bins.contents(position >> shift), action, position)
      == effect_of(writes, action, position)
  } by {
    one_bin_has_the_effect(writes, action, shift, position)
  }

  Mail { action, bins }
}

fn split_between_parts(edit writes: List<Write>, action: Action, shift: Shift) {
  require shift >= 8, action is not :store
  claim every write in writes { write.is_in_one_part(shift) }
  claim every position: Size {
    effect_of(writes, action, position) == effect_of(old writes, action, position)
  }

  var overhangs = List<Write>()
  for at, edit write in writes {
    invariant writes.size == (old writes).size
    invariant every done in 0..at { writes[done].is_in_one_part(shift) }
    invariant every overhang in overhangs { overhang.is_in_one_part(shift) }
    invariant every position: Size {
      effect_of(writes, action, position).plus(effect_of(overhangs, action, position))
        == effect_of(old writes, action, position)
    }

    room = (((Int(write.position) >> shift) + 1) << shift) - write.position
    if write.width > room {
      value = if action is :copy_from(_) { u32(write.value + room) } else { write.value }
      overhangs.push(Write {
        position: u32(write.position + room),
        value,
        width: u8(write.width - room),
      })

      write.width = u8(room)
    }
  }

  writes.append(overhangs)
}

// Gives each item the effect of all the writes that reach it.
pub fn deliver(edit target: [u32], wave: [Mail]) {
  claim every position, item in target {
    has_delivered(wave, shift_for(target.size), position, (old target)[position], item)
  }

  shift = shift_for(target.size)
  target.parallel_chunks(1 << shift, (first, edit part) => {
    invariant every position, item in target {
      if position < first {
        has_delivered(wave, shift, position, (old target)[position], item)
      } else {
        item == (old target)[position]
      }
    }

    collect(wave, shift, first, edit part)
  })
}

// `part` begins at position `first`.
fn collect(wave: [Mail], shift: Shift, first: Size, edit part: [u32]) {
  claim every at, item in part {
    if (first + at) >> shift == first >> shift {
      has_delivered(wave, shift, first + at, (old part)[at], item)
    }
  }

  for done, mail in wave {
    invariant every at, item in part {
      if (first + at) >> shift == first >> shift {
        has_delivered(wave[..done], shift, first + at, (old part)[at], item)
      }
    }

    if wave.get(done + 1) is some(next) {
      for write in next.bins.get(first >> shift).first_items(write_ahead) {
        part.prefetch(write.position - first)
      }
    }

    apply(mail.bins.get(first >> shift), mail.action, first, edit part)
  }
}

simd fn apply(writes: [Write], action: Action, first: Size, edit part: [u32]) {
  claim has_applied(writes, action, first, old part, part)

  if action is :store {
    for at, write in writes {
      spec before = part
      if writes.get(at + write_ahead) is some(ahead) { part.prefetch(ahead.position - first) }
      part[write.position - first] = write.value
      proof one_more_write(writes, at, action, first, old part, before, part)
    }

    return
  }

  for at, write in writes {
    if writes.get(at + write_ahead) is some(ahead) {
      part.prefetch(ahead.position - first)
      part.prefetch(ahead.position - first + ahead.width / 2)
      part.prefetch(ahead.position - first + ahead.width - 1)
    }

    edit items = part[write.position - first..][..write.width]
    if action is :copy_from(values) {
      items.copy_from(values[write.value..][..items.size])
    } else {
      for edit item in items { item = item +% write.value }
    }
  }
}

// Makes and delivers each job's writes. A job may read the table, as the earlier waves left it.
pub inline fn run<Job>(edit target: [u32], jobs: [Job], mail_of: pure fn(Job, [u32]) -> Mail) {
  for wave in jobs.chunks(wave_size) {
    mail = parallel.map(wave, job => mail_of(job, target))
    deliver(edit target, mail)
  }
}
