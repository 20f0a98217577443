// The terms and lemmas for the proof that every write arrives, once and in full.

part of scatter

spec fn Write.reaches(self, action: Action, position: Int) -> Bool {
  0 <= position - @position < if action is :store { 1 } else { Int(@width) }
}

spec fn Write.value_for(self, action: Action, position: Int) -> Int {
  if not @reaches(action, position) { return 0 }
  if action is :copy_from(values) {
    values.get(@value + position - @position) else 0
  } else {
    @value
  }
}

spec fn Write.is_in_one_part(self, shift: Shift) -> Bool {
  @position + @width <= ((Int(@position) >> shift) + 1) << shift
}

spec fn Effect.plus(self, other: Effect) -> Effect {
  Effect { writes: @writes + other.writes, total: @total + other.total }
}

spec fn Mail.effect(self, shift: Shift, position: Int) -> Effect {
  effect_of(@bins.contents(position >> shift), @action, position)
}

spec fn effect_of_wave(wave: [Mail], shift: Shift, position: Int) -> Effect {
  claim result.writes >= 0 and result.total >= 0 and if result.writes == 0 { result.total == 0 }

  last = wave.last() else return Effect { writes: 0, total: 0 }
  proof none_brings_nothing(last.bins.contents(position >> shift), last.action, position)
  effect_of_wave(wave[..wave.size - 1], shift, position).plus(last.effect(shift, position))
}

// It says nothing of a wave that both adds and replaces.
spec fn has_delivered(wave: [Mail], shift: Shift, position: Int, before: u32, after: u32) -> Bool {
  effect = effect_of_wave(wave, shift, position)
  (if every mail in wave { mail.action is :add } { effect.allows(true, before, after) })
    and if every mail in wave { mail.action is not :add } { effect.allows(false, before, after) }
}

spec fn has_applied(
  writes: [Write],
  action: Action,
  first: Int,
  before: [u32],
  after: [u32],
) -> Bool {
  before.size == after.size and every at, item in after {
    effect_of(writes, action, first + at).allows(action is :add, before[at], item)
  }
}

proof fn none_brings_nothing(writes: [Write], action: Action, position: Int) {
  spec effect = effect_of(writes, action, position)

  decreases writes.size

  claim effect.writes >= 0 and effect.total >= 0 and if effect.writes == 0 { effect.total == 0 }

  if writes.size > 0 {
    none_brings_nothing(writes[..writes.size - 1], action, position)
  }
}

proof fn one_more_write(
  writes: [Write],
  done: Int,
  action: Action,
  first: Int,
  start: [u32],
  before: [u32],
  after: [u32],
) {
  require 0 <= done < writes.size, has_applied(writes[..done], action, first, start, before)
  require after.size == before.size and every at, item in after {
    value = writes[done].value_for(action, first + at)
    item
      == if not writes[done].reaches(action, first + at) {
        Int(before[at])
      } else if action is :add {
        (before[at] + value) % (1 << 32)
      } else {
        value
      }
  }

  claim has_applied(writes[..done + 1], action, first, start, after)

  prove every at, item in after {
    effect_of(writes[..done + 1], action, first + at).allows(action is :add, start[at], item)
  }
}

proof fn one_bin_has_the_effect(writes: [Write], action: Action, shift: Shift, position: Int) {
  require position >= 0, action is :store or every write in writes { write.is_in_one_part(shift) }
  decreases writes.size
  claim effect_of(
    writes.filter(write => Int(write.position) >> shift == position >> shift),
    action,
    position,
  ) == effect_of(writes, action, position)

  if writes.last() is some(last) {
    rest = writes[..writes.size - 1]
    one_bin_has_the_effect(rest, action, shift, position)
    prove writes == rest + [last]
    prove if last.reaches(action, position) { Int(last.position) >> shift == position >> shift }
  }
}
