// The terms and lemmas for the proof that every write arrives, once and in full.

part of scatter

spec fn Write.reaches(self, action: Action, position: Int) -> Bool {
  0 <= position - @position < if action is :store { 1 } else { Int(@width) }
}

spec fn Write.value_for(self, action: Action, position: Int) -> Int {
  if not @reaches(action, position) { return 0 }
  if action is :copy_from(values) {
    values.get(@value + position - @position) else 0
  } else {
    @value
  }
}

spec fn Write.is_in_one_part(self, shift: Shift) -> Bool {
  @position + @width <= ((Int(@position) >> shift) + 1) << shift
}

spec fn Effect.plus(self, other: Effect) -> Effect {
  Effect { writes: @writes + other.writes, total: @total + other.total }
}

spec fn Mail.effect(self, shift: Shift, position: Int) -> Effect {
  effect_of(@bins.contents(position >> shift), @action, position)
}

spec fn effect_of_wave(wave: [Mail], shift: Shift, position: Int) -> Effect {
  claim result.writes >= 0 and result.total >= 0 and if result.writes == 0 { result.total == 0 }

  last = wave.last() else return Effect { writes: 0, total: 0 }
  proof none_brings_nothing(last.bins.contents(position >> shift), last.action, position)
  effect_of_wave(wave[..wave.size - 1], shift, position).plus(last.effect(shift, position))
}

// It says nothing of a wave that both adds and replaces.
spec fn has_delivered(wave: [Mail], shift: Shift, position: Int, before: u32, after: u32) -> Bool {
  effect = effect_of_wave(wave, shift, position)
  (if every mail in wave { mail.action is :add } { effect.allows(true, before, after) })
    and if every mail in wave { mail.action is not :add } { effect.allows(false, before, after) }
}

spec fn has_applied(
  writes: [Write],
  action: Action,
  first: Int,
  before: [u32],
  after: [u32],
) -> Bool {
  before.size == after.size and every at, item in after {
    effect_of(writes, action, first + at).allows(action is :add, before[at], item)
  }
}

proof fn none_brings_nothing(writes: [Write], action: Action, position: Int) {
  spec effect = effect_of(writes, action, position)

  decreases writes.size

  claim effect.writes >= 0 and effect.total >= 0 and if effect.writes == 0 { effect.total == 0 }

  if writes.size > 0 {
    none_brings_nothing(writes[..writes.size - 1], action, position)
    effect_grows(writes, writes.size - 1, action, position)
    prove writes[..writes.size] == writes
  }
}

proof fn effect_grows(writes: [Write], done: Int, action: Action, position: Int) {
  require 0 <= done < writes.size
  claim effect_of(writes[..done + 1], action, position)
    == effect_of(writes[..done], action, position).plus(Effect {
      writes: Int(writes[done].reaches(action, position)),
      total: writes[done].value_for(action, position),
    })
}

proof fn one_more_write(
  writes: [Write],
  done: Int,
  action: Action,
  first: Int,
  start: [u32],
  before: [u32],
  after: [u32],
) {
  require 0 <= done < writes.size, has_applied(writes[..done], action, first, start, before)
  require after.size == before.size and every at, item in after {
    value = writes[done].value_for(action, first + at)
    item
      == if not writes[done].reaches(action, first + at) {
        Int(before[at])
      } else if action is :add {
        (before[at] + value) % (1 << 32)
      } else {
        value
      }
  }

  claim has_applied(writes[..done + 1], action, first, start, after)

  prove every at, item in after {
    effect_of(writes[..done + 1], action, first + at).allows(action is :add, start[at], item)
  } by {
    effect_grows(writes, done, action, first + at)
    none_brings_nothing(writes[..done], action, first + at)
    prove effect_of(writes[..done], action, first + at)
      .allows(action is :add, start[at], before[at])
  }
}

proof fn one_more_mail(
  wave: [Mail],
  done: Int,
  shift: Shift,
  position: Int,
  start: u32,
  before: u32,
  after: u32,
) {
  require 0 <= done < wave.size, has_delivered(wave[..done], shift, position, start, before)
  require wave[done].effect(shift, position).allows(wave[done].action is :add, before, after)
  claim has_delivered(wave[..done + 1], shift, position, start, after)

  none_brings_nothing(wave[done].bins.contents(position >> shift), wave[done].action, position)
  (earlier, latest) =
    (effect_of_wave(wave[..done], shift, position), wave[done].effect(shift, position))
  prove wave[..done + 1][..done] == wave[..done]
  prove effect_of_wave(wave[..done + 1], shift, position) == earlier.plus(latest)
  effects_add_up(earlier, latest, start, before, after)
}

proof fn one_bin_has_the_effect(writes: [Write], action: Action, shift: Shift, position: Int) {
  require position >= 0, action is :store or every write in writes { write.is_in_one_part(shift) }
  decreases writes.size
  claim effect_of(
    writes.filter(write => Int(write.position) >> shift == position >> shift),
    action,
    position,
  ) == effect_of(writes, action, position)

  if writes.last() is some(last) {
    rest = writes[..writes.size - 1]
    one_bin_has_the_effect(rest, action, shift, position)
    prove writes == rest + [last]
    filter_join(rest, [last], write => Int(write.position) >> shift == position >> shift)
    prove if last.reaches(action, position) { Int(last.position) >> shift == position >> shift }
  }
}

proof fn effects_add_up(earlier: Effect, latest: Effect, start: u32, before: u32, after: u32) {
  require earlier.total >= 0, latest.total >= 0
  claim if earlier.allows(true, start, before) and latest.allows(true, before, after) {
    earlier.plus(latest).allows(true, start, after)
  }
}
