// How an edit to one line shows in a program's steps. proofs/edits.stet draws the verdicts.
part of moves

// The programs are the same before this line, and so is the way that it's run. It can't be skipped.
pub spec fn Script.agrees_up_to(self, other: Script, at: Int) -> Bool {
  0 <= at < min(@cues.size, other.cues.size)
    and @at_start == other.at_start
    and @cues[..at] == other.cues[..at]
    and other.cues[at] == Cue { ..@cues[at], block: other.cues[at].block }
    and @cues[at].skippable is none
}

// `shorter` is the same, but that this line doesn't repeat a value.
pub spec fn Script.omits_value_in_force(self, shorter: Script, at: Int, slot: Slot) -> Bool {
  if not @agrees_up_to(shorter, at) or slot.aspect is :mode { return false }
  (full, short) = (@cues[at].block, shorter.cues[at].block)
  @cues[at + 1..] == shorter.cues[at + 1..]
    and full.differs_only_in(short, slot)
    and full.values.get(slot) == @held_at(at).values.get(slot)
    and short.values.get(slot) is none
    and not may_be_chamfer(@held_at(at), full, slot)
    and if slot.aspect is :position {
      is_plain_move(@held_at(at), full) and not full.shifted.has(slot)
    }
}

pub spec fn Script.held_at(self, at: Int) -> Held {
  cue = @cues.get(at) else return Held {}
  entered(@held_before(at), cue)
}

// Following this line doesn't panic or run out of memory. If it did, there would be no verdict.
pub spec fn Script.is_followed(self, at: Size) -> Bool {
  @cues.get(at) is some(cue) and follow(@held_at(at), cue.block, at) returns _
}

pub spec fn Outcome.differs_in_shape(self, other: Outcome) -> Bool {
  if @tool_change is some(one)
      and other.tool_change is some(another)
      and one.values.get(:tool) != another.values.get(:tool) {
    return true
  }

  (@tool_change is none) == (other.tool_change is none)
    and @step is some(one)
    and other.step is some(another)
    and (one.once != another.once
      or one.implied != another.implied
      or any axis in axes { one.values.get(axis) != another.values.get(axis) })
}

pub proof fn new_values_differ(held: Held, one: Block, other: Block, slot: Slot, line: Int) {
  require slot.aspect is :position | :tool
  require one.differs_only_in(other, slot) and one.values.get(slot) != other.values.get(slot)
  require one.values.get(slot) is not none and one.values.get(slot) != held.values.get(slot)
  require other.values.get(slot) is not none and other.values.get(slot) != held.values.get(slot)

  claim follow(held, one, line).differs_in_shape(follow(held, other, line))

  if slot is :tool { return }
  target = one.values.get(slot) else return
  prove moves_along(held, one, slot) and moves_along(held, other, slot)
  prove axes.any(it => moves_along(held, one, it)) and axes.any(it => moves_along(held, other, it))
  prove identical(held.maybe.during(one), held.maybe.during(other))
  if is_incremental(held, one) {
    prove distances(held, one).count_of(target.value)
      != distances(held, other).count_of(target.value)
    prove identical(pitch_words(held, one), pitch_words(held, other))
    prove identical(covered_modes(held, one), covered_modes(held, other))
    words_are_counted(held, one, target.value, line)
    words_are_counted(held, other, target.value, line)
  } else {
    prove values_during(held, one).get(slot) != values_during(held, other).get(slot)
  }
}

pub proof fn other_words_differ(held: Held, one: Block, other: Block, word: Text, line: Int) {
  require one.has_the_values_of(other) and one.once.size > 0 and other.once.size > 0
  require one.once.count_of(word) != other.once.count_of(word)

  claim follow(held, one, line).differs_in_shape(follow(held, other, line))
}

proof fn words_are_counted(held: Held, block: Block, word: Text, line: Int) {
  claim if follow(held, block, line).step is some(step) {
    step.implied.count_of(word)
      == distances(held, block).count_of(word)
        + pitch_words(held, block).count_of(word)
        + covered_modes(held, block).count_of(word)
  }
}

// Where a line's own steps begin.
pub spec fn Script.first_step_of(self, at: Int) -> Int {
  @steps_before(at).size + if @cues.get(at)?.arrivals.label is none { 0 } else { 1 }
}

pub proof fn own_steps_are_listed(script: Script, at: Size) {
  require at < script.cues.size and script.cues[at].skippable is none

  spec outcome = follow(script.held_at(at), script.cues[at].block, at)
  spec first = script.first_step_of(at)
  claim if outcome.tool_change is some(step) { script.steps().get(first) == step }
  claim if outcome.step is some(step) {
    script.steps().get(if outcome.tool_change is none { first } else { first + 1 }) == step
  }

  steps_only_grow(script, at + 1, script.cues.size)
  prove script.steps_before(at + 1).is_prefix_of(script.steps())
}

proof fn steps_only_grow(script: Script, from: Int, to: Int) {
  require 0 <= from <= to <= script.cues.size

  claim script.steps_before(from).is_prefix_of(script.steps_before(to))

  if from < to { steps_only_grow(script, from, to - 1) }
}

pub proof fn beginnings_agree(one: Script, other: Script, at: Int) {
  require 0 <= at <= min(one.cues.size, other.cues.size)
  require one.at_start == other.at_start and one.cues[..at] == other.cues[..at]

  claim one.held_before(at) == other.held_before(at)
  claim one.steps_before(at) == other.steps_before(at)

  if at > 0 { beginnings_agree(one, other, at - 1) }
}

pub proof fn omission_keeps_steps(full: Script, short: Script, at: Size, slot: Slot) {
  require full.omits_value_in_force(short, at, slot)
    and full.is_followed(at)
    and short.is_followed(at)

  claim full.steps() == short.steps()

  beginnings_agree(full, short, at)
  a_value_in_force_can_be_left_out(
    full.held_at(at),
    full.cues[at].block,
    short.cues[at].block,
    slot,
    at,
  )
  prove finished(full.held_before(at), full.cues[at])
    == finished(full.held_before(at), short.cues[at])
  endings_agree(full, short, at + 1, full.cues.size)
}

proof fn endings_agree(one: Script, other: Script, from: Int, to: Int) {
  require 0 <= from <= to <= min(one.cues.size, other.cues.size)
    and one.cues[from..] == other.cues[from..]
  require one.held_before(from) == other.held_before(from)
  require one.steps_before(from) == other.steps_before(from)

  claim one.held_before(to) == other.held_before(to)
    and one.steps_before(to) == other.steps_before(to)

  if from < to { endings_agree(one, other, from, to - 1) }
}
