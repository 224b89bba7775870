// Proves what's carried from line to line, in a program of any length.
part of moves

// A value persists: once a line names it, it's in force until another line names that letter, and
// each move or command has it. That covers lines that do nothing else to it.
pub proof fn a_value_persists(script: Script, slot: Slot, word: Frozen<Text>, from: Int, to: Int) {
  require 0 <= from <= to < script.cues.size and slot is not :cycle
  require script.cues[from].block.values.get(slot) == word
  require every at in from + 1..=to { script.cues[at].block.values.get(slot) is none }
  require every at in from..=to { leaves_alone(script.held_before(at), script.cues[at], slot) }

  claim script.held_before(to + 1).values.get(slot) == word
  claim every line: Int {
    if follow(script.held_before(to), script.cues[to].block, line) returns outcome
        and outcome.step is some(step) {
      step.values.get(slot) == word
    }
  }

  decreases to - from

  if from < to { a_value_persists(script, slot, word, from, to - 1) }
  is_carried(script.held_before(to), script.cues[to], slot, word)
}

// The line always runs in its turn, and has no word that would put this value out of force.
spec fn leaves_alone(held: Held, cue: Cue, slot: Slot) -> Bool {
  cue.skippable is none
    and cue.arrivals.label is none
    and not (leads_elsewhere(cue) or cue.block.leaves)
    and not (cue.arrivals.has_subprogram and held.maybe.during(cue.block).modal_call)
    and not cue.block.unsure.has(slot)
    and if slot.aspect is :position {
      not (cue.block.relocates or cue.block.shifted.has(slot)) and is_plain_move(held, cue.block)
    }
}

// G91, a cycle and G66 are known to be off, and the line keeps the same units and offsets.
pub spec fn is_plain_move(held: Held, block: Block) -> Bool {
  held.values.get(:cycle) is none
    and not held.maybe.cycle
    and held.maybe.during(block) == Modes {}
    and every frame in [Slot.units, :work_offset] {
      block.values.get(frame) is none or block.values.get(frame) == held.values.get(frame)
    }
}

// Whether control may reach the next line from elsewhere.
spec fn leads_elsewhere(cue: Cue) -> Bool {
  cue.arrivals.leads_to_arrival
    or cue.arrivals.begins_later_program
    or cue.arrivals.profile_end is not none
}

proof fn is_carried(held: Held, cue: Cue, slot: Slot, word: Frozen<Text>) {
  require slot is not :cycle and leaves_alone(held, cue, slot)
  require (cue.block.values.get(slot) else held.values.get(slot)) == word

  claim value_during(held, cue.block, slot) == word and carried(held, cue).values.get(slot) == word
}

// No value is stale: one that's taken to be in force is what the control last read for that letter,
// whichever lines the operator skips.
pub proof fn no_value_is_stale(script: Script, slot: Slot, skipped: [Int], at: Int) {
  claim if script.held_before(at).values.get(slot) is some(word) {
    last_read(script.cues, slot, skipped, at) == word
  }

  if script.cues.get(at - 1) is some(cue) { no_value_is_stale(script, slot, skipped, at - 1) }
}

// The last word for this slot on the lines that ran, unless other code may have run since, or the
// tool may have been sent elsewhere.
spec fn last_read(cues: [Cue], slot: Slot, skipped: [Int], at: Int) -> Frozen<Text>? {
  cue = cues.get(at - 1) else return none
  earlier = if cue.arrivals.label is none { last_read(cues, slot, skipped, at - 1) } else { none }
  if leads_elsewhere(cue) { return none }
  if cue.skippable is not none and skipped.has(at - 1) { return earlier }
  if upsets(cue.block, slot) { none } else { cue.block.values.get(slot) else earlier }
}

spec fn upsets(block: Block, slot: Slot) -> Bool {
  block.unsure.has(slot)
    or (block.leaves and slot is not :cycle | :distance)
    or (slot.aspect is :position
      and (block.relocates or (block.shifted.has(slot) and block.values.get(slot) is none)))
}
