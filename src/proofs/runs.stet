// Proves that a repeated position counts as a cut wherever it really is one, in whatever order a
// program's lines run.
part of moves

// A line that control reaches.
pub spec data Visit { at: Int, is_skipped: Bool }

// If a run reaches a line with G91, a cycle or G66 on, then any position there makes it a move.
pub proof fn no_cut_is_taken_for_a_repeat(
  script: Script,
  run: [Visit],
  mode: Repeater,
  axis: Slot,
  line: Int,
) {
  require run.size > 0 and is_run(script, run, mode) and is_on_after(script.cues, run, mode)

  spec at = run[run.size - 1].at

  require script.cues[at].skippable is none and not script.cues[at].arrivals.begins_later_program
  require axis.aspect is :position and script.cues[at].block.values.get(axis) is not none

  spec held = entered(script.held_before(at), script.cues[at])
  claim if follow(held, script.cues[at].block, line) returns outcome {
    outcome.step is some(step) and step.kind is :move
  }

  mode_is_noticed(script, run, mode)
}

// A run starts at the top. It goes on to the next line, or jumps to any at which control may
// arrive. If it jumps with the mode on, that has to be among those that the file may bring.
spec fn is_run(script: Script, run: [Visit], mode: Repeater) -> Bool {
  visit = run.last() else return true
  earlier = run[..run.size - 1]
  cue = script.cues.get(visit.at) else return false
  next = if earlier.last() is some(previous) { previous.at + 1 } else { 0 }
  is_run(script, earlier, mode)
    and (cue.skippable is not none or not visit.is_skipped)
    and (visit.at == next
      or (brought_to(script, visit.at) is some(brought)
        and (brought.has(mode) or not is_on_after(script.cues, earlier, mode))))
}

// The modes that a jump to this line may bring, or none if nothing jumps there.
spec fn brought_to(script: Script, at: Int) -> Modes? {
  cue = script.cues.get(at) else return none
  if cue.arrivals.label is not none
      or (cue.arrivals.begins_later_program and cue.skippable is none) {
    return cue.brought
  }

  above = script.cues.get(at - 1) else return script.at_start
  if above.arrivals.leads_to_arrival or above.arrivals.profile_end is not none {
    above.brought
  } else {
    none
  }
}

// Whether the control really has this mode on.
spec fn is_on_after(cues: [Cue], run: [Visit], mode: Repeater) -> Bool {
  visit = run.last() else return false
  was_on = is_on_after(cues, run[..run.size - 1], mode)
  cue = cues.get(visit.at) else return was_on
  if visit.is_skipped { was_on } else { mode.set_by(cue.block) else was_on }
}

proof fn mode_is_noticed(script: Script, run: [Visit], mode: Repeater) {
  require run.size > 0 and is_run(script, run, mode) and is_on_after(script.cues, run, mode)

  spec at = run[run.size - 1].at
  claim script.held_before(at + 1).maybe.has(mode)
  claim if script.cues[at].skippable is none and not script.cues[at].arrivals.begins_later_program {
    entered(script.held_before(at), script.cues[at]).maybe.during(script.cues[at].block).has(mode)
  }

  earlier = run[..run.size - 1]
  if is_on_after(script.cues, earlier, mode) { mode_is_noticed(script, earlier, mode) }

  // The prover can do without this, but it shows why the mode reaches the next line.
  mode_is_carried(script.held_before(at), script.cues[at], mode)
}

// The step of that induction: a mode that may be on still may after the next line, unless that
// line surely ends it.
proof fn mode_is_carried(held: Held, cue: Cue, mode: Repeater) {
  spec was_on = entered(held, cue).maybe.has(mode)
  spec is_on = carried(held, cue).maybe.has(mode)
  claim was_on
    == (held.maybe.has(mode) or (cue.arrivals.label is not none and cue.brought.has(mode)))
  claim entered(held, cue).maybe.during(cue.block).has(mode) == (mode.set_by(cue.block) else was_on)
  claim if (mode.set_by(cue.block) else was_on) or (was_on and cue.skippable is not none) { is_on }
  claim if cue.brought.has(mode)
      and (cue.arrivals.leads_to_arrival or cue.arrivals.profile_end is not none) {
    is_on
  }

  claim if cue.arrivals.begins_later_program
      and (mode.set_by(cue.block) else cue.brought.has(mode)) {
    is_on
  }
}

// If a file has G91 or a cycle on any line, every jump may bring it.
pub proof fn any_jump_may_bring_a_mode(lines: [Line], named_at: Size, at: Size, mode: Repeater) {
  require named_at < lines.size and at < lines.size and mode is not :modal_call

  claim if Layout.of(lines) returns layout
      and layout.cue(lines[named_at], named_at) returns naming
      and layout.cue(lines[at], at) returns cue {
    cue.brought.has(mode) or mode.set_by(naming.block) != true
  }
}
