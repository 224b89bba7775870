// Describes a whole program's steps line by line, for claims to use. `of_lines` is proved to list
// just these.
part of moves

// A file's lines once they're sorted out, and the modes that may be on as it starts.
pub data Script { at_start: Modes, cues: List<Cue> }

pub spec fn Script.of(lines: List<Line>) -> Script {
  opaque
  layout = Layout.of(lines)
  Script {
    at_start: layout.at_start,
    cues: range_list(0, lines.size).map(at => layout.cue(lines[at], at)),
  }
}

pub spec fn Script.steps(self) -> [Step] {
  opaque
  end = @cues.size
  @steps_before(end) + [Step { kind: :end, line: end - 1, values: @held_before(end).values }]
}

pub spec fn Script.steps_before(self, at: Int) -> [Step] {
  cue = @cues.get(at - 1) else return []
  @steps_before(at - 1) + steps_of_line(@held_before(at - 1), cue, at - 1)
}

pub spec fn Script.held_before(self, at: Int) -> Held {
  cue = @cues.get(at - 1) else return Held { maybe: @at_start }
  carried(@held_before(at - 1), cue)
}

// What's in force as a line's words are read, and then after them, and then at the next line.
pub spec fn entered(held: Held, cue: Cue) -> Held {
  if cue.arrivals.label is none { held } else { held.on_arrival(cue.brought) }
}

spec fn finished(held: Held, cue: Cue) -> Held {
  start = entered(held, cue)
  after = settled(start, held_after(start, values_during(start, cue.block), cue.block), cue)
  Held {
    ..after,
    feed: counted(after.feed, is_rival(cue, :feed, after)),
    spindle: counted(after.spindle, is_rival(cue, :spindle, after)),
  }
}

// No file has enough lines for the count to overflow, but a spec needs a value even then.
spec fn counted(speed: Lingering, has_rival: Bool) -> Lingering {
  if has_rival and speed.rivals < Int.max_value() {
    Lingering { ..speed, rivals: speed.rivals + 1 }
  } else {
    speed
  }
}

spec fn carried(held: Held, cue: Cue) -> Held {
  after = finished(held, cue)
  if cue.arrivals.profile_end is none { after } else { after.on_arrival(cue.brought) }
}

spec fn steps_of_line(held: Held, cue: Cue, line: Int) -> [Step] {
  markers(held, cue, cue.arrivals.label, line)
    + own_steps(entered(held, cue), cue, line)
    + markers(finished(held, cue), cue, cue.arrivals.profile_end, line)
}

spec fn markers(held: Held, cue: Cue, label: Text?, line: Int) -> [Step] {
  if label is some(found) { [label_step(held, cue.block.borrowed, found, line)] } else { [] }
}

spec fn own_steps(held: Held, cue: Cue, line: Int) -> [Step] {
  if cue.skippable is some(whole) { return [skippable_step(held, cue.block, whole, line)] }
  outcome = follow(held, cue.block, line)
  listed(outcome.tool_change) + listed(outcome.step)
}

spec fn listed(step: Step?) -> [Step] {
  if step is some(found) { [found] } else { [] }
}
