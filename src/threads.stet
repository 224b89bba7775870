// Finds the lines on which F or S may be a thread's pitch, from where it's set to the thread's end.
// They follow `pitch_words` in src/moves.stet, so that an edit on any other line isn't `shape`.
import ./cues { Layout }
import ./moves { Held }
import ./pitches
import ./slots { Slot }
import ./words { Line }

// Lines are counted from 0.
pub type Threads {
  pub readonly cutting: Set<Int> = Set(),      // the lines on which threading may be on
  pub readonly macro_moves: Set<Int> = Set(),  // those that may call G66's macro
  pitches: [Pitch; 2] = [Pitch { speed: :feed }, Pitch { speed: :spindle }],
}

data Pitch {
  speed: Slot,
  lines: Set<Int> = Set(),
  since: Int = 0,  // the first line that has the present value, and isn't among those
}

fn Pitch.hold_until(edit self, end: Int) {
  for line in @since..end { @lines.add(line) }
  @since = end
}

pub fn Threads.of(lines: [Line], layout: Layout) -> Threads {
  var found = Threads {}, before = layout.at_start
  for at, line in lines {
    cue = layout.cue(line, at)
    if cue.arrivals.label is not none {
      for edit pitch in found.pitches {
        if before.threading or cue.block.borrowed.has(pitch.speed) { pitch.hold_until(at) }
        pitch.since = at
      }

      before = before.union(cue.brought)
    }

    ran = before.during(cue.block)
    during = if cue.skippable is none { ran } else { before.union(ran) }
    if during.threading { found.cutting.add(at) }
    if during.modal_call and cue.block.may_move() { found.macro_moves.add(at) }

    ends_profile = cue.arrivals.profile_end is not none
    lends = cue.block.departs or during.modal_call or ends_profile
    arrives = cue.is_followed_by_arrival(ran) or cue.arrivals.begins_later_program
    for edit pitch in found.pitches {
      if pitches.always_sets(line, pitch.speed) { pitch.since = at }
      if during.threading or (lends and cue.block.borrowed.has(pitch.speed)) {
        pitch.hold_until(at + 1)
      }

      if ends_profile or (arrives and cue.skippable is none) { pitch.since = at + 1 }
    }

    before = moves.settled(Held { maybe: before }, Held { maybe: ran }, cue).maybe
  }

  found
}

pub fn Threads.may_be_pitch(self, line: Int, speed: Slot) -> Bool {
  @pitches.any(pitch => pitch.speed == speed and pitch.lines.has(line))
}
