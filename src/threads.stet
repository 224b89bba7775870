// Finds the lines on which F or S may be a thread's pitch, from where it's set to the thread's end.
// Taking speeds leaves that letter alone there. Like the verdict, this goes by `pitches.is_pitch`.
import ./cues { Cue, Layout }
import ./modes { Modes }
import ./moves { Held }
import ./pitches
import ./slots { Slot }
import ./words { Line }

pub type Threads {
  pub readonly cutting: Set<Int> = Set(),      // the lines on which threading may be on
  pub readonly macro_moves: Set<Int> = Set(),  // those that may call G66's macro
  pitches: [Pitch; 2] = [Pitch { speed: :feed }, Pitch { speed: :spindle }],
}

data Pitch {
  speed: Slot,
  lines: Set<Int> = Set(),
  since: Int = 0,  // the first line that has the present value, and isn't among those
}

fn Pitch.hold_until(edit self, end: Int) {
  for line in @since..end { @lines.add(line) }
  @since = end
}

pub fn Threads.of(lines: [Line], layout: Layout) -> Threads {
  var found = Threads {}, before = layout.at_start
  for at, line in lines {
    cue = layout.cue(line, at)
    if cue.arrivals.label is not none {
      found.add_label(at, cue, before)
      before = before.union(cue.brought)
    }

    found.add_line(at, line, cue, before)

    // The verdict is stricter after a profile's last line, where it adds `cue.brought` again. An
    // edit that only it takes for a pitch is refused when the new file is judged.
    ran = Held { maybe: before.during(cue.block) }
    before = moves.settled(Held { maybe: before }, ran, cue).maybe
  }

  found
}

// The speeds from above a jump's target lapse there, as they would at a jump to it.
fn Threads.add_label(edit self, at: Int, cue: Cue, before: Modes) {
  for edit pitch in @pitches {
    if pitches.is_pitch(pitch.speed, before, departs: true, borrowed: cue.block.borrowed) {
      pitch.hold_until(at)
    }

    pitch.since = at
  }
}

fn Threads.add_line(edit self, at: Int, line: Line, cue: Cue, before: Modes) {
  ran = before.during(cue.block)
  during = if cue.skippable is none { ran } else { before.during_skippable(cue.block) }
  if during.threading { @cutting.add(at) }
  if cue.calls_macro(during) { @macro_moves.add(at) }

  ends_profile = cue.arrivals.profile_end is not none
  departs = cue.block.departs or ends_profile
  arrives = cue.is_followed_by_arrival(ran) or cue.arrivals.begins_later_program
  for edit pitch in @pitches {
    if pitches.always_sets(line, pitch.speed) { pitch.since = at }
    if pitches.is_pitch(pitch.speed, during, departs, cue.block.borrowed) {
      pitch.hold_until(at + 1)
    }

    if ends_profile or (arrives and cue.skippable is none) { pitch.since = at + 1 }
  }
}

pub fn Threads.may_be_pitch(self, line: Int, speed: Slot) -> Bool {
  @pitches.any(pitch => pitch.speed == speed and pitch.lines.has(line))
}
