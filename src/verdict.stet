// Decides how serious the difference between two programs is.
part proofs/edits

import ./moves { Script, Step }
import ./slots { Slot }

// From the least serious to the most. `:identical` means the same bytes.
pub type Verdict = identical | cosmetic | speed | shape

pub fn of_files(approved: [u8], returned: [u8]) -> Verdict {
  claim (result is :identical) == (approved == returned)
  claim if approved != returned {
    result == verdict_on(Script.of(moves.lines_of(approved)), Script.of(moves.lines_of(returned)))
  }

  // A file that gains or loses an unrecognized word is quarantined, even if that changes its jumps.
  claim every word: Text {
    result is :shape
      or Script.of(moves.lines_of(approved)).count(word)
        == Script.of(moves.lines_of(returned)).count(word)
  }

  if approved == returned { return :identical }
  of_steps(moves.read(approved).steps, moves.read(returned).steps)
}

spec fn verdict_on(approved: Script, returned: Script) -> Verdict {
  if not cuts_the_same(approved.steps(), returned.steps()) { return :shape }
  if runs_as_fast(approved.steps(), returned.steps()) { :cosmetic } else { :speed }
}

// The two programs have the same steps, apart from their F and S.
pub spec fn cuts_the_same(approved: [Step], returned: [Step]) -> Bool {
  approved.size == returned.size
    and every at in 0..approved.size { is_same_cut(approved[at], returned[at]) }
}

pub spec fn is_same_cut(one: Step, other: Step) -> Bool {
  one.kind == other.kind
    and (one.once, one.implied) == (other.once, other.implied)
    and every slot: Slot {
      slot is :feed | :spindle or one.values.get(slot) == other.values.get(slot)
    }
}

pub spec fn runs_as_fast(approved: [Step], returned: [Step]) -> Bool {
  approved.size == returned.size
    and every at in 0..approved.size { is_as_fast(approved[at], returned[at]) }
}

pub spec fn is_as_fast(one: Step, other: Step) -> Bool {
  one.values.get(:feed) == other.values.get(:feed)
    and one.values.get(:spindle) == other.values.get(:spindle)
}

pub fn of_steps(approved: [Step], returned: [Step]) -> Verdict {
  claim (result is not :shape) == cuts_the_same(approved, returned)
  claim (result is :cosmetic)
    == (cuts_the_same(approved, returned) and runs_as_fast(approved, returned))
  claim result is not :identical

  if approved.size != returned.size { return :shape }
  var verdict = Verdict.cosmetic
  for at, step in approved {
    if not has_same_shape(step, returned[at]) { return :shape }
    if step.values != returned[at].values { verdict = :speed }
  }

  verdict
}

pub fn has_same_shape(one: Step, other: Step) -> Bool {
  one.kind == other.kind
    and one.once == other.once
    and one.implied == other.implied
    and Slot.all.all(
      slot => slot.aspect.is_speed() or one.values.get(slot) == other.values.get(slot)
    )
}
