// Decides how serious the difference between two programs is.
import ./blocks { Slot }
import ./moves { Step }

// From the least serious to the most. `:identical` means the same bytes.
pub type Verdict = identical | cosmetic | speed | shape

pub fn of_files(approved: [u8], returned: [u8]) -> Verdict {
  if approved == returned { return :identical }
  of_steps(moves.read(approved).steps, moves.read(returned).steps)
}

fn of_steps(approved: [Step], returned: [Step]) -> Verdict {
  if approved.size != returned.size { return :shape }
  var verdict = Verdict.cosmetic
  for at, step in approved {
    if not has_same_shape(step, returned[at]) { return :shape }
    if step.values != returned[at].values { verdict = :speed }
  }

  verdict
}

fn has_same_shape(one: Step, other: Step) -> Bool {
  one.kind == other.kind
    and one.once == other.once
    and Slot.all.all(
      slot => slot.aspect.is_speed() or one.values.get(slot) == other.values.get(slot)
    )
}
