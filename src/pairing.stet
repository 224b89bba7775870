// Finds each approved cut's partner, and the gaps in which two files can't settle that.
import ./cuts { Survey }
import ./lineup { LinedUp, StepPairs }
import ./moves { Program }
import ./positions

// The lines of some cuts of each file. Any of the one may be the partner of any of the other.
pub data Guess { approved: List<Int>, returned: List<Int> }

pub type Pairing {
  // For an approved cut, or a call of another file, the return's line that stands for it.
  pub readonly lines: Map<Int, Int> = Map(),
  pub readonly guesses: List<Guess> = [],
}

pub fn Pairing.of(approved: Program, ours: Survey, returned: Program, theirs: Survey) -> Pairing {
  lined_up = LinedUp.of(approved, ours.lines, returned, theirs.lines)
  var found = Pairing {}, old_start = 0, new_start = 0
  for (left, right) in lined_up.same {
    (line, partner) = (approved.steps[left].line, returned.steps[right].line)
    found.add_gap(ours.cuts_between(old_start, line), theirs.cuts_between(new_start, partner))
    found.lines[line] = partner
    old_start = line + 1
    new_start = partner + 1
  }

  found.add_gap(
    ours.cuts_between(old_start, ours.lines.size),
    theirs.cuts_between(new_start, theirs.lines.size),
  )
  found.add_calls(approved, ours, returned, theirs, lined_up)
  found
}

// A gap has the cuts of each file between two moves that line up.
fn Pairing.add_gap(edit self, take approved: List<Int>, take returned: List<Int>) {
  if approved.size == returned.size {
    for at, line in approved { @lines[line] = returned[at] }
  } else if not (approved.is_empty() or returned.is_empty()) {
    @guesses.push(Guess { approved, returned })
  }
}

// A call that isn't a cut goes with the line that the list of changes shows beside it.
fn Pairing.add_calls(
  edit self,
  approved: Program,
  ours: Survey,
  returned: Program,
  theirs: Survey,
  lined_up: LinedUp,
) {
  if ours.flow.outside_calls.is_empty() { return }
  for pair in StepPairs.of(approved, returned, lined_up).pairs {
    :both(left, right) = pair else continue
    line = positions.line_run_by(approved.steps[left], ours.lines) else continue
    if ours.cuts.has(line) or not ours.flow.outside_calls.has(line) { continue }
    @lines[line] = positions.line_run_by(returned.steps[right], theirs.lines) else continue
  }
}
