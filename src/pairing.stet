// Finds each approved cut's partner, and the stretches in which two files can't settle that.
import ./cuts { Survey }
import ./lineup { LinedUp, StepPairs }
import ./moves { Program }
import ./positions
import ./tracks { Track }

// The lines of some cuts of each file. Any of the one may be the partner of any of the other.
pub data Guess { approved: List<Int>, returned: List<Int> }

pub type Pairing {
  // For an approved cut, or a call of another file, the return's line that stands for it.
  pub readonly lines: Map<Int, Int> = Map(),
  pub readonly guesses: List<Guess> = [],
}

pub fn Pairing.of(approved: Program, ours: Survey, returned: Program, theirs: Survey) -> Pairing {
  lined_up = LinedUp.of(approved, ours.lines, returned, theirs.lines)
  var found = Pairing {}, old_start = 0, new_start = 0
  for (left, right) in lined_up.same {
    (line, partner) = (approved.steps[left].line, returned.steps[right].line)
    found.add_stretch(ours.cuts_between(old_start, line), theirs.cuts_between(new_start, partner))
    found.lines[line] = partner
    old_start = line + 1
    new_start = partner + 1
  }

  found.add_stretch(
    ours.cuts_between(old_start, ours.lines.size),
    theirs.cuts_between(new_start, theirs.lines.size),
  )
  found.add_calls(approved, ours, returned, theirs, lined_up)
  found
}

fn Pairing.add_stretch(edit self, take approved: List<Int>, take returned: List<Int>) {
  if approved.size == returned.size {
    for at, line in approved { @lines[line] = returned[at] }
  } else if not (approved.is_empty() or returned.is_empty()) {
    @guesses.push(Guess { approved, returned })
  }
}

// A call that isn't a cut goes with the line that the list of changes shows beside it.
fn Pairing.add_calls(
  edit self,
  approved: Program,
  ours: Survey,
  returned: Program,
  theirs: Survey,
  lined_up: LinedUp,
) {
  if ours.flow.outside_calls.is_empty() { return }
  for pair in StepPairs.of(approved, returned, lined_up).pairs {
    :both(left, right) = pair else continue
    line = positions.line_run_by(approved.steps[left], ours.lines) else continue
    if ours.cuts.has(line) or not ours.flow.outside_calls.has(line) { continue }
    @lines[line] = positions.line_run_by(returned.steps[right], theirs.lines) else continue
  }
}

// Leaves out just the pairs whose values on these tracks surely differ. A stretch may have too many
// pairs to look at each.
pub fn Guess.split_by(self, ours: Track, theirs: Track) -> List<Guess> {
  others = @returned.group_by(line => theirs.at(line).sure_word())
  var parts = List<Guess>(), sure = List<Int>()
  for word, lines in @approved.group_by(line => ours.at(line).sure_word()) {
    if word is none {
      parts.push(Guess { approved: lines, returned: @returned })
      continue
    }

    sure.extend(lines)
    if others.get(word) is some(alike) { parts.push(Guess { approved: lines, returned: alike }) }
  }

  if others.get(none) is some(unsure) and not sure.is_empty() {
    parts.push(Guess { approved: sure, returned: unsure })
  }

  parts
}
