// Compares the surveys of an approved file and a return, value by value.
import ./cuts { Survey }
import ./slots { Slot }
import ./tracks { Comparison, Shared, Track }

pub type Surveys {
  pub readonly approved: read Survey,
  pub readonly returned: read Survey,
  for_speeds: Shared,  // and for tools
  for_modes: Shared,
}

// A changed condition or G#1 may change what every speed means, so it puts the modes in doubt. A
// speed or a tool counts as the same if it is on each way through the files, whichever they take.
pub fn Surveys.of(approved: Survey, returned: Survey) -> Surveys {
  variables = approved.inputs == returned.inputs
  Surveys {
    approved,
    returned,
    for_speeds: Shared { variables, choices: true },
    for_modes: Shared { variables, choices: approved.mode_inputs == returned.mode_inputs },
  }
}

// Compares the return's speed with that of the approved file, or of one that's made from it.
pub fn Surveys.speed_against(self, ours: Track, speed: Slot) -> Comparison {
  Comparison.of(ours, @returned.speed(speed), @for_speeds)
}

pub fn Surveys.tools(self) -> Comparison {
  Comparison.of(@approved.tool, @returned.tool, @for_speeds)
}

pub fn Surveys.scales(self) -> List<Comparison> {
  var found = List<Comparison>()
  for at, scale in @approved.scales {
    found.push(Comparison.of(scale, @returned.scales[at], @for_modes))
  }

  found
}

// Whether the files surely name the same limits on the spindle, in the same order.
pub fn Surveys.have_same_limits(self) -> Bool {
  (ours, theirs) = (@approved.limits, @returned.limits)
  if ours.size != theirs.size { return false }
  for at, limit in ours {
    if limit.certainty != theirs[at].certainty or not limit.value.is_surely(theirs[at].value) {
      return false
    }
  }

  @for_speeds.variables or ours.all(limit => limit.value is :word(_))
}
