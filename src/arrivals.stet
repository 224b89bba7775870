// Says where control may arrive from elsewhere in a file, and so with any values in force.
import ./jumps
import ./words { Line }

// What a file's calls and jumps say about it as a whole.
pub type Outline {
  pub readonly restarts: Bool,  // whether control may go back to the first line
  first_program: Int?,
  pub readonly has_subprogram: Bool,
  profile_ends: Set<Text>,
}

pub fn Outline.of(lines: [Line]) -> Outline {
  Outline {
    restarts: jumps.restarts(lines),
    first_program: jumps.first_program(lines),
    has_subprogram: lines.any(jumps.returns),
    profile_ends: jumps.profile_ends(lines),
  }
}

// The ways that control may arrive at one line, or just after it.
pub data Arrivals {
  label: Text?,  // its number or its O word, if control may arrive there ahead of its other words
  begins_later_program: Bool,
  leads_to_arrival: Bool,  // whether it's a call, a loop's DO or END, or a program's end
  profile_end: Text?,      // its number, if a lathe's cycle stops after it
  has_subprogram: Bool,    // whether the file has one
}

pub fn Outline.arrivals(self, line: Line, at: Int) -> Arrivals {
  begins_later_program = @begins_later_program(line, at)
  is_call_target = begins_later_program and line.words.size > 1
  Arrivals {
    label: if is_call_target and line.label is none { line.words[0] } else { line.label },
    begins_later_program,
    leads_to_arrival: jumps.leads_to_arrival(line),
    profile_end: @profile_end(line),
    has_subprogram: @has_subprogram,
  }
}

pub fn Outline.begins_later_program(self, line: Line, at: Int) -> Bool {
  jumps.program_number(line) is not none and at != @first_program
}

pub fn Outline.profile_end(self, line: Line) -> Text? {
  if line.label is some(label) and @profile_ends.has(label) { label } else { none }
}

// Whether control may reach the line from elsewhere.
pub fn Arrivals.come_before(self) -> Bool { @label is not none or @begins_later_program }

// Whether running the line may bring control to the next from elsewhere. Under G66, each move may
// call one of this file's subprograms.
pub inline fn Arrivals.come_after(self, calls_macro: fn() -> Bool) -> Bool {
  @leads_to_arrival or (@has_subprogram and calls_macro())
}
