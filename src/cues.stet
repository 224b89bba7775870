// Says how control may reach and leave each of a file's lines, which depends on all the others.
import ./blocks { axes, Block }
import ./jumps
import ./modes { Modes }
import ./words { Line }

// All that's needed to follow one line.
pub data Cue {
  block: Block,
  skippable: Text?,        // the whole line, if the operator may skip it
  brought: Modes,          // what may be on when control arrives from elsewhere
  label: Text?,            // its number, if something jumps to it
  profile_end: Text?,      // its number, if a lathe's cycle stops after it
  leads_to_arrival: Bool,  // whether control may reach the next line from elsewhere
  may_call_macro: Bool,    // Under G66, each move may call one of this file's subprograms.
  begins_later_program: Bool,
}

// What a file's lines say about it as a whole.
pub type Layout {
  pub readonly at_start: Modes,
  pub readonly brought: Modes,
  first_program: Int?,
  has_subprogram: Bool,
  profile_ends: Set<Text>,
}

pub fn Layout.of(lines: [Line]) -> Layout {
  brought = modes.on_arrival(lines)
  Layout {
    at_start: if jumps.restarts(lines) { brought } else { Modes {} },
    brought,
    first_program: jumps.first_program(lines),
    has_subprogram: lines.any(jumps.returns),
    profile_ends: jumps.profile_ends(lines),
  }
}

pub fn Layout.cue(self, line: Line, at: Int) -> Cue {
  block = blocks.block_of(line)
  may_call_macro = @has_subprogram and may_move(block)
  Cue {
    block,
    skippable: if line.is_skippable() { line.words.join("") } else { none },
    brought: @brought,
    label: line.label,
    profile_end: if line.label is some(label) and @profile_ends.has(label) { label } else { none },
    leads_to_arrival: jumps.leads_to_arrival(line),
    may_call_macro,
    begins_later_program: jumps.program_number(line) is not none and at != @first_program,
  }
}

fn may_move(block: Block) -> Bool {
  block.leaves
    or block.relocates
    or axes.any(axis => block.values.get(axis) is not none or block.shifted.has(axis))
}
