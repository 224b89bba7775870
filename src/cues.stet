// Says how control may reach and leave each of a file's lines, which depends on all the others.
import ./blocks { Block }
import ./jumps
import ./modes { Modes }
import ./pitches
import ./slots { Slot }
import ./words { Line }

// All that's needed to follow one line.
pub data Cue {
  block: Block,
  skippable: Text?,        // the whole line, if the operator may skip it
  brought: Modes,          // what may be on when control arrives from elsewhere
  label: Text?,            // its number, if something jumps to it
  profile_end: Text?,      // its number, if a lathe's cycle stops after it
  leads_to_arrival: Bool,  // whether control may reach the next line from elsewhere
  has_subprogram: Bool,    // whether the file has one
  begins_later_program: Bool,
  rivals: List<Slot>,  // the speeds that it may or may not set
}

// Under G66, each move may call one of this file's subprograms.
pub fn Cue.is_followed_by_arrival(self, during: Modes) -> Bool {
  @leads_to_arrival or (during.modal_call and @has_subprogram and @block.may_move())
}

// What a file's lines say about it as a whole.
pub type Layout {
  pub readonly at_start: Modes,
  pub readonly brought: Modes,
  first_program: Int?,
  has_subprogram: Bool,
  profile_ends: Set<Text>,
  borrowed: List<Slot>,
  may_be_lathe: Bool,
}

pub fn Layout.of(lines: [Line]) -> Layout {
  brought = modes.on_arrival(lines)
  Layout {
    at_start: if jumps.restarts(lines) { brought } else { Modes {} },
    brought,
    first_program: jumps.first_program(lines),
    has_subprogram: lines.any(jumps.returns),
    profile_ends: jumps.profile_ends(lines),
    borrowed: pitches.borrowed(lines, brought),
    may_be_lathe: lines.all(line => line.find_word('Y') is none),
  }
}

pub fn Layout.cue(self, line: Line, at: Int) -> Cue {
  begins_later_program = jumps.program_number(line) is not none and at != @first_program

  // A call arrives at the O word, and so before any other words on its line.
  is_call_target = begins_later_program and line.words.size > 1
  block = blocks.block_of(line)
  rivals = pitches.rivals(line, block)
  (feed_use, spindle_use) =
    (pitches.use_of(line, block, :feed), pitches.use_of(line, block, :spindle))
  Cue {
    block: Block {
      ..block,
      feed_use,
      spindle_use,
      departs: begins_later_program or jumps.may_go_elsewhere(line),
      borrowed: @borrowed,
      may_be_lathe: @may_be_lathe,
    },
    skippable: if line.is_skippable() { line.whole() } else { none },
    brought: @brought,
    label: if is_call_target and line.label is none { line.words[0] } else { line.label },
    profile_end: if line.label is some(label) and @profile_ends.has(label) { label } else { none },
    leads_to_arrival: jumps.leads_to_arrival(line),
    has_subprogram: @has_subprogram,
    begins_later_program,
    rivals,
  }
}
