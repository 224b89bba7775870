// Says how control may reach and leave each of a file's lines, which depends on all the others.
import ./arrivals { Arrivals, Outline }
import ./blocks { Block }
import ./jumps
import ./modes { Modes }
import ./pitches
import ./slots { Slot }
import ./words { Line }

// All that's needed to follow one line.
pub data Cue {
  block: Block,
  skippable: Text?,  // the whole line, if the operator may skip it
  brought: Modes,    // what may be on when control arrives from elsewhere
  arrivals: Arrivals,
  rivals: List<Slot>,  // the speeds that it may or may not set
}

// Whether control may reach the next line from elsewhere, if this one runs in these modes.
pub fn Cue.is_followed_by_arrival(self, during: Modes) -> Bool {
  @arrivals.come_after(() => @calls_macro(during))
}

// Whether the line is a move under G66.
pub fn Cue.calls_macro(self, during: Modes) -> Bool { during.modal_call and @block.may_move() }

// What a file's lines say about it as a whole.
pub type Layout {
  pub readonly at_start: Modes,
  pub readonly brought: Modes,
  pub readonly outline: Outline,
  borrowed: List<Slot>,
  pub readonly may_be_lathe: Bool,  // whether the file has no Y word
}

pub fn Layout.of(lines: [Line]) -> Layout {
  outline = Outline.of(lines)
  brought = modes.on_arrival(lines, outline.has_subprogram)
  Layout {
    at_start: if outline.restarts { brought } else { Modes {} },
    brought,
    borrowed: pitches.borrowed(lines, outline, brought),
    outline,
    may_be_lathe: lines.all(line => line.find_word('Y') is none),
  }
}

pub fn Layout.cue(self, line: Line, at: Int) -> Cue {
  arrivals = @outline.arrivals(line, at)
  block = blocks.block_of(line)
  rivals = pitches.rivals(line, block)
  (feed_use, spindle_use) =
    (pitches.use_of(line, block, :feed), pitches.use_of(line, block, :spindle))
  Cue {
    block: Block {
      ..block,
      feed_use,
      spindle_use,
      departs: arrivals.begins_later_program or jumps.may_go_elsewhere(line),
      borrowed: @borrowed,
      may_be_lathe: @may_be_lathe,
    },
    skippable: if line.is_skippable() { line.whole() } else { none },
    brought: @brought,
    arrivals,
    rivals,
  }
}
