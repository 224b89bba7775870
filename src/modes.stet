// Tracks the modes that make a repeated position a cut, or a speed a pitch. A file can't always
// settle whether one is on, so each counts for as long as it may be.
import ./blocks { Block }
import ./jumps
import ./words { Line }

pub data Modes {
  incremental: Bool = false,  // G91
  cycle: Bool = false,
  threading: Bool = false,
  modal_call: Bool = false,  // G66, which calls a macro after each move
}

pub fn Modes.union(self, other: Modes) -> Modes {
  Modes {
    incremental: @incremental or other.incremental,
    cycle: @cycle or other.cycle,
    threading: @threading or other.threading,
    modal_call: @modal_call or other.modal_call,
  }
}

// The modes under which a repeated position cuts again.
pub type Repeater = incremental | cycle | modal_call

pub spec fn Modes.has(self, mode: Repeater) -> Bool {
  match mode {
    :incremental => @incremental
    :cycle => @cycle
    :modal_call => @modal_call
  }
}

// Whether a line turns this mode on or off, if it does either.
pub spec fn Repeater.set_by(self, block: Block) -> Bool? {
  match self {
    :incremental => if block.values.get(:distance) is some(word) {
      word.value != "G90"
    } else {
      none
    }
    :cycle if block.values.get(:cycle) is not none => true
    :cycle => if block.ends_cycle { false } else { none }
    :modal_call => block.modal_call
  }
}

// A line's own words take effect before it moves.
pub fn Modes.during(self, block: Block) -> Modes {
  var modes = self
  if block.values.get(:distance) is some(word) { modes.incremental = word.value != "G90" }
  if block.values.get(:cycle) is not none {
    modes.cycle = true
  } else if block.ends_cycle {
    modes.cycle = false
  }

  if block.threading is some(is_on) { modes.threading = is_on }
  if block.modal_call is some(is_on) { modes.modal_call = is_on }
  modes
}

// What may be on, whether the line runs or not.
pub fn Modes.during_skippable(self, block: Block) -> Modes { @union(@during(block)) }

spec fn covers(modes: Modes, block: Block) -> Bool {
  (modes.incremental or Repeater.incremental.set_by(block) != true)
    and (modes.cycle or Repeater.cycle.set_by(block) != true)
}

// The modes that may be on when control arrives from elsewhere in the file. G91 and a cycle count
// if the file has them anywhere. Threading and G66 count if they're on at a call, jump or return.
pub fn on_arrival(lines: [Line], has_subprogram: Bool) -> Modes {
  claim every line in lines {
    if blocks.block_of(line) returns block { covers(result, block) }
  }

  var here = Modes {}, found = Modes {}
  for line in lines {
    // Only a G word changes a mode, and most lines have none.
    if line.words.any(word => word[0] == 'G') {
      block = blocks.block_of(line)
      here = if line.is_skippable() { here.during_skippable(block) } else { here.during(block) }
    }

    // Under G66, each move of a thread may be a call.
    threading = here.threading and here.modal_call and has_subprogram
    anywhere = Modes { incremental: here.incremental, cycle: here.cycle, threading }
    found =
      found.union(if here != anywhere and jumps.may_go_elsewhere(line) { here } else { anywhere })
  }

  found
}
