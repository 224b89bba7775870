// Follows a program as a control would, and lists its effective steps.
import ./blocks { Block, Slot, Values }
import ./jumps
import ./words { Line }

// A `:command` has words that count once, but no position. The `:end` has the values left in force.
pub type StepKind = tool_change | move | command | end

// Something that the machine does, with all the values that are in force as it does it. So a step
// is the same whether a line repeats those values or leaves them out. Lines are counted from 1.
pub data Step { kind: StepKind, line: Int, values: Values, once: List<Text> = [] }

// A line that names a slot's value, and the position of the first step that can have used it.
data Mention { line: Int, first_step: Int }

pub type Program {
  pub readonly steps: List<Step> = [],
  pub readonly code: List<Text> = [],  // each line's words, without what's ignored
  mentions: List<List<Mention>> = Slot.all.map(_ => List<Mention>()),  // by slot
}

// Returns the latest line to name a value that's in force at the step in this position.
pub fn Program.line_that_set(self, step: Int, slot: Slot) -> Int {
  require @steps[step].values.get(slot) is not none

  mentions = @mentions[Int(slot)]
  mentions[mentions.partition_point(mention => mention.first_step <= step) - 1].line
}

pub fn read(file: [u8]) -> Program {
  var program = Program {}, held = Values {}
  var lines = words.split_lines(file).map(line => words.read_line(line))
  jumps.drop_unused_labels(edit lines)
  for at, line in lines {
    program.code.push(line.words.join(" "))

    // A jump may arrive here with any values in force.
    if line.label is some(label) {
      program.code[at].insert(0, "{label} ")
      held = program.run(held, Block { once: [label], leaves: true }, at + 1)
    }

    held = program.run(held, blocks.block_of(line), at + 1)
  }

  program.steps.push(Step { kind: :end, line: lines.size, values: held })
  program
}

// Adds a line's steps, and returns the values that it leaves in force.
fn Program.run(edit self, held: Values, block: Block, line: Int) -> Values {
  for slot in Slot.all {
    if block.values.get(slot) is not none {
      @mentions[Int(slot)].push(Mention { line, first_step: @steps.size })
    }
  }

  // A tool change is a step of its own, so "T2 X1" is the same on one line as on two.
  if changes(held, block, :tool) {
    var tool = Values {}
    tool.set(:tool, block.values.get(:tool))
    @steps.push(Step { kind: :tool_change, line, values: tool })
  }

  values = values_during(held, block)
  is_move = axes.any(axis => moves_along(held, block, axis))
  if is_move or not block.once.is_empty() {
    once = words_that_count_once(held, block)
    is_arc = once.any(word => blocks.aspect_of(word) is :position)
    @steps.push(Step { kind: if is_move or is_arc { :move } else { :command }, line, values, once })
  }

  values_after(values, block)
}

const axes: [Slot; 6] = [:x, :y, :z, :a, :b, :c]

// The value that a line gives a slot, or else the one that the slot had.
fn setting(held: Values, block: Block, slot: Slot) -> Frozen<Text>? {
  if block.values.get(slot) is some(word) { return word }
  if slot is :cycle and block.ends_cycle { none } else { held.get(slot) }
}

fn changes(held: Values, block: Block, slot: Slot) -> Bool {
  setting(held, block, slot) != held.get(slot)
}

// Under G91 a position is a distance, so repeating it moves the tool again.
fn is_incremental(held: Values, block: Block) -> Bool {
  setting(held, block, :distance) is some(word) and word.value == "G91"
}

// Where an axis is known to be as a line begins to move. The same number is another place in other
// units or under another offset, and a cycle doesn't leave the tool where it says.
fn known_position(held: Values, block: Block, axis: Slot) -> Frozen<Text>? {
  is_lost = changes(held, block, :units)
    or changes(held, block, :work_offset)
    or changes(held, block, :cycle)
    or block.shifted.has(axis)
  if is_lost { none } else { held.get(axis) }
}

fn moves_along(held: Values, block: Block, axis: Slot) -> Bool {
  target = block.values.get(axis)
  if target is none { return false }

  // A cycle drills or cuts again at each position that it's given, even the same one.
  is_incremental(held, block)
    or setting(held, block, :cycle) is not none
    or target != known_position(held, block, axis)
}

fn value_during(held: Values, block: Block, slot: Slot) -> Frozen<Text>? {
  if slot.aspect is not :position { return setting(held, block, slot) }
  target = block.values.get(slot) else return known_position(held, block, slot)
  if is_incremental(held, block) { none } else { target }
}

fn values_during(held: Values, block: Block) -> Values {
  var values = Values {}
  for slot in Slot.all { values.set(slot, value_during(held, block, slot)) }
  values
}

const threading_cycles: [Str] = ["G32", "G33", "G34", "G74", "G76", "G84", "G92"]

fn words_that_count_once(held: Values, block: Block) -> List<Text> {
  var once = copy block.once
  if is_incremental(held, block) {
    for axis in axes {
      if block.values.get(axis) is some(distance) { once.push(distance.value) }
    }
  }

  // A thread's pitch comes from the feed and the spindle's speed, so there they're part of the
  // shape.
  if setting(held, block, :cycle) is some(cycle) and threading_cycles.has(cycle.value) {
    for slot in [Slot.feed, :spindle] {
      if setting(held, block, slot) is some(speed) { once.push(speed.value) }
    }
  }

  // Only words that have the same letter depend on their order.
  once.sort_by(word => word[0])
  once
}

fn values_after(during: Values, block: Block) -> Values {
  var values = copy during
  if block.relocates or block.leaves {
    for axis in axes { values.set(axis, none) }
  }

  if block.leaves {
    for slot in Slot.all {
      // These two only make the comparison stricter, so it's safer to keep them.
      is_kept = slot is :cycle or (slot is :distance and during.holds(slot, "G91"))
      if not is_kept { values.set(slot, none) }
    }
  }

  values
}
