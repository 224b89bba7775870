// Follows a program as a control would, and lists its effective steps.
import ./blocks { Block, Slot, Values }
import ./jumps
import ./words { Line }

// A `:command` has words that count once, but no position. The `:end` has the values left in force.
pub type StepKind = tool_change | move | command | end

// Something that the machine does, with all the values that are in force as it does it. So a step
// is the same whether a line repeats those values or leaves them out. Lines are counted from 1.
pub data Step { kind: StepKind, line: Int, values: Values, once: List<Text> = [] }

// A line that names a slot's value, and the position of the first step that can have used it.
data Mention { line: Int, first_step: Int }

pub type Program {
  pub readonly steps: List<Step> = [],
  pub readonly code: List<Text> = [],  // each line's words, without what's ignored
  mentions: List<List<Mention>> = Slot.all.map(_ => List<Mention>()),  // by slot
}

// Returns the latest line to name a value that's in force at the step in this position.
pub fn Program.line_that_set(self, step: Int, slot: Slot) -> Int {
  require @steps[step].values.get(slot) is not none

  mentions = @mentions[Int(slot)]
  mentions[mentions.partition_point(mention => mention.first_step <= step) - 1].line
}

pub fn read(file: [u8]) -> Program {
  var program = Program {}, held = Values {}
  var lines = words.split_lines(file).map(line => words.read_line(line))
  jumps.drop_unused_labels(edit lines)
  for at, line in lines {
    program.code.push(line.words.join(" "))

    // A jump may arrive here with any values in force.
    if line.label is some(label) {
      program.code[at].insert(0, "{label} ")
      held = program.run(held, Block { once: [label], leaves: true }, at + 1)
    }

    held = program.run(held, blocks.block_of(line), at + 1)
  }

  program.steps.push(Step { kind: :end, line: lines.size, values: held })
  program
}

// Adds a line's steps, and returns the values that it leaves in force.
fn Program.run(edit self, held: Values, block: Block, line: Int) -> Values {
  for slot in Slot.all {
    if block.values.get(slot) is not none {
      @mentions[Int(slot)].push(Mention { line, first_step: @steps.size })
    }
  }

  outcome = follow(held, block, line)
  if outcome.tool_change is some(step) { @steps.push(step) }
  if outcome.step is some(step) { @steps.push(step) }
  outcome.held
}

// A tool change is a step of its own, so "T2 X1" is the same on one line as on two.
pub data Outcome { tool_change: Step?, step: Step?, held: Values }

pub fn follow(held: Values, block: Block, line: Int) -> Outcome {
  values = values_during(held, block)
  is_move = axes.any(axis => moves_along(held, block, axis))
  once = block.once + distances(held, block) + pitch_words(values)
  Outcome {
    tool_change: if changes(held, block, :tool) {
      tool_step(block.values.get(:tool), line)
    } else {
      none
    },
    step: if is_move or not block.once.is_empty() {
      line_step(is_move, values, once, line)
    } else {
      none
    },
    held: values_after(values, block),
  }
}

fn tool_step(tool: Frozen<Text>?, line: Int) -> Step {
  var values = Values {}
  values.set(:tool, tool)
  Step { kind: :tool_change, line, values }
}

fn line_step(is_move: Bool, values: Values, once: [Text], line: Int) -> Step {
  is_arc = once.any(word => blocks.aspect_of(word) is :position)
  kind = if is_move or is_arc { StepKind.move } else { :command }

  // Only words that have the same letter depend on their order.
  Step { kind, line, values, once: once.sorted_by(word => word.first_bytes(1)) }
}

// A position that differs from the one in force is always in the line's step.
pub proof fn a_new_position_is_seen(
  held: Values,
  block: Block,
  axis: Slot,
  target: Frozen<Text>,
  line: Int,
) {
  require axis.aspect is :position and block.values.get(axis) == target and held.get(axis) != target

  claim follow(held, block, line).step is some(step)
    and (step.values.get(axis) == target or step.once.has(target.value))

  prove moves_along(held, block, axis)
  prove axes.any(it => moves_along(held, block, it))
  prove if is_incremental(held, block) { distances(held, block).has(target.value) }
  prove if not is_incremental(held, block) { values_during(held, block).get(axis) == target }
}

// So is every word that counts once, and a new tool always makes a step.
pub proof fn other_words_are_seen(held: Values, block: Block, line: Int) {
  claim every word in block.once {
    follow(held, block, line).step is some(step) and step.once.has(word)
  }

  claim if block.values.get(:tool) is some(tool) and held.get(:tool) != tool {
    follow(held, block, line).tool_change is some(step) and step.values.get(:tool) == tool
  }
}

// A line does the same with or without a tool, feed or speed that's in force. So it does with a
// position, on an absolute move outside a cycle whose axis is still measured in the same way.
pub proof fn a_value_in_force_can_be_left_out(
  held: Values,
  full: Block,
  short: Block,
  slot: Slot,
  line: Int,
) {
  require slot.aspect is not :mode and full.values.get(slot) == held.get(slot)
  require short.values.get(slot) is none
  require every other: Slot {
    other == slot or short.values.get(other) == full.values.get(other)
  }

  require short == Block { ..full, values: short.values }
  require if slot.aspect is :position {
    not held.holds(:distance, "G91")
      and not full.values.holds(:distance, "G91")
      and held.get(:cycle) is none
      and full.values.get(:cycle) is none
      and not full.shifted.has(slot)
      and every frame in [Slot.units, :work_offset] {
        full.values.get(frame) is none or full.values.get(frame) == held.get(frame)
      }
  }

  claim follow(held, short, line) == follow(held, full, line)

  prove every other: Slot {
    value_during(held, short, other) == value_during(held, full, other)
  }

  prove every axis in axes {
    moves_along(held, short, axis) == moves_along(held, full, axis)
  }

  prove changes(held, short, :tool) == changes(held, full, :tool)
  prove identical(values_during(held, short), values_during(held, full))
  prove identical(distances(held, short), distances(held, full))
}

const axes: [Slot; 6] = [:x, :y, :z, :a, :b, :c]

// The value that a line gives a slot, or else the one that the slot had.
fn setting(held: Values, block: Block, slot: Slot) -> Frozen<Text>? {
  if block.values.get(slot) is some(word) { return word }
  if slot is :cycle and block.ends_cycle { none } else { held.get(slot) }
}

fn changes(held: Values, block: Block, slot: Slot) -> Bool {
  setting(held, block, slot) != held.get(slot)
}

// Under G91 a position is a distance, so repeating it moves the tool again.
fn is_incremental(held: Values, block: Block) -> Bool {
  setting(held, block, :distance) is some(word) and word.value == "G91"
}

// Where an axis is known to be as a line begins to move. The same number is another place in other
// units or under another offset, and a cycle doesn't leave the tool where it says.
fn known_position(held: Values, block: Block, axis: Slot) -> Frozen<Text>? {
  is_lost = changes(held, block, :units)
    or changes(held, block, :work_offset)
    or changes(held, block, :cycle)
    or block.shifted.has(axis)
  if is_lost { none } else { held.get(axis) }
}

fn moves_along(held: Values, block: Block, axis: Slot) -> Bool {
  target = block.values.get(axis)
  if target is none { return false }

  // A cycle drills or cuts again at each position that it's given, even the same one.
  is_incremental(held, block)
    or setting(held, block, :cycle) is not none
    or target != known_position(held, block, axis)
}

fn value_during(held: Values, block: Block, slot: Slot) -> Frozen<Text>? {
  if slot.aspect is not :position { return setting(held, block, slot) }
  target = block.values.get(slot) else return known_position(held, block, slot)
  if is_incremental(held, block) { none } else { target }
}

fn values_during(held: Values, block: Block) -> Values {
  claim every slot: Slot { result.get(slot) == value_during(held, block, slot) }

  var values = Values {}
  for slot in Slot.all { values.set(slot, value_during(held, block, slot)) }
  values
}

// An incremental move's positions count once.
fn distances(held: Values, block: Block) -> List<Text> {
  var found = List<Text>()
  if not is_incremental(held, block) { return found }
  for axis in axes {
    if block.values.get(axis) is some(distance) { found.push(distance.value) }
  }

  found
}

const threading_cycles: [Str] = ["G32", "G33", "G34", "G74", "G76", "G84", "G92"]

// A thread's pitch comes from the feed and the spindle's speed, so there they're part of the shape.
fn pitch_words(values: Values) -> List<Text> {
  is_threading = values.get(:cycle) is some(cycle) and threading_cycles.has(cycle.value)
  if not is_threading { return [] }
  [Slot.feed, :spindle].filter_map(slot => values.get(slot).map(speed => speed.value))
}

fn values_after(during: Values, block: Block) -> Values {
  var values = copy during
  if block.relocates or block.leaves {
    for axis in axes { values.set(axis, none) }
  }

  if block.leaves {
    for slot in Slot.all {
      // These two only make the comparison stricter, so it's safer to keep them.
      is_kept = slot is :cycle or (slot is :distance and during.holds(slot, "G91"))
      if not is_kept { values.set(slot, none) }
    }
  }

  values
}
