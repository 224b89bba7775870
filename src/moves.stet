// Follows a program as a control would, and lists its effective steps.
part proofs/carrying, proofs/counts, proofs/edited_steps, proofs/runs, proofs/scripts

import ./blocks { Block }
import ./codes
import ./cues { Cue, Layout }
import ./jumps
import ./modes { Modes, Repeater }
import ./pitches { Lingering }
import ./slots { axes, Slot, speeds, Values }
import ./words { Line }

// A `:command` has words that count once, but no position. The `:end` has the values left in force.
pub type StepKind = tool_change | move | command | end

// Something that the machine does, with all the values that are in force as it does it. So a step
// is the same whether a line repeats those values or leaves them out.
// The `:end` is on the last line, which is -1 in an empty file.
pub data Step {
  kind: StepKind,
  line: Int,
  values: Values,
  once: List<Text> = [],     // its line's words that count once, whatever is in force
  implied: List<Text> = [],  // those that count because of what's in force, such as a pitch
}

// Both kinds of word, as the lead is shown them.
pub fn Step.words(self) -> List<Text> { by_letter(@once + @implied) }

// Only words that have the same letter depend on their order.
fn by_letter(take all: List<Text>) -> List<Text> {
  if all.size > 1 { all.sort_by(word => word.first_bytes(1)) }
  all
}

// A line that names a slot's value, and the position of the first step that can have used it.
data Source { line: Int, first_step: Int }

pub type Program {
  pub readonly layout: Layout,
  pub readonly steps: List<Step> = [],
  pub readonly code: List<Text> = [],  // each line's words, without what's ignored
  sources: List<List<Source>> = Slot.all.map(_ => List<Source>()),  // by slot
}

// Returns the latest line to name a value that's in force at the step in this position.
pub fn Program.line_that_set(self, step: Int, slot: Slot) -> Int {
  require @steps[step].values.get(slot) is not none

  sources = @sources[Int(slot)]
  sources[sources.partition_point(source => source.first_step <= step) - 1].line
}

// What's carried from one line to the next.
pub data Held {
  values: Values = Values {},  // those that are surely in force
  maybe: Modes = Modes {},
  feed: Lingering = Lingering {},
  spindle: Lingering = Lingering {},
}

// What's left after a skippable line, given what it leaves if it runs.
fn Held.whether_or_not(self, ran: Held) -> Held {
  claim result.maybe == @maybe.union(ran.maybe)
  claim every slot: Slot {
    if result.values.get(slot) is some(word) {
      @values.get(slot) == word and ran.values.get(slot) == word
    }
  }

  var after = Held { maybe: @maybe.union(ran.maybe), feed: @feed, spindle: @spindle }
  for slot in Slot.all {
    if @values.get(slot) == ran.values.get(slot) { after.values.set(slot, @values.get(slot)) }
  }

  // G0 to G3 would end a cycle that the line may have begun, so they can't be left out.
  if @values.get(:cycle) != ran.values.get(:cycle) { after.values.set(:motion, none) }
  after
}

// Control may arrive from elsewhere with any values in force, and with these modes on too.
fn Held.on_arrival(self, brought: Modes) -> Held { Held { maybe: @maybe.union(brought) } }

pub fn read(file: [u8]) -> Program {
  claim result.steps == Script.of(lines_of(file)).steps()
  claim every word: Text {
    count_in_steps(result.steps, word) == Script.of(lines_of(file)).count(word)
  }

  of_lines(lines_of(file))
}

// A file's lines, without comments or the line numbers that nothing jumps to.
pub fn lines_of(file: [u8]) -> List<Line> {
  var lines = words.split_lines(file).map(line => words.read_line(line))
  jumps.drop_unused_labels(edit lines)
  lines
}

pub fn of_lines(lines: [Line]) -> Program {
  claim result.steps == Script.of(lines).steps()
  claim every word: Text {
    count_in_steps(result.steps, word) == Script.of(lines).count(word)
  }

  layout = Layout.of(lines)
  var program = Program { layout }, held = Held { maybe: layout.at_start }
  spec script = Script.of(lines)
  for at, line in lines {
    invariant held == script.held_before(at) and program.steps == script.steps_before(at)
    invariant every word: Text {
      count_in_steps(program.steps, word) == script.count_before(word, at)
    }

    program.code.push(line.shown())
    held = program.add_line(held, layout.cue(line, at), at)
  }

  program.steps.push(Step { kind: :end, line: lines.size - 1, values: held.values })
  program
}

// Adds a line's steps, and returns what it leaves in force. A number that's jumped to is a step
// too, so that the values which lapse there are still compared.
fn Program.add_line(edit self, take before: Held, cue: Cue, line: Int) -> Held {
  claim @steps == old @steps + steps_of_line(before, cue, line)
  claim result == carried(before, cue)
  claim every word: Text {
    count_in_steps(@steps, word) == count_in_steps(old @steps, word) + count_in_line(cue, word)
  }

  var held = before
  if cue.arrivals.label is some(label) {
    @steps.push(label_step(held, cue.block.borrowed, label, line))
    held = held.on_arrival(cue.brought)
  }

  Outcome { tool_change, step, held: ran } = follow(held, cue.block, line)
  proof own_words_are_kept(held, cue.block, line)
  if cue.skippable is some(whole) {
    @steps.push(skippable_step(held, cue.block, whole, line))
  } else {
    @note_sources(cue.block, line)
    if take tool_change is some(found) { @steps.push(found) }
    if take step is some(found) { @steps.push(found) }
  }

  held = settled(held, ran, cue)
  if is_rival(cue, :feed, held) { held.feed.rivals += 1 }
  if is_rival(cue, :spindle, held) { held.spindle.rivals += 1 }
  if cue.arrivals.profile_end is some(label) {
    @steps.push(label_step(held, cue.block.borrowed, label, line))
    held = held.on_arrival(cue.brought)
  }

  held
}

fn Program.note_sources(edit self, block: Block, line: Int) {
  for slot in Slot.all {
    if block.values.get(slot) is not none {
      @sources[Int(slot)].push(Source { line, first_step: @steps.size })
    }
  }
}

// A step that has just this text, and the values in force.
fn marker(held: Held, departs: Bool, borrowed: [Slot], text: Str, line: Int) -> Step {
  line_step(false, held.values, [copy text], pitch_words(held, Block { departs, borrowed }), line)
}

fn label_step(held: Held, borrowed: [Slot], label: Str, line: Int) -> Step {
  claim result.once == [label]

  marker(held, true, borrowed, label, line)
}

// A skippable line is compared whole, with the values from before it.
fn skippable_step(held: Held, block: Block, whole: Str, line: Int) -> Step {
  claim result.once == [whole]

  either = Held { ..held, maybe: held.maybe.during_skippable(block) }
  marker(either, block.departs, block.borrowed, whole, line)
}

// What reaches the next line, given what this one leaves in force if it runs.
pub fn settled(before: Held, take ran: Held, cue: Cue) -> Held {
  after = if cue.is_followed_by_arrival(ran.maybe) {
    ran.on_arrival(cue.brought)
  } else if cue.arrivals.begins_later_program {
    ran.on_arrival(cue.brought.during(cue.block))
  } else {
    ran
  }

  if cue.skippable is none { after } else { before.whether_or_not(after) }
}

// A skippable line that repeats the speed in force can't have replaced it.
fn is_rival(cue: Cue, speed: Slot, after: Held) -> Bool {
  cue.rivals.has(speed) and after.values.get(speed) is none
}

// A tool change is a step of its own, so "T2 X1" is the same on one line as on two.
pub data Outcome { tool_change: Step?, step: Step?, held: Held }

pub fn follow(held: Held, block: Block, line: Int) -> Outcome {
  values = values_during(held, block)
  is_move = axes.any(axis => moves_along(held, block, axis))
  implied = distances(held, block) + pitch_words(held, block) + covered_modes(held, block)
  Outcome {
    tool_change: if changes(held, block, :tool) {
      tool_step(block.values.get(:tool), line)
    } else {
      none
    },
    step: if is_move or not block.once.is_empty() {
      line_step(is_move, values, block.once, implied, line)
    } else {
      none
    },
    held: held_after(held, values, block),
  }
}

fn tool_step(tool: Frozen<Text>?, line: Int) -> Step {
  var values = Values {}
  values.set(:tool, tool)
  Step { kind: :tool_change, line, values }
}

fn line_step(
  is_move: Bool,
  values: Values,
  once: [Text],
  take implied: List<Text>,
  line: Int,
) -> Step {
  is_arc = once.any(word => codes.aspect_of(word) is :position)
  kind = if is_move or is_arc { StepKind.move } else { :command }
  Step { kind, line, values, once: by_letter(once), implied: by_letter(implied) }
}

// A position that differs from the one in force is always in the line's step.
pub proof fn a_new_position_is_seen(
  held: Held,
  block: Block,
  axis: Slot,
  target: Frozen<Text>,
  line: Int,
) {
  require axis.aspect is :position
    and block.values.get(axis) == target
    and held.values.get(axis) != target

  claim follow(held, block, line).step is some(step)
    and (step.values.get(axis) == target or step.implied.has(target.value))

  prove moves_along(held, block, axis)
  prove axes.any(it => moves_along(held, block, it))
  prove if is_incremental(held, block) { distances(held, block).has(target.value) }
  prove if not is_incremental(held, block) { values_during(held, block).get(axis) == target }
}

// So is every word that counts once, and a new tool always makes a step.
pub proof fn other_words_are_seen(held: Held, block: Block, line: Int) {
  claim every word in block.once {
    follow(held, block, line).step is some(step) and step.once.has(word)
  }

  claim if block.values.get(:tool) is some(tool) and held.values.get(:tool) != tool {
    follow(held, block, line).tool_change is some(step) and step.values.get(:tool) == tool
  }
}

// A line does the same with or without a tool, feed or speed that's in force. So it does with a
// position, on an absolute move outside a cycle and G66, if its axis is measured in the same way
// and it can't be a chamfer.
pub proof fn a_value_in_force_can_be_left_out(
  held: Held,
  full: Block,
  short: Block,
  slot: Slot,
  line: Int,
) {
  require slot.aspect is not :mode and full.values.get(slot) == held.values.get(slot)
  require short.values.get(slot) is none
  require every other: Slot {
    other == slot or short.values.get(other) == full.values.get(other)
  }

  require short == Block { ..full, values: short.values }
  require if slot.aspect is :position { is_plain_move(held, full) and not full.shifted.has(slot) }
  require not may_be_chamfer(held, full, slot)

  claim follow(held, short, line) == follow(held, full, line)

  prove identical(held.maybe.during(short), held.maybe.during(full))
  prove every other: Slot {
    value_during(held, short, other) == value_during(held, full, other)
  }

  prove every axis in axes {
    moves_along(held, short, axis) == moves_along(held, full, axis)
  }

  prove changes(held, short, :tool) == changes(held, full, :tool)
  prove identical(values_during(held, short), values_during(held, full))
  prove identical(distances(held, short), distances(held, full))
  prove identical(pitch_words(held, short), pitch_words(held, full))
  prove identical(covered_modes(held, short), covered_modes(held, full))

  spec during = values_during(held, full)
  slots.equal_in_each_slot(
    held_after(held, during, short).values,
    held_after(held, during, full).values,
  )
  prove identical(held_after(held, during, short), held_after(held, during, full))
}

// The value that a line gives a slot, or else the one that the slot had.
fn setting(held: Held, block: Block, slot: Slot) -> Frozen<Text>? {
  if block.values.get(slot) is some(word) { return word }
  if slot is :cycle and block.ends_cycle { none } else { held.values.get(slot) }
}

fn changes(held: Held, block: Block, slot: Slot) -> Bool {
  setting(held, block, slot) != held.values.get(slot)
}

// Under G91 a position is a distance, so repeating it moves the tool again.
fn is_incremental(held: Held, block: Block) -> Bool { held.maybe.during(block).incremental }

// On a lathe, C may be the size of a chamfer, which is cut only where it's named. It may be an axis
// there too, so it still persists.
pub fn may_be_chamfer(held: Held, block: Block, slot: Slot) -> Bool {
  slot is :c
    and block.may_be_lathe
    and not (setting(held, block, :motion) is some(motion) and motion.value == "G0")
}

fn is_distance(held: Held, block: Block, axis: Slot) -> Bool {
  is_incremental(held, block) or may_be_chamfer(held, block, axis)
}

// Where an axis is known to be as a line begins to move. The same number is another place in other
// units or under another offset, and a cycle doesn't leave the tool where it says.
fn known_position(held: Held, block: Block, axis: Slot) -> Frozen<Text>? {
  is_lost = changes(held, block, :units)
    or changes(held, block, :work_offset)
    or changes(held, block, :cycle)
    or (held.maybe.cycle and not held.maybe.during(block).cycle)
    or block.shifted.has(axis)
  if is_lost { none } else { held.values.get(axis) }
}

fn moves_along(held: Held, block: Block, axis: Slot) -> Bool {
  target = block.values.get(axis)
  if target is none { return false }

  // A cycle or G66 drills or cuts again at each position that it's given, even the same one.
  maybe = held.maybe.during(block)
  is_distance(held, block, axis)
    or maybe.cycle
    or maybe.modal_call
    or target != known_position(held, block, axis)
}

fn value_during(held: Held, block: Block, slot: Slot) -> Frozen<Text>? {
  if slot.aspect is not :position { return setting(held, block, slot) }
  target = block.values.get(slot) else return known_position(held, block, slot)
  if is_incremental(held, block) { none } else { target }
}

fn values_during(held: Held, block: Block) -> Values {
  claim every slot: Slot { result.get(slot) == value_during(held, block, slot) }

  var values = Values {}
  for slot in Slot.all { values.set(slot, value_during(held, block, slot)) }
  values
}

// An incremental move's positions count once, and so does a chamfer.
fn distances(held: Held, block: Block) -> List<Text> {
  var found = List<Text>()
  for axis in axes {
    if block.values.get(axis) is some(distance) and is_distance(held, block, axis) {
      found.push(distance.value)
    }
  }

  found
}

// The speeds that are part of a line's shape.
fn pitch_words(held: Held, block: Block) -> List<Text> {
  maybe = held.maybe.during(block)
  var found = List<Text>()
  for speed in speeds {
    if not pitches.is_pitch(speed, maybe, block.departs, block.borrowed) { continue }
    found.append(
      lingering(held, block, speed).words(speed, setting(held, block, speed) is not none)
    )
  }

  found
}

fn lingering(held: Held, block: Block, speed: Slot) -> Lingering {
  (named, in_force) = (block.values.get(speed), held.values.get(speed))
  if speed is :feed {
    held.feed.during(block.feed_use, named, in_force)
  } else {
    held.spindle.during(block.spindle_use, named, in_force)
  }
}

// An unknown code takes the cycle's slot, but the cycle that it covers may still be on.
fn covered_modes(held: Held, block: Block) -> List<Text> {
  block.may_keep.filter_map(slot => {
    if slot is :cycle and block.ends_cycle { return none }
    held.values.get(slot).map(word => word.value)
  })
}

spec fn lapses(during: Values, block: Block, slot: Slot) -> Bool {
  block.unsure.has(slot)
    or (block.relocates and slot.aspect is :position)
    or (block.leaves
      and slot is not :cycle
      and not (slot is :distance and during.holds(slot, "G91")))
}

fn held_after(held: Held, during: Values, block: Block) -> Held {
  claim result.maybe == held.maybe.during(block)
  claim result.feed == lingering(held, block, :feed)
  claim result.spindle == lingering(held, block, :spindle)
  claim every slot: Slot {
    result.values.get(slot) == if lapses(during, block, slot) { none } else { during.get(slot) }
  }

  var after = Held {
    values: during,
    maybe: held.maybe.during(block),
    feed: lingering(held, block, :feed),
    spindle: lingering(held, block, :spindle),
  }

  for at, unsure in block.unsure {
    invariant every slot: Slot {
      after.values.get(slot) == if block.unsure[..at].has(slot) { none } else { during.get(slot) }
    }

    after.values.set(unsure, none)
  }

  if block.relocates or block.leaves {
    for axis in axes { after.values.set(axis, none) }
  }

  if block.leaves {
    for slot in Slot.all {
      // A line that can't be followed is taken to end neither of these.
      is_kept = slot is :cycle or (slot is :distance and during.holds(slot, "G91"))
      if not is_kept { after.values.set(slot, none) }
    }
  }

  after
}
