// Lists what differs between two programs, for the lead to read. The verdict doesn't depend on it.
import ./align
import ./blocks { Aspect, Slot, Values }
import ./moves { Program, Step }
import ./words

pub type Kind = shape | speed | cosmetic

// One file's side of a change. `words` is empty if that file has no such word in force.
pub data Side { line: Int, words: Text }

// A step or a line that was added or removed has only one side. A cosmetic change has no `about`.
pub data Change { kind: Kind, about: Aspect?, approved: Side?, returned: Side? }

// Returns the shape changes, then the speed changes and then the cosmetic ones, each in the order
// of the program.
pub fn between(approved_file: [u8], returned_file: [u8]) -> List<Change> {
  (approved, returned) = (moves.read(approved_file), moves.read(returned_file))
  var report = Report {}
  report.add_steps(approved, returned)

  // A line that reads differently is cosmetic, unless its new words are part of a real change.
  (old_lines, new_lines) = (words.split_lines(approved_file), words.split_lines(returned_file))
  pairs = align.pairs(
    approved.code,
    returned.code,
    (left, right) => approved.code[left].is_empty() == returned.code[right].is_empty(),
  )
  for pair in pairs {
    is_cosmetic = match pair {
      :both(left, right) if approved.code[left] == returned.code[right] =>
        old_lines[left] != new_lines[right]
      :both(left, right) => not (report.old_lines.has(left + 1) or report.new_lines.has(right + 1))
      :removed(left) => not report.old_lines.has(left + 1)
      :added(right) => not report.new_lines.has(right + 1)
    }

    if not is_cosmetic { continue }
    report.changes.push(Change {
      kind: :cosmetic,
      about: none,
      approved: pair.left().map(at => Side { line: at + 1, words: approved.code[at] }),
      returned: pair.right().map(at => Side { line: at + 1, words: returned.code[at] }),
    })
  }

  report.changes.sort_by_int(change => Int(change.kind))
  report.changes
}

type Report {
  changes: List<Change> = [],

  // The values at the last pair of steps.
  approved: Values = Values {},
  returned: Values = Values {},

  // The lines that have a part in a shape or a speed change.
  old_lines: Set<Int> = Set(),
  new_lines: Set<Int> = Set(),
}

fn Report.add(edit self, kind: Kind, about: Aspect, take approved: Side?, take returned: Side?) {
  if approved is some(side) { @old_lines.add(side.line) }
  if returned is some(side) { @new_lines.add(side.line) }
  @changes.push(Change { kind, about, approved, returned })
}

fn Report.add_steps(edit self, approved: Program, returned: Program) {
  (old_words, new_words) = (new_shape_words(approved), new_shape_words(returned))
  pairs = align.pairs(
    old_words,
    new_words,
    (left, right) => approved.steps[left].kind == returned.steps[right].kind,
  )
  for pair in pairs + [:both(old_words.size, new_words.size)] {
    match pair {
      :both(left, right) => @add_pair(approved, left, returned, right)
      :removed(left) => {
        step = approved.steps[left]
        @add(:shape, about(step), Side { line: step.line, words: old_words[left] }, none)
      }
      :added(right) => {
        step = returned.steps[right]
        @add(:shape, about(step), none, Side { line: step.line, words: new_words[right] })
      }
    }
  }
}

fn Report.add_pair(edit self, approved: Program, left: Int, returned: Program, right: Int) {
  (before, after) = (approved.steps[left], returned.steps[right])
  listed = @changes.size
  @add_values(approved, left, returned, right)
  @add_words_that_count_once(before, after)

  // In a cycle, a repeated position changes no value, and only makes its step a move.
  if before.kind != after.kind and not @changes[listed..].any(change => change.kind is :shape) {
    @add(
      :shape,
      :position,
      Side { line: before.line, words: approved.code[before.line - 1] },
      Side { line: after.line, words: returned.code[after.line - 1] },
    )
  }
}

// What each step but the end brings to the shape that the one before didn't have. Steps are lined
// up by these, since one edited value may stay in force for the rest of the file.
fn new_shape_words(program: Program) -> List<Text> {
  var all = List<Text>(), before = Values {}
  for step in program.steps[..program.steps.size - 1] {
    var new = List<Text>()
    for slot in Slot.all {
      word = step.values.get(slot) else continue
      is_new = step.kind is :tool_change or (slot is not :tool and before.get(slot) != word)
      if is_new and not slot.aspect.is_speed() { new.push(word.value) }
    }

    new.extend(step.once)
    all.push(new.join(" "))
    if step.kind is not :tool_change { before = step.values }
  }

  all
}

fn about(step: Step) -> Aspect {
  match step.kind {
    :tool_change => :tool
    :move => :position
    :command => :unrecognized
    :end => panic("the two ends are always paired")
  }
}

// A difference is reported once, at the lines that began it, however many moves it lasts for.
fn Report.add_values(edit self, approved: Program, left: Int, returned: Program, right: Int) {
  (before, after) = (approved.steps[left], returned.steps[right])
  for slot in Slot.all {
    if before.kind is :tool_change and slot is not :tool { continue }
    (old_word, new_word) = (before.values.get(slot), after.values.get(slot))
    is_reported = @approved.get(slot) == old_word and @returned.get(slot) == new_word
    @approved.set(slot, old_word)
    @returned.set(slot, new_word)
    if old_word == new_word { continue }

    (old_side, new_side) = (value_side(approved, left, slot), value_side(returned, right, slot))
    if is_reported {
      @old_lines.add(old_side.line)
      @new_lines.add(new_side.line)
    } else {
      @add(if slot.aspect.is_speed() { :speed } else { :shape }, slot.aspect, old_side, new_side)
    }
  }
}

fn value_side(program: Program, at: Int, slot: Slot) -> Side {
  step = program.steps[at]
  word = step.values.get(slot) else return Side { line: step.line, words: "" }
  Side { line: program.line_that_set(at, slot), words: word.value }
}

fn Report.add_words_that_count_once(edit self, before: Step, after: Step) {
  if before.once == after.once { return }
  var same = 0
  while before.once.get(same) == after.once.get(same) { same += 1 }

  // If a word was added or removed, it's the longer list that has it here.
  word = if before.once.size > after.once.size { before.once[same] } else { after.once[same] }
  @add(
    :shape,
    blocks.aspect_of(word),
    Side { line: before.line, words: before.once.join(" ") },
    Side { line: after.line, words: after.once.join(" ") },
  )
}
