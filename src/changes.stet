// Lists what differs between two programs, for the lead to read. The verdict doesn't depend on it.
import ./align
import ./blocks { Aspect, Slot, Values }
import ./moves { Program, Step }

pub type Kind = shape | speed

// One file's side of a change. `words` is empty if that file has no such word in force.
pub data Side { line: Int, words: Text }

// A step that was added or removed has only one side.
pub data Change { kind: Kind, about: Aspect, approved: Side?, returned: Side? }

// Returns the shape changes and then the speed changes, each in the order that they take effect.
pub fn between(approved: Program, returned: Program) -> List<Change> {
  (old_words, new_words) = (new_shape_words(approved), new_shape_words(returned))
  pairs = align.pairs(
    old_words,
    new_words,
    (left, right) => approved.steps[left].kind == returned.steps[right].kind,
  )
  var report = Report {}
  for pair in pairs + [:both(old_words.size, new_words.size)] {
    match pair {
      :both(left, right) => {
        report.add_values(approved, left, returned, right)
        report.add_words_that_count_once(approved.steps[left], returned.steps[right])
      }
      :removed(left) => {
        step = approved.steps[left]
        side = Side { line: step.line, words: old_words[left] }
        report.changes.push(Change {
          kind: :shape,
          about: about(step),
          approved: side,
          returned: none,
        })
      }
      :added(right) => {
        step = returned.steps[right]
        side = Side { line: step.line, words: new_words[right] }
        report.changes.push(Change {
          kind: :shape,
          about: about(step),
          approved: none,
          returned: side,
        })
      }
    }
  }

  report.changes.sort_by_int(change => Int(change.kind))
  report.changes
}

// What each step but the end brings to the shape that the one before didn't have. Steps are lined
// up by these, since one edited value may stay in force for the rest of the file.
fn new_shape_words(program: Program) -> List<Text> {
  var all = List<Text>(), before = Values {}
  for step in program.steps[..program.steps.size - 1] {
    var words = List<Text>()
    for slot in Slot.all {
      word = step.values.get(slot) else continue
      is_new = step.kind is :tool_change or (slot is not :tool and before.get(slot) != word)
      if is_new and not slot.aspect.is_speed() { words.push(word.value) }
    }

    words.extend(step.once)
    all.push(words.join(" "))
    if step.kind is not :tool_change { before = step.values }
  }

  all
}

fn about(step: Step) -> Aspect {
  match step.kind {
    :tool_change => :tool
    :move => :position
    :command => :unrecognized
    :end => panic("the two ends are always paired")
  }
}

// `approved` and `returned` are the values at the last pair of steps.
type Report {
  changes: List<Change> = [],
  approved: Values = Values {},
  returned: Values = Values {},
}

// A difference is reported once, at the lines that began it, however many moves it lasts for.
fn Report.add_values(edit self, approved: Program, left: Int, returned: Program, right: Int) {
  (before, after) = (approved.steps[left], returned.steps[right])
  for slot in Slot.all {
    if before.kind is :tool_change and slot is not :tool { continue }
    (old_word, new_word) = (before.values.get(slot), after.values.get(slot))
    is_reported = @approved.get(slot) == old_word and @returned.get(slot) == new_word
    @approved.set(slot, old_word)
    @returned.set(slot, new_word)
    if old_word == new_word or is_reported { continue }
    @changes.push(Change {
      kind: if slot.aspect.is_speed() { :speed } else { :shape },
      about: slot.aspect,
      approved: value_side(approved, left, slot),
      returned: value_side(returned, right, slot),
    })
  }
}

fn value_side(program: Program, at: Int, slot: Slot) -> Side {
  step = program.steps[at]
  word = step.values.get(slot) else return Side { line: step.line, words: "" }
  Side { line: program.line_that_set(at, slot), words: word.value }
}

fn Report.add_words_that_count_once(edit self, before: Step, after: Step) {
  if before.once == after.once { return }
  var same = 0
  while before.once.get(same) == after.once.get(same) { same += 1 }

  // If a word was added or removed, it's the longer list that has it here.
  word = if before.once.size > after.once.size { before.once[same] } else { after.once[same] }
  @changes.push(Change {
    kind: :shape,
    about: blocks.aspect_of(word),
    approved: Side { line: before.line, words: before.once.join(" ") },
    returned: Side { line: after.line, words: after.once.join(" ") },
  })
}
