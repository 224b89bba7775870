// Lists what differs between two programs, for the lead to read. The verdict doesn't depend on it.
import ./align { Anchor }
import ./codes
import ./lineup { LinedUp, StepPairs }
import ./moves { Program, Step }
import ./slots { Aspect, Slot, Values }
import ./verdict
import ./words { Line }

pub type Kind = shape | speed | cosmetic

// One file's side of a change. `words` is empty if that file has no such word in force.
pub data Side { line: Int, words: Text }

// A step or a line that was added or removed has only one side. A cosmetic change has no `about`.
pub data Change { kind: Kind, about: Aspect?, approved: Side?, returned: Side? }

// Returns the shape changes, then the speed changes and then the cosmetic ones, each in the order
// of the program.
pub fn between(approved_file: [u8], returned_file: [u8]) -> List<Change> {
  // The first change that the lead sees agrees with the verdict.
  claim if verdict.of_files(approved_file, returned_file) returns judged {
    (result.first()?.kind == :shape) == (judged is :shape)
      and (result.first()?.kind == :speed) == (judged is :speed)
  }

  (old_lines, new_lines) = (moves.lines_of(approved_file), moves.lines_of(returned_file))
  (approved, returned) = (moves.of_lines(old_lines), moves.of_lines(new_lines))
  var listing = Listing.of_steps(approved, old_lines, returned, new_lines)
  listing.add_cosmetic(
    approved,
    words.split_lines(approved_file),
    returned,
    words.split_lines(returned_file),
  )
  listing.changes.sort_by_int(change => Int(change.kind))
  listing.changes
}

// A line that reads differently is cosmetic, unless its new words are part of a real change.
fn Listing.add_cosmetic(
  edit self,
  approved: Program,
  old_lines: [[u8]],
  returned: Program,
  new_lines: [[u8]],
) {
  claim @lists(:shape) == (old self).lists(:shape) and @lists(:speed) == (old self).lists(:speed)

  pairs = align.pairs(
    approved.code,
    returned.code,
    @paired_lines,
    (left, right) => approved.code[left].is_empty() == returned.code[right].is_empty(),
  )
  for pair in pairs {
    is_cosmetic = match pair {
      :both(left, right) if approved.code[left] == returned.code[right] =>
        old_lines[left] != new_lines[right]
      :both(left, right) => not (@old_lines.has(left) or @new_lines.has(right))
      :removed(left) => not @old_lines.has(left)
      :added(right) => not @new_lines.has(right)
    }

    if not is_cosmetic { continue }
    @changes.push(Change {
      kind: :cosmetic,
      about: none,
      approved: pair.left().map(at => Side { line: at, words: approved.code[at] }),
      returned: pair.right().map(at => Side { line: at, words: returned.code[at] }),
    })
  }
}

type Listing {
  changes: List<Change> = [],

  // The values at the last pair of steps.
  approved: Values = Values {},
  returned: Values = Values {},

  // The lines that have a part in a shape or a speed change.
  old_lines: Set<Int> = Set(),
  new_lines: Set<Int> = Set(),

  // The lines that have to be paired as their steps are.
  paired_lines: List<Anchor> = [],
}

spec fn Listing.lists(self, kind: Kind) -> Bool {
  any change in @changes { change.kind == kind }
}

// Each difference that's remembered from the last pair of steps has been listed.
spec fn Listing.is_up_to_date(self) -> Bool {
  every slot: Slot {
    @approved.get(slot) == @returned.get(slot) or @lists(kind_of(slot))
  }
}

spec fn kind_of(slot: Slot) -> Kind {
  if slot is :feed | :spindle { :speed } else { :shape }
}

spec fn differ_in(one: Step, other: Step, slots: [Slot], kind: Kind) -> Bool {
  any slot in slots {
    kind_of(slot) == kind and one.values.get(slot) != other.values.get(slot)
  }
}

fn Listing.add(edit self, kind: Kind, about: Aspect, take approved: Side?, take returned: Side?) {
  claim every other: Kind { @lists(other) == (other == kind or (old self).lists(other)) }

  if approved is some(side) { @old_lines.add(side.line) }
  if returned is some(side) { @new_lines.add(side.line) }
  @changes.push(Change { kind, about, approved, returned })
}

fn Listing.of_steps(
  approved: Program,
  take old_lines: List<Line>,
  returned: Program,
  take new_lines: List<Line>,
) -> Listing {
  claim result.lists(:shape) == not verdict.cuts_the_same(approved.steps, returned.steps)
  claim result.lists(:shape)
    or result.lists(:speed) == not verdict.runs_as_fast(approved.steps, returned.steps)

  var listing = Listing {}
  if verdict.of_steps(approved.steps, returned.steps) is :shape {
    lined_up = LinedUp.of(approved, old_lines, returned, new_lines)

    // A long list of changes needs the lines' memory.
    _ = (take old_lines, take new_lines)
    listing.add_aligned_steps(approved, returned, lined_up)
    return listing
  }

  // The steps already line up.
  for at in 0..approved.steps.size {
    invariant listing.lists(:speed) == not every earlier in 0..at {
      verdict.is_as_fast(approved.steps[earlier], returned.steps[earlier])
    }

    listing.add_pair(approved, at, returned, at)
  }

  listing
}

fn Listing.add_aligned_steps(edit self, approved: Program, returned: Program, lined_up: LinedUp) {
  proved require @is_up_to_date()
  claim @lists(:shape) or verdict.cuts_the_same(approved.steps, returned.steps)

  StepPairs { pairs, old_words, new_words } = StepPairs.of(approved, returned, lined_up)
  @paired_lines = lineup.lines_in_common(approved, returned, pairs, lined_up)
  with_ends = pairs + [:both(old_words.size, new_words.size)]
  for done, pair in with_ends {
    invariant @lists(:shape) or every at in 0..done {
      with_ends[at] is :both(left, right)
        and approved.steps.get(left) is some(one)
        and returned.steps.get(right) is some(other)
        and verdict.is_same_cut(one, other)
    }

    match pair {
      :both(left, right) => @add_pair(approved, left, returned, right)
      :removed(left) => {
        side = lone_side(approved, left, old_words[left], edit @old_lines)
        @add(:shape, about(approved.steps[left]), side, none)
      }
      :added(right) => {
        side = lone_side(returned, right, new_words[right], edit @new_lines)
        @add(:shape, about(returned.steps[right]), none, side)
      }
    }
  }
}

fn Listing.add_pair(edit self, approved: Program, left: Int, returned: Program, right: Int) {
  require 0 <= left < approved.steps.size and 0 <= right < returned.steps.size
  proved require @is_up_to_date()
  claim @is_up_to_date()
  claim @lists(:shape)
    == ((old self).lists(:shape)
      or not verdict.is_same_cut(approved.steps[left], returned.steps[right]))
  claim @lists(:speed)
    == ((old self).lists(:speed)
      or not verdict.is_as_fast(approved.steps[left], returned.steps[right]))

  (before, after) = (approved.steps[left], returned.steps[right])
  listed = @changes.size
  @add_values(approved, left, returned, right)
  @add_words_that_count_once(before, after, listed)

  // In a cycle, a repeated position changes no value, and only makes its step a move.
  if before.kind != after.kind and not @changes[listed..].any(change => change.kind is :shape) {
    @add(
      :shape,
      :position,
      Side { line: before.line, words: approved.code[before.line] },
      Side { line: after.line, words: returned.code[after.line] },
    )
  }
}

// Shows a step that only one file has, with any speed that's new to it. The lines that set its new
// values have a part in that change, so they're added to `involved`.
fn lone_side(program: Program, at: Int, shape_words: Str, edit involved: Set<Int>) -> Side {
  step = program.steps[at]
  var side = Side { line: step.line, words: shape_words }
  if step.kind is :tool_change { return side }

  earlier = program.steps[..at].last_where(it => it.kind is not :tool_change)
  for slot in Slot.all {
    word = step.values.get(slot) else continue
    if earlier is some(before) and before.values.get(slot) == word { continue }
    involved.add(program.line_that_set(at, slot))
    if slot.aspect.is_speed() and not (step.once.has(word.value) or step.implied.has(word.value)) {
      side.words.add(" {word.value}")
    }
  }

  side
}

fn about(step: Step) -> Aspect {
  match step.kind {
    :tool_change => :tool
    :move => :position
    :command => :unrecognized
    :end => panic("the two ends are always paired")
  }
}

// A difference is listed once, at the lines that began it, however many moves it lasts for.
fn Listing.add_values(edit self, approved: Program, left: Int, returned: Program, right: Int) {
  require 0 <= left < approved.steps.size and 0 <= right < returned.steps.size
  proved require @is_up_to_date()
  claim @is_up_to_date()
  claim every kind: Kind {
    @lists(kind)
      == ((old self).lists(kind)
        or differ_in(approved.steps[left], returned.steps[right], Slot.all, kind))
  }

  (before, after) = (approved.steps[left], returned.steps[right])
  for done, slot in Slot.all {
    invariant @is_up_to_date()
    invariant every kind: Kind {
      @lists(kind) == ((old self).lists(kind) or differ_in(before, after, Slot.all[..done], kind))
    }

    (old_word, new_word) = (before.values.get(slot), after.values.get(slot))

    // A tool change has no other values, so it doesn't end a difference in those.
    if before.kind is :tool_change and slot is not :tool and old_word == new_word { continue }
    is_listed = @approved.get(slot) == old_word and @returned.get(slot) == new_word
    @approved.set(slot, old_word)
    @returned.set(slot, new_word)
    if old_word == new_word { continue }

    (old_side, new_side) = (value_side(approved, left, slot), value_side(returned, right, slot))
    if is_listed {
      @old_lines.add(old_side.line)
      @new_lines.add(new_side.line)
    } else {
      @add(if slot.aspect.is_speed() { :speed } else { :shape }, slot.aspect, old_side, new_side)
    }
  }
}

fn value_side(program: Program, at: Int, slot: Slot) -> Side {
  step = program.steps[at]
  word = step.values.get(slot) else return Side { line: step.line, words: "" }
  Side { line: program.line_that_set(at, slot), words: word.value }
}

// The changes from position `listed` on are those of the same two steps.
fn Listing.add_words_that_count_once(edit self, before: Step, after: Step, listed: Size) {
  if before.once == after.once and before.implied == after.implied { return }
  aspect = codes.aspect_of(
    if before.once == after.once {
      first_difference(before.implied, after.implied)
    } else {
      first_difference(before.once, after.once)
    }
  )

  approved = Side { line: before.line, words: before.words().join(" ") }
  returned = Side { line: after.line, words: after.words().join(" ") }

  // A chamfer is a value too, and may have been listed as one.
  if @changes[listed..].has(Change { kind: :shape, about: aspect, approved, returned }) { return }
  @add(:shape, aspect, approved, returned)
}

// If a word was added or removed, it's the longer list that has it.
fn first_difference(before: [Text], after: [Text]) -> Text {
  require before != after

  var same = 0
  while before.get(same) == after.get(same) { same += 1 }
  if before.size > after.size { before[same] } else { after[same] }
}
