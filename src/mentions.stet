// Finds the lines that name a speed, a tool or a mode, even among those that are compared whole.
import ./codes
import ./jumps
import ./pitches
import ./rewriting
import ./slots { Slot, speeds }
import ./tracks { Certainty, Mention, Value, Word }
import ./variable_codes
import ./words { Line }

// The modes that say what the numbers of F and S mean. A mill's retract modes, G98 and G99, make F
// a feed per minute or per turn on a lathe.
pub const scale_modes: [Slot] = [:units, :feed_mode, :spindle_mode, :retract_mode]

pub type Mentions {
  by_slot: List<List<Mention>> = Slot.all.map(_ => List<Mention>()),
  pub readonly tool_changes: List<Mention> = [],  // each M6
  pub readonly limits: List<Mention> = [],        // each S that may limit the spindle
  pub readonly unsure_lines: Set<Int> = Set(),
  pub readonly formulas: List<(Int, Text)> = [],  // with their lines
  pub readonly choices: List<(Int, Text)> = [],   // likewise
}

pub fn Mentions.of(file: [u8], lines: [Line]) -> Mentions {
  var found = Mentions {}
  for at, written in words.split_lines(file) {
    line = lines[at]
    if choice_in(line) is some(text) { found.choices.push((at, text)) }
    if line.is_skippable() {
      found.add_line(at, written, Line { ..line, words: line.words[1..] }, :unless_skipped)
    } else {
      found.add_line(at, written, line, :sure)
    }
  }

  found
}

pub fn Mentions.get(self, slot: Slot) -> [Mention] { @by_slot[Int(slot)] }

// The part of a line that chooses, as the file runs, which lines run or which code it names.
fn choice_in(line: Line) -> Text? {
  if line.is_readable() { return none }
  if line.has_name("IF") or jumps.may_go_elsewhere(line) { return line.whole() }
  for at in reverse 0..line.words.size {
    if variable_codes.begins_at(line, at) { return line.words[..phrase_end(line, at)].join("") }
  }

  none
}

fn Mentions.add_line(edit self, at: Int, written: [u8], line: Line, at_best: Certainty) {
  sure_size = line.sure_size()
  for speed in speeds {
    value = value_of(pitches.letter_of(speed), written, line) else continue
    certainty = if pitches.always_sets(line, speed) { at_best } else { :doubtful }
    @add(speed, Mention { line: at, value, certainty })
    if speed is :spindle and pitches.may_limit_spindle(line) {
      runs = if sure_size == line.words.size { at_best } else { :doubtful }
      @limits.push(Mention { line: at, value, certainty: runs })
    }
  }

  @add_modes(at, line, sure_size, at_best)
  if line.words.any(codes.takes_arguments) { return }
  if value_of('T', written, line) is some(value) {
    is_sure = line.find_word('T') is some(position) and position < sure_size
    @add(:tool, Mention { line: at, value, certainty: if is_sure { at_best } else { :doubtful } })
  }

  if line.words.find("M6") is some(position) {
    certainty = if position < sure_size { at_best } else { :doubtful }
    if certainty is not :sure { @unsure_lines.add(at) }
    @tool_changes.push(Mention { line: at, value: Value.of("M6"), certainty })
  }
}

fn Mentions.add_modes(edit self, at: Int, line: Line, sure_size: Int, at_best: Certainty) {
  var names_cycle = false
  for position, word in line.words {
    if word[0] != 'G' or line.is_in_name(position) { continue }
    groups = codes.modes_set_by(word)
    certainty = if position < sure_size and line.is_word(position) { at_best } else { :doubtful }
    for slot in groups {
      @add(slot, Mention { line: at, value: Value.of(word), certainty })
    }

    if variable_codes.begins_at(line, position) { @add_variable_code(at) }

    // "G81 G0" may drill.
    if groups.has(:cycle) { names_cycle = true }
    if (word == "G80" or groups.has(:motion)) and not names_cycle {
      @add(:cycle, Mention { line: at, value: :unset, certainty })
    }
  }
}

// It may be any code. Which one, and any that comes before it on its line, is among the `choices`.
fn Mentions.add_variable_code(edit self, at: Int) {
  value = Value.of(variable_codes.any_code)
  for slot in scale_modes {
    if @get(slot).last()?.line == at { _ = @by_slot[Int(slot)].pop() }
    @add(slot, Mention { line: at, value, certainty: :doubtful })
  }
}

// If a line gives a slot two values, the last holds.
fn Mentions.add(edit self, slot: Slot, take mention: Mention) {
  if mention.certainty is not :sure { @unsure_lines.add(mention.line) }
  if mention.value is :formula(text) { @formulas.push((mention.line, text.value)) }
  edit earlier = @by_slot[Int(slot)]
  if earlier.last()?.line == mention.line {
    _ = earlier.pop()
    if mention.certainty is :doubtful { mention.value = :mixed }
  }

  earlier.push(mention)
}

// The word or the formula by which a line gives this letter a value.
pub fn wording(letter: u8, line: Line) -> Text? {
  if not line.words.any(piece => piece[0] == letter) { return none }
  if line.is_readable() {
    line.words.last_where(word => word[0] == letter)
  } else {
    phrase_of(letter, line)
  }
}

fn value_of(letter: u8, written: [u8], line: Line) -> Value? {
  text = try wording(letter, line)

  // It would be compared again at every cut.
  if text.size > codes.longest_value { return :mixed }
  number = rewriting.spelling(written, text) else return :formula(Frozen.of(text))
  :word(Frozen.of(Word { shortest: text, number: Frozen.of(number) }))
}

const before_operand = ascii_set("=+-*/#[(")

// The part of a macro line that gives this letter its value, such as F80 or F[#1*2]. It's the whole
// line if that isn't clear.
fn phrase_of(letter: u8, line: Line) -> Text? {
  start = line.find_word(letter) else {
    whole = line.words.join("")
    return if whole.contains("THEN{Char(letter)}") { whole } else { none }
  }

  for at in start + 1..line.words.size {
    if line.words[at][0] == letter and line.is_word(at) { return line.words.join("") }
  }

  line.words[start..phrase_end(line, start)].join("")
}

// The position of the word that follows the one at `start`, or else the end of the line.
fn phrase_end(line: Line, start: Int) -> Int {
  var depth = 0
  for at in start + 1..line.words.size {
    (first, previous) = (line.words[at][0], line.words[at - 1])
    if first is '[' | '(' { depth += 1 }
    if first is ']' | ')' { depth -= 1 }

    // A comma begins a corner's size, as in ",R0.5".
    is_next_word = (first == ',' or (first.is_letter() and line.is_word(at)))
      and depth == 0
      and not before_operand.has(previous[previous.size - 1])
    if is_next_word { return at }
  }

  line.words.size
}
