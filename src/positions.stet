// Finds a program's moves, and where each one ends.
import ./blocks
import ./codes
import ./jumps
import ./mentions
import ./moves { Program, Step }
import ./slots { Slot }
import ./words { Line }

// The word that gives each of the `axes` its position, if any.
pub type Place = [Frozen<Text>?; 6]

const nowhere: Place = [none; 6]

// Which of its program's steps a move is, and where it ends.
pub data Move { step: Int, end: Place }

// A step's own values lapse at any doubt, even as a cycle begins, and holes that are far apart
// would then seem to be in one place. So here an axis keeps its position until the tool may have
// left it.
pub fn moves_of(program: Program, lines: [Line]) -> List<Move> {
  may_be_lathe = program.layout.may_be_lathe
  var found = List<Move>(), held = nowhere
  for at, step in program.steps {
    line = lines[line_run_by(step, lines) else continue]
    if is_move(line, step, may_be_lathe) {
      found.push(Move { step: at, end: follow(edit held, line, step, may_be_lathe) })
    }

    if not step.once.is_empty() and loses_position(line) { held = nowhere }
  }

  found
}

// The line whose words this step carries out, unless it's only for a tool or a jump's target.
pub fn line_run_by(step: Step, lines: [Line]) -> Int? {
  if step.kind is :tool_change | :end { return none }
  line = lines[step.line]
  only_marks_a_place = step.kind is :command
    and step.once is [word]
    and (line.label == word
      or line.words.all(piece => piece == "%")
      or (jumps.program_number(line) is not none and line.words[0] == word))
  if only_marks_a_place { none } else { step.line }
}

pub fn is_move(line: Line, step: Step, may_be_lathe: Bool) -> Bool {
  // These give a time or an offset by a position's letter.
  stays_put = line.words.any(codes.stays_put) and not line.words.any(codes.is_motion)
  if stays_put or line.words.any(codes.takes_arguments) { return false }

  is_whole = blocks.is_compared_whole(line)
  letters = if is_whole { "UVWXYZABCIJKR" } else { "UVW" }
  has_letter = letters.bytes.any(letter => line.find_word(letter) is not none)
  has_letter or turns_c(line, may_be_lathe) or (step.kind is :move and not is_whole)
}

// On a lathe, an H turns C by an angle, unless another code takes it.
fn turns_c(line: Line, may_be_lathe: Bool) -> Bool {
  may_be_lathe
    and line.find_word('H') is not none
    and not line.words.any(word => codes.sets_tool_length(word) or word == "M98")
}

fn loses_position(line: Line) -> Bool {
  line.words.any(codes.goes_home) or jumps.leads_to_arrival(line)
}

// The letters that move an axis. A relative one moves it by a distance, even under G90.
table Mover | letter: u8 | axis: Slot | is_relative: Bool {
  x         | 'X'        | :x         | false
  y         | 'Y'        | :y         | false
  z         | 'Z'        | :z         | false
  a         | 'A'        | :a         | false
  b         | 'B'        | :b         | false
  c         | 'C'        | :c         | false
  u         | 'U'        | :x         | true
  v         | 'V'        | :y         | true
  w         | 'W'        | :z         | true
  h         | 'H'        | :c         | true
}

fn mover_of(piece: Str) -> Mover? { Mover.all.first_where(mover => mover.letter == piece[0]) }

// Returns where a move ends. A distance stands for a position, but doesn't outlast its line.
fn follow(edit held: Place, line: Line, step: Step, may_be_lathe: Bool) -> Place {
  is_distance = is_incremental(step)
  var end = if is_distance { nowhere } else { held }
  for mover in Mover.all {
    word = mentions.wording(mover.letter, line) else continue
    if mover is :h and not turns_c(line, may_be_lathe) { continue }
    axis = mover.axis
    shared = if step.values.holds(axis, word) { step.values.get(axis) } else { Frozen.of(word) }
    held[Int(axis)] = if is_distance or mover.is_relative { none } else { shared }
    end[Int(axis)] = shared
  }

  end
}

// Where G91 may be on, a position counts once and isn't among the values. A chamfer is both.
fn is_incremental(step: Step) -> Bool {
  step.values.holds(:distance, "G91")
    or step.implied.any(word => mover_of(word) is some(it) and step.values.get(it.axis) is none)
}
