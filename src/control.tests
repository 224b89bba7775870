// A model of a control, which really runs a program: it calls, jumps and loops, and notes each cut.
// It shares no code with the service, which has to judge a program without running it.
import random { Rng }
import ./verdict { Verdict }

// A line's words, or a whole macro statement as one word.
type Code = List<Text>

type Control {
  choices: Rng,  // decides each condition
  next: Int = 0,
  callers: List<Int> = [],
  turns: Int = 0,
  place: [Int; 2] = [100, 100],
  is_incremental: Bool = false,
  motion: Text = "",
  cycle: Text = "",
  calls_after_moves: Bool = false,
  macro_depth: Int? = none,  // how many callers were waiting when G66's macro was called
  cuts: List<Text> = [],
}

fn run(program: [Code], seed: Int) -> Control {
  var control = Control { choices: random.new(seed) }
  while control.next < program.size and control.turns < 12 {
    line = program[control.next]
    control.next += 1
    for word in line { control.set_mode(word) }
    has_moved = control.move(line)
    for word in line { control.steer(program, word) }
    if has_moved and control.calls_after_moves and control.macro_depth is none {
      control.cuts.push("macro")
      control.macro_depth = control.callers.size
      control.call(program, "O3")
    }
  }

  control
}

fn Control.set_mode(edit self, word: Str) {
  match word {
    "G0" | "G1" => {
      @motion = word
      @cycle = ""
    }
    "G80" => @cycle = ""
    "G81" | "G84" => @cycle = word
    "G90" | "G91" => @is_incremental = word == "G91"
    "G66 P3" | "G67" => @calls_after_moves = word != "G67"
    else => {}
  }
}

// Returns whether the line has a position.
fn Control.move(edit self, line: Code) -> Bool {
  from = copy @place
  var has_position = false
  for word in line {
    axis = "XY".find(word[0]) else continue
    number = word[1..].to_int() else panic("the model's positions are whole numbers")
    @place[axis] = if @is_incremental { @place[axis] + number } else { number }
    has_position = true
  }

  if has_position and not @cycle.is_empty() {
    @cuts.push("{@cycle} {@place[0]} {@place[1]}")
  } else if @place != from {
    @cuts.push("{@motion} {@place[0]} {@place[1]}")
  }

  has_position
}

fn is_loop_end(line: Code) -> Bool { line.any(word => word is "WHILE [#1 LT 3] DO 1" | "END 1") }

// A control stops if it can't find a target, or the other end of a loop.
fn Control.steer(edit self, program: [Code], word: Str) {
  match word {
    "M98 P1" => @call(program, "O1")
    "M98 P2" | "G65 P2" => @call(program, "O2")
    "M97 P5" => @call(program, "N5")
    "GOTO 5" | "M99 P5" => @go_to(program, "N5")
    "IF [#1 GT 0] GOTO 5" => if @choices.chance(0.5) { @go_to(program, "N5") }
    "WHILE [#1 LT 3] DO 1" => if @choices.chance(0.5) {
      end = program[@next..].find_where(is_loop_end).map(at => @next + at)
      @next = if end is some(at) and program[at] == ["END 1"] { at + 1 } else { program.size }
    }
    "END 1" => {
      start = program[..@next - 1].find_last_where(is_loop_end)
      @next = if start is some(at) and program[at] != ["END 1"] { at } else { program.size }
      @turns += 1
    }
    "M99" => {
      @next = @callers.pop() else 0  // A main program starts again.
      @turns += 1
      if @macro_depth == @callers.size { @macro_depth = none }
    }
    "M30" => @next = program.size
    else => {}
  }
}

fn Control.call(edit self, program: [Code], target: Str) {
  @callers.push(@next)
  @go_to(program, target)
}

fn Control.go_to(edit self, program: [Code], target: Str) {
  @next = program.find_where(line => line.has(target)) else program.size
  @turns += 1
}

fn written(program: [Code]) -> Text { program.map(line => line.join(" ")).join("\n") }

fn code_of(line: Str) -> Code { line.split('_').map(word => copy word) }

// Draws lines from only a few of the samples, so that they often repeat and meet. In a sample, an
// underscore separates the words.
fn draw_programs(edit rng: Rng, samples: [Str]) -> List<Code> {
  few = rng.sample(samples, 5) + ["X1", "X1", "X1_Y1", "X2_Y1"]
  var lines = List<Code>()
  for number in 1..=rng.between(1, 3) {
    lines.push(["O{number}"])
    for _ in 0..rng.between(2, 7) { lines.push(code_of(few[rng.below(few.size)])) }
    lines.push([if number == 1 and rng.chance(0.8) { "M30" } else { "M99" }])
  }

  lines
}

// The program without each of its lines in turn, and without each of its words.
fn omissions(program: [Code]) -> List<List<Code>> {
  var all = List<List<Code>>()
  for at, line in program {
    all.push(program[..at] + program[at + 1..])
    if line.size == 1 { continue }
    for word in 0..line.size {
      var shorter = copy program
      shorter[at].remove(word)
      all.push(shorter)
    }
  }

  all
}

fn expect_verdict(approved: [Code], returned: [Code], expected: Verdict) {
  (one, other) = (written(approved), written(returned))
  both_ways = (verdict.of_files(one, other), verdict.of_files(other, one))
  if both_ways != (expected, expected) {
    Log.line("{one.replace("\n", "|")} against {other.replace("\n", "|")}")
  }

  expect both_ways == (expected, expected)
}

const modes_and_jumps: [Str] = [
  "G0",
  "G1_X1",
  "G90",
  "G90_X1",
  "G91",
  "G91_X1",
  "G80",
  "G81",
  "G81_X1",
  "G84_X1",
  "G66 P3",
  "G67",
  "M98 P1",
  "M98 P2",
  "G65 P2",
  "M97 P5",
  "N5",
  "N5_X1",
  "GOTO 5",
  "M99 P5",
  "IF [#1 GT 0] GOTO 5",
  "WHILE [#1 LT 3] DO 1",
  "END 1",
]

test "an edit that drops, adds or moves a cut is quarantined, however the lines run" (seed: u32) {
  var rng = random.new(seed)
  for _ in 0..20 {
    full = draw_programs(edit rng, modes_and_jumps)
    cuts = List.filled_by(4, way => run(full, way).cuts)
    for short in omissions(full) {
      if List.filled_by(4, way => run(short, way).cuts) != cuts {
        expect_verdict(full, short, :shape)
      }
    }
  }
}
