// A model of a control, which really runs a program: it calls, jumps and loops, and notes each cut.
// It shares no code with the service, which has to judge a program without running it.
import random { Rng }
import ./changes
import ./verdict { Verdict }

// A line's words, or a whole macro statement as one word.
type Code = List<Text>

type Control {
  choices: Rng,  // decides each condition
  skips: Int,    // a bit for each skippable line that's reached, set to skip it
  next: Int = 0,
  callers: List<Int> = [],
  turns: Int = 0,
  place: [Int; 3] = [100; 3],
  is_incremental: Bool = false,
  motion: Text = "",
  cycle: Text = "",
  calls_after_moves: Bool = false,
  macro_depth: Int? = none,  // how many callers were waiting when G66's macro was called
  feed: Text = "",
  cuts: List<Text> = [],
  feeds: List<Text> = [],  // at each line that has a position
  pitches: List<Text> = [],
}

fn run(program: [Code], way: Int) -> Control {
  var control = Control { choices: random.new(way), skips: way }
  while control.next < program.size and control.turns < 12 {
    line = program[control.next]
    control.next += 1
    if line.has("/") and control.skips_line() { continue }
    for word in line { control.set_mode(word) }
    has_moved = control.move(line)
    for word in line { control.steer(program, word) }
    if has_moved and control.calls_after_moves and control.macro_depth is none {
      control.cuts.push("macro")
      control.macro_depth = control.callers.size
      control.call(program, "O3")
    }
  }

  control
}

fn Control.skips_line(edit self) -> Bool {
  is_skipped = @skips % 2 == 1
  @skips /= 2
  is_skipped
}

fn Control.set_mode(edit self, word: Str) {
  match word {
    "G0" | "G1" => {
      @motion = word
      @cycle = ""
    }
    "G80" => @cycle = ""
    "G81" | "G84" => @cycle = word
    "G90" | "G91" => @is_incremental = word == "G91"
    "G66 P3" | "G67" => @calls_after_moves = word != "G67"
    "F1" | "F2" => @feed = word
    else => {}
  }
}

// Returns whether the line has a position.
fn Control.move(edit self, line: Code) -> Bool {
  from = copy @place
  var has_position = false
  for word in line {
    axis = "XYC".find(word[0]) else continue
    number = word[1..].to_int() else panic("the model's positions are whole numbers")
    @place[axis] = if @is_incremental { @place[axis] + number } else { number }
    has_position = true
  }

  if has_position and not @cycle.is_empty() {
    @cuts.push("{@cycle} {@place}")
  } else if @place != from {
    @cuts.push("{@motion} {@place}")
  }

  if has_position { @feeds.push(@feed) }
  if has_position and @cycle == "G84" { @pitches.push(@feed) }
  has_position
}

fn is_loop_end(line: Code) -> Bool { line.any(word => word is "WHILE [#1 LT 3] DO 1" | "END 1") }

// A control stops if it can't find a target, or the other end of a loop.
fn Control.steer(edit self, program: [Code], word: Str) {
  match word {
    "M98 P1" => @call(program, "O1")
    "M98 P2" | "G65 P2" => @call(program, "O2")
    "M97 P5" => @call(program, "N5")
    "GOTO 5" | "M99 P5" => @go_to(program, "N5")
    "IF [#1 GT 0] GOTO 5" => if @choices.chance(0.5) { @go_to(program, "N5") }
    "WHILE [#1 LT 3] DO 1" => if @choices.chance(0.5) {
      end = program[@next..].find_where(is_loop_end).map(at => @next + at)
      @next = if end is some(at) and program[at] == ["END 1"] { at + 1 } else { program.size }
    }
    "END 1" => {
      start = program[..@next - 1].find_last_where(is_loop_end)
      @next = if start is some(at) and program[at] != ["END 1"] { at } else { program.size }
      @turns += 1
    }
    "M99" => {
      @next = @callers.pop() else 0  // A main program starts again.
      @turns += 1
      if @macro_depth == @callers.size { @macro_depth = none }
    }
    "M30" => @next = program.size
    else => {}
  }
}

fn Control.call(edit self, program: [Code], target: Str) {
  @callers.push(@next)
  @go_to(program, target)
}

fn Control.go_to(edit self, program: [Code], target: Str) {
  @next = program.find_where(line => line.has(target)) else program.size
  @turns += 1
}

fn written(program: [Code]) -> Text { program.map(line => line.join(" ")).join("\n") }

fn code_of(line: Str) -> Code { line.split('_').map(word => copy word) }

// Draws lines from only a few of the samples, so that they often repeat and meet. In a sample, an
// underscore separates the words.
fn draw_programs(edit rng: Rng, samples: [Str]) -> List<Code> {
  few = rng.sample(samples, 5) + ["X1", "X1", "X1_Y1", "X2_Y1"]
  var lines = List<Code>()
  for number in 1..=rng.between(1, 3) {
    lines.push(["O{number}"])
    for _ in 0..rng.between(2, 7) { lines.push(code_of(few[rng.below(few.size)])) }
    lines.push([if number == 1 and rng.chance(0.8) { "M30" } else { "M99" }])
  }

  lines
}

// The program without each of its lines in turn, and without each of its words.
fn omissions(program: [Code]) -> List<List<Code>> {
  var all = List<List<Code>>()
  for at, line in program {
    all.push(program[..at] + program[at + 1..])
    if line.size == 1 { continue }
    for word in 0..line.size {
      var shorter = copy program
      shorter[at].remove(word)
      all.push(shorter)
    }
  }

  all
}

fn expect_verdict(approved: [Code], returned: [Code], expected: Verdict) {
  (one, other) = (written(approved), written(returned))
  both_ways = (verdict.of_files(one, other), verdict.of_files(other, one))
  if both_ways != (expected, expected) {
    Log.line("{one.replace("\n", "|")} against {other.replace("\n", "|")}")
  }

  expect both_ways == (expected, expected)
}

const modes_and_jumps: [Str] = [
  "G0",
  "G1_X1",
  "G90",
  "G90_X1",
  "G91",
  "G91_X1",
  "G80",
  "G81",
  "G81_X1",
  "G84_X1",
  "G66 P3",
  "G67",
  "M98 P1",
  "M98 P2",
  "G65 P2",
  "M97 P5",
  "N5",
  "N5_X1",
  "GOTO 5",
  "M99 P5",
  "IF [#1 GT 0] GOTO 5",
  "WHILE [#1 LT 3] DO 1",
  "END 1",
  "#1=2",
  "/_X2",
  "/_G90",
  "/_G91",
  "/_G1",
  "/_G80",
  "/_G81",
  "/_G66 P3",
  "/_G67",
  "/_M98 P2",
  "/_M30",
  "/_M99",
]

test "an edit that drops, adds or moves a cut is quarantined, however the lines run" (seed: u32) {
  var rng = random.new(seed)
  for _ in 0..20 {
    full = draw_programs(edit rng, modes_and_jumps)
    cuts = List.filled_by(4, way => run(full, way).cuts)
    for short in omissions(full) {
      if List.filled_by(4, way => run(short, way).cuts) != cuts {
        expect_verdict(full, short, :shape)
      }
    }
  }
}

test "the worst change that's listed for any omission is its verdict" (seed: u32) {
  var rng = random.new(seed)
  full = draw_programs(edit rng, modes_and_jumps).map(line => {
    if line.has("X1") and rng.chance(0.5) { line + code_of("F1_M8") } else { copy line }
  })

  for short in omissions(full) {
    (one, other) = (written(full), written(short))
    expect changes.between(one, other).first()?.kind.name == verdict.of_files(one, other).name
    expect changes.between(other, one).first()?.kind.name == verdict.of_files(other, one).name
  }
}

const values_and_asides: [Str] = [
  "G1_F1_X1_C1", "G0_X2_C1", "F2_X1", "/_M8", "/_X2", "/_C1", "/_G1_F1", "/_G0", "/_F2", "#1=2",
  "#999=[#1+2]", "G43_H1",
]

type Sample = Int where 0 <= it < values_and_asides.size

// Three lines can be skipped in eight ways.
fn runs(program: [Code]) -> List<Control> { List.filled_by(8, way => run(program, way)) }

test "a value can be left out just if it's in force whichever lines are skipped" (
  picks: [Sample; 3],
) {
  before = [code_of("G1_F1_X1_C1")] + picks.map(at => code_of(values_and_asides[at]))
  short = before + [code_of("Y9")]
  for word in ["G0", "G1", "F1", "F2", "X1", "X2", "C1"] {
    full = before + [code_of("{word}_Y9")]
    expected = if runs(full).map(it => it.cuts) != runs(short).map(it => it.cuts) {
      Verdict.shape
    } else if runs(full).map(it => it.feeds) != runs(short).map(it => it.feeds) {
      :speed
    } else {
      :cosmetic
    }

    expect_verdict(full, short, expected)
  }
}

test "a changed feed is a shape change just if it can reach a tap" (picks: [Sample; 3]) {
  rest = picks.map(at => code_of(values_and_asides[at])) + [code_of("G84_Y9")]
  (slow, fast) = ([code_of("F1_Y1")] + rest, [code_of("F2_Y1")] + rest)
  has_same_pitch = runs(slow).map(it => it.pitches) == runs(fast).map(it => it.pitches)
  expect_verdict(slow, fast, if has_same_pitch { :speed } else { :shape })
}
