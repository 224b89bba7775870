// A model of a control, which really runs a program: it calls, jumps and loops, and notes each cut.
// It shares no code with the service, which has to judge a program without running it.
import random { Rng }
import ./changes
import ./samples
import ./taking
import ./verdict { Verdict }

// A line's words, or a whole macro statement as one word.
type Code = List<Text>

// Where the machine's X, Y, Z and C are, whatever the units and offsets.
type Place = [Int; 4]

const home: Place = [100; 4]

type Control {
  choices: Rng,    // decides each condition
  skips: Int,      // a bit for each skippable line that's reached, set to skip it
  is_lathe: Bool,  // whether a C is a chamfer, except under G0
  next: Int = 0,
  callers: List<Int> = [],
  turns: Int = 0,
  place: Place = home,
  unit: Int = 1,
  work_offset: Int = 0,
  rotation: Int = 0,  // stands for how far G68 displaces each position
  local_offset: Place = [0; 4],
  tool_length: Int = 0,
  is_incremental: Bool = false,
  motion: Text = "",
  cycle: Text = "",
  plane: Text = "",
  calls_after_moves: Bool = false,
  macro_depth: Int? = none,      // how many callers were waiting when G66's macro was called
  profile_start: Place? = none,  // where G70 or G71 goes back to after its last line
  after_profile: Int? = none,    // the line that follows G70
  tool: Text = "",
  feed: Text = "",
  feed_mode: Text = "",
  iso_feed_mode: Text = "",
  spindle_mode: Text = "",
  code: Text = "",  // the number in #9
  spindle: Text = "",
  cuts: List<Text> = [],
  speeds: List<Text> = [],   // at each cut
  pitches: List<Text> = [],  // the speeds at each cut of a thread
  loaded: Text = "",         // the tool at the last M6
  visits: List<Visit> = [],
}

// One run of one line.
data Visit {
  line: Int,
  is_cut: Bool,
  tool: Text,
  feed_mode: Text,
  scale: Text,  // all the modes that say what its speeds mean
  speeds: [Text; 2],
}

fn run(program: [Code], way: Int) -> Control {
  is_lathe = not program.any(line => line.any(word => word.starts_with("Y")))
  has_m6 = program.any(line => line.has("M6"))
  var control = Control { choices: random.new(way), skips: way, is_lathe }
  while control.next < program.size and control.turns < 12 {
    line = program[control.next]
    control.next += 1
    if line.has("/") and control.skips_line() { continue }
    for word in line { control.set_mode(word) }
    if line.has("M6") { control.loaded = control.tool }
    earlier_cuts = control.cuts.size
    has_moved = control.move(line)
    control.visits.push(Visit {
      line: control.next - 1,
      is_cut: control.cuts[earlier_cuts..].any(cut => not cut.starts_with("G0")),
      tool: if has_m6 { control.loaded } else { control.tool },
      feed_mode: control.feed_mode,
      scale: "{control.unit} {control.feed_mode} {control.iso_feed_mode} {control.spindle_mode}",
      speeds: [control.feed, control.spindle],
    })

    if line.has("N5") and control.profile_start.take() is some(start) {
      control.place = start
      control.next = control.after_profile.take() else control.next
    }

    for word in line { control.steer(program, word) }
    if has_moved and control.calls_after_moves and control.macro_depth is none {
      control.cuts.push("macro")
      control.macro_depth = control.callers.size
      control.call(program, "O3")
    }
  }

  control
}

fn Control.skips_line(edit self) -> Bool {
  is_skipped = @skips % 2 == 1
  @skips /= 2
  is_skipped
}

fn Control.set_mode(edit self, word: Str) {
  match word {
    "G0" | "G1" | "G2" | "G3" | "G33" => {
      @motion = word
      @cycle = ""
    }
    "G80" => @cycle = ""
    "G81" | "G83" | "G84" => @cycle = word
    "G17" | "G18" => @plane = word
    "G20" | "G21" => @unit = if word == "G20" { 25 } else { 1 }
    "G54" | "G55" => @work_offset = if word == "G55" { 1_000 } else { 0 }
    "G54.1 P1" | "G54 P1" => @work_offset = 2_000
    "G54.1 P2" => @work_offset = 4_000
    "G68 R30" | "G69" => @rotation = if word == "G69" { 0 } else { 10_000 }
    "G10 L2 P1 X3" => @work_offset = 3_000
    "G43" | "G49" => @tool_length = if word == "G43" { 300 } else { 0 }
    "G90" | "G91" => @is_incremental = word == "G91"
    "G98" | "G99" => @feed_mode = word
    "G94" | "G95" => @iso_feed_mode = word
    "G96" | "G97" => @spindle_mode = word
    "G#9" | "g[#9]" => @set_mode("G{@code}")
    _ if word.starts_with("#9=") => @code = word[3..]
    "G66 P3" | "G67" => @calls_after_moves = word != "G67"
    "T1" | "T2" => @tool = word
    "F1" | "F2" | "F#1" => @feed = word
    "S1" | "S2" | "S#1" => @spindle = word
    else => {}
  }
}

// #1 always holds 7.
fn number_of(word: Str) -> Int {
  word[1..].replace("#1", "7").to_int() else panic("the model's positions are whole numbers")
}

// Returns whether the line has a position.
fn Control.move(edit self, line: Code) -> Bool {
  if line.has("G4") { return false }
  from = copy @place
  var has_position = false
  for word in line {
    if word.starts_with("WHILE") { continue }
    if word.starts_with("C") and @is_lathe and @motion != "G0" {
      @cut("chamfer {word}")
      continue
    }

    axis = ("XYZCUVW".find(word[0]) else continue) % 4
    length = number_of(word) * @unit
    if line.has("G52") {
      @local_offset[axis] = length
      continue
    }

    is_distance = @is_incremental or "UVW".has(word[0])
    start = if line.has("G53") { 0 } else if is_distance { @place[axis] } else { @origin(axis) }
    @place[axis] = start + length
    has_position = true
  }

  arc = line.filter(word => word is "I1" | "I2" | "R1").join("")
  if has_position and not @cycle.is_empty() {
    @cut(@cycle)
  } else if @motion is "G2" | "G3" and not arc.is_empty() {
    @cut("{@motion} {@plane} {arc} {@unit}")
  } else if @place != from {
    @cut(@motion)
  }

  has_position
}

fn Control.origin(self, axis: Int) -> Int {
  @work_offset + @rotation + @local_offset[axis] + if axis == 2 { @tool_length } else { 0 }
}

fn Control.cut(edit self, how: Str) {
  @cuts.push("{how} {@tool} {@place}")
  @speeds.push("{@feed} {@spindle}")
  if how is "G33" | "G84" { @pitches.push("{@feed} {@spindle}") }
}

fn is_loop_end(line: Code) -> Bool { line.any(word => word is "WHILE [#1 LT 3] DO 1" | "END 1") }

// A control stops if it can't find a target, or the other end of a loop.
fn Control.steer(edit self, program: [Code], word: Str) {
  match word {
    "M98 P1" => @call(program, "O1")
    "M98 P2" | "M198 P2" | "G65 P2" | "G65 P2 M2" => @call(program, "O2")
    "M97 P5" => @call(program, "N5")
    "G70 P5 Q5" | "G71 P5 Q5" => {
      @profile_start = @place
      if word.starts_with("G70") { @after_profile = @next }
      @go_to(program, "N5")
    }
    "GOTO 5" | "M99 P5" => @go_to(program, "N5")
    "IF [#1 GT 0] GOTO 5" => if @choices.chance(0.5) { @go_to(program, "N5") }
    "IF [#9 MOD 2 EQ 0] GOTO 5" => if @code.to_int() is some(code) and code % 2 == 0 {
      @go_to(program, "N5")
    }
    "WHILE [#1 LT 3] DO 1" => if @choices.chance(0.5) {
      end = program[@next..].find_where(is_loop_end).map(at => @next + at)
      @next = if end is some(at) and program[at] == ["END 1"] { at + 1 } else { program.size }
    }
    "END 1" => {
      start = program[..@next - 1].find_last_where(is_loop_end)
      @next = if start is some(at) and program[at] != ["END 1"] { at } else { program.size }
      @turns += 1
    }
    "M99" => {
      @next = @callers.pop() else 0  // A main program starts again.
      @turns += 1
      if @macro_depth == @callers.size { @macro_depth = none }
    }
    "M2" | "M30" => @next = program.size
    "G28" | "G30" | "M0" | "M6" => {
      @place = home
      @cuts.push("{word} {@tool}")
    }
    else => {}
  }
}

fn Control.call(edit self, program: [Code], target: Str) {
  @callers.push(@next)
  @go_to(program, target)
}

fn Control.go_to(edit self, program: [Code], target: Str) {
  @next = program.find_where(line => line.has(target)) else program.size
  @turns += 1
}

fn written(program: [Code]) -> Text { program.map(line => line.join(" ")).join("\n") }

fn code_of(line: Str) -> Code { line.split('_').map(word => copy word) }

// Draws lines from only a few of the samples, so that they often repeat and meet. In a sample, an
// underscore separates the words.
fn draw_programs(edit rng: Rng, samples: [Str]) -> List<Code> {
  few = rng.sample(samples, 5) + ["X1", "X1", "X1_Y1", "X2_Y1"]
  var lines = List<Code>()
  for number in 1..=rng.between(1, 3) {
    lines.push(["O{number}"])
    for _ in 0..rng.between(2, 7) { lines.push(code_of(few[rng.below(few.size)])) }
    lines.push([if number == 1 and rng.chance(0.8) { "M30" } else { "M99" }])
  }

  lines
}

// The program without each of its lines in turn, and without each of its words.
fn omissions(program: [Code]) -> List<List<Code>> {
  var all = List<List<Code>>()
  for at, line in program {
    all.push(program[..at] + program[at + 1..])
    if line.size == 1 { continue }
    for word in 0..line.size {
      var shorter = copy program
      shorter[at].remove(word)
      all.push(shorter)
    }
  }

  all
}

fn expect_verdict(approved: [Code], returned: [Code], expected: Verdict) {
  (one, other) = (written(approved), written(returned))
  both_ways = (verdict.of_files(one, other), verdict.of_files(other, one))
  if both_ways != (expected, expected) {
    Log.line("{samples.of_file(one)} against {samples.of_file(other)}")
  }

  expect both_ways == (expected, expected)
}

const modes_and_jumps: [Str] = [
  "G0",
  "G1_X1",
  "G90",
  "G90_X1",
  "G91",
  "G91_X1",
  "G80",
  "G81",
  "G81_X1",
  "G84_X1",
  "G66 P3",
  "G67",
  "M98 P1",
  "M98 P2",
  "G65 P2",
  "M97 P5",
  "N5",
  "N5_X1",
  "GOTO 5",
  "M99 P5",
  "IF [#1 GT 0] GOTO 5",
  "WHILE [#1 LT 3] DO 1",
  "END 1",
  "#1=2",
  "/_X2",
  "/_G90",
  "/_G91",
  "/_G1",
  "/_G80",
  "/_G81",
  "/_G66 P3",
  "/_G67",
  "/_M98 P2",
  "/_M30",
  "/_M99",
]

test "an edit that drops, adds or moves a cut is quarantined, however the lines run" (seed: u32) {
  var rng = random.new(seed)
  for _ in 0..20 {
    full = draw_programs(edit rng, modes_and_jumps)
    cuts = List.filled_by(4, way => run(full, way).cuts)
    for short in omissions(full) {
      if List.filled_by(4, way => run(short, way).cuts) != cuts {
        expect_verdict(full, short, :shape)
      }
    }
  }
}

const machining: [Str] = [
  "Z1", "X1_Z1", "Y1_Z2", "U1", "V1", "W1", "T1", "T1_X1", "T2_M6", "S1", "S1_F1_X2", "S2_Z1",
  "F2_X1", "G1_Z1", "G2_X1_I1", "G3_X2_R1", "I1", "G17", "G18", "G20", "G21", "G21_X1", "G54",
  "G55", "G55_X1", "G43_H1", "G43_H1_Z1", "G49", "G52_X1", "G53_X1", "G10 L2 P1 X3", "G28_Z1",
  "G30_X1", "M0", "G4_X1", "G33_Z1", "G83_Z1", "Z#1", "G1_X2_C2", "G1_Z1_C2", "G0_C1",
]

const detours: [Str] = [
  "M98 P2",
  "M198 P2",
  "G65 P2",
  "G66 P3",
  "M97 P5",
  "IF [#1 GT 0] GOTO 5",
  "/_M98 P2",
  "/_M2",
  "G65 P2 M2",
  "G70 P5 Q5",
  "G71 P5 Q5",
]

// Draws programs in which a few kinds of machining meet calls, jumps and skippable lines.
fn draw_machining(edit rng: Rng) -> List<Code> {
  few = rng.sample(machining + mixed_lines, 3)
    + rng.sample(modes_and_jumps, 1)
    + rng.sample(detours, 1)
  var lines = draw_programs(edit rng, few)
  target = rng.below(lines.size)
  for at, edit line in lines {
    if line[0][0] is 'O' | 'N' | '/' or line[0] is "M30" | "M99" { continue }
    if at == target { line.insert(0, "N5") }
    if rng.chance(0.15) { line.insert(0, "/") }
  }

  lines
}

const swaps: [(Str, Str)] = [
  ("X1", "X2"),
  ("Y1", "Y2"),
  ("Z1", "Z2"),
  ("T1", "T2"),
  ("F1", "F2"),
  ("S1", "S2"),
  ("I1", "I2"),
  ("G2", "G3"),
  ("G17", "G18"),
  ("G20", "G21"),
  ("G54", "G55"),
  ("G90", "G91"),
]

// The omissions, and the program with each word changed in turn, and each line moved up by one.
fn small_edits(program: [Code]) -> List<List<Code>> {
  var all = omissions(program)
  for at, line in program {
    for (one, other) in swaps {
      word = line.find_where(it => it == one or it == other) else continue
      var changed = copy program
      changed[at][word] = if line[word] == one { other } else { one }
      all.push(changed)
    }

    if at == 0 or line == program[at - 1] { continue }
    var moved = copy program
    moved.swap(at - 1, at)
    all.push(moved)
  }

  all
}

test "no edit that changes a cut or its speed is missed, with tools, arcs, units and offsets" (
  seed: u32,
) {
  var rng = random.new(seed)
  for _ in 0..10 {
    approved = draw_machining(edit rng)
    before = List.filled_by(4, way => run(approved, way))
    for returned in small_edits(approved) {
      after = List.filled_by(4, way => run(returned, way))
      if before.map(it => it.cuts) != after.map(it => it.cuts) {
        expect_verdict(approved, returned, :shape)
      } else if before.map(it => it.speeds) != after.map(it => it.speeds) {
        expect verdict.of_files(written(approved), written(returned)) is :speed | :shape
      }
    }
  }
}

// Lines that have a variable, a code that the service doesn't know, or two words that pull
// different ways.
const mixed_lines: [Str] = [
  "G90_X#1", "G91_X#1", "G0_Z#1", "G80_Z#1", "G81_Z#1", "X1_U1", "Z1_W1", "G43_H1_Z1_W1", "G81_G80",
  "G80_G81", "G81_G0_X1", "G0_G81_X1", "G69", "G69_G0", "G0_G69", "G54.1 P1_G0", "G54 P1_X1",
  "G54.1 P2_X1", "G54_G54.1 P1", "G54.1 P1_G54", "G68 R30",
]

const modal_moves: [Str] = ["X1", "Z1", "G0_X1", "G81", "G81_X1", "G90_X1", "G91_X1", "G54_X1"]

test "no edit that changes a cut is missed on either side of a mixed line" {
  for first in modal_moves {
    for last in modal_moves {
      programs = mixed_lines.map(line => [first, line, last].map(code_of))
      for approved in programs {
        for returned in small_edits(approved) + programs {
          if run(approved, 0).cuts != run(returned, 0).cuts {
            expect_verdict(approved, returned, :shape)
          }
        }
      }
    }
  }
}

// Each reaches its two ? lines from elsewhere, after the ! line has run.
const round_trips: [Str] = [
  "N5|?|?|!|GOTO 5",
  "N5|?|?|!|M99 P5",
  "!|M97 P5|G90_G1|M30|N5|?|?|M99",
  "!|M198 P2|G90_G1|M2|O2|?|?|M99",
  "?|/_M98 P2|?|M30|O2|!|M99",
  "WHILE [#1 LT 3] DO 1|?|?|!|END 1",
  "?|?|!|M99",
  "?|G70 P5 Q5|G1|?|Y9|M30|N5_!",
]

// Drawn programs seldom have a mode, a jump and its target all in the right order.
test "no omitted cut is missed, for each kind of line after each kind of jump" {
  (trip, mode) = (each(round_trips), each("G91", "G81", "G20", "G55", "T2"))
  for line in machining + mixed_lines {
    full = trip.replace("?", line).replace("!", mode).split('|').map(code_of)
    cuts = runs(full).map(it => it.cuts)
    for short in omissions(full) {
      if runs(short).map(it => it.cuts) != cuts { expect_verdict(full, short, :shape) }
    }
  }
}

test "the worst change that's listed for any small edit is its verdict" (seed: u32) {
  var rng = random.new(seed)
  approved = draw_machining(edit rng)
  for returned in small_edits(approved) {
    (one, other) = (written(approved), written(returned))
    expect changes.between(one, other).first()?.kind.name == verdict.of_files(one, other).name
  }
}

test "comments, zeros and unused line numbers are cosmetic, however the lines run" (seed: u32) {
  var rng = random.new(seed)
  for _ in 0..10 {
    approved = draw_machining(edit rng)
    var returned = List<Code>()
    for at, line in approved {
      var padded = line.map(word => if word == "/" { "/" } else { "{word}.00 (G91 M99)" })
      if not line.has("N5") {
        padded.insert(if line[0] == "/" { 1 } else { 0 }, "N{100 + at}")
      }

      returned.push(["(X{at})"])
      returned.push(padded)
    }

    expect_verdict(approved, returned, :cosmetic)
  }
}

test "the worst change that's listed for any omission is its verdict" (seed: u32) {
  var rng = random.new(seed)
  full = draw_programs(edit rng, modes_and_jumps).map(line => {
    if line.has("X1") and rng.chance(0.5) { line + code_of("F1_M8") } else { copy line }
  })

  for short in omissions(full) {
    (one, other) = (written(full), written(short))
    expect changes.between(one, other).first()?.kind.name == verdict.of_files(one, other).name
    expect changes.between(other, one).first()?.kind.name == verdict.of_files(other, one).name
  }
}

const values_and_asides: [Str] = [
  "G1_F1_X1_C1", "G0_X2_C1", "F2_X1", "/_M8", "/_X2", "/_C1", "/_G1_F1", "/_G0", "/_F2", "#1=2",
  "#999=[#1+2]", "G43_H1",
]

type Sample = Int where 0 <= it < values_and_asides.size

// Three lines can be skipped in eight ways.
fn runs(program: [Code]) -> List<Control> { List.filled_by(8, way => run(program, way)) }

// Each of these words can be left out of one more move just if that changes none of the runs.
fn expect_exact_omissions(before: [Code], words: Str) {
  short = before + [code_of("Y9")]
  for word in words.words() {
    full = before + [code_of("{word}_Y9")]
    expected = if runs(full).map(it => it.cuts) != runs(short).map(it => it.cuts) {
      Verdict.shape
    } else if runs(full).map(it => it.speeds) != runs(short).map(it => it.speeds) {
      :speed
    } else {
      :cosmetic
    }

    expect_verdict(full, short, expected)
  }
}

test "a value can be left out just if it's in force whichever lines are skipped" (
  picks: [Sample; 3],
) {
  before = [code_of("G1_F1_X1_C1")] + picks.map(at => code_of(values_and_asides[at]))
  expect_exact_omissions(before, "G0 G1 F1 F2 X1 X2 C1")
}

const turning: [Str] = [
  "G0", "G1", "G2_X2_I1", "X3_C1", "Z1_C2", "/_G0", "/_G1", "/_Z2_C1", "Z#1", "G1_Z#1", "#1=2",
  "G91", "G55", "M98 P2", "N5", "Y1",
]

test "no chamfer can be dropped, whatever comes before it" {
  (first, second) = (each("G0_X1_C1", "G1_X1_C1"), each(turning))
  for third in turning {
    for last in ["C1", "Z9_C1", "Z9_C1_M8"] {
      program = "{first}|{second}|{third}|?|IF [#1 GT 0] GOTO 5|M30|O2|G1|M99"
      full = program.replace("?", last).split('|').map(code_of)
      var short = copy full
      short[3].retain(word => word != "C1")
      if runs(full).map(chamfers) != runs(short).map(chamfers) {
        expect_verdict(full, short, :shape)
      }
    }
  }
}

fn chamfers(control: Control) -> List<Text> {
  control.cuts.filter(cut => cut.starts_with("chamfer"))
}

// The service adds up no distances, so the W is too long to land on another of these positions.
const tools_and_frames: [Str] = [
  "X1_Z1", "Z2", "W5", "T1_S1", "T2", "S2", "M6", "G2_X2_I1", "G20", "G55", "G28", "G4_X2",
]

type Setting = Int where 0 <= it < tools_and_frames.size

test "the same goes for Z, the tool and the spindle's speed, past arcs, units and offsets" (
  picks: [(Setting, Bool); 3],
) {
  lines = picks.map(((at, is_skippable)) => {
    code_of("{if is_skippable { "/_" } else { "" }}{tools_and_frames[at]}")
  })

  expect_exact_omissions(
    [code_of("G21_G54_G1_T1_S1_X1_Z1")] + lines,
    "X1 X2 Z1 Z2 T1 T2 S1 S2 G1 G2 G20 G21 G54 G55",
  )
}

test "the same goes for positions and modes, past G54.1 and G69" {
  line = each("G54.1 P2", "G54.1 P2_X1", "G0_G54.1 P2_X2_Z1", "G54.1 P2_G0_Z2", "G69", "G69_G0")
  before = ["G68 R30", "G21_G54_G1_T1_S1_X1_Z1", "{each("", "/_")}{line}", each("M8", "Z1", "X2")]
  expect_exact_omissions(before.map(it => code_of(it)), "X1 X2 Z1 Z2 T1 S1 G0 G1 G21 G54")
}

test "a changed feed is a shape change just if it can reach a tap" (picks: [Sample; 3]) {
  rest = picks.map(at => code_of(values_and_asides[at])) + [code_of("G84_Y9")]
  (slow, fast) = ([code_of("F1_Y1")] + rest, [code_of("F2_Y1")] + rest)
  has_same_pitch = runs(slow).map(it => it.pitches) == runs(fast).map(it => it.pitches)
  expect_verdict(slow, fast, if has_same_pitch { :speed } else { :shape })
}

// In each, the ? line can run with the speeds of the ! line.
const ways_to_tap: [Str] = [
  "!|N5|?|G80|IF [#1 GT 0] GOTO 5",
  "!|/_F2_S2|N5_?|G80|IF [#1 GT 0] GOTO 5",
  "N5|?|G80|!|GOTO 5",
  "!|WHILE [#1 LT 3] DO 1|?|G80|END 1",
  "WHILE [#1 LT 3] DO 1|?|G80|!|END 1",
  "!|M98 P2|M30|O2|?|G80|M99",
  "!_M98 P2|M30|O2_?|G80|M99",
  "!|/_G65 P2|M30|O2|/_F2_S2|?|G80|M99",
  "M98 P2|?|G80|M30|O2|!|M99",
  "!|G66 P3|X1|G67|M30|O3|?|G80|M99",
  "G66 P3|!|X1|G67|M30|O3|?|G80|M99",
  "G66 P3|M98 P2|G67|M30|O2|!|X1|?|G80|M99|O3|M99",
  "G70 P5 Q5|?|G80|M30|N5_!",
  "!|O2|?",
  "?|G80|!|M99",
]

test "wherever control goes, a changed speed is a shape change just if a tap doesn't name its own" {
  (way, tap) = (each(ways_to_tap), each("G84_Y9", "G84_Y9_F1", "G84_Y9_S1", "G84_Y9_F1_S1"))
  for speed in ["F", "S"] {
    (slow, fast) = at_two_speeds(way.replace("?", tap), speed)
    has_same_pitch = runs(slow).map(it => it.pitches) == runs(fast).map(it => it.pitches)
    expect has_same_pitch == tap.contains(speed)
    expect_verdict(slow, fast, if has_same_pitch { :speed } else { :shape })
  }
}

// The model takes no speed from a macro's argument, a limit on the spindle or a dwell's time.
const before_threads: [Str] = [
  "M8",
  "G1_X#1",
  "G10 L2 P1 X3",
  "#5221=3",
  "#1=2",
  "%",
  "G69",
  "G50",
  "F1",
  "S1_X2",
  "F1_X#1",
  "X#1_S1",
  "F#1",
  "S#1",
  "/_F1_S1",
  "/_X#1_F1_S1",
  "/_X#1",
  "G10 F1 S1",
  "G50 S9",
  "G4 F9",
  "IF [#1 GT 9] THEN F1 S1",
  "#5221=REF1+POS1",
]

// A program's two versions, with a 1 and then a 2 for the number of the speed that's at its !.
fn at_two_speeds(program: Str, speed: Str) -> (List<Code>, List<Code>) {
  (slow, fast) = (program.replace("!", "{speed}1"), program.replace("!", "{speed}2"))
  (slow.split('|').map(code_of), fast.split('|').map(code_of))
}

test "whatever lines come between, a changed speed is a shape change just if it reaches a thread" {
  (thread, speed) = (each("G84_Y9", "G33_Z#1"), each("F", "S"))
  for first in before_threads {
    for second in before_threads {
      (slow, fast) = at_two_speeds("!_Y1|{first}|{second}|{thread}", speed)
      has_same_pitch = runs(slow).map(it => it.pitches) == runs(fast).map(it => it.pitches)
      expect_verdict(slow, fast, if has_same_pitch { :speed } else { :shape })
    }
  }
}

test "no changed pitch is missed where such lines meet calls, jumps and loops" {
  way = each(ways_to_tap)
  for line in before_threads {
    for marked in [way.replace("!|", "!|{line}|"), way.replace("?", "{line}|?")] {
      for speed in ["F", "S"] {
        (slow, fast) = at_two_speeds(marked.replace("?", "G84_Y9"), speed)
        if runs(slow).map(it => it.pitches) != runs(fast).map(it => it.pitches) {
          expect_verdict(slow, fast, :shape)
        }
      }
    }
  }
}

test "no edit that changes a pitch is missed, however the lines run" (seed: u32) {
  var rng = random.new(seed)
  for _ in 0..10 {
    few = rng.sample(before_threads, 1) + rng.sample(modes_and_jumps, 1) + rng.sample(detours, 1)
    approved = draw_programs(edit rng, few + ["F2_S2", "G84_Z1"])
    pitches = List.filled_by(4, way => run(approved, way).pitches)
    for returned in small_edits(approved) {
      if List.filled_by(4, way => run(returned, way).pitches) != pitches {
        expect_verdict(approved, returned, :shape)
      }
    }
  }
}

test "making a line into a call or a jump is a shape change, in any program that taps" (seed: u32) {
  var rng = random.new(seed)
  lines = draw_programs(edit rng, rng.sample(modes_and_jumps, 2) + ["S1", "F2", "G84_Z1_F1"])
  for at in 0..lines.size {
    (above, below) = (lines[..at], lines[at..] + [code_of("G84_Z1")])
    for detour in detours {
      expect_verdict(above + [code_of("M8")] + below, above + [code_of(detour)] + below, :shape)
    }
  }
}

const speed_words: [Str] = ["F1", "F2", "S1", "S2"]

// Edits, adds and drops speeds, swaps some feed modes, and moves or drops a few cuts. Each line
// keeps its place.
fn retuned(edit rng: Rng, program: [Code]) -> List<Code> {
  var lines = copy program
  for edit line in lines {
    if line.any(word => word.contains(" ") or word.starts_with("O")) { continue }
    if rng.chance(0.2) {
      speed = speed_words[rng.below(speed_words.size)]
      line.retain(word => word[0] != speed[0])
      if rng.chance(0.9) { line.push(speed) }
    }

    if line.find_where(word => word is "G98" | "G99") is some(at) and rng.chance(0.3) {
      line[at] = if line[at] == "G98" { "G99" } else { "G98" }
    }

    if rng.chance(0.1) and line.find("X1") is some(at) {
      if rng.chance(0.5) { line[at] = "X3" } else { _ = line.remove(at) }
    }
  }

  lines
}

// The approved program with the speed words of a file that was made from it.
fn with_words_of(made: Str, approved: [Code]) -> List<Code> {
  var lines = copy approved
  for at, text in made.lines() {
    if text == lines[at].join(" ") { continue }
    lines[at].retain(word => not speed_words.has(word))
    expect text.words().filter(word => not speed_words.has(word)).join(" ") == lines[at].join(" ")
    for word in text.words() {
      if speed_words.has(word) { lines[at].push(word) }
    }
  }

  lines
}

// The model takes the service's word only for which lines are partners. src/paths.tests checks
// that.
fn expect_speeds_taken(approved: [Code], returned: [Code], tools: List<u64>?) {
  (one, other) = (written(approved), written(returned))
  file = taking.speeds_taken(one, other, tools, 9_999) catch refusal {
    if refusal is :cannot_take(line) {
      expect 1 <= line <= approved.size and approved != returned
      return
    }

    copy one.bytes
  }

  made = with_words_of(file.utf8_lossy(), approved)
  paired = samples.pairing_of(one, other).lines
  for way in 0..8 {
    (own, theirs, new) = (run(approved, way), run(returned, way), run(made, way))
    expect (new.cuts, new.pitches) == (own.cuts, own.pitches)

    // Under G66, a cut that's dropped takes its call with it.
    runs_alike = theirs.visits.map(it => it.line) == own.visits.map(it => it.line)
    for at, visit in own.visits {
      if not visit.is_cut { continue }
      partner = paired.get(visit.line)
      var allowed: List<Visit> = [visit]
      if partner is not none and (tools is none or visit.tool == "T1") {
        if partner != visit.line or not runs_alike { continue }
        if theirs.visits[at].feed_mode == visit.feed_mode {
          if theirs.visits[at].is_cut and not one.contains("G84") { allowed.clear() }
          allowed.push(theirs.visits[at])
        }
      }

      is_right =
        [0, 1].all(letter => allowed.any(it => it.speeds[letter] == new.visits[at].speeds[letter]))
      if not is_right {
        Log.line("{samples.of_file([one, other, written(made)].join(" > "))}")
      }

      expect is_right
    }
  }
}

const tooling: [Str] = [
  "T1", "T2", "T1_M6", "T2_M6", "M6", "/_T1", "/_T2_M6", "G0_X3", "G1_Z1_F1", "G20", "U1",
]

test "a file made from a return's speeds has each cut's speed right, however the lines run" (
  seed: u32,
) {
  var rng = random.new(seed)
  for _ in 0..30 {
    few = rng.sample(tooling, 2)
      + rng.sample(before_threads + ["G84_Z1", "G84_Z1_F1", "G84_Z1_F1_S1"], 2)
      + rng.sample(modes_and_jumps, 2)
      + rng.sample(detours, 1)
    var approved = draw_programs(edit rng, few + ["F2_S2"])
    approved.insert(1, code_of("T1_F1_S1"))
    approved.insert(rng.between(2, approved.size), code_of("N5_Z2"))
    returned = retuned(edit rng, approved)
    expect_speeds_taken(approved, returned, none)
    expect_speeds_taken(approved, returned, [1])
  }
}

test "no speed is taken between G98 and G99, however the lines run" (seed: u32) {
  var rng = random.new(seed)
  for _ in 0..30 {
    few = rng.sample(modes_and_jumps, 1) + rng.sample(detours, 1)
    var approved = draw_programs(edit rng, few + ["G98", "G99_Z1_F2", "/_G98", "G98_Z#1"])
    approved.insert(1, code_of("G99_F1_S1"))
    approved.insert(rng.between(2, approved.size), code_of("N5_Z2"))
    expect_speeds_taken(approved, retuned(edit rng, approved), none)
  }
}

// Each may set the mode whose number is at its ?. A < stands for the even one of a pair of modes,
// and a > for the odd one.
const ways_to_set_a_mode: [Str] = [
  "M8",
  "G?",
  "/_G?",
  "#9=?|G#9",
  "#9=?|G>_g[#9]",
  "#9=?|/_G#9",
  "#9=?|G<|IF [#9 MOD 2 EQ 0] GOTO 5|G>|N5",
]

// Each cuts, or calls a file that the model doesn't have.
const ways_to_use_a_speed: [Str] = ["X2", "X#1", "M98 P2", "M198 P2", "G65 P2", "G66 P3|G0_X2"]

// The F and the S that a line runs with, each beside the modes that give it its meaning.
fn scaled_speeds(program: [Code], line: Int, way: Int) -> List<Text> {
  visit = run(program, way).visits.first_where(it => it.line == line) else panic("the line runs")
  visit.speeds.map(speed => "{speed} {visit.scale}")
}

test "no cut or call gets a speed in a mode that neither file has it in, however that's set" {
  (even, odd) = each(("98", "99"), ("94", "95"), ("96", "97"), ("20", "21"))
  last = each(ways_to_use_a_speed)
  settings = ways_to_set_a_mode.flat_map(way => {
    [even, odd].map(mode => way.replace("?", mode).replace("<", even).replace(">", odd))
  })

  for ours in settings {
    for theirs in settings {
      approved = "G{even}|G1_X1_F1_S1|{ours}|{last}".split('|').map(code_of)
      returned = "G{even}|G1_X1_F2_S2|{theirs}|{last}".split('|').map(code_of)
      file = taking.speeds_taken(written(approved), written(returned), none, 9_999) catch refusal {
        expect refusal is :cannot_take(_) and ours != theirs
        continue
      }

      made = with_words_of(file.utf8_lossy(), approved)
      for way in 0..2 {
        found = [made, approved, returned].map(it => scaled_speeds(it, it.size - 1, way))
        expect found[1..].has(found[0])
      }
    }
  }
}

test "no pitch is changed by taking speeds, wherever control goes" {
  way = each(ways_to_tap)
  for line in before_threads {
    for speed in ["F", "S"] {
      (slow, fast) = at_two_speeds(way.replace("!", "!_G1_Y1").replace("?", "{line}|G84_Y9"), speed)
      expect_speeds_taken(slow, fast, none)
    }
  }
}

const print_forms: [Str] = ["DPRNT[?]", "BPRNT [A*?*#1[53]]", "dprnt[#1[53]*?]", "DPRNT[?;]"]

fn speeds_or_refusal(approved: Str, returned: Str, tools: List<u64>?) -> Text {
  (taking.speeds_taken(approved, returned, tools, 9_999).utf8_lossy()) catch refusal { "{refusal}" }
}

test "no verdict and no taken speed depends on what a program prints" (seed: u32) {
  var rng = random.new(seed)
  for texts in [before_threads, modes_and_jumps, machining, tooling] {
    form = rng.sample(print_forms, 1)[0]
    (plain, wordy) = (form.replace("?", "OK"), form.replace("?", rng.sample(texts, 3).join("*")))
    few = rng.sample(tooling, 1) + rng.sample(detours, 1) + ["F2_S2", "G84_Z1", "?"]
    approved = [code_of("T1_F1_S1_X3"), code_of("?")] + draw_programs(edit rng, few)[1..]
    for returned in rng.sample(small_edits(approved), 4) + [retuned(edit rng, approved)] {
      answers = [plain, wordy.replace("_", "*")].map(print => {
        (one, other) =
          (written(approved).replace("?", print), written(returned).replace("?", print))
        (verdict.of_files(one, other), speeds_or_refusal(one, other, [1]).replace(print, "?"))
      })

      expect (wordy, answers[1]) == (wordy, answers[0])
    }
  }
}
