// A model of a control, which really runs a program: it calls, jumps and loops, and notes each cut.
// It shares no code with the service, which has to judge a program without running it.
import random { Rng }

// A line's words, or a whole macro statement as one word.
pub type Code = List<Text>

// Where the machine's X, Y, Z and C are, whatever the units and offsets.
type Place = [Int; 4]

const home: Place = [100; 4]

pub type Control {
  choices: Rng,    // decides each condition
  skips: Int,      // a bit for each skippable line that's reached, set to skip it
  is_lathe: Bool,  // whether a C is a chamfer, except under G0
  next: Int = 0,
  callers: List<Int> = [],
  turns: Int = 0,
  place: Place = home,
  unit: Int = 1,
  work_offset: Int = 0,
  rotation: Int = 0,  // stands for how far G68 displaces each position
  local_offset: Place = [0; 4],
  tool_length: Int = 0,
  is_incremental: Bool = false,
  motion: Text = "",
  cycle: Text = "",
  plane: Text = "",
  calls_after_moves: Bool = false,
  macro_depth: Int? = none,      // how many callers were waiting when G66's macro was called
  profile_start: Place? = none,  // where G70 or G71 goes back to after its last line
  after_profile: Int? = none,    // the line that follows G70
  tool: Text = "",
  feed: Text = "",
  feed_mode: Text = "",
  iso_feed_mode: Text = "",
  spindle_mode: Text = "",
  code: Text = "",  // the number in #9
  spindle: Text = "",
  pub readonly cuts: List<Text> = [],
  pub readonly speeds: List<Text> = [],   // at each cut
  pub readonly pitches: List<Text> = [],  // the speeds at each cut of a thread
  loaded: Text = "",                      // the tool at the last M6
  pub readonly visits: List<Visit> = [],
}

// One run of one line.
pub data Visit {
  line: Int,
  is_cut: Bool,
  tool: Text,
  feed_mode: Text,
  scale: Text,  // all the modes that say what its speeds mean
  speeds: [Text; 2],
}

// `way` decides which lines are skipped, and how each condition turns out.
pub fn run(program: [Code], way: Int) -> Control {
  is_lathe = not program.any(line => line.any(word => word.starts_with("Y")))
  has_m6 = program.any(line => line.has("M6"))
  var control = Control { choices: random.new(way), skips: way, is_lathe }
  while control.next < program.size and control.turns < 12 {
    line = program[control.next]
    control.next += 1
    if line.has("/") and control.skips_line() { continue }
    for word in line { control.set_mode(word) }
    if line.has("M6") { control.loaded = control.tool }
    earlier_cuts = control.cuts.size
    has_moved = control.move(line)
    control.visits.push(Visit {
      line: control.next - 1,
      is_cut: control.cuts[earlier_cuts..].any(cut => not cut.starts_with("G0")),
      tool: if has_m6 { control.loaded } else { control.tool },
      feed_mode: control.feed_mode,
      scale: "{control.unit} {control.feed_mode} {control.iso_feed_mode} {control.spindle_mode}",
      speeds: [control.feed, control.spindle],
    })

    if line.has("N5") and control.profile_start.take() is some(start) {
      control.place = start
      control.next = control.after_profile.take() else control.next
    }

    for word in line { control.steer(program, word) }
    if has_moved and control.calls_after_moves and control.macro_depth is none {
      control.cuts.push("macro")
      control.macro_depth = control.callers.size
      control.call(program, "O3")
    }
  }

  control
}

// Three lines can be skipped in eight ways.
pub fn runs(program: [Code]) -> List<Control> { List.filled_by(8, way => run(program, way)) }

fn Control.skips_line(edit self) -> Bool {
  is_skipped = @skips % 2 == 1
  @skips /= 2
  is_skipped
}

fn Control.set_mode(edit self, word: Str) {
  match word {
    "G0" | "G1" | "G2" | "G3" | "G33" => {
      @motion = word
      @cycle = ""
    }
    "G80" => @cycle = ""
    "G81" | "G83" | "G84" => @cycle = word
    "G17" | "G18" => @plane = word
    "G20" | "G21" => @unit = if word == "G20" { 25 } else { 1 }
    "G54" | "G55" => @work_offset = if word == "G55" { 1_000 } else { 0 }
    "G54.1 P1" | "G54 P1" => @work_offset = 2_000
    "G54.1 P2" => @work_offset = 4_000
    "G68 R30" | "G69" => @rotation = if word == "G69" { 0 } else { 10_000 }
    "G10 L2 P1 X3" => @work_offset = 3_000
    "G43" | "G49" => @tool_length = if word == "G43" { 300 } else { 0 }
    "G90" | "G91" => @is_incremental = word == "G91"
    "G98" | "G99" => @feed_mode = word
    "G94" | "G95" => @iso_feed_mode = word
    "G96" | "G97" => @spindle_mode = word
    "G#9" | "g[#9]" => @set_mode("G{@code}")
    _ if word.starts_with("#9=") => @code = word[3..]
    "G66 P3" | "G67" => @calls_after_moves = word != "G67"
    "T1" | "T2" => @tool = word
    "F1" | "F2" | "F#1" => @feed = word
    "S1" | "S2" | "S#1" => @spindle = word
    else => {}
  }
}

// #1 always holds 7.
fn number_of(word: Str) -> Int {
  word[1..].replace("#1", "7").to_int() else panic("the model's positions are whole numbers")
}

// Returns whether the line has a position.
fn Control.move(edit self, line: Code) -> Bool {
  if line.has("G4") { return false }
  from = copy @place
  var has_position = false
  for word in line {
    if word.starts_with("WHILE") { continue }
    if word.starts_with("C") and @is_lathe and @motion != "G0" {
      @cut("chamfer {word}")
      continue
    }

    axis = ("XYZCUVW".find(word[0]) else continue) % 4
    length = number_of(word) * @unit
    if line.has("G52") {
      @local_offset[axis] = length
      continue
    }

    is_distance = @is_incremental or "UVW".has(word[0])
    start = if line.has("G53") { 0 } else if is_distance { @place[axis] } else { @origin(axis) }
    @place[axis] = start + length
    has_position = true
  }

  arc = line.filter(word => word is "I1" | "I2" | "R1").join("")
  if has_position and not @cycle.is_empty() {
    @cut(@cycle)
  } else if @motion is "G2" | "G3" and not arc.is_empty() {
    @cut("{@motion} {@plane} {arc} {@unit}")
  } else if @place != from {
    @cut(@motion)
  }

  has_position
}

fn Control.origin(self, axis: Int) -> Int {
  @work_offset + @rotation + @local_offset[axis] + if axis == 2 { @tool_length } else { 0 }
}

fn Control.cut(edit self, how: Str) {
  @cuts.push("{how} {@tool} {@place}")
  @speeds.push("{@feed} {@spindle}")
  if how is "G33" | "G84" { @pitches.push("{@feed} {@spindle}") }
}

fn is_loop_end(line: Code) -> Bool { line.any(word => word is "WHILE [#1 LT 3] DO 1" | "END 1") }

// A control stops if it can't find a target, or the other end of a loop.
fn Control.steer(edit self, program: [Code], word: Str) {
  match word {
    "M98 P1" => @call(program, "O1")
    "M98 P2" | "M198 P2" | "G65 P2" | "G65 P2 M2" => @call(program, "O2")
    "M97 P5" => @call(program, "N5")
    "G70 P5 Q5" | "G71 P5 Q5" => {
      @profile_start = @place
      if word.starts_with("G70") { @after_profile = @next }
      @go_to(program, "N5")
    }
    "GOTO 5" | "M99 P5" => @go_to(program, "N5")
    "IF [#1 GT 0] GOTO 5" => if @choices.chance(0.5) { @go_to(program, "N5") }
    "IF [#9 MOD 2 EQ 0] GOTO 5" => if @code.to_int() is some(code) and code % 2 == 0 {
      @go_to(program, "N5")
    }
    "WHILE [#1 LT 3] DO 1" => if @choices.chance(0.5) {
      end = program[@next..].find_where(is_loop_end).map(at => @next + at)
      @next = if end is some(at) and program[at] == ["END 1"] { at + 1 } else { program.size }
    }
    "END 1" => {
      start = program[..@next - 1].find_last_where(is_loop_end)
      @next = if start is some(at) and program[at] != ["END 1"] { at } else { program.size }
      @turns += 1
    }
    "M99" => {
      @next = @callers.pop() else 0  // A main program starts again.
      @turns += 1
      if @macro_depth == @callers.size { @macro_depth = none }
    }
    "M2" | "M30" => @next = program.size
    "G28" | "G30" | "M0" | "M6" => {
      @place = home
      @cuts.push("{word} {@tool}")
    }
    else => {}
  }
}

fn Control.call(edit self, program: [Code], target: Str) {
  @callers.push(@next)
  @go_to(program, target)
}

fn Control.go_to(edit self, program: [Code], target: Str) {
  @next = program.find_where(line => line.has(target)) else program.size
  @turns += 1
}
