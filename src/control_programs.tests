// Makes programs for the model control in control.tests, and edits of them.
import random { Rng }
import ./control { Code }

pub fn written(program: [Code]) -> Text { program.map(line => line.join(" ")).join("\n") }

// An underscore separates the words.
pub fn code_of(line: Str) -> Code { line.split('_').map(word => copy word) }

pub fn program_of(sample: Str) -> List<Code> { sample.split('|').map(code_of) }

pub const modes_and_jumps: [Str] = [
  "G0",
  "G1_X1",
  "G90",
  "G90_X1",
  "G91",
  "G91_X1",
  "G80",
  "G81",
  "G81_X1",
  "G84_X1",
  "G66 P3",
  "G67",
  "M98 P1",
  "M98 P2",
  "G65 P2",
  "M97 P5",
  "N5",
  "N5_X1",
  "GOTO 5",
  "M99 P5",
  "IF [#1 GT 0] GOTO 5",
  "WHILE [#1 LT 3] DO 1",
  "END 1",
  "#1=2",
  "/_X2",
  "/_G90",
  "/_G91",
  "/_G1",
  "/_G80",
  "/_G81",
  "/_G66 P3",
  "/_G67",
  "/_M98 P2",
  "/_M30",
  "/_M99",
]

pub const machining: [Str] = [
  "Z1", "X1_Z1", "Y1_Z2", "U1", "V1", "W1", "T1", "T1_X1", "T2_M6", "S1", "S1_F1_X2", "S2_Z1",
  "F2_X1", "G1_Z1", "G2_X1_I1", "G3_X2_R1", "I1", "G17", "G18", "G20", "G21", "G21_X1", "G54",
  "G55", "G55_X1", "G43_H1", "G43_H1_Z1", "G49", "G52_X1", "G53_X1", "G10 L2 P1 X3", "G28_Z1",
  "G30_X1", "M0", "G4_X1", "G33_Z1", "G83_Z1", "Z#1", "G1_X2_C2", "G1_Z1_C2", "G0_C1",
]

// Lines that have a variable, a code that the service doesn't know, or two words that pull
// different ways.
pub const mixed_lines: [Str] = [
  "G90_X#1", "G91_X#1", "G0_Z#1", "G80_Z#1", "G81_Z#1", "X1_U1", "Z1_W1", "G43_H1_Z1_W1", "G81_G80",
  "G80_G81", "G81_G0_X1", "G0_G81_X1", "G69", "G69_G0", "G0_G69", "G54.1 P1_G0", "G54 P1_X1",
  "G54.1 P2_X1", "G54_G54.1 P1", "G54.1 P1_G54", "G68 R30",
]

pub const detours: [Str] = [
  "M98 P2",
  "M198 P2",
  "G65 P2",
  "G66 P3",
  "M97 P5",
  "IF [#1 GT 0] GOTO 5",
  "/_M98 P2",
  "/_M2",
  "G65 P2 M2",
  "G70 P5 Q5",
  "G71 P5 Q5",
]

// In each, the ? line can run with the speeds of the ! line.
pub const ways_to_tap: [Str] = [
  "!|N5|?|G80|IF [#1 GT 0] GOTO 5",
  "!|/_F2_S2|N5_?|G80|IF [#1 GT 0] GOTO 5",
  "N5|?|G80|!|GOTO 5",
  "!|WHILE [#1 LT 3] DO 1|?|G80|END 1",
  "WHILE [#1 LT 3] DO 1|?|G80|!|END 1",
  "!|M98 P2|M30|O2|?|G80|M99",
  "!_M98 P2|M30|O2_?|G80|M99",
  "!|/_G65 P2|M30|O2|/_F2_S2|?|G80|M99",
  "M98 P2|?|G80|M30|O2|!|M99",
  "!|G66 P3|X1|G67|M30|O3|?|G80|M99",
  "G66 P3|!|X1|G67|M30|O3|?|G80|M99",
  "G66 P3|M98 P2|G67|M30|O2|!|X1|?|G80|M99|O3|M99",
  "G70 P5 Q5|?|G80|M30|N5_!",
  "!|O2|?",
  "?|G80|!|M99",
]

// The model takes no speed from a macro's argument, a limit on the spindle or a dwell's time.
pub const before_threads: [Str] = [
  "M8",
  "G1_X#1",
  "G10 L2 P1 X3",
  "#5221=3",
  "#1=2",
  "%",
  "G69",
  "G50",
  "F1",
  "S1_X2",
  "F1_X#1",
  "X#1_S1",
  "F#1",
  "S#1",
  "/_F1_S1",
  "/_X#1_F1_S1",
  "/_X#1",
  "G10 F1 S1",
  "G50 S9",
  "G4 F9",
  "IF [#1 GT 9] THEN F1 S1",
  "#5221=REF1+POS1",
]

// Draws lines from only a few of the samples, so that they often repeat and meet.
pub fn draw_programs(edit rng: Rng, samples: [Str]) -> List<Code> {
  few = rng.sample(samples, 5) + ["X1", "X1", "X1_Y1", "X2_Y1"]
  var lines = List<Code>()
  for number in 1..=rng.between(1, 3) {
    lines.push(["O{number}"])
    for _ in 0..rng.between(2, 7) { lines.push(code_of(few[rng.below(few.size)])) }
    lines.push([if number == 1 and rng.chance(0.8) { "M30" } else { "M99" }])
  }

  lines
}

// Draws programs in which a few kinds of machining meet calls, jumps and skippable lines.
pub fn draw_machining(edit rng: Rng) -> List<Code> {
  few = rng.sample(machining + mixed_lines, 3)
    + rng.sample(modes_and_jumps, 1)
    + rng.sample(detours, 1)
  var lines = draw_programs(edit rng, few)
  target = rng.below(lines.size)
  for at, edit line in lines {
    if line[0][0] is 'O' | 'N' | '/' or line[0] is "M30" | "M99" { continue }
    if at == target { line.insert(0, "N5") }
    if rng.chance(0.15) { line.insert(0, "/") }
  }

  lines
}

// A program's two versions, with a 1 and then a 2 for the number of the speed that's at its !.
pub fn at_two_speeds(program: Str, speed: Str) -> (List<Code>, List<Code>) {
  (slow, fast) = (program.replace("!", "{speed}1"), program.replace("!", "{speed}2"))
  (program_of(slow), program_of(fast))
}

// The program without each of its lines in turn, and without each of its words.
pub fn omissions(program: [Code]) -> List<List<Code>> {
  var all = List<List<Code>>()
  for at, line in program {
    all.push(program[..at] + program[at + 1..])
    if line.size == 1 { continue }
    for word in 0..line.size {
      var shorter = copy program
      shorter[at].remove(word)
      all.push(shorter)
    }
  }

  all
}

const swaps: [(Str, Str)] = [
  ("X1", "X2"),
  ("Y1", "Y2"),
  ("Z1", "Z2"),
  ("T1", "T2"),
  ("F1", "F2"),
  ("S1", "S2"),
  ("I1", "I2"),
  ("G2", "G3"),
  ("G17", "G18"),
  ("G20", "G21"),
  ("G54", "G55"),
  ("G90", "G91"),
]

// The omissions, and the program with each word changed in turn, and each line moved up by one.
pub fn small_edits(program: [Code]) -> List<List<Code>> {
  var all = omissions(program)
  for at, line in program {
    for (one, other) in swaps {
      word = line.find_where(it => it == one or it == other) else continue
      var changed = copy program
      changed[at][word] = if line[word] == one { other } else { one }
      all.push(changed)
    }

    if at == 0 or line == program[at - 1] { continue }
    var moved = copy program
    moved.swap(at - 1, at)
    all.push(moved)
  }

  all
}
