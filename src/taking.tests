import random
import ./changes
import ./judging { judge }
import ./samples
import ./words

// The new file, or the refusal. Bars separate the lines.
fn taken(approved: Str, returned: Str, tools: List<u64>? = none) -> Text {
  (one, other) = (samples.file_of(approved), samples.file_of(returned))
  made = speeds_taken(one, other, tools, 1_000) catch refusal {
    return match refusal {
      :nothing_to_take => "nothing"
      :cannot_take(line) => "line {words.shown_number(line)}"
      :too_large => "too large"
    }
  }

  expect verdict.of_files(one, made) is :speed
  samples.of_file(made)
}

const slot = "G21 G90|T1 M6|S18000 M3|G0 X0 Y0|G1 Z-0.25 F60.|X4.2 F180. (SLOT)|Y6.|G0 Z5.|T2 M6|"
  + "S22000 M3|G0 X1. Y1.|G83 X1. Y1. Z-1.2 R0.5 Q0.1 F40.|G80|M30"

test "the speeds of all tools or of some are taken, and the depth is left" {
  approved = slot.replace("T1 M6", each("T1 M6", "T1 M6|T2"))
  (first, second) = (approved.replace("F180.", "F150."), approved.replace("S22000", "S20000"))
  both = first.replace("S22000", "S20000")
  returned = both.replace(" (SLOT)", "").replace("Z-0.25", "Z-0.253").replace("F60.", "F60.0")
  expect taken(approved, returned) == both
  expect taken(approved, returned, [2, 1]) == both
  expect taken(approved, returned, [1]) == first
  expect taken(approved, returned, [2]) == second
  expect taken(approved, returned, [7]) == "nothing"
}

test "a cut gains a word only if it needs another value, and the line endings stay" {
  approved = "G1 X1 F80\r|X2 (CORNER)\r|X3\r|X4"
  expect taken(approved, "G1 X1 F120|X3|X4") == "G1 X1 F120\r|X2 F80 (CORNER)\r|X3 F120\r|X4"
  expect taken(approved, "G1 X1.001 F80|X2 s900 f40.|X3|X4")
    == "G1 X1 F80\r|X2 F40. S900 (CORNER)\r|X3\r|X4"
  expect taken(approved, "G1 X1 F80|X1.5 F40|X2 F80|X3|X4") == "nothing"
}

test "an untouched cut doesn't get the feed of one that's added or dropped" {
  short = "G0 X0 Y0 Z1|G1 Z-1 F20|X10 F200"
  long = "G0 X0 Y0 Z1|G1 Z0.1 F500|G1 Z-1 F20|X10 F220"
  expect taken(short, long) == short.replace("F200", "F220")
  expect taken(long, short) == long.replace("F220", "F200")

  one_pass = "G0 X0 Y0 Z1|G1 Z-1 F20|X5 F50|X0"
  two_passes = "G0 X0 Y0 Z2|G1 Z-0.5 F20|X5 F500|X0|G1 Z-1 F20|X5 F50|X0"
  expect taken(one_pass, two_passes) == "nothing" and taken(two_passes, one_pass) == "nothing"
  expect taken("G1 X1 F10|X2 F20|X3 F30|X4 F40", "G1 X0.5 F500|X1 F10|X2 F25|X3 F30")
    == "G1 X1 F10|X2 F25|X3 F30|X4 F40"
}

// 200 rows of 200 cuts, whose heights often recur in other rows.
fn surface(raised_microns: Int, feed: Int) -> Text {
  var text = "G1\n"
  for y in 0..200 {
    for x in 0..200 {
      z = "Z0.{(2 * ((x + y) % 40 - 20).abs() + raised_microns).zero_pad(3)}"
      text.add(match x {
        0 => "X0 Y{y} {z} F60\n"
        1 => "X1 {z} F{feed}\n"
        else => "X{x} {z}\n"
      })
    }
  }

  text
}

test "each cut of a raised surface takes its own new feed, and is listed beside itself" {
  set_time_limit(120s)
  (approved, returned) = (surface(0, 200), surface(2, 220))
  expect speeds_taken(approved, returned, none, 1 << 20).utf8_lossy() == surface(0, 220)

  // Ten rows begin at the height at which the last one ended, so that change isn't listed again.
  listed = changes.between(approved, returned)
  expect listed.count(it => it.kind is :shape) == 200 * 200 - 10
  expect listed.count(it => it.kind is :speed) == 200
  expect listed.all(it => it.kind is not :cosmetic and it.approved?.line == it.returned?.line)
}

test "cuts at a changed depth are partners in order, unless one is added among them" {
  approved = "T1 M6|G0 X0 Y0 Z1|G1 Z-1 F20|X10 F200|G0 Z1|T2 M6|G0 X5 Y0 Z1|G1 Z-2 F30"
  faster = approved.replace("F200", "F220").replace("F30", "F35")
  expect taken(approved, faster.replace("Z-1", "Z-1.002")) == faster

  approached = faster.replace("G1 Z-1", "G1 Z0.1 F500|G1 Z-1.002")
  expect taken(approved, approached) == "line 3"
  expect taken(approved, approached, [2]) == approved.replace("F30", "F35")
}

test "cuts line up without their earlier Y after G28 or G30, but not after M1" {
  code = each("G28", "G30", "M1")
  approved = "G1 X1 Y1 F50|G0 {code} Z1|G1 X9 F60"
  expect taken(approved, "G1 X1 Y2 F50|G0 {code} Z1|G1 X8 F50|X9 F70")
    == if code == "M1" { "line 1" } else { approved.replace("F60", "F70") }
}

test "a guess at partners is refused just if it could change a speed" {
  expect taken("X1 F1|X2|X9 F2", "X3 F1|X4|X5|X9 F3") == "X1 F1|X2|X9 F3"
  expect taken("X1 F1 S1|X2 S2|X9 F2", "X3 F1 S1|X9 F3") == "line 2"
  expect taken("G1 X1 F1|X9", "G0 X3|G1 X4 F2|X9") == "G1 X1 F2|X9"

  start = "T1 G21 G94 G97 G99 G1"
  other = each("T2", "G20", "G95", "G96", "G98")
  (approved, returned) = ("{start} X1 F1|{start} X9 F2", "{start} X3 F1|?|X4 F5|{start} X9 F3")
  expect taken(approved, returned.replace("?", other)) == approved.replace("F2", "F3")
  expect taken(approved, returned.replace("?", "/{other}")) == "line 1"
  expect taken(returned.replace("?", "/{other}"), approved) == "line 3"
}

test "no guess could change a pitch, or give a cut a thread's" {
  expect taken("G84 Z1 F1|G1 X9 Z9 F2", "G1 Z2 F5|Z3|X9 Z9 F3") == "G84 Z1 F1|G1 X9 Z9 F3"
  expect taken("G1 Z2 F5|Z3|X9 Z9 F3", "G84 Z1 F1|G1 X9 Z9 F2") == "G1 Z2 F5|Z3|X9 Z9 F2"
}

test "a cut keeps its speeds if its partner has another tool or feed mode, or it isn't wanted" {
  approved = "G21 G54|T1 M6|S9000 M3|G1 X1 F80|T2 M6|S5000 M3|G1 X2 F30"
  expect taken(approved, "G21 G55|T3 M6|S12000 M3|G1 X1 F100|T2 M6|S5000 M3|G1 X2 F25")
    == approved.replace("F30", "F25")
  expect taken("G94 G1 X1 F80|X2", "G95 G1 X1 F0.01|X2") == "nothing"
  expect taken("G21|%|G1 X1 F80", "G20|%|G1 X1 F3") == "nothing"
  expect taken("T0101|X1 F80.|T0202|X2", "T0101|X1 F70|T0202|X2", [101])
    == "T0101|X1 F70|T0202|X2 F80."
}

test "a feed per minute isn't taken for a feed per turn, by G98 and G99" {
  approved = "G99|T0101|S4000 M3|G1 X1 F0.01|T0202|G1 X2 F0.02"
  expect taken(approved, "G98|T0101|S4000 M3|G1 X1 F40|G99|T0202|G1 X2 F0.03")
    == approved.replace("F0.02", "F0.03")
  expect taken("G98|G1 X1 F1|G99|X2", "G98|G1 X1 F40|X2") == "G98|G1 X1 F40|G99|X2 F1"
  expect taken("G99|M98 P2|M30|O2|X1 F1|M99", "G98|M98 P2|M30|O2|X1 F40|M99") == "nothing"
  expect taken("G99|X1 F1", "G99|/G98|X1 F40") == "line 2"
}

test "no feed is taken into another feed mode at a call, or where a variable gives the mode" {
  expect taken("G98|G1 X1 F0.5|G99|M98 P1000", "G98|G1 X1 F40|M98 P1000") == "line 4"
  expect taken("#1=99|G#1|G1 X1 F0.01", "#1=98|G#1|G1 X1 F40") == "line 3"

  approved = each("G99|G1 X1 F0.01|M98 P1000", "#1=99|G#1|G1 X1 F0.01")
  expect taken(approved, approved.replace("F0.01", "F0.02")) == approved.replace("F0.01", "F0.02")
}

test "the last named of G98 and G99 counts, beside G93 to G95, and on a mill too" {
  expect taken("G94 G98|G1 X1 F80", "G95 G98|G1 X1 F0.01") == "nothing"
  expect taken("G98 G94|G1 X1 F80", "G99 G94|G1 X1 F0.01") == "nothing"
  expect taken("G99|G1 X1 F1", "G98 G99|G1 X1 F2") == "G99|G1 X1 F2"
  expect taken("G99|G1 X1 F1", "G1 X1 F2") == "nothing"
  expect taken("G98 G81 Y1 Z-1 R1 F40 S1", "G99 G81 Y1 Z-1 R1 F50 S2") == "nothing"
}

test "a word suits the first cut that it governs" {
  expect taken("F1|F2|G0 X1|G1 X2|F3|G0 X3", "F4|F5|G0 X1|G1 X2 F6|F7|G0 X3")
    == "F1|F6|G0 X1|G1 X2|F3|G0 X3"
  expect taken("F1|G4 X1|G1 X2", "F1|G4 X1|G1 X2 F2") == "F2|G4 X1|G1 X2"
  expect taken("G1 X1 F1|X2 F1.0|X3 F3", "G1 X1 F2.|X2|X3") == "G1 X1 F2.|X2 F2.|X3 F2."
  expect taken("F1|M98 P2|X1|M30|O2|X2|M99", "F2|M98 P2|F3|X1|M30|O2|X2|M99")
    == "F2|M98 P2|X1 F3|M30|O2|X2|M99"
  expect taken("G1 X1 F1|S5 M5", "G1 X1 F1|S6 M5") == "nothing"
  expect taken("", "") == "nothing" and taken("X1 F1", "") == "nothing"
}

test "a letter stays as approved from a pitch to its thread's end" {
  expect taken("S9000 M3|G1 X1 F80|S500|G84 Z-1 R1 F125", "S8000 M3|G1 X1 F70|S600|G84 Z-1 R1 F150")
    == "S8000 M3|G1 X1 F70|S500|G84 Z-1 R1 F125"
  expect taken("S500 M3|G1 X1 F80|G84 Z-1 R1 F125", "S600 M3|G1 X1 F70|G84 Z-1 R1 F125")
    == "S500 M3|G1 X1 F70|G84 Z-1 R1 F125"
  expect taken("S5|G84 Z1 F1|X1|G80|G1 X2", "S6|G84 Z1 F2|X1|G80|G1 X2")
    == "S5|G84 Z1 F1|X1|G80|G1 X2 F2 S6"
  expect taken("G1 X1 F8|G32 Z1 F1", "G1 X1 F7 S6|G32 Z1 F1") == "G1 X1 F7|G32 Z1 F1"
  expect taken("G1 X1 F8|X#1|G32 Z1", "G1 X1 F7|X#1|G32 Z1") == "nothing"
  expect taken("G1 X1 F8|G32 Z1 F#1", "G1 X1 F7|G32 Z1 F#1") == "G1 X1 F7|G32 Z1 F#1"
  expect taken("G81 Z1 F40", "G84 Z1 F125") == "nothing"
}

test "an S that G66.1 carries to a tap is a pitch, and isn't taken" {
  approved = "S500 M3|G66.1 P3|G0 X1|G67|M30|O3|G84 Z-1 R1 F125|G80|M99"
  expect judge(approved, approved.replace("S500", "S600")) == :shape
  expect taken(approved, approved.replace("S500", "S600")) == "nothing"
}

test "a line that's compared whole is never edited, but may run at a new speed" {
  approved = "G1 X1 F80|G1 X#1|G1 X2 F90"
  expect taken(approved, "G1 X1.001 F70|G1 X#1|G1 X2 F90") == "G1 X1 F70|G1 X#1|G1 X2 F90"
  expect taken(approved, "G1 X1 F70|G1 X2 F90") == "line 2"
  expect taken("G1 X1 F80|G0 X#1|G1 X2 F90", "G1 X1 F70|G1 X2 F90") == "G1 X1 F70|G0 X#1|G1 X2 F90"
  expect taken("X1 F1|X#1 F2", "X1 F3|X#1 F4") == "line 2"
  expect taken("X1 F1|/X2 F2", "X1 F1|/X2 F4") == "line 2"
  expect taken("X1 F1|/X2 F2|X3", "X1 F3|/X2 F2|X3") == "X1 F3|/X2 F2|X3"
  expect taken("X#1 F2.|Y1|Y2", "X#1 F2|Y1 F3") == "X#1 F2.|Y1 F3|Y2 F2."
}

test "an F or S that may not be a speed is never edited" {
  expect taken("G50 S20|G96 S15|X1", "G50 S25|G96 S16|X1") == "line 2"
  expect taken("G50 S20|G96 S15|X1", "G50 S25|G96 S15|X1") == "nothing"
  expect taken("X1 F8|G4 F2|X2", "X1 F7|G4 F2|X2") == "X1 F7|G4 F2|X2"
  expect taken("X1 F8|G4 F2|X2", "X1 F7|G4 F3|X2") == "line 3"
  expect taken("X1 F8|X2", "X1 F8|G4 F3|X2") == "line 2"
}

test "no S is taken unless both files name the same limits on the spindle" {
  code = each("G50", "G92")
  approved = "{code} S6000|G96 S60|G1 X1 F0.02"

  // G92 counts as threading, so there the cut would gain an S of its own.
  expect taken(approved, "{code} S3000|G96 S90|G1 X1 F0.02")
    == if code == "G50" { "line 2" } else { "line 3" }
  expect taken("G96 S60|G1 X1 F0.02", "{code} S3000|G96 S90|G1 X1 F0.02") == "line 1"
  expect taken("G#1 S6000|G96 S60|G1 X1", "G#1 S3000|G96 S90|G1 X1") == "line 2"
  expect taken(approved, "{code} S3000|G96 S60|G1 X1 F0.03") == approved.replace("F0.02", "F0.03")
  expect taken(approved, approved.replace("S60|", "S90|"))
    == if code == "G50" { approved.replace("S60|", "S90|") } else { "{approved} S90" }
}

// Each row has ways to write one limit, but for the first, which names none.
const spindle_limits: [Str] = [
  "M8, G50 X0, G92 X0 S9|G0",
  "G50 S3000, g50 s3000.0, G50 X0 S3000, G92 S3000|G0",
  "G50 S6000, G92 S6000|G0",
  "/G50 S3000",
  "#1=3000|G50 S#1",
  "#1=6000|G50 S#1",
  "G92 S[FIX[#2]]|G0",
]

test "an S is taken just if the files name the same limits in the same order" (seed: u32) {
  var rng = random.new(seed)
  few = rng.sample(spindle_limits, 2)
  limits = List.filled_by(4, _ => few[rng.below(2)])
  lines = limits.map(row => copy rng.sample(row.split(',').list(), 1)[0])
  approved = "{lines[0]}|{lines[1]}|G96 S?|G1 X1"
  returned = "{lines[2]}|{lines[3]}|G96 S90|G1 X1"
  made = taken(approved.replace("?", "60"), returned)
  named = [limits[..2], limits[2..]].map(rows => rows.filter(row => row != spindle_limits[0]))
  if named[0] == named[1] {
    expect made == approved.replace("?", "90")
  } else {
    expect made.starts_with("line")
  }
}

test "what's printed is no speed and no tool change" {
  tapped = "S500 M3|G1 X1 F80|DPRNT[TAP*S0.8]|G84 Z-2 R1 F100|G80"
  expect taken(tapped, tapped.replace("S500", "S600")) == "nothing"

  turned = "T0101|S4000 M3|DPRNT[M6*STUD]|G1 X1 F0.01|T0202|G1 X2 F0.02"
  first = turned.replace("F0.01", "F0.03")
  expect taken(turned, first.replace("F0.02", "F0.04"), [101]) == first
}

test "a macro's T and M6 arguments change no tool" {
  approved = "T1|G1 X1 F80|{each("G66", "G66.1")} P9 T2 M6|G67|G1 X2 F90"
  expect taken(approved, approved.replace("F90", "F95"), [1]) == approved.replace("F90", "F95")
}

test "a speed can't be taken away" {
  expect taken("G1 X1|X2|X3", "G1 X1 S900|X3") == "line 2"
  expect taken("S900|G1 X1 F80", "G1 X1 F70") == "line 2"
}

test "a variable's speed is the same only if it's set in the same way" {
  expect taken("#1=8|Z1 F#1|X1 F5", "#1=8|Z2 F#1|X1 F4") == "#1=8|Z1 F#1|X1 F4"
  expect taken("#1=8|Z1 F#1|X1 F5", "#1=7|Z1 F#1|X1 F4") == "line 2"
  expect taken("F#1|X1", "F#1|X1 F4") == "F#1|X1 F4"
  expect taken("F#1|X1|X2", "F#1|X1 F4") == "line 3"
  expect taken("X1 F8|#1=#4109|G32 Z1 F#1", "X1 F7|#1=#4109|G32 Z1 F#1") == "line 2"
}

test "speeds are taken across calls, loops and a lathe's cycles" {
  marked = each(
    "S?|M98 P2|M30|O2|G1 X1 F?|M99",
    "T1 M6|S?|M98 P2|T2 M6|S3|M98 P3|X3|M30|O2|X1|M99|O3|X2|M99",
    "T1 M6|G81 Z1 F?|M98 P2|T2 M6|G83 Z2 F3|M98 P2|M30|O2|X1|X2|M99",
    "G81 Z1 F?|M98 P2|G80|G84 Z2 F3 S3|M98 P2|G80|G1 X3 S?|M30|O2|X1|X2|M99",
    "F?|M98 P2|F3|M98 P2|M30|O2|X1|M99",
    "S?|G65 P9810 Z1|G1 X1 F?|M98 P9|X2",
    "F?|WHILE [#1 LT 3] DO 1|X1|X2 F3?|END 1|X3",
    "S? F?|G66 P9|X1|X2|G67",
    "T0101 S?|G71 P1 Q2 U1 F?|N1 G0 X1|N2 G1 Z1 F0.?|T0202 S3|G70 P1 Q2",
  )
  expect taken(marked.replace("?", "1"), marked.replace("?", "2")) == marked.replace("?", "2")
}

test "a subprogram has its caller's tool" {
  marked = "T1 M6|M98 P2|T2 M6|X1 F?|M30|O2|X2 F!|M99"
  (approved, returned) =
    (marked.replace("?", "1").replace("!", "1"), marked.replace("?", "2").replace("!", "2"))
  expect taken(approved, returned, [1]) == marked.replace("?", "1").replace("!", "2")
  expect taken(approved.replace("M30", "M98 P2|M30"), returned.replace("M30", "M98 P2|M30"), [1])
    == "line 8"
}

test "no speed reaches a subprogram or another file that it reached in neither file" {
  expect taken("X1 F8|M98 P2|M30|O2|X2|M99", "X1 F7|F8|M98 P2|M30|O2|X2|M99")
    == "X1 F7|M98 P2|M30|O2|X2 F8|M99"
  expect taken("X1 F8|M98 P9", "X1 F7|F8|M98 P9") == "line 2"
}

test "a file that wouldn't be judged a speed change is refused" {
  expect taken("X1 F5|X2 F1 F1", "X1 F6|X2 F2") == "line 2"
}

test "a long number can't make too large a file" {
  expect taken("X1 F1", "X1 F2.{"0".repeat(1_000)}") == "too large"
}

test "a line of very many words takes no longer than as many lines" {
  line = "{each("G1", "Q1").repeat(100_000)}G71P1"
  expect speeds_taken("X1F1\n{line}", "X1F2\n{line}", none, 1 << 20).starts_with("X1F2")
}
