// Tests the verdict on an edit against what the model control does with the two programs.
import random
import ./changes
import ./control { Code, Control, run, runs }
import ./control_programs {
  at_two_speeds, before_threads, code_of, detours, draw_machining, draw_programs, machining,
  mixed_lines, modes_and_jumps, omissions, program_of, small_edits, ways_to_tap, written,
}
import ./samples
import ./verdict { Verdict }

fn expect_verdict(approved: [Code], returned: [Code], expected: Verdict) {
  (one, other) = (written(approved), written(returned))
  both_ways = (verdict.of_files(one, other), verdict.of_files(other, one))
  if both_ways != (expected, expected) {
    Log.line("{samples.of_file(one)} against {samples.of_file(other)}")
  }

  expect both_ways == (expected, expected)
}

test "an edit that drops, adds or moves a cut is quarantined, however the lines run" (seed: u32) {
  var rng = random.new(seed)
  for _ in 0..20 {
    full = draw_programs(edit rng, modes_and_jumps)
    cuts = List.filled_by(4, way => run(full, way).cuts)
    for short in omissions(full) {
      if List.filled_by(4, way => run(short, way).cuts) != cuts {
        expect_verdict(full, short, :shape)
      }
    }
  }
}

test "no edit that changes a cut or its speed is missed, with tools, arcs, units and offsets" (
  seed: u32,
) {
  var rng = random.new(seed)
  for _ in 0..10 {
    approved = draw_machining(edit rng)
    before = List.filled_by(4, way => run(approved, way))
    for returned in small_edits(approved) {
      after = List.filled_by(4, way => run(returned, way))
      if before.map(it => it.cuts) != after.map(it => it.cuts) {
        expect_verdict(approved, returned, :shape)
      } else if before.map(it => it.speeds) != after.map(it => it.speeds) {
        expect verdict.of_files(written(approved), written(returned)) is :speed | :shape
      }
    }
  }
}

const modal_moves: [Str] = ["X1", "Z1", "G0_X1", "G81", "G81_X1", "G90_X1", "G91_X1", "G54_X1"]

test "no edit that changes a cut is missed on either side of a mixed line" {
  for first in modal_moves {
    for last in modal_moves {
      programs = mixed_lines.map(line => [first, line, last].map(code_of))
      for approved in programs {
        for returned in small_edits(approved) + programs {
          if run(approved, 0).cuts != run(returned, 0).cuts {
            expect_verdict(approved, returned, :shape)
          }
        }
      }
    }
  }
}

// Each reaches its two ? lines from elsewhere, after the ! line has run.
const round_trips: [Str] = [
  "N5|?|?|!|GOTO 5",
  "N5|?|?|!|M99 P5",
  "!|M97 P5|G90_G1|M30|N5|?|?|M99",
  "!|M198 P2|G90_G1|M2|O2|?|?|M99",
  "?|/_M98 P2|?|M30|O2|!|M99",
  "WHILE [#1 LT 3] DO 1|?|?|!|END 1",
  "?|?|!|M99",
  "?|G70 P5 Q5|G1|?|Y9|M30|N5_!",
]

// Drawn programs seldom have a mode, a jump and its target all in the right order.
test "no omitted cut is missed, for each kind of line after each kind of jump" {
  (trip, mode) = (each(round_trips), each("G91", "G81", "G20", "G55", "T2"))
  for line in machining + mixed_lines {
    full = program_of(trip.replace("?", line).replace("!", mode))
    cuts = runs(full).map(it => it.cuts)
    for short in omissions(full) {
      if runs(short).map(it => it.cuts) != cuts { expect_verdict(full, short, :shape) }
    }
  }
}

test "the worst change that's listed for any small edit is its verdict" (seed: u32) {
  var rng = random.new(seed)
  approved = draw_machining(edit rng)
  for returned in small_edits(approved) {
    (one, other) = (written(approved), written(returned))
    expect changes.between(one, other).first()?.kind.name == verdict.of_files(one, other).name
  }
}

test "the worst change that's listed for any omission is its verdict" (seed: u32) {
  var rng = random.new(seed)
  full = draw_programs(edit rng, modes_and_jumps).map(line => {
    if line.has("X1") and rng.chance(0.5) { line + code_of("F1_M8") } else { copy line }
  })

  for short in omissions(full) {
    (one, other) = (written(full), written(short))
    expect changes.between(one, other).first()?.kind.name == verdict.of_files(one, other).name
    expect changes.between(other, one).first()?.kind.name == verdict.of_files(other, one).name
  }
}

test "comments, zeros and unused line numbers are cosmetic, however the lines run" (seed: u32) {
  var rng = random.new(seed)
  for _ in 0..10 {
    approved = draw_machining(edit rng)
    var returned = List<Code>()
    for at, line in approved {
      var padded = line.map(word => if word == "/" { "/" } else { "{word}.00 (G91 M99)" })
      if not line.has("N5") {
        padded.insert(if line[0] == "/" { 1 } else { 0 }, "N{100 + at}")
      }

      returned.push(["(X{at})"])
      returned.push(padded)
    }

    expect_verdict(approved, returned, :cosmetic)
  }
}

const values_and_asides: [Str] = [
  "G1_F1_X1_C1", "G0_X2_C1", "F2_X1", "/_M8", "/_X2", "/_C1", "/_G1_F1", "/_G0", "/_F2", "#1=2",
  "#999=[#1+2]", "G43_H1",
]

type Sample = Int where 0 <= it < values_and_asides.size

// Each of these words can be left out of one more move just if that changes none of the runs.
fn expect_exact_omissions(before: [Code], words: Str) {
  short = before + [code_of("Y9")]
  for word in words.words() {
    full = before + [code_of("{word}_Y9")]
    expected = if runs(full).map(it => it.cuts) != runs(short).map(it => it.cuts) {
      Verdict.shape
    } else if runs(full).map(it => it.speeds) != runs(short).map(it => it.speeds) {
      :speed
    } else {
      :cosmetic
    }

    expect_verdict(full, short, expected)
  }
}

test "a value can be left out just if it's in force whichever lines are skipped" (
  picks: [Sample; 3],
) {
  before = [code_of("G1_F1_X1_C1")] + picks.map(at => code_of(values_and_asides[at]))
  expect_exact_omissions(before, "G0 G1 F1 F2 X1 X2 C1")
}

const turning: [Str] = [
  "G0", "G1", "G2_X2_I1", "X3_C1", "Z1_C2", "/_G0", "/_G1", "/_Z2_C1", "Z#1", "G1_Z#1", "#1=2",
  "G91", "G55", "M98 P2", "N5", "Y1",
]

test "no chamfer can be dropped, whatever comes before it" {
  (first, second) = (each("G0_X1_C1", "G1_X1_C1"), each(turning))
  for third in turning {
    for last in ["C1", "Z9_C1", "Z9_C1_M8"] {
      program = "{first}|{second}|{third}|?|IF [#1 GT 0] GOTO 5|M30|O2|G1|M99"
      full = program_of(program.replace("?", last))
      var short = copy full
      short[3].retain(word => word != "C1")
      if runs(full).map(chamfers) != runs(short).map(chamfers) {
        expect_verdict(full, short, :shape)
      }
    }
  }
}

fn chamfers(control: Control) -> List<Text> {
  control.cuts.filter(cut => cut.starts_with("chamfer"))
}

// The service adds up no distances, so the W is too long to land on another of these positions.
const tools_and_frames: [Str] = [
  "X1_Z1", "Z2", "W5", "T1_S1", "T2", "S2", "M6", "G2_X2_I1", "G20", "G55", "G28", "G4_X2",
]

type Setting = Int where 0 <= it < tools_and_frames.size

test "a value can be left out just if it's in force past tools, arcs, units and offsets" (
  picks: [(Setting, Bool); 3],
) {
  lines = picks.map(((at, is_skippable)) => {
    code_of("{if is_skippable { "/_" } else { "" }}{tools_and_frames[at]}")
  })

  expect_exact_omissions(
    [code_of("G21_G54_G1_T1_S1_X1_Z1")] + lines,
    "X1 X2 Z1 Z2 T1 T2 S1 S2 G1 G2 G20 G21 G54 G55",
  )
}

test "a value can be left out just if it's in force past G54.1 and G69" {
  line = each("G54.1 P2", "G54.1 P2_X1", "G0_G54.1 P2_X2_Z1", "G54.1 P2_G0_Z2", "G69", "G69_G0")
  before = ["G68 R30", "G21_G54_G1_T1_S1_X1_Z1", "{each("", "/_")}{line}", each("M8", "Z1", "X2")]
  expect_exact_omissions(before.map(it => code_of(it)), "X1 X2 Z1 Z2 T1 S1 G0 G1 G21 G54")
}

test "a changed feed is a shape change just if it can reach a tap" (picks: [Sample; 3]) {
  rest = picks.map(at => code_of(values_and_asides[at])) + [code_of("G84_Y9")]
  (slow, fast) = ([code_of("F1_Y1")] + rest, [code_of("F2_Y1")] + rest)
  has_same_pitch = runs(slow).map(it => it.pitches) == runs(fast).map(it => it.pitches)
  expect_verdict(slow, fast, if has_same_pitch { :speed } else { :shape })
}

test "wherever control goes, a changed speed is a shape change just if a tap doesn't name its own" {
  (way, tap) = (each(ways_to_tap), each("G84_Y9", "G84_Y9_F1", "G84_Y9_S1", "G84_Y9_F1_S1"))
  for speed in ["F", "S"] {
    (slow, fast) = at_two_speeds(way.replace("?", tap), speed)
    has_same_pitch = runs(slow).map(it => it.pitches) == runs(fast).map(it => it.pitches)
    expect has_same_pitch == tap.contains(speed)
    expect_verdict(slow, fast, if has_same_pitch { :speed } else { :shape })
  }
}

test "whatever lines come between, a changed speed is a shape change just if it reaches a thread" {
  (thread, speed) = (each("G84_Y9", "G33_Z#1"), each("F", "S"))
  for first in before_threads {
    for second in before_threads {
      (slow, fast) = at_two_speeds("!_Y1|{first}|{second}|{thread}", speed)
      has_same_pitch = runs(slow).map(it => it.pitches) == runs(fast).map(it => it.pitches)
      expect_verdict(slow, fast, if has_same_pitch { :speed } else { :shape })
    }
  }
}

test "no changed pitch is missed where such lines meet calls, jumps and loops" {
  way = each(ways_to_tap)
  for line in before_threads {
    for marked in [way.replace("!|", "!|{line}|"), way.replace("?", "{line}|?")] {
      for speed in ["F", "S"] {
        (slow, fast) = at_two_speeds(marked.replace("?", "G84_Y9"), speed)
        if runs(slow).map(it => it.pitches) != runs(fast).map(it => it.pitches) {
          expect_verdict(slow, fast, :shape)
        }
      }
    }
  }
}

test "no edit that changes a pitch is missed, however the lines run" (seed: u32) {
  var rng = random.new(seed)
  for _ in 0..10 {
    few = rng.sample(before_threads, 1) + rng.sample(modes_and_jumps, 1) + rng.sample(detours, 1)
    approved = draw_programs(edit rng, few + ["F2_S2", "G84_Z1"])
    pitches = List.filled_by(4, way => run(approved, way).pitches)
    for returned in small_edits(approved) {
      if List.filled_by(4, way => run(returned, way).pitches) != pitches {
        expect_verdict(approved, returned, :shape)
      }
    }
  }
}

test "making a line into a call or a jump is a shape change, in any program that taps" (seed: u32) {
  var rng = random.new(seed)
  lines = draw_programs(edit rng, rng.sample(modes_and_jumps, 2) + ["S1", "F2", "G84_Z1_F1"])
  for at in 0..lines.size {
    (above, below) = (lines[..at], lines[at..] + [code_of("G84_Z1")])
    for detour in detours {
      expect_verdict(above + [code_of("M8")] + below, above + [code_of(detour)] + below, :shape)
    }
  }
}
