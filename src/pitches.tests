// Which changed feeds and spindle speeds change a thread's pitch, as the verdict shows it.
import ./judging { judge, judge_without }
import ./verdict { Verdict }

test "an F that sets a thread's pitch or a macro's argument isn't a speed" {
  expect judge("G32 Z-5 F0.25", "G32 Z-5 F0.3") == :shape
  expect judge("F50|G84 X1 Z-2", "F55|G84 X1 Z-2") == :shape
  expect judge("G65 P1 F3", "G65 P1 F4") == :shape
  expect judge("G32 Z-5 F0.25|G1 X1 F80", "G32 Z-5 F0.25|G1 X1 F90") == :speed
}

test "the F of rigid tapping is a pitch" {
  expect judge("G84.2 Z-1 R1 F50", "G84.2 Z-1 R1 F60") == :shape
}

fn with_s600(program: Str) -> Verdict { judge(program, program.replace("S500", "S600")) }

test with_s600 {
  "G50 S500|G84 Z-1 F1"                            => :shape
  "S500|G92 S2000|G80|G33 Z-1 F1"                  => :shape
  "S500|G92 S1|G80|S1|G33 Z-1 F1"                  => :shape
  "S500|G#1 S1|G84 Z-1 F1"                         => :shape
  "S500|X1 /S1|G84 Z-1 F1"                         => :shape
  "S500|(WAS (OLD) S1)|G84 Z-1 F1"                 => :shape
  "S500|S[#4119/2]|G84 Z-1 F1"                     => :shape
  "S500|X#1|/G84 Z-1 F1"                           => :shape
  "G66 P3|G84 X1 F1 S1|X2|G80 G67|M30|O3|S500|M99" => :shape
  "S500 M3|G92 X1 Z-1 F1 S1"                       => :speed
  "S500|X[#1/2] s1|G84 Z-1 F1"                     => :speed
  "S500|X#1|G84 Z#2 F1 S1"                         => :speed
  "S500|G84 Z#2 F1 S1"                             => :speed
  "S500|X#1|M30|O2|G84 Z-1 F1"                     => :speed
}

test "a thread's pitch may be set before a variable or a skippable line" {
  expect judge("F50|#1=2|G84 Z-1 R1", "F60|#1=2|G84 Z-1 R1") == :shape
  expect judge("S500 M3|/M8|G84 Z-1 R1 F125", "S600 M3|/M8|G84 Z-1 R1 F125") == :shape
  expect judge("F50|/F70|G84 Z-1 R1", "F60|/F70|G84 Z-1 R1") == :shape
  expect judge("F50|/G84 Z-1 R1", "F60|/G84 Z-1 R1") == :shape
  expect judge_without("F50|/F70|G84 Z-1 R1< F50>") == :shape
}

test "a thread's pitch may be set before a line that can't be followed" {
  program = "S500 M3|{each("G0 X#1", "G10 L2 P1 X0", "G0 X#1|Y#2")}|G84 Z-1 R1 F125"
  expect judge(program, program.replace("S500", "S600")) == :shape
  expect judge("F0.25|G0 X#1|G32 Z-1", "F0.3|G0 X#1|G32 Z-1") == :shape

  // The second F1 can be left out, so it replaces nothing.
  expect judge("F2|G4 F1|F1|G84 Z-1", "F3|G4 F1|F1|G84 Z-1") == :shape

  replaced = "S9000 M3|G1 X#1 F80|S500|G84 Z-1 R1 F125"
  expect judge(replaced, replaced.replace("S9000", "S8000")) == :speed
}

test "it matters which lines may have replaced a thread's pitch" {
  rival = each("/F1", "/X#1 F1", "IF [#1 GT 0] THEN F1")
  expect judge("{rival}|F2|X#1|G84 Z-1", "F2|{rival}|X#1|G84 Z-1") == :shape
  expect judge_without("F2|{rival}|<F2|>/F3|G84 Z-1") == :shape
}

test "a print statement hides no changed pitch" {
  expect with_s600("S500 M3|G1 X1 F80|DPRNT[TAP*S0.8]|G84 Z-2 R1 F100|G80") == :shape

  turned = "G99|G0 X1 Z0|G1 X0.8 F0.2|{each("DPRNT", "BPRNT")}[FEED*F#1[13]]|G32 Z-1"
  expect judge(turned, turned.replace("F0.2", "F0.3")) == :shape
}

test "a thread's pitch may be set before a loop, a jump's target or a call" {
  program = each(
    "S500 M3|WHILE [#1 LT 3] DO 1|G84 Z-1 R1 F125|G80|END 1",
    "S500 M3|N5 G84 Z-1 R1 F125|G80|IF [#1 LT 3] GOTO 5",
    "S500 M3|M98 P2|M30|O2|G84 Z-1 R1 F125|G80|M99",
  )
  expect judge(program, program.replace("S500", "S600")) == :shape
}

test "an F in a subprogram is a pitch only if a tapping cycle can reach it" {
  during = "G84 Z-1 R1 F50|M98 P2|G80|M30|O2|X1 F70|M99"
  after = "G84 Z-1 R1 F50|G80|M98 P2|M30|O2|X1 F70|M99"
  expect judge(during, during.replace("F70", "F80")) == :shape
  expect judge(after, after.replace("F70", "F80")) == :speed
}

test "a line that's made into a call above a tap is a shape change" {
  program = "S500 M3|M8|G84 Z-1 R1 F125"
  expect judge(program, program.replace("M8", "M98 P2")) == :shape
}

test "a speed before a call is no pitch if each tap names its own" {
  program = each(
    "S9000 F80|M98 P2|S500 M3|G84 Z-1 R1 F125|M98 P2|G80|M30|O2|X1|M99",
    "S9000 F80|M98 P2|M30|O2|S#1 M3|G84 Z-1 R1 F#2|G80|M99",
  )
  expect judge(program, program.replace("S9000 F80", "S9500 F90")) == :speed
}

test "a tap's speed that's in force can be left out where G66 may be on" {
  rest = each("M30", "M30|O2|M99")
  expect judge_without("S9|G66 P1|M98 P2|G67|M98 P2|S5 M3|G84 Z1 F1< S5>|G80|{rest}") == :cosmetic
}
