import ./judging { judge, judge_without }

test judge {
  "G1 X1 F80", "G1 X1 F80"                       => :identical
  "N10 G1 X1 (face)", "(new)|N20 g01x1 ; why"    => :cosmetic
  "X1.25 Y0 F80", "X+01.2500 Y-0.0 F80."         => :cosmetic
  "G1 X1 Y2 F80|G1 X3 Y2 F80", "G1 X1 Y2 F80|X3" => :cosmetic
  "T1 S900 X1|T1 S900 X1|X2", "T1 S900 X1|X2"    => :cosmetic
  "G21 G90 T1 F80 X1", "G90|G21|F80|T1|X1"       => :cosmetic
  "G2 X1 I1 J2", "G2 J2 I1 X1"                   => :cosmetic
  "X1 Y1 Q5|M8|X2 Y1", "X1 Y1 Q5.0|M08|X2"       => :cosmetic
  "G43 H1 X1 Z5|X2 Z5", "G43 H1 X1 Z5|X2"        => :cosmetic
  "X1 Y1|G4 X2|X3 Y1", "X1 Y1|G4 X2|X3"          => :cosmetic
  "G81 X1 Y1 Z-1|G81 X2 Y1", "G81 X1 Y1 Z-1|X2"  => :cosmetic
  "F80 X1|G28|F80 X2", "F80 X1|G28|X2"           => :cosmetic

  "X1 F80", "X1 F80.001"                         => :speed
  "S900 M3|X1", "S950 M3|X1"                     => :speed
  "X1 F80|X2 F90", "X1 F80|X2"                   => :speed
  "X1 F80|F90|X2|X3", "X1 F80|X2|F90|X3"         => :speed
  "X1|F80", "X1|F90"                             => :speed

  "X1.25", "X1.251"                              => :shape
  "X1", "X1.000000000000000000000000000001"      => :shape
  "X10", "X1"                                    => :shape
  "X1", "X-1"                                    => :shape
  "X1", "Y1"                                     => :shape
  "X1 Y0", "X1"                                  => :shape
  "X1 Y1", "X1|Y1"                               => :shape
  "X1|X2|X1", "X1"                               => :shape
  "X1 F80", "X2 F90"                             => :shape
  "T1 X1", "T2 X1"                               => :shape
  "T1|T2|X1", "T3|T2|X1"                         => :shape
  "G0 X1", "G1 X1"                               => :shape
  "G21 X1", "G20 X1"                             => :shape
  "G2 X1 I1", "G2 X1 I1.001"                     => :shape
  "X1 Q5", "X1 Q6"                               => :shape
  "X1", "X1 M8"                                  => :shape
  "M8|X1", "X1|M8"                               => :shape
  "#1=5", "#1=6"                                 => :shape
  "X1", ""                                       => :shape
}

test "an edit can't hide in a comment" {
  expect judge("X1", "X1 (a) Y2 (b)") == :shape
  expect judge("X1", "X1 (never closed Y2") == :shape
  expect judge("X1 ; a", "X1 ; a\rY2") == :shape
  expect judge("X1 (a|Y2|(b)", "X1 (a|Y3|(b)") == :shape
}

// In each of these, the second program leaves out a word that only looks like a repeat.
test "leaving out a value that isn't in force is a change" {
  (approved, returned) = each(
    ("G91 X1|X1", "G91 X1"),
    ("G91 X1|G90 X1", "G91 X1|G90"),
    ("G91 X#1|X1|X1", "G91 X#1|X1"),
    ("G2 X1 I1|X1 I1", "G2 X1 I1"),
    ("X5|G28|X5", "X5|G28"),
    ("G28 X0|X0", "G28 X0"),
    ("G4 X1|X1", "G4 X1"),
    ("X5|U1|X5", "X5|U1"),
    ("X5|T2 M6|X5", "X5|T2 M6"),
    ("Z5|G43 H1 Z5", "Z5|G43 H1"),
    ("G54 X5|G55 X5", "G54 X5|G55"),
    ("G81 X1 Z-1|G0 Z-1", "G81 X1 Z-1|G0"),
    ("G92 X1 Z-5|X0.9|X0.9", "G92 X1 Z-5|X0.9"),
    ("T1|M98 P1|T1 X1", "T1|M98 P1|X1"),
    ("X1|/X2|X2", "X1|/X2"),
  )
  expect judge(approved, returned) == :shape
}

test "an F that sets a thread's pitch or a macro's argument isn't a speed" {
  expect judge("G32 Z-5 F0.25", "G32 Z-5 F0.3") == :shape
  expect judge("F50|G84 X1 Z-2", "F55|G84 X1 Z-2") == :shape
  expect judge("G65 P1 F3", "G65 P1 F4") == :shape
  expect judge("G32 Z-5 F0.25|G1 X1 F80", "G32 Z-5 F0.25|G1 X1 F90") == :speed
}

test "rigid tapping has a pitch too" {
  expect judge("G84.2 Z-1 R1 F50", "G84.2 Z-1 R1 F60") == :shape
}

test "a line number counts only if something jumps to it" {
  expect judge("GOTO 20|N10 X1|N20 X2", "GOTO 20|N20 X1|N30 X2") == :shape
  expect judge("GOTO 20|N10 X1|N20 X2", "GOTO 20|N15 X1|N20 X2") == :cosmetic
  expect judge("X1|N20 X1|X2|M99 P20", "X1|N20|X2|M99 P20") == :shape
}

test "a repeated position is a cut if G91, a cycle or G66 may have come from another line" {
  program = each(
    "G91|M98 P2|G90|M30|O2|G1 Z-0.05 F30|<Z-0.05|>M99",
    "G90|M98 P2|G1 X1|<X1|>M30|O2|G91 G28 Z0|M99",
    "G90|N1 X1|<X1|>G91|GOTO 1",
    "G81 Z-1 R1|M98 P1|G80|M30|O1|X1|<X1|>M99",
    "G66 P9000|X1|<X1|>G67",
    "G66 P9000|G80|G0 X1|<X1|>G67",
    "G66 P9000|M98 P2|G67|M30|O2|G0 X1|<X1|>M99",
    "G66 P2|G90 X1|G67|G1 X2|<X2|>M30|O2|G91|M99",
    "G90|G65 P2|X1|<X1|>M30|O2|G91|M99",
    "G90|M98 P#1|X1|<X1|>M30|O2|G91 X#2|M99",
    "G91|M98 P2|G90|M30|:2|X1|<X1|>M99",
    "G87 Z-1 R1|M98 P1|G80|M30|O1|X1|<X1|>M99",
    "G90|WHILE [#1 LT 3] DO 1|X1|<X1|>G91|END 1",
    "G91|WHILE [#1 LT 3] DO 1|G90|END 1|X1<|X1>",
    "X1|<X1|>G91|M99",
    "X1|<X1|>IF [#1 EQ 1] GOTO 5|M30|N5 G91|M99",
    "X1|<X1|>WHILE [#1 LT 3] DO 1|M30|END 1|G91|M99",
    "X1|<X1|>GOTO 5|M30|O2|N5 G91|M99",
    "X1|<X1|>M98 P2|M30|N5 M99|O2|G91|M99 P5",
    "X1|<X1|>G71 P5 Q5|M30|N5 X1|G91|M99",
    "O1|X1|<X1|>M30|O2|G91|M98 P1",
    "M98 P2|X1 Y1|X2< Y1>|G91 G28 Z0",
    "M98 P2|/G90|X1|<X1|>G91 G28 Z0",
    "#1=91|G#1|G1 X1<|X1>",
  )
  expect judge_without(program) == :shape
}

test "G91 and a cycle can't be left out where other lines may have ended them" {
  expect judge_without("G91|M98 P2|<G91 >X1|M30|O2|G90|M99") == :shape
  expect judge_without("G81 Z-1 R1|M98 P2|<G81 >X1|M30|O2|G80|M99") == :shape
}

test "nor can they after a line that names their end, even if it can't be followed" {
  expect judge_without("G91 X1|G90 X#1|<G91 >X1") == :shape
  expect judge_without("G91 G#1|<G91 >X1") == :shape
  expect judge_without("G81 X1 Z-1|G0 Z#1|<G81 >X2") == :shape
  expect judge_without("G81 X1 Z-1|G80 Z#1|<G81 >X2") == :shape
  expect judge_without("G91 X1|X#1|<G91 >X1") == :cosmetic
  expect judge_without("G81 X1 Z-1|X#1|<G81 >X2") == :cosmetic
}

test "a position isn't in force if its own line also moves that axis by a distance" {
  expect judge_without(each("X1 U1<|X1>", "V1 Y1<|Y1>", "G43 H1 Z1 W1<|Z1>", "G0 C1 H1<|C1>"))
    == :shape
  expect judge_without("G0 G43 H1 Z1 C1<|Z1 C1>") == :cosmetic
}

test "it matters whether a line ends a cycle before or after it names one" {
  expect judge("G80 G81 X1", "G81 G80 X1") == :shape
  expect judge("G0 G81 X1", "G81 G0 X1") == :shape
  expect judge_without("G81 G0 X1|<G81 >X2") == :shape
  expect judge_without("G81 G0 X1|<G0 >X2") == :shape
  expect judge_without("G0 G81 X1|<G81 >X2") == :cosmetic
}

test "a changed mode can't hide behind a line that may not replace it" {
  expect judge("G81|G54.1 P1|X1", "G82|G54.1 P1|X1") == :shape
  expect judge_without("G0 Z5|G81 X1 Z-1|<G0 >G54.1 P2 X2") == :shape
  expect judge("G90|G#1|X1", "G91|G#1|X1") == :shape
  expect judge("G90|/2 G91|X1", "G91|/2 G91|X1") == :shape
}

test "a mode can't be left out after a code that may have replaced it" {
  program = each(
    "G54 X1|G54.1 P1|G0 X2|<G54 >X3",
    "G54 P1|G0 X2|<G54 >X3",
    "G54 X1|G54 P1< X1>",
    "G40 X1|G41.1 D1|G1 X2|<G40 >X3",
    "G21 X1|G70|G1 X2|<G21 >X3",
    "G1 X1|G32 Z1|G80|<G1 >X3",
  )
  expect judge_without(program) == :shape
}

test "values stay in force after G54.1 and G69" {
  expect judge_without("G0 G54.1 P2 X1 Y1|G1 Z-0.2 F80|X2< Y1>") == :cosmetic
  expect judge_without("G21 G17 G40 G69 G80 G90|G0 X1 Y1|<G17 >G2 X2 Y2 R1 F80") == :cosmetic

  rest = "X1 Y1|G1 Z-0.2 F80|X2 Y1"
  expect judge("G0 G54.1 P2 {rest}", "G54.1 P2 G0 {rest}") == :cosmetic
}

test "earlier positions and offsets don't, and a cycle goes on" {
  program = each(
    "G54|G54.1 P1|G0 X2|<G54 >X3",
    "G0 G54.1 P1 X1|G54.1 P2<|X1>",
    "G68 X0 Y0 R30|G0 X1|G69<|X1>",
    "G81 X1 Z-1 R1|G54.1 P2|X1<|X1>",
  )
  expect judge_without(program) == :shape
  expect judge("G0 G54.1 P1 X1|G54.1 P2|X1", "G0 G54.1 P1 X1|G54.1 P3|X1") == :shape
}

test "a P that belongs to another code chooses no work offset" {
  expect judge_without("G54 X1|<G54 >{each("M98", "G4", "G82 Z-1")} P2") == :cosmetic
}

test "a lathe's cycle leaves the tool where it began, and not where its last line ends" {
  expect judge_without("G71 P10 Q20|N10 G1 X1|N20 G1 X5<|X5>") == :shape
  expect judge("G71 P5 Q5|N5 G21|X1", "G71 P5 Q5|N5 G20|X1") == :shape
  expect judge_without("G71 P10 Q20|N10 G1 X1<|X1>|N20 G1 X5") == :cosmetic
}

test "G70 comes back with what its lines have left in force" {
  expect judge_without("N10 G1 X1|N20 X2 F1|G0 X9 F2|G70 P10 Q20|G1 X20< F2>") == :speed
  expect judge_without("N10 G1 X1|N20 G91 X2|G90 X9|G70 P10 Q20|<G90 >G1 X20") == :shape
  expect judge_without("N10 G1 X1|N20 G91 X2|G90 X9|G70 P10 Q20|G1 X20<|X20>") == :shape
}

test "no value is in force on the O line of a later program" {
  expect judge_without("M98 P2|X1|O2< X1>|M99") == :shape
  expect judge_without("N5 G90|M98 P2|G91|GOTO 5|O2 <G91 >X1|M99") == :shape
}

test "a macro's M argument doesn't end the program" {
  expect judge_without("X1|<X1|>{each("G65", "G66", "G66.1")} P9 M2|G67 G91|M99") == :shape
}

test "an F in a subprogram is a pitch only if a tapping cycle can reach it" {
  during = "G84 Z-1 R1 F50|M98 P2|G80|M30|O2|X1 F70|M99"
  after = "G84 Z-1 R1 F50|G80|M98 P2|M30|O2|X1 F70|M99"
  expect judge(during, during.replace("F70", "F80")) == :shape
  expect judge(after, after.replace("F70", "F80")) == :speed
}

test "a repeated position is still no cut where none of those can be on" {
  program = each(
    "%|O1|G1 X1 Y1|X2< Y1>|G91 G28 Z0|M30|%",
    "M98 P2|G90 G1 X1 Y1|X2< Y1>|G91 G28 Z0|M30",
    "M98 P2|G1 X1 Y1|X2< Y1>|M30",
    "M98 P2|X1|<X1|>(G91 G81)",
    "G91|M98 P2|M30|O2 G90|X1|<X1|>M99",
    "X1|<X1|>M97 P5|M30|N5 G91 X1|M99",
    "X1|<X1|>GOTO 5|N5 M98 P2|M30|O2|N5 G91 X1|M99",
    "G81 Z-1 R1|M98 P2|M30|O2|X1 Y1|X2< Y1>|M99",
    "G81 Z-1 R1|M98 P2|M30|O2|G80|X1|<X1|>M99",
    "G81 Z-1 R1|M98 P2|M30|O2|G0 X1|<X1|>M99",
    "N1 X1|<X1|>IF [#1 GT 0] GOTO 1",
    "G50 S900|#5221=3|/M30|N1 X1|<X1|>G91",
    "G66 P9000|X1 Y1|X2< Y1>|G67",
    "G66 P9000|X1|G67|M98 P2|X2<|X2>",
  )
  expect judge_without(program) == :cosmetic
}

test "zeros, blanks and comments don't quarantine a macro line or a skippable one" {
  approved = "#1 = 0.25 (DEPTH)|/M8 (COOLANT)|G1 Z[#1 + 0.1]"
  returned = "#1=.250(DEPTH OF CUT)|/M08(OIL)|G1Z[#1+0.10]"
  expect judge(approved, returned) == :cosmetic
  expect judge(approved, returned.replace(".250", ".251")) == :shape
  expect judge(approved, returned.replace("+", "-")) == :shape
}

test judge {
  "#1=0.25|G1 Z#1", "#1=0.250|G1 Z#1"                    => :cosmetic
  "#1 = 0.25", "#1=0.25"                                 => :cosmetic
  "#1=5 (DEPTH)", "#1=5(DEPTH)"                          => :cosmetic
  "#1=+5", "#01=5."                                      => :cosmetic
  "G1 X - 1", "G1X-1"                                    => :cosmetic
  "CYCLE81 (2, 0, 1.0, - 5) (a)", "CYCLE81(2,0,1,-5)(b)" => :cosmetic
  "IF [#1 GT +1] GOTO 05 (a)", "IF[#1GT1]GOTO5(b)"       => :cosmetic
  "IF [#1 EQ 1] THEN M99 (a)", "IF[#1EQ1]THENM99(b)"     => :cosmetic
  "#1=#2 AND 3 (a)", "#1=#2AND3(b)"                      => :cosmetic
  "N5 /(a) M8", "/N6 (b) M8"                             => :cosmetic
  "% (a)", "%(b)"                                        => :cosmetic
  "Z (a) [(b) #1]", "Z[#1]"                              => :cosmetic

  "CYCLE81 (2,0,1,-5)", "CYCLE81 (2,0,1,-6)"             => :shape
  "POCKET_1 (2)", "POCKET_1 (3)"                         => :shape
  "BLEND1 (2)", "BLEND1 (3)"                             => :shape
  "X=COS(30)", "X=COS(45)"                               => :shape
  "X = ((1+2) / (3))", "X = ((1+2) / (4))"               => :shape
  "X (#1) - 2", "X (#2) - 2"                             => :shape
  "X[(1+2)*3]", "X[(1+4)*3]"                             => :shape
  "X=FIX(1;2)", "X=FIX(1;3)"                             => :shape
  "X=DEPTH + 1", "X=DEPTH1"                              => :shape
  "GOTO (#1)", "GOTO (#2)"                               => :shape
  "#1=#2+1", "#1=#21"                                    => :shape
  "#1=#2-0", "#1=#20"                                    => :shape
  "#1=10", "#1=1"                                        => :shape
  "#10=1", "#1=1"                                        => :shape
  "#1=1 0", "#1=10"                                      => :shape
  "#1=1(a)0", "#1=10"                                    => :shape
  "#1=1. 5", "#1=1.5"                                    => :shape
  "#1=1.0.5", "#1=1.5"                                   => :shape
  "#1=5 (open", "#1=5 (opened"                           => :shape
  "/X1 F80", "/X1 F90"                                   => :shape
}

test "a name isn't a number or a comment" {
  expect judge(`T="MILL_05"|M6`, `T="MILL_5"|M6`) == :shape
  expect judge(`T="6 (FLAT)"`, `T="6 (BALL)"`) == :shape
  expect judge(`T="A;B" X1`, `T="A;B" X2`) == :shape
  expect judge("M98 <REV1.10>", "M98 <REV1.1>") == :shape
  expect judge("POCKET_01(2)", "POCKET_1(2)") == :shape
  expect judge("Z=DEPTH01+0.5", "Z=DEPTH1+0.5") == :shape
  expect judge("Z=DEPTH01+0.5", "Z=DEPTH01 + .50") == :cosmetic
  expect judge("Z=DEPTH-0", "Z=DEPTH0") == :shape
  expect judge("<BRIDGE> (a)", "<BRIDGE> (b)") == :cosmetic
}

test "a variable may give a code or a jump's target in lower case too" {
  expect judge_without("#1=91|g#1|g1 x1 f80|<x1|>m30") == :shape
  expect judge_without("#1=81|g0 x0 y0 z1|g#1 z-1 r1 f50|x1|<x1|>g80") == :shape

  start = "#1=10|g1 x0 f80|{each("m97 p#1", "m99 p#1", "g71 p#1 q#2")}|m30"
  expect judge("{start}|x2|n10 x3|m99", "{start}|n10 x2|x3|m99") == :shape
}

test "a value stays in force past a skippable line, a variable or G43's H" {
  program = each(
    "G1 X1 F80|/M8|<G1 F80 >X2",
    "G1 X1 F80|#1=2|<G1 F80 >X2",
    "G0 X1 C0|G43 H1 Z5|X2< C0>",
    "G0 C0|H1 G44 Z5<|C0>",
    "X1|/X1<|X1>",
    "X1 Y1|/X2|X3< Y1>",
    "G1 X1|/G28|<G1 >X2",
    "X1|N5 #0999 = [#5221 + sqrt[2]] MOD 3 (note)<|X1>",
    "X1|/#1=COS(30)<|X1>",
    "/M30|X1|<X1|>G91",
  )
  expect judge_without(program) == :cosmetic
}

test "a value isn't in force if it depends on whether a line is skipped" {
  program = each(
    "X1|/X2<|X2>",
    "X1|/X2<|X1>",
    "/G91|<G91 >X1",
    "/G81 Z#1|<G81 >X1",
    "G91|/G90|X1<|X1>",
    "G81|/G80|X1<|X1>",
    "G66 P1|/G67|X1<|X1>",
    "G1|/G81|<G1 >X1",
    "M98 P1|<G90|>/G91|X1",
    "G90|/M98 P1|X1|<X1|>G91",
    "/2 N1 X1|X1|<X1|>G91|GOTO 1",
  )
  expect judge_without(program) == :shape
}

test "no position is in force after other lines that can't be followed" {
  line = each(
    "/G28",
    "#5221=3",
    "#0=1",
    "#1000=1",
    "#[#1]=2",
    "#1.5=2",
    "#1=2 X#1",
    "#1=2 G28",
    "#1=2 #5221=3",
    "#1=2 GOTO 5",
    "#1=PROBE(2)",
    "#1=2 (3",
    "#1=",
    "IF [#1 EQ 1] THEN #2=3",
    "/Y#1",
    "/G65 P1",
    "/2 M8",
  )
  expect judge_without("X1|{line}<|X1>") == :shape
  expect judge_without("G0 C0|H90<|C0>") == :shape
}

test "a thread's pitch may be set before a variable or a skippable line" {
  expect judge("F50|#1=2|G84 Z-1 R1", "F60|#1=2|G84 Z-1 R1") == :shape
  expect judge("S500 M3|/M8|G84 Z-1 R1 F125", "S600 M3|/M8|G84 Z-1 R1 F125") == :shape
  expect judge("F50|/F70|G84 Z-1 R1", "F60|/F70|G84 Z-1 R1") == :shape
  expect judge("F50|/G84 Z-1 R1", "F60|/G84 Z-1 R1") == :shape
  expect judge_without("F50|/F70|G84 Z-1 R1< F50>") == :shape
}

test "a thread's pitch may be set before a loop, a jump's target or a call" {
  program = each(
    "S500 M3|WHILE [#1 LT 3] DO 1|G84 Z-1 R1 F125|G80|END 1",
    "S500 M3|N5 G84 Z-1 R1 F125|G80|IF [#1 LT 3] GOTO 5",
    "S500 M3|M98 P2|M30|O2|G84 Z-1 R1 F125|G80|M99",
  )
  expect judge(program, program.replace("S500", "S600")) == :shape
}

test "a thread's pitch may be set before a line that can't be followed" {
  program = "S500 M3|{each("G0 X#1", "G10 L2 P1 X0", "G0 X#1|Y#2")}|G84 Z-1 R1 F125"
  expect judge(program, program.replace("S500", "S600")) == :shape
  expect judge("F0.25|G0 X#1|G32 Z-1", "F0.3|G0 X#1|G32 Z-1") == :shape

  // The second F1 can be left out, so it replaces nothing.
  expect judge("F2|G4 F1|F1|G84 Z-1", "F3|G4 F1|F1|G84 Z-1") == :shape

  replaced = "S9000 M3|G1 X#1 F80|S500|G84 Z-1 R1 F125"
  expect judge(replaced, replaced.replace("S9000", "S8000")) == :speed
}

test "a print statement hides no changed pitch" {
  expect with_s600("S500 M3|G1 X1 F80|DPRNT[TAP*S0.8]|G84 Z-2 R1 F100|G80") == :shape

  turned = "G99|G0 X1 Z0|G1 X0.8 F0.2|{each("DPRNT", "BPRNT")}[FEED*F#1[13]]|G32 Z-1"
  expect judge(turned, turned.replace("F0.2", "F0.3")) == :shape
}

test "a print statement is still compared whole" {
  expect judge("DPRNT[TAP*S0.8]", each("DPRNT[TAP*S0.9]", "DPRNT[TOP*S0.8]", "")) == :shape
  expect judge("DPRNT[TAP*S0.8]", "N5 DPRNT [TAP*S0.80] (LOG)") == :cosmetic
}

test "it matters which lines may have replaced a thread's pitch" {
  rival = each("/F1", "/X#1 F1", "IF [#1 GT 0] THEN F1")
  expect judge("{rival}|F2|X#1|G84 Z-1", "F2|{rival}|X#1|G84 Z-1") == :shape
  expect judge_without("F2|{rival}|<F2|>/F3|G84 Z-1") == :shape
}

test "a line that's made into a call above a tap is a shape change" {
  program = "S500 M3|M8|G84 Z-1 R1 F125"
  expect judge(program, program.replace("M8", "M98 P2")) == :shape
}

test "a tap's speed that's in force can be left out where G66 may be on" {
  rest = each("M30", "M30|O2|M99")
  expect judge_without("S9|G66 P1|M98 P2|G67|M98 P2|S5 M3|G84 Z1 F1< S5>|G80|{rest}") == :cosmetic
}

fn with_s600(program: Str) -> Verdict { judge(program, program.replace("S500", "S600")) }

test with_s600 {
  "G50 S500|G84 Z-1 F1"                            => :shape
  "S500|G92 S2000|G80|G33 Z-1 F1"                  => :shape
  "S500|G92 S1|G80|S1|G33 Z-1 F1"                  => :shape
  "S500|G#1 S1|G84 Z-1 F1"                         => :shape
  "S500|X1 /S1|G84 Z-1 F1"                         => :shape
  "S500|(WAS (OLD) S1)|G84 Z-1 F1"                 => :shape
  "S500|S[#4119/2]|G84 Z-1 F1"                     => :shape
  "S500|X#1|/G84 Z-1 F1"                           => :shape
  "G66 P3|G84 X1 F1 S1|X2|G80 G67|M30|O3|S500|M99" => :shape
  "S500 M3|G92 X1 Z-1 F1 S1"                       => :speed
  "S500|X[#1/2] s1|G84 Z-1 F1"                     => :speed
  "S500|X#1|G84 Z#2 F1 S1"                         => :speed
  "S500|G84 Z#2 F1 S1"                             => :speed
  "S500|X#1|M30|O2|G84 Z-1 F1"                     => :speed
}

test "other speeds stay speeds if each tap has its own" {
  program = each(
    "S9000 F80|M98 P2|S500 M3|G84 Z-1 R1 F125|M98 P2|G80|M30|O2|X1|M99",
    "S9000 F80|M98 P2|M30|O2|S#1 M3|G84 Z-1 R1 F#2|G80|M99",
  )
  expect judge(program, program.replace("S9000 F80", "S9500 F90")) == :speed
}

test "a repeated C may be a chamfer, in a file that has no Y" {
  turned = "G1 Z0 F0.02 (Y IS UNUSED)|X10 C0.5|Z-5 ?|X12"
  expect judge_without(turned.replace("?", "<C0.5>")) == :shape
  expect judge(turned.replace("?", "C0.5"), turned.replace("?", "C.50")) == :cosmetic
  expect judge_without("G0 X1 C0|G43 H1 Z5|X2< C0>") == :cosmetic
  expect judge_without("G1 X1 Y1 C90 F80|X2< C90>") == :cosmetic
}

// The verdict on leaving out a repeated C, in a file that ends with this line.
fn without_c_above(line: Str) -> Verdict { judge("G1 X1 C1|X2 C1|{line}", "G1 X1 C1|X2|{line}") }

test without_c_above {
  "y0"            => :cosmetic
  "/Y1"           => :cosmetic
  "X#1 Y1"        => :cosmetic
  "Y#1"           => :cosmetic
  "Y-[#1]"        => :cosmetic
  "(Y1) ; Y1"     => :shape
  "(NO (OLD) Y1)" => :shape
  "(Y1"           => :shape
  "CYCLE81(2)"    => :shape
  "BODY1"         => :shape
  "Y_AXIS=1"      => :shape
  `T="Y1"`        => :shape
  "G47 P0 (Y1)"   => :shape
}

test "a repeated C can be left out just where G0 is surely in force" {
  expect judge_without(each("G1 C1|G0 X2< C1>", "G1 C1|G0|/M8|X2< C1>", "G0 C1<|C1>")) == :cosmetic
  expect judge_without(each("C1|X2< C1>", "G0 C1|G1 X2< C1>", "G0 C1|/G1|X2< C1>")) == :shape
}

fn engraving_with(part: Str, edited: Str) -> Verdict {
  line = "G47 P0 (SWISS MADE) X1 Y1 Z-0.05 F40"
  judge(line, line.replace(part, edited))
}

test engraving_with {
  "SWISS MADE", "SWISS"      => :shape
  "SWISS MADE", "Swiss Made" => :shape
  "SWISS MADE", "SWISSMADE"  => :shape
  "Z-0.05", "Z-.050"         => :cosmetic
  "F40", "F50"               => :speed
}

test "the parentheses of an M98 name its program, unless something else does" {
  expect judge("M98 (a.nc)", "M98 (b.nc)") == :shape
  expect judge("M98 P2 (ROUGH)", "M98 P2 (ROUGHING)") == :cosmetic
}

// A model of the spec's own words, which works on whole microns and never sees any text.
type Letter = x | y | z | t | f | s
type Microns = Int where 999 <= it <= 1001
type Padding = Int where 0 <= it <= 2
data ModelWord { letter: Letter, microns: Microns, spare_zeros: Padding }
data ModelLine { words: List<ModelWord>, has_number: Bool, has_comment: Bool }

// A line uses the first word that it has for each letter.
fn ModelLine.word(self, letter: Letter) -> ModelWord? {
  @words.first_where(word => word.letter == letter)
}

fn written(lines: [ModelLine]) -> Text {
  var text = ""
  for at, line in lines {
    if line.has_number { text.add("N{at} ") }
    for letter in Letter.all {
      word = line.word(letter) else continue
      digits = "{word.microns / 1000}.{(word.microns % 1000).zero_pad(3)}"
      text.add("{letter.name.upper_ascii()}{digits}{"0".repeat(word.spare_zeros)} ")
    }

    text.add(if line.has_comment { "(X9)\r\n" } else { "\n" })
  }

  text
}

// Lists the tool at each change of tool, and the given letters' values at each move and at the end.
fn model_steps(lines: [ModelLine], letters: [Letter]) -> List<List<Int>> {
  var held = [0; 6], steps = List<List<Int>>()
  for line in lines {
    before = copy held
    for letter in Letter.all {
      if line.word(letter) is some(word) { held[Int(letter)] = word.microns }
    }

    if held[3] != before[3] { steps.push([held[3]]) }
    if held[..3] != before[..3] { steps.push(letters.map(letter => held[Int(letter)])) }
  }

  steps + [letters.map(letter => held[Int(letter)])]
}

fn model_verdict(approved: [ModelLine], returned: [ModelLine]) -> Verdict {
  shape = [Letter.x, :y, :z, :t]
  if model_steps(approved, shape) != model_steps(returned, shape) { return :shape }
  if model_steps(approved, Letter.all) != model_steps(returned, Letter.all) { return :speed }
  if written(approved) == written(returned) { :identical } else { :cosmetic }
}

test "each small edit gets the model's verdict" (approved: List<ModelLine>, extra: ModelWord) {
  for at in 0..min(approved.size, 12) {
    var with_word = copy approved, without_word = copy approved, without_line = copy approved
    with_word[at].words.insert(0, extra)
    without_word[at].words.retain(word => word.letter != extra.letter)
    without_line.remove(at)
    for returned in [with_word, without_word, without_line] {
      expect of_files(written(approved), written(returned)) == model_verdict(approved, returned)
    }
  }
}

test "leaving out every repeat, comment and number is only cosmetic" (approved: List<ModelLine>) {
  var held = [0; 6], returned = List<ModelLine>()
  for line in approved {
    var kept = List<ModelWord>()
    for letter in Letter.all {
      word = line.word(letter) else continue
      if held[Int(letter)] != word.microns { kept.push(ModelWord { ..word, spare_zeros: 0 }) }
      held[Int(letter)] = word.microns
    }

    returned.push(ModelLine { words: kept, has_number: false, has_comment: false })
  }

  expect of_files(written(approved), written(returned)) is :identical | :cosmetic
}
