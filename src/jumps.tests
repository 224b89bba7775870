import ./judging { judge, judge_without }

// The line numbers that are kept, when a line is followed by N10, N20 and N30.
fn kept_after(line: Str) -> Text {
  var lines = [line, "N10", "N020", "N30"].map(text => words.read_line(text))
  drop_unused_labels(edit lines)
  lines.filter_map(each_line => each_line.label).join(" ")
}

test kept_after {
  "G4 P10"                => ""
  "M98 P10"               => ""
  "G73 Z-1 Q10"           => ""
  "G73 Z-1 P10 Q0.5"      => ""
  "M99 P010"              => "N10"
  "M98 P10 Q20"           => "N20"
  "G71 P10 Q30"           => "N10 N30"
  "IF [#1 EQ 10] goto 20" => "N20"
  "GOTO #1"               => "N10 N20 N30"
  "M99 P#1"               => "N10 N20 N30"
}

test "a line number counts only if something jumps to it" {
  expect judge("GOTO 20|N10 X1|N20 X2", "GOTO 20|N20 X1|N30 X2") == :shape
  expect judge("GOTO 20|N10 X1|N20 X2", "GOTO 20|N15 X1|N20 X2") == :cosmetic
  expect judge("X1|N20 X1|X2|M99 P20", "X1|N20|X2|M99 P20") == :shape
}

test "a lathe's cycle leaves the tool where it began, and not where its last line ends" {
  expect judge_without("G71 P10 Q20|N10 G1 X1|N20 G1 X5<|X5>") == :shape
  expect judge("G71 P5 Q5|N5 G21|X1", "G71 P5 Q5|N5 G20|X1") == :shape
  expect judge_without("G71 P10 Q20|N10 G1 X1<|X1>|N20 G1 X5") == :cosmetic
}

test "G70 comes back with what its lines have left in force" {
  expect judge_without("N10 G1 X1|N20 X2 F1|G0 X9 F2|G70 P10 Q20|G1 X20< F2>") == :speed
  expect judge_without("N10 G1 X1|N20 G91 X2|G90 X9|G70 P10 Q20|<G90 >G1 X20") == :shape
  expect judge_without("N10 G1 X1|N20 G91 X2|G90 X9|G70 P10 Q20|G1 X20<|X20>") == :shape
}

test "no value is in force on the O line of a later program" {
  expect judge_without("M98 P2|X1|O2< X1>|M99") == :shape
  expect judge_without("N5 G90|M98 P2|G91|GOTO 5|O2 <G91 >X1|M99") == :shape
}

test "a macro's M argument doesn't end the program" {
  expect judge_without("X1|<X1|>{each("G65", "G66", "G66.1")} P9 M2|G67 G91|M99") == :shape
}
