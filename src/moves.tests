import ./judging { judge, judge_without }
import ./samples
import ./verdict { Verdict }

// Shows a program's steps, apart from the end.
fn steps_of(lines: Str) -> Text {
  steps = read(samples.file_of(lines)).steps.filter(step => step.kind is not :end)
  steps
    .map(step => {
      values = Slot.all.filter_map(slot => step.values.get(slot).map(word => word.value))
      (values + step.words()).join(" ")
    })
    .join(", ")
}

test "a value persists until it's changed" {
  expect steps_of("G1 X1 Y2 F80|X3|F90|Y4") == "X1 Y2 F80 G1, X3 Y2 F80 G1, X3 Y4 F90 G1"
  expect steps_of("X1|X1.0|(nothing)||N40") == "X1"
  expect steps_of("T1|T2 X1|T2") == "T1, T2, X1 T2"
}

test "an arc's words and unrecognized ones don't persist" {
  expect steps_of("G2 X1 J2 I1|X1 I1|M8") == "X1 G2 I1 J2, X1 G2 I1, X1 G2 M8"
}

test "an incremental position moves the tool each time" {
  expect steps_of("X1 Y1|G91 X1|X1|G90 X1 Y1") == "X1 Y1, Y1 G91 X1, Y1 G91 X1, X1 Y1 G90"
}

test "a cycle runs at each position, until a plain move ends it" {
  expect steps_of("G81 X1 Z-1|X1|G0 X1") == "X1 Z-1 G81, X1 Z-1 G81, X1 G0"
}

test "a position isn't in force once something else may have moved the tool" {
  expect steps_of("X1 Y1 F5|G28 X0|Z1") == "X1 Y1 F5, X1 Y1 F5 G28 X0, Z1 F5"
  expect steps_of("X1 Y1|U2|Z1") == "X1 Y1, Y1 U2, Y1 Z1"
  expect steps_of("G54 X1|G55|Z1") == "X1 G54, Z1 G55"
}

test "no value is in force after a subprogram, but its positions may be distances" {
  expect steps_of("G90 X1 F5|M98 P1|Z1") == "X1 F5 G90, X1 F5 G90 M98 P1, Z1"
  expect steps_of("G91|M98 P1|Z1|Z1") == "G91 M98 P1, Z1, Z1"
}

test "the last step has the values that no move used" {
  expect read("X1\nF90").steps.last() is some(step) and step.values.holds(:feed, "F90")
}

// In each of these, the second program leaves out a word that only looks like a repeat.
test "leaving out a value that isn't in force is a change" {
  (approved, returned) = each(
    ("G91 X1|X1", "G91 X1"),
    ("G91 X1|G90 X1", "G91 X1|G90"),
    ("G91 X#1|X1|X1", "G91 X#1|X1"),
    ("G2 X1 I1|X1 I1", "G2 X1 I1"),
    ("X5|G28|X5", "X5|G28"),
    ("G28 X0|X0", "G28 X0"),
    ("G4 X1|X1", "G4 X1"),
    ("X5|U1|X5", "X5|U1"),
    ("X5|T2 M6|X5", "X5|T2 M6"),
    ("Z5|G43 H1 Z5", "Z5|G43 H1"),
    ("G54 X5|G55 X5", "G54 X5|G55"),
    ("G81 X1 Z-1|G0 Z-1", "G81 X1 Z-1|G0"),
    ("G92 X1 Z-5|X0.9|X0.9", "G92 X1 Z-5|X0.9"),
    ("T1|M98 P1|T1 X1", "T1|M98 P1|X1"),
    ("X1|/X2|X2", "X1|/X2"),
  )
  expect judge(approved, returned) == :shape
}

test "a value stays in force past a skippable line, a variable or G43's H" {
  program = each(
    "G1 X1 F80|/M8|<G1 F80 >X2",
    "G1 X1 F80|#1=2|<G1 F80 >X2",
    "G0 X1 C0|G43 H1 Z5|X2< C0>",
    "G0 C0|H1 G44 Z5<|C0>",
    "X1|/X1<|X1>",
    "X1 Y1|/X2|X3< Y1>",
    "G1 X1|/G28|<G1 >X2",
    "X1|N5 #0999 = [#5221 + sqrt[2]] MOD 3 (note)<|X1>",
    "X1|/#1=COS(30)<|X1>",
    "/M30|X1|<X1|>G91",
  )
  expect judge_without(program) == :cosmetic
}

test "a value isn't in force if it depends on whether a line is skipped" {
  program = each(
    "X1|/X2<|X2>",
    "X1|/X2<|X1>",
    "/G91|<G91 >X1",
    "/G81 Z#1|<G81 >X1",
    "G91|/G90|X1<|X1>",
    "G81|/G80|X1<|X1>",
    "G66 P1|/G67|X1<|X1>",
    "G1|/G81|<G1 >X1",
    "M98 P1|<G90|>/G91|X1",
    "G90|/M98 P1|X1|<X1|>G91",
    "/2 N1 X1|X1|<X1|>G91|GOTO 1",
  )
  expect judge_without(program) == :shape
}

test "a repeated C may be a chamfer, in a file that has no Y" {
  turned = "G1 Z0 F0.02 (Y IS UNUSED)|X10 C0.5|Z-5 ?|X12"
  expect judge_without(turned.replace("?", "<C0.5>")) == :shape
  expect judge(turned.replace("?", "C0.5"), turned.replace("?", "C.50")) == :cosmetic
  expect judge_without("G0 X1 C0|G43 H1 Z5|X2< C0>") == :cosmetic
  expect judge_without("G1 X1 Y1 C90 F80|X2< C90>") == :cosmetic
}

// The verdict on leaving out a repeated C, in a file that ends with this line.
fn without_c_above(line: Str) -> Verdict { judge("G1 X1 C1|X2 C1|{line}", "G1 X1 C1|X2|{line}") }

test without_c_above {
  "y0"            => :cosmetic
  "/Y1"           => :cosmetic
  "X#1 Y1"        => :cosmetic
  "Y#1"           => :cosmetic
  "Y-[#1]"        => :cosmetic
  "(Y1) ; Y1"     => :shape
  "(NO (OLD) Y1)" => :shape
  "(Y1"           => :shape
  "CYCLE81(2)"    => :shape
  "BODY1"         => :shape
  "Y_AXIS=1"      => :shape
  `T="Y1"`        => :shape
  "G47 P0 (Y1)"   => :shape
}

test "a repeated C can be left out just where G0 is surely in force" {
  expect judge_without(each("G1 C1|G0 X2< C1>", "G1 C1|G0|/M8|X2< C1>", "G0 C1<|C1>")) == :cosmetic
  expect judge_without(each("C1|X2< C1>", "G0 C1|G1 X2< C1>", "G0 C1|/G1|X2< C1>")) == :shape
}
