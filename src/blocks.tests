import ./judging { judge, judge_without }
import ./moves

// Shows a line's lasting values, and after a bar, the words that count only once.
fn sorted_out(line: Str) -> Text {
  block = block_of(words.read_line(line))
  values = Slot.all.filter_map(slot => block.values.get(slot).map(word => word.value))
  "{values.join(" ")} | {block.once.join(" ")}"
}

test sorted_out {
  "N5 F80 G1 Y2 X1 T3 S9000" => "X1 Y2 T3 F80 S9000 G1 | "
  "G2 X1 I0.5 M8"            => "X1 G2 | I0.5 M8"
  "X1 X2 Y3 Y3"              => "X2 Y3 | X1"
  "G91 G28 Z0"               => "G91 | G28 Z0"
  "G4 X1.5"                  => " | G4 X1.5"
  "G81 X1 R2"                => "X1 G81 | R2"
  "G999 X1 F5"               => "F5 G999 | G999 X1"
  "G65 P9000 F3"             => " | G65P9000F3"
  "G91 X#1 F5"               => "G91 | G91X#1F5"
  "/G90 X1"                  => "X1 G90 | /"
  "/G90 X#1"                 => " | /G90X#1"
}

test "a line is said to be compared whole just if its step has it as one word" {
  sample = "{each("G1", "G4", "/", "#1=2", "Y#1", "G10", "G65", "G66.1", "Y{"1".repeat(256)}")} X1"
  line = words.read_line(sample)
  expect is_compared_whole(line) == (moves.read(sample).steps[0].once == [line.whole()])
}

test "a number that no control could hold doesn't persist" {
  expect block_of(words.read_line("X" + "1".repeat(255))).values.get(:x) is not none
  expect block_of(words.read_line("X" + "1".repeat(256))).values.get(:x) is none
}

test "a position isn't in force if its own line also moves that axis by a distance" {
  expect judge_without(each("X1 U1<|X1>", "V1 Y1<|Y1>", "G43 H1 Z1 W1<|Z1>", "G0 C1 H1<|C1>"))
    == :shape
  expect judge_without("G0 G43 H1 Z1 C1<|Z1 C1>") == :cosmetic
}

test "values stay in force after G54.1 and G69" {
  expect judge_without("G0 G54.1 P2 X1 Y1|G1 Z-0.2 F80|X2< Y1>") == :cosmetic
  expect judge_without("G21 G17 G40 G69 G80 G90|G0 X1 Y1|<G17 >G2 X2 Y2 R1 F80") == :cosmetic

  rest = "X1 Y1|G1 Z-0.2 F80|X2 Y1"
  expect judge("G0 G54.1 P2 {rest}", "G54.1 P2 G0 {rest}") == :cosmetic
}

test "G54.1 and G69 put earlier positions and offsets out of force, and end no cycle" {
  program = each(
    "G54|G54.1 P1|G0 X2|<G54 >X3",
    "G0 G54.1 P1 X1|G54.1 P2<|X1>",
    "G68 X0 Y0 R30|G0 X1|G69<|X1>",
    "G81 X1 Z-1 R1|G54.1 P2|X1<|X1>",
  )
  expect judge_without(program) == :shape
  expect judge("G0 G54.1 P1 X1|G54.1 P2|X1", "G0 G54.1 P1 X1|G54.1 P3|X1") == :shape
}

test "a P that belongs to another code chooses no work offset" {
  expect judge_without("G54 X1|<G54 >{each("M98", "G4", "G82 Z-1")} P2") == :cosmetic
}

test "no position is in force after other lines that can't be followed" {
  line = each(
    "/G28",
    "#5221=3",
    "#0=1",
    "#1000=1",
    "#[#1]=2",
    "#1.5=2",
    "#1=2 X#1",
    "#1=2 G28",
    "#1=2 #5221=3",
    "#1=2 GOTO 5",
    "#1=PROBE(2)",
    "#1=2 (3",
    "#1=",
    "IF [#1 EQ 1] THEN #2=3",
    "/Y#1",
    "/G65 P1",
    "/2 M8",
  )
  expect judge_without("X1|{line}<|X1>") == :shape
  expect judge_without("G0 C0|H90<|C0>") == :shape
}
