// Shows a line's lasting values, and after a bar, the words that count only once.
fn sorted_out(line: Str) -> Text {
  block = block_of(words.read_line(line))
  values = Slot.all.filter_map(slot => block.values.get(slot).map(word => word.value))
  "{values.join(" ")} | {block.once.join(" ")}"
}

test sorted_out {
  "N5 F80 G1 Y2 X1 T3 S9000" => "X1 Y2 T3 F80 S9000 G1 | "
  "G2 X1 I0.5 M8"            => "X1 G2 | I0.5 M8"
  "X1 X2 Y3 Y3"              => "X2 Y3 | X1"
  "G91 G28 Z0"               => "G91 | G28 Z0"
  "G4 X1.5"                  => " | G4 X1.5"
  "G81 X1 R2"                => "X1 G81 | R2"
  "G999 X1 F5"               => "F5 G999 | G999 X1"
  "G65 P9000 F3"             => " | G65P9000F3"
  "G91 X#1 F5"               => "G91 | G91X#1F5"
  "/G90 X1"                  => "X1 G90 | /"
  "/G90 X#1"                 => " | /G90X#1"
}

test "a number that no control could hold doesn't persist" {
  expect block_of(words.read_line("X" + "1".repeat(255))).values.get(:x) is not none
  expect block_of(words.read_line("X" + "1".repeat(256))).values.get(:x) is none
}
