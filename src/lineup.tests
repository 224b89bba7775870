import ./samples

// The lines of the moves that end at the same position.
fn lined_up(approved: Str, returned: Str) -> Text {
  (old_lines, new_lines) = (samples.lines_of(approved), samples.lines_of(returned))
  (ours, theirs) = (moves.of_lines(old_lines), moves.of_lines(new_lines))
  found = LinedUp.of(ours, old_lines, theirs, new_lines)
  shown = found.same.map(((left, right)) => {
    "{words.shown_number(ours.steps[left].line)}={words.shown_number(theirs.steps[right].line)}"
  })

  shown.join(" ")
}

test lined_up {
  "X1 Y1|X2|Y2", "X2 Y1|X2.0 Y2"                     => "2=1 3=2"
  "X1 A1|X2", "X1 A2|X2"                             => ""
  "X1|G4 X5|M8|Y1", "X1|G4 X6|M8|Y1"                 => "1=1 4=4"
  "X1 Y1|X2 F#1|/X3|X#2|X4 M0", "X2 Y1|X3|x#2 F1|X4" => "2=1 3=2 4=3 5=4"
  "G0 X1 Y1|G81 Z-1|X2", "G0 X0 Y1|G81 Z-1|X1|X2"    => "2=3 3=4"
  "X1 Z1|T2 M6|X2", "X1 Z2|T2 M6|X2"                 => "3=3"
  "Z0|G91 X1|Y2", "Z5|G91 Z1|X1|X3|Y2"               => "2=3 3=5"
  "M98 P2|X1|Y2|G91", "M98 P2|X3|Y2|G91"             => "3=3"
  "X1 Z1|U1|W1|H9", "X1 Z1|U2|U1|W2|W1|H8|H9"        => "1=1 2=3 3=5 4=7"
}

test "where positions repeat, the moves that are most alike line up" {
  expect lined_up("T1 X1 F1|X2|T2 X1 F2|X2", "T2 X1 F3|X2") == "3=1 4=2"
  expect lined_up("G1 X1|G2 I2 F1", "G1 X1|G2 I1 F5|I2 F2") == "1=1 2=3"
  expect lined_up("X1 F1|X2", "X1 F5|X2|X1 F1|X2") == "1=3 2=4"
}

test "repeated moves stay in step if none needs to be added or dropped" {
  expect lined_up("G91 X1 F1|X1 F2|X1 F3", "G91 X1 F2|X1 F3|X2") == "1=1 2=2"
}
