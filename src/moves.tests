import ./samples

// Shows a program's steps, apart from the end.
fn steps_of(lines: Str) -> Text {
  steps = read(samples.file_of(lines)).steps.filter(step => step.kind is not :end)
  steps
    .map(step => {
      values = Slot.all.filter_map(slot => step.values.get(slot).map(word => word.value))
      (values + step.words()).join(" ")
    })
    .join(", ")
}

test "a value persists until it's changed" {
  expect steps_of("G1 X1 Y2 F80|X3|F90|Y4") == "X1 Y2 F80 G1, X3 Y2 F80 G1, X3 Y4 F90 G1"
  expect steps_of("X1|X1.0|(nothing)||N40") == "X1"
  expect steps_of("T1|T2 X1|T2") == "T1, T2, X1 T2"
}

test "an arc's words and unrecognized ones don't persist" {
  expect steps_of("G2 X1 J2 I1|X1 I1|M8") == "X1 G2 I1 J2, X1 G2 I1, X1 G2 M8"
}

test "an incremental position moves the tool each time" {
  expect steps_of("X1 Y1|G91 X1|X1|G90 X1 Y1") == "X1 Y1, Y1 G91 X1, Y1 G91 X1, X1 Y1 G90"
}

test "a cycle runs at each position, until a plain move ends it" {
  expect steps_of("G81 X1 Z-1|X1|G0 X1") == "X1 Z-1 G81, X1 Z-1 G81, X1 G0"
}

test "a position isn't in force once something else may have moved the tool" {
  expect steps_of("X1 Y1 F5|G28 X0|Z1") == "X1 Y1 F5, X1 Y1 F5 G28 X0, Z1 F5"
  expect steps_of("X1 Y1|U2|Z1") == "X1 Y1, Y1 U2, Y1 Z1"
  expect steps_of("G54 X1|G55|Z1") == "X1 G54, Z1 G55"
}

test "no value is in force after a subprogram, but its positions may be distances" {
  expect steps_of("G90 X1 F5|M98 P1|Z1") == "X1 F5 G90, X1 F5 G90 M98 P1, Z1"
  expect steps_of("G91|M98 P1|Z1|Z1") == "G91 M98 P1, Z1, Z1"
}

test "the last step has the values that no move used" {
  expect read("X1\nF90").steps.last() is some(step) and step.values.holds(:feed, "F90")
}
