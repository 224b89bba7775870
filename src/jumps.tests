// The line numbers that are kept, when a line is followed by N10, N20 and N30.
fn kept_after(line: Str) -> Text {
  var lines = [line, "N10", "N020", "N30"].map(text => words.read_line(text))
  drop_unused_labels(edit lines)
  lines.filter_map(each_line => each_line.label).join(" ")
}

test kept_after {
  "G4 P10"                => ""
  "M98 P10"               => ""
  "G73 Z-1 Q10"           => ""
  "G73 Z-1 P10 Q0.5"      => ""
  "M99 P010"              => "N10"
  "M98 P10 Q20"           => "N20"
  "G71 P10 Q30"           => "N10 N30"
  "IF [#1 EQ 10] goto 20" => "N20"
  "GOTO #1"               => "N10 N20 N30"
  "M99 P#1"               => "N10 N20 N30"
}
