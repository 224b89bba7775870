import ./moves

fn Mention.shown(self) -> Text {
  value: Text = match @value {
    :unset => "off"
    :word(word) => "{word.shortest[..1]}{word.number.value}"
    :formula(text) => "<{text.value}>"
    :mixed => "mixed"
  }

  match @certainty {
    :sure => value
    :unless_skipped => "/{value}"
    :doubtful => "{value}?"
  }
}

fn named_by(line: Str) -> Text {
  found = Mentions.of(line, moves.lines_of(line))
  all = found.by_slot.flat_map(mentions => mentions) + found.tool_changes
  expect found.unsure_lines.has(0) == all.any(mention => mention.certainty is not :sure)
  all.map(mention => mention.shown()).join(" ")
}

test named_by {
  "G21 G95 G96 t0101 M06 f1 f.20 (F3) S150." => "T0101 F.20 S150. G21 G95 G96 M6"
  "G20 G21 G1"                               => "G1 off G21"
  "G80"                                      => "off"
  "G81 G0"                                   => "G0 G81"
  "G32"                                      => "G32 G32"
  "/G0 X1 F80. T2 M6"                        => "/T2 /F80. /G0 /off /M6"
  "G0 X#1 f080 T2 M6"                        => "T2 F080 G0 off M6"
  "X1 F80 ,R0.5"                             => "F80"
  "X1 f#1 S[#2*SIN[3]] Z1"                   => "<F#1> <S[#2*SIN[3]]>"
  "F80*2 S=R1 T#1"                           => "<T#1> <F80*2> <S=R1>"
  "X#1 F1 F2"                                => "<X#1F1F2>"
  "F#4109"                                   => "<F#4109>?"
  "X1 /F80 T2"                               => "T2? F80?"
  "G20 /G21"                                 => "mixed?"
  "IF [#1 GT 0] GOTO 5"                      => ""
  "IF[#1GT0]THENF80"                         => "<IF[#1GT0]THENF80>?"
  "#1=FIX[#2]+COS[#3]"                       => ""
  "G50 S2000 F1 T1"                          => "T1 F1 S2000?"
  "G4 F2 S1"                                 => "F2? S1"
  "G65 P9 T1 M6 F80"                         => "F80?"
}

test "any bytes can be searched" (file: List<u8>) { _ = Mentions.of(file, moves.lines_of(file)) }
