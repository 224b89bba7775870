import ./samples { survey_of }

fn cutting_lines(program: Str) -> Text {
  lines = program.split('|').list()
  survey_of(program).cuts.map(at => lines[at]).join("|")
}

test cutting_lines {
  "%|O1|X1|X1|X1 M8|G0 X2|X3|G2 I1|F80|M30|%"  => "X1|G2 I1"
  "G1 X#1|/X2|U1|W#1|G28 Z0|G0 X#1|X#2|X3|/X4" => "G1 X#1|/X2|U1|W#1|G28 Z0"
  "G0 X1|G81 Z-1|X2|X#1|G80|X3"                => "G81 Z-1|X2|X#1"
  "G0 X1|G32 Z1|G80|Z2"                        => "G32 Z1|Z2"
  "G1|G4 X1|G4 U1|G50 X1|G52 X2|G10 L2 P1 X3|G65 P9 X4|#1=MAX[2]|IF [#1 GT 0] GOTO 5" => ""
  "G1|/G0 X1|X2|G0|/G1|X3"                     => "X2|X3"
  "G0|M98 P2|G1|M98 P3|M30|O2 X1|M99|O3 X2|N5 U1|GOTO 5" => "O3 X2|N5 U1"
  "G1 H90|G43 H1"                              => "G1 H90"
  "G0 Y1|G1 H1"                                => ""
}

fn tools_of_cuts(program: Str) -> Text {
  survey = survey_of(program)
  names = survey.cuts.map(at => match survey.tool.at(at) {
    :word(word) => word.shortest
    :unset => "none"
    :formula(_) | :mixed => "?"
  })

  names.join(" ")
}

test tools_of_cuts {
  "X1|T0101 X2|X#1|M98 P9|X3|T0202|X4"  => "none T101 T101 T101 T202"
  "T1|X1|M06|T2|X2|M6 X3|M6 T3|X4"      => "none T1 T2 T3"
  "T1 M6|/T2 M6|X1|T#1 M6|X2"           => "? ?"
  "T1|G65 P9 T2 M6|X1"                  => "T1"
  "T1 M6|M98 P2|T2 M6|X1|M30|O2|X2|M99" => "T2 T1"
}

test "a formula depends on just the lines that may set its variables" {
  program = "#1=5|#2=#1*6|#3=7|G1 Z#3 F#2"
  inputs = survey_of(program).inputs
  expect survey_of(program.replace("7", "8").replace("Z", "X")).inputs == inputs
  expect survey_of(program.replace(each("5", "6"), "8")).inputs != inputs
  expect survey_of(program.replace("#3=7", each("#[#3]=7", "##3=7", "G65 P9 B7"))).inputs != inputs
  expect survey_of("#2=#1*6|#1=5|#3=7|G1 Z#3 F#2").inputs != inputs
  expect survey_of("#3=7|X1 F#[#1]").inputs != survey_of("#3=8|X1 F#[#1]").inputs
}
