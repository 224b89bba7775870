// Which modes may be on at a line, as the verdict shows it.
import ./judging { judge, judge_without }

test "a repeated position is a cut if G91, a cycle or G66 may have come from another line" {
  program = each(
    "G91|M98 P2|G90|M30|O2|G1 Z-0.05 F30|<Z-0.05|>M99",
    "G90|M98 P2|G1 X1|<X1|>M30|O2|G91 G28 Z0|M99",
    "G90|N1 X1|<X1|>G91|GOTO 1",
    "G81 Z-1 R1|M98 P1|G80|M30|O1|X1|<X1|>M99",
    "G66 P9000|X1|<X1|>G67",
    "G66 P9000|G80|G0 X1|<X1|>G67",
    "G66 P9000|M98 P2|G67|M30|O2|G0 X1|<X1|>M99",
    "G66 P2|G90 X1|G67|G1 X2|<X2|>M30|O2|G91|M99",
    "G90|G65 P2|X1|<X1|>M30|O2|G91|M99",
    "G90|M98 P#1|X1|<X1|>M30|O2|G91 X#2|M99",
    "G91|M98 P2|G90|M30|:2|X1|<X1|>M99",
    "G87 Z-1 R1|M98 P1|G80|M30|O1|X1|<X1|>M99",
    "G90|WHILE [#1 LT 3] DO 1|X1|<X1|>G91|END 1",
    "G91|WHILE [#1 LT 3] DO 1|G90|END 1|X1<|X1>",
    "X1|<X1|>G91|M99",
    "X1|<X1|>IF [#1 EQ 1] GOTO 5|M30|N5 G91|M99",
    "X1|<X1|>WHILE [#1 LT 3] DO 1|M30|END 1|G91|M99",
    "X1|<X1|>GOTO 5|M30|O2|N5 G91|M99",
    "X1|<X1|>M98 P2|M30|N5 M99|O2|G91|M99 P5",
    "X1|<X1|>G71 P5 Q5|M30|N5 X1|G91|M99",
    "O1|X1|<X1|>M30|O2|G91|M98 P1",
    "M98 P2|X1 Y1|X2< Y1>|G91 G28 Z0",
    "M98 P2|/G90|X1|<X1|>G91 G28 Z0",
    "#1=91|G#1|G1 X1<|X1>",
  )
  expect judge_without(program) == :shape
}

test "a repeated position is no cut where G91, a cycle and G66 are surely off" {
  program = each(
    "%|O1|G1 X1 Y1|X2< Y1>|G91 G28 Z0|M30|%",
    "M98 P2|G90 G1 X1 Y1|X2< Y1>|G91 G28 Z0|M30",
    "M98 P2|G1 X1 Y1|X2< Y1>|M30",
    "M98 P2|X1|<X1|>(G91 G81)",
    "G91|M98 P2|M30|O2 G90|X1|<X1|>M99",
    "X1|<X1|>M97 P5|M30|N5 G91 X1|M99",
    "X1|<X1|>GOTO 5|N5 M98 P2|M30|O2|N5 G91 X1|M99",
    "G81 Z-1 R1|M98 P2|M30|O2|X1 Y1|X2< Y1>|M99",
    "G81 Z-1 R1|M98 P2|M30|O2|G80|X1|<X1|>M99",
    "G81 Z-1 R1|M98 P2|M30|O2|G0 X1|<X1|>M99",
    "N1 X1|<X1|>IF [#1 GT 0] GOTO 1",
    "G50 S900|#5221=3|/M30|N1 X1|<X1|>G91",
    "G66 P9000|X1 Y1|X2< Y1>|G67",
    "G66 P9000|X1|G67|M98 P2|X2<|X2>",
  )
  expect judge_without(program) == :cosmetic
}

test "G91 and a cycle can't be left out where other lines may have ended them" {
  expect judge_without("G91|M98 P2|<G91 >X1|M30|O2|G90|M99") == :shape
  expect judge_without("G81 Z-1 R1|M98 P2|<G81 >X1|M30|O2|G80|M99") == :shape
}

test "G91 and a cycle can't be left out after a macro line that names their end" {
  expect judge_without("G91 X1|G90 X#1|<G91 >X1") == :shape
  expect judge_without("G91 G#1|<G91 >X1") == :shape
  expect judge_without("G81 X1 Z-1|G0 Z#1|<G81 >X2") == :shape
  expect judge_without("G81 X1 Z-1|G80 Z#1|<G81 >X2") == :shape
  expect judge_without("G91 X1|X#1|<G91 >X1") == :cosmetic
  expect judge_without("G81 X1 Z-1|X#1|<G81 >X2") == :cosmetic
}

test "it matters whether a line ends a cycle before or after it names one" {
  expect judge("G80 G81 X1", "G81 G80 X1") == :shape
  expect judge("G0 G81 X1", "G81 G0 X1") == :shape
  expect judge_without("G81 G0 X1|<G81 >X2") == :shape
  expect judge_without("G81 G0 X1|<G0 >X2") == :shape
  expect judge_without("G0 G81 X1|<G81 >X2") == :cosmetic
}

test "a changed mode can't hide behind a line that may not replace it" {
  expect judge("G81|G54.1 P1|X1", "G82|G54.1 P1|X1") == :shape
  expect judge_without("G0 Z5|G81 X1 Z-1|<G0 >G54.1 P2 X2") == :shape
  expect judge("G90|G#1|X1", "G91|G#1|X1") == :shape
  expect judge("G90|/2 G91|X1", "G91|/2 G91|X1") == :shape
}

test "a mode can't be left out after a code that may have replaced it" {
  program = each(
    "G54 X1|G54.1 P1|G0 X2|<G54 >X3",
    "G54 P1|G0 X2|<G54 >X3",
    "G54 X1|G54 P1< X1>",
    "G40 X1|G41.1 D1|G1 X2|<G40 >X3",
    "G21 X1|G70|G1 X2|<G21 >X3",
    "G1 X1|G32 Z1|G80|<G1 >X3",
  )
  expect judge_without(program) == :shape
}
