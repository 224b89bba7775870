import ./samples
import ./verdict

fn shown_side(side: Side?) -> Text {
  side.map(it => "{words.shown_number(it.line)}:{it.words}") else "-"
}

fn listed(approved: Str, returned: Str) -> Text {
  found = between(samples.file_of(approved), samples.file_of(returned))
  found
    .map(change => {
      about = change.about.map(aspect => " {aspect}") else ""
      "{change.kind}{about} {shown_side(change.approved)} {shown_side(change.returned)}"
    })
    .join(", ")
}

test "a changed value is listed once, at the lines that set it" {
  expect listed("Z-0.25|X1|X2|X3", "Z-0.251|X1|X2|X3") == "shape position 1:Z-0.25 1:Z-0.251"
  expect listed("F80|X1|X2", "F90|X1|X2") == "speed feed 1:F80 1:F90"
  expect listed("S900 X1|X2|X3", "S900 X1|X2 S950|X3") == "speed spindle_speed 1:S900 2:S950"
  expect listed("T1|X1|X2", "T2|X1|X2") == "shape tool 1:T1 1:T2"
  expect listed("G21 X1|X2", "X1|X2") == "shape mode 1:G21 1:"
}

test "the same edit in two places is listed twice" {
  expect listed("Z-1|Z5|Z-1", "Z-2|Z5|Z-2")
    == "shape position 1:Z-1 1:Z-2, shape position 3:Z-1 3:Z-2"
}

test "a step that's added or removed doesn't disturb the rest" {
  expect listed("X1|X2|X3", "X1|X1.5|X2|X3") == "shape position - 2:X1.5"
  expect listed("X1|M8|X2", "X1|X2") == "shape unrecognized 2:M8 -"
  expect listed("X1|X2", "X1|M8|X3") == "shape unrecognized - 2:M8, shape position 2:X2 3:X3"
}

test "moves that end at the same position line up first" {
  expect listed("G0 X0 Y0 Z1|G1 Z-1 F20|X10 F200", "G0 X0 Y0 Z1|G1 Z0.1 F500|G1 Z-1 F20|X10 F220")
    == "shape position - 2:Z0.1 G1 F500, speed feed 3:F200 4:F220"

  pass = "G1 Z-1 F20|X5 F50|X0"
  expect listed("G0 X0 Y0 Z1|{pass}", "G0 X0 Y0 Z2|G1 Z-0.5 F20|X5 F500|X0|{pass}")
    == "shape position 1:Z1 1:Z2, shape position - 2:Z-0.5 G1 F20, shape position - 3:X5 F500, "
      + "shape position - 4:X0"
}

test "a changed depth is listed once, and the moves at that depth aren't added or dropped" {
  approved = "T1 M6|G0 X0 Y0 Z1|G1 Z-1 F20|X10 F200|G0 Z1|T2 M6|G0 X5 Y0 Z1|G1 Z-2 F30"
  deeper = approved.replace("Z-1", "Z-1.002").replace("F200", "F220").replace("F30", "F35")
  expect listed(approved, deeper)
    == "shape position 3:Z-1 3:Z-1.002, speed feed 4:F200 4:F220, speed feed 8:F30 8:F35"
  expect not listed(approved, deeper.replace("G1 Z-1", "G1 Z0.1 F500|G1 Z-1")).contains("X10")
}

test "words that count once are listed together" {
  expect listed("G2 X1 I1 J2", "G2 X1 I1 J3") == "shape position 1:I1 J2 1:I1 J3"
  expect listed("X1 Q5", "X1") == "shape unrecognized 1:Q5 1:"
}

test "a hole that's dropped is listed, even if the rest of its line stays" {
  expect listed("G81 X1|X1 M8", "G81 X1|M8") == "shape position 2:X1 M8 2:M8"
  expect listed("G66 P1|X1|M8", "G66 P1|X1|X1 M8") == "shape position 3:M8 3:X1 M8"
}

test "each chamfer that's dropped, added or changed is listed once, at its line" {
  both = "G1 Z0 F0.02|X10 C0.5|Z-5 C0.5|X12"
  first = "G1 Z0 F0.02|X10 C0.5|Z-5|X12"
  expect listed(both, first) == "shape position 3:C0.5 3:"
  expect listed(first, both) == "shape position 3: 3:C0.5"
  expect listed(both, both.replace("C0.5", "C0.6"))
    == "shape position 2:C0.5 2:C0.6, shape position 3:C0.5 3:C0.6"
  expect listed("G1 Z0", "G1 Z0|X10 C0.5")
    == "shape position - 2:X10 C0.5, shape position 1: 2:X10, shape position 1: 2:C0.5"
}

test "a changed engraving is shown with its text" {
  expect listed("G47 P0 (No 1)", "G47 P0 (No 01)")
    == "shape unrecognized 1:(No 1) G47 P0 1:(No 01) G47 P0"
}

test "a pitch is shown with the lines that may have replaced it, and is a speed change too" {
  expect listed("F50|/F70|/F80|G84 Z-1 R1", "F60|/F70|/F80|G84 Z-1 R1")
    == "shape feed 4:F50? F?x2 R1 4:F60? F?x2 R1, speed feed 1:F50 1:F60"
}

test "shape changes come before speed changes" {
  expect listed("X1 F80|X2", "X1 F90|X3") == "shape position 2:X2 2:X3, speed feed 1:F80 1:F90"
}

test "an edit that changes no move is listed as cosmetic" {
  expect listed("N1 X1|N2 X2", "N1 X1.0|(new)|N2 X2") == "cosmetic 1:X1 1:X1, cosmetic - 2:"
  expect listed("X1 Y1|X2 Y1", "X1 Y1|X2") == "cosmetic 2:X2 Y1 2:X2"
  expect listed("X1 (a)|X2", "X1 (b)|X3") == "shape position 2:X2 2:X3, cosmetic 1:X1 1:X1"
}

test "an edit that makes a real change last longer isn't cosmetic" {
  expect listed("X1 F80|X2 F80", "X1 F90|X2") == "speed feed 1:F80 1:F90"
}

test "the feed of a move that's added or removed is shown with it, and isn't cosmetic" {
  expect listed("X1 F80|X2 F80", "X1 F80|F200|X5|X2 F80") == "shape position - 3:X5 F200"
  expect listed("X1 F80|F200|X5|X2 F80", "X1 F80|X2 F80") == "shape position 3:X5 F200 -"
}

const sample_lines: [Str] = [
  "X1", "X2", "X1 Y1", "Y2 F80", "F90", "S900 M3", "T1", "T2 M6", "G0", "G1 Z1", "G2 I1", "G90",
  "G91", "G28 X1", "G4 X1", "G55", "G81 Z1", "G80", "G32 Z1", "U1", "M98 P1", "N5 X1", "GOTO 5",
  "#1=2", "/M8", "/X2 F70", "/G91", "G84 Z1", "G66 P1", "G67", "G43 H1", "O1", "M99", "(note)", "",
]

type Sample = Int where 0 <= it < sample_lines.size

test "the most serious change that's listed is the verdict" (lines: List<Sample>, extra: Sample) {
  approved = lines.map(at => copy sample_lines[at])
  for at in 0..min(lines.size, 12) {
    var replaced = copy approved, inserted = copy approved
    replaced[at] = sample_lines[extra]
    inserted.insert(at, sample_lines[extra])
    for returned in [replaced, inserted, approved.reversed()] {
      (one, other) = (approved.join("\n"), returned.join("\n"))
      worst = between(one, other).first()?.kind
      match verdict.of_files(one, other) {
        :shape => expect worst == :shape
        :speed => expect worst == :speed
        :cosmetic => expect worst is none | some(:cosmetic)
        :identical => expect worst is none
      }
    }
  }
}

test "a line that an added or removed step depends on is never listed as cosmetic" {
  start = "G1 G17 G21 G40 G54 G90 G94 G97 G98 F1 S1"
  setting = each("G0", "G18", "G20", "G41", "G55", "G81", "G91", "G95", "G96", "G99", "F2", "S2")
  for step in ["X5", "M8", "T2\nX5", "/X5", "#1=2"] {
    for rest in ["", "{start} X2", "{start} M9"] {
      (short, long) = ("{start} X1\n{rest}", "{start} X1\n{setting}\n{step}\n{rest}")
      expect not between(short, long).any(it => it.kind is :cosmetic and it.returned?.line == 1)
      expect not between(long, short).any(it => it.kind is :cosmetic and it.approved?.line == 1)
    }
  }
}

// A whole program, laid out as a post-processor for a Fanuc mill writes one.
const main_plate = """
  %
  O1042 (MAIN PLATE, DIAL SIDE)
  (T1 D=1.5 CR=0. - FLAT END MILL)
  N10 G90 G94 G17 G49 G40 G80
  N15 G21
  N20 G28 G91 Z0.
  N25 G90
  N30 T1 M06
  N35 S24000 M03
  N40 G54.1 P1
  N45 G00 X4.25 Y-0.15
  N50 G43 Z5. H01
  N55 G01 Z-0.35 F120.
  N60 G41 X5. Y-0.15 D01 F240.
  N65 G03 X5. Y-0.15 I-5. J0.15
  N70 G01 G40 X4.25
  N75 G00 Z5.
  N80 T2 M06 (TAP S0.8)
  N85 S1000 M03
  N90 G54
  N95 M98 P1043
  N100 M30

  O1043
  G90 G00 X8.1 Y2.
  G98 G84 Z-1.2 R1. F200.
  X-8.1
  G80
  M99
  %
  """

fn plate_with(written: Str, edited: Str) -> Text {
  worst = between(main_plate, main_plate.replace(written, edited)).first() else return "none"
  "{worst.kind}"
}

test plate_with {
  "\n", "\r\n"        => "none"
  " ", ""             => "cosmetic"
  "DIAL", "TRAIN"     => "cosmetic"
  "Y-0.15 D01", "D1"  => "cosmetic"
  "F240.", "F260."    => "speed"
  "S24000", "S22000"  => "speed"
  "Z-0.35", "Z-0.351" => "shape"
  "D01", "D02"        => "shape"
  "N90 G54\n", ""     => "shape"
  "S1000", "S900"     => "shape"
}

test "a damaged program can still be compared" (at: Size, length: u8, noise: List<u8>) {
  start = at % main_plate.size
  rest = main_plate.bytes[min(start + Int(length), main_plate.size)..]
  damaged = concat([main_plate.bytes[..start], noise, rest])
  has_shape_change = between(main_plate, damaged).any(change => change.kind is :shape)
  expect has_shape_change == (verdict.of_files(damaged, main_plate) is :shape)
}
