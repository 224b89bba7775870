// Lines that have more than plain words have to be judged by what they say, however they're
// spelled.
import random { Rng }
import ./judging { judge, judge_without }
import ./moves
import ./verdict
import ./words

test "zeros, blanks and comments don't quarantine a macro line or a skippable one" {
  approved = "#1 = 0.25 (DEPTH)|/M8 (COOLANT)|G1 Z[#1 + 0.1]"
  returned = "#1=.250(DEPTH OF CUT)|/M08(OIL)|G1Z[#1+0.10]"
  expect judge(approved, returned) == :cosmetic
  expect judge(approved, returned.replace(".250", ".251")) == :shape
  expect judge(approved, returned.replace("+", "-")) == :shape
}

test judge {
  "#1=0.25|G1 Z#1", "#1=0.250|G1 Z#1"                    => :cosmetic
  "#1 = 0.25", "#1=0.25"                                 => :cosmetic
  "#1=5 (DEPTH)", "#1=5(DEPTH)"                          => :cosmetic
  "#1=+5", "#01=5."                                      => :cosmetic
  "G1 X - 1", "G1X-1"                                    => :cosmetic
  "CYCLE81 (2, 0, 1.0, - 5) (a)", "CYCLE81(2,0,1,-5)(b)" => :cosmetic
  "IF [#1 GT +1] GOTO 05 (a)", "IF[#1GT1]GOTO5(b)"       => :cosmetic
  "IF [#1 EQ 1] THEN M99 (a)", "IF[#1EQ1]THENM99(b)"     => :cosmetic
  "#1=#2 AND 3 (a)", "#1=#2AND3(b)"                      => :cosmetic
  "N5 /(a) M8", "/N6 (b) M8"                             => :cosmetic
  "% (a)", "%(b)"                                        => :cosmetic
  "Z (a) [(b) #1]", "Z[#1]"                              => :cosmetic

  "CYCLE81 (2,0,1,-5)", "CYCLE81 (2,0,1,-6)"             => :shape
  "POCKET_1 (2)", "POCKET_1 (3)"                         => :shape
  "BLEND1 (2)", "BLEND1 (3)"                             => :shape
  "X=COS(30)", "X=COS(45)"                               => :shape
  "X = ((1+2) / (3))", "X = ((1+2) / (4))"               => :shape
  "X (#1) - 2", "X (#2) - 2"                             => :shape
  "X[(1+2)*3]", "X[(1+4)*3]"                             => :shape
  "X=FIX(1;2)", "X=FIX(1;3)"                             => :shape
  "X=DEPTH + 1", "X=DEPTH1"                              => :shape
  "GOTO (#1)", "GOTO (#2)"                               => :shape
  "#1=#2+1", "#1=#21"                                    => :shape
  "#1=#2-0", "#1=#20"                                    => :shape
  "#1=10", "#1=1"                                        => :shape
  "#10=1", "#1=1"                                        => :shape
  "#1=1 0", "#1=10"                                      => :shape
  "#1=1(a)0", "#1=10"                                    => :shape
  "#1=1. 5", "#1=1.5"                                    => :shape
  "#1=1.0.5", "#1=1.5"                                   => :shape
  "#1=5 (open", "#1=5 (opened"                           => :shape
  "/X1 F80", "/X1 F90"                                   => :shape
}

test "a name isn't a number or a comment" {
  expect judge(`T="MILL_05"|M6`, `T="MILL_5"|M6`) == :shape
  expect judge(`T="6 (FLAT)"`, `T="6 (BALL)"`) == :shape
  expect judge(`T="A;B" X1`, `T="A;B" X2`) == :shape
  expect judge("M98 <REV1.10>", "M98 <REV1.1>") == :shape
  expect judge("POCKET_01(2)", "POCKET_1(2)") == :shape
  expect judge("Z=DEPTH01+0.5", "Z=DEPTH1+0.5") == :shape
  expect judge("Z=DEPTH01+0.5", "Z=DEPTH01 + .50") == :cosmetic
  expect judge("Z=DEPTH-0", "Z=DEPTH0") == :shape
  expect judge("<BRIDGE> (a)", "<BRIDGE> (b)") == :cosmetic
}

test "a print statement is compared whole" {
  expect judge("DPRNT[TAP*S0.8]", each("DPRNT[TAP*S0.9]", "DPRNT[TOP*S0.8]", "")) == :shape
  expect judge("DPRNT[TAP*S0.8]", "N5 DPRNT [TAP*S0.80] (LOG)") == :cosmetic
}

// Blanks separate the tokens. Each n is a number and each o an operator, and a comment may stand
// wherever there's a tilde.
const forms: [Str] = [
  "~ # n ~ = n ~",
  "# n = - n ~ o # n ~",
  "# n = # n MOD n ~",
  "# n = n ~ n",
  "G 1 ~ Z [ # n ~ o n ~ ] ~ F n ~",
  "X - n ~ Y - # n ~",
  "X = COS ( n ) ~ o ( n o ( n ) ) ~",
  "CYCLE81 ( n , n , - n ) ~",
  "IF [ # n EQ n ~ ] ~ GOTO n ~",
  "IF [ # n LT - n ] THEN # n = n ~",
  "WHILE [ # n GT n ] DO n ~",
  "END n ~",
  "~ / ~ M n ~",
  "/ X - n ~ Y n ~",
  "/ ~ # n = n ~",
  "G 65 P n ~ A n ~",
]

// Each row has ways to spell one number.
const numbers: [Str] = [
  "0 00 0. .0 0.00",
  "1 01 1. 1.0",
  "10 010 10. 10.00",
  "0.1 .1 .10 00.100",
  "1.01 01.010",
]

const operators: [Str] = ["+", "-", "*", "/"]

// A token is given as the ways to spell it.
fn draw_token(edit rng: Rng, symbol: Str) -> Text {
  match symbol {
    "n" => pick(edit rng, numbers)
    "o" => pick(edit rng, operators)
    else => symbol
  }
}

fn pick(edit rng: Rng, choices: [Str]) -> Text { choices[rng.below(choices.size)] }

fn spelled(edit rng: Rng, tokens: [Text]) -> Text {
  var line = "", is_after_number = false
  for token in tokens {
    line.add(pick(edit rng, ["", "", " ", " \t"]))
    if token == "~" {
      line.add(pick(edit rng, ["", "(DEPTH)", "(1; X2)", "(A) (+3)", "()"]))
      continue
    }

    if is_after_number and numbers.has(token) { line.add(" ") }
    is_after_number = numbers.has(token)
    line.add(pick(edit rng, token.words().list()))
  }

  line + pick(edit rng, ["", " ", ";(note"])
}

test "no spelling quarantines a line, and any other number or operator does" (seed: u32) {
  var rng = random.new(seed)
  for form in forms {
    symbols = form.words().list()
    tokens = symbols.map(symbol => draw_token(edit rng, symbol))
    for at, symbol in symbols {
      var edited = copy tokens
      edited[at] = draw_token(edit rng, symbol)
      (one, other) = (spelled(edit rng, tokens), spelled(edit rng, edited))
      judged = verdict.of_files(one, other)
      is_right = if edited == tokens { judged is :identical | :cosmetic } else { judged is :shape }
      if not is_right { Log.line("{one} against {other} is {judged}") }
      expect is_right
    }
  }
}

// Every name of up to three of these characters.
fn names_from(chars: Str) -> List<Text> {
  ones = chars.char_list().map(char => "{char}")
  twos = ones.flat_map(first => ones.map(last => first + last))
  ones + twos + twos.flat_map(start => ones.map(last => start + last))
}

test "any edit to a name quarantines its line, and the rest of the line is read as ever" {
  (form, chars) = each(
    (`T="?"`, "01.a +;()<"),
    (`MSG("?")`, "0Aa ;()"),
    ("M98 <?>", "01.Aa+_"),
    ("<?>", "01.A-"),
    ("Z#<?>", "01a_"),
    ("POCKET?(2)", "01A_"),
    ("Z=[_?]", "01A_"),
  )
  lines = names_from(chars).map(name => form.replace("?", name))
  readings = lines.map(line => words.read_line(line).words.join(""))
  expect Set.of(readings).size == lines.size
  for line in lines {
    expect verdict.of_files(line, lines[0]) == if line == lines[0] { :identical } else { :shape }
    expect verdict.of_files("{line} X1", "N5 {line}(1/4\" <A>)X01.0 ;\"") == :cosmetic
    expect verdict.of_files("{line} X1", "{line} X1.001") == :shape
  }
}

fn engraving_with(part: Str, edited: Str) -> verdict.Verdict {
  line = "G47 P0 (SWISS MADE) X1 Y1 Z-0.05 F40"
  judge(line, line.replace(part, edited))
}

test engraving_with {
  "SWISS MADE", "SWISS"      => :shape
  "SWISS MADE", "Swiss Made" => :shape
  "SWISS MADE", "SWISSMADE"  => :shape
  "Z-0.05", "Z-.050"         => :cosmetic
  "F40", "F50"               => :speed
}

test "the parentheses of an M98 name its program, unless something else does" {
  expect judge("M98 (a.nc)", "M98 (b.nc)") == :shape
  expect judge("M98 P2 (ROUGH)", "M98 P2 (ROUGHING)") == :cosmetic
}

test "any edit to a text that's engraved or called quarantines its line" {
  form = each(
    "G47 P0 (?) X1",
    "(?) g047.0",
    "/G47 (A) (?)",
    "G47 X#1 (?)",
    "G47 Z=DEPTH (?)",
    "G47 (A (B) ?)",
    "G47 (?",
    "M98 (?) L2",
    "/M98 (?)",
    "IF [#1 GT 0] M98 (?)",
    "M98 (? (x86) P2)",
  )
  lines = names_from("01.Aa ;\"é").map(text => form.replace("?", text))
  steps = lines.map(line => moves.read(line).steps[0].once)
  expect Set.of(steps).size == lines.size
  for line in lines[1..] { expect verdict.of_files(line, lines[0]) == :shape }
}

test "a text isn't code, and the rest of its line is read as ever" {
  (code, text) = (each("G47 P0", "M98", "G47 Z#1"), each("X2 G91", "GOTO", "END 1", "A (B", "P1;"))
  program = "{code} ({text}) X1.0 ; (old)\nN1 G1 X1 F1\nX1"
  expect verdict.of_files(program, "{code}({text})X1;(new)\nG1 X1 F1") == :cosmetic
  expect verdict.of_files(program, program.replace("F1", "F2")) == :speed
}

test "parentheses that hold a value aren't part of a text" {
  line = "G47 P0 (A) {each("X=COS(30)", "X[(#1+30)*2]", "X[#1/(30)]")}"
  expect verdict.of_files(line, line.replace("30", "30.0")) == :cosmetic
}

test "parentheses are still a comment on an M98 that names its program" {
  line = each("M98 P2", "P2 M98", "/M98 P2", "M98 P#1", "m98 p[#1]", "M98 <A>", `M98 "a.nc"`)
  expect verdict.of_files("{line} (ROUGH)", "(FINE) {line}") == :cosmetic
}

test "a variable may give a code or a jump's target in lower case too" {
  expect judge_without("#1=91|g#1|g1 x1 f80|<x1|>m30") == :shape
  expect judge_without("#1=81|g0 x0 y0 z1|g#1 z-1 r1 f50|x1|<x1|>g80") == :shape

  start = "#1=10|g1 x0 f80|{each("m97 p#1", "m99 p#1", "g71 p#1 q#2")}|m30"
  expect judge("{start}|x2|n10 x3|m99", "{start}|n10 x2|x3|m99") == :shape
}

// Each letter has a variable, alone and beside each code that gives some letter another meaning.
fn lines_with_a_variable() -> List<Text> {
  codes = ["", "/", "M97", "M98", "M99", "G4", "G50", "G70", "G71 P5", "G92 S1", "IF[#1EQ1]THEN"]
  "ABCDEFGHIJKLMNOPQRSTUVWXYZ".char_list().flat_map(letter => {
    codes.flat_map(code => ["#1", "[FIX[#1]]"].map(value => "{code} {letter}{value}"))
  })
}

test "an edit has the same verdict in lower case as in capitals" {
  (approved, returned) = each(
    ("?|G1 X1|X1", "?|G1 X1"),
    ("G0 X1|?|X1|X1", "G0 X1|?|X1"),
    ("M98 P2|X1|X1|M30|O2|?|M99", "M98 P2|X1|M30|O2|?|M99"),
    ("?|M30|X2|N10 X3|M99", "?|M30|N10 X2|X3|M99"),
    ("X1|X1|?|M30|G91|M99", "X1|?|M30|G91|M99"),
    ("F1|?|G84 Z1", "F2|?|G84 Z1"),
    ("S5|?|G84 Z1", "S6|?|G84 Z1"),
  )
  for line in lines_with_a_variable() {
    (one, other) = (approved.replace("?", line), returned.replace("?", line))
    expect "{line}: {judge(one.lower_ascii(), other.lower_ascii())}"
      == "{line}: {judge(one, other)}"
  }
}

// Everything that follows a program goes by these pieces, so none of it can depend on their case.
test "a line has the same pieces in any mix of cases" (seed: u32) {
  var rng = random.new(seed)
  for line in rng.sample(lines_with_a_variable(), 20) {
    mixed = line.bytes.map(byte => if rng.chance(0.5) { byte.lower_ascii() } else { byte })
    expect words.read_line(mixed).words == words.read_line(line).words
  }
}
