// What NOTES.md says that each code means, as the verdict shows it. Each test tries every code, so
// it notices one that gains a meaning as well as one that loses it.
import ./judging { judge, judge_without }

// G0 to G199, M0 to M199, some codes with a point, and each letter that holds no lasting value.
fn all_codes() -> List<Text> {
  List.filled_by(200, number => "G{number}")
    + listed("G33.1 G41.1 G54.1 G66.1 G84.2 G84.3")
    + List.filled_by(200, number => "M{number}")
    + "DEHIJKLOPQRUVW".char_list().map(letter => "{letter}1")
}

fn listed(codes: Str) -> List<Text> { codes.words().map(code => copy code) }

// The codes in a group replace each other.
const mode_groups: [Str] = [
  "G0 G1 G2 G3",
  "G17 G18 G19",
  "G20 G21",
  "G40 G41 G42",
  "G54 G55 G56 G57 G58 G59",
  "G90 G91",
  "G93 G94 G95",
  "G96 G97",
  "G98 G99",
]

const drilling_cycles = "G73 G74 G81 G82 G83 G84 G85 G86 G89"

// ISO 6983 has G33 to G35, G63 and G84. The others are those of Fanuc's mills and lathes, but for
// LinuxCNC's G33.1.
const threading_codes = "G32 G33 G33.1 G34 G35 G36 G63 G74 G76 G78 G84 G84.2 G84.3 G88 G92"

const other_known_g_codes =
  "G4 G9 G10 G28 G30 G43 G44 G49 G50 G52 G53 G54.1 G61 G64 G65 G66 G66.1 G67 G69 G80"

// A G code that we don't know counts as a cycle too.
fn counts_as_cycle(code: Str) -> Bool {
  code.starts_with("G") and not "{mode_groups.join(" ")} {other_known_g_codes}".words().has(code)
}

// The letters whose values can't be left out after this line.
fn lost_after(line: Str) -> Text {
  words = "X1 Y1 Z1 A1 B1 C1 T1 F1 S1"
  listed(words)
    .filter(word => judge_without("{words}|{line}|<{word} >M8") != :cosmetic)
    .map(word => copy word[..1])
    .join("")
}

table expected_loss(code: Str) -> Str {
  "U1"                                      => "X"
  "V1"                                      => "Y"
  "W1" or "G43" or "G44" or "G49"           => "Z"
  "H1"                                      => "C"
  "G20" or "G21" or "G91"                   => "XYZABC"
  "G54" or "G55" or "G56" or "G57" or "G58" or "G59" => "XYZABC"
  "G28" or "G30" or "G52" or "G53" or "G67" => "XYZABC"
  "G54.1" or "G69"                          => "XYZABC"
  "M0" or "M1" or "M6"                      => "XYZABC"
  "G10" or "G50" or "G65" or "G66" or "G66.1" or "O1" => "XYZABCTFS"
  "M2" or "M30" or "M97" or "M98" or "M99" or "M198" => "XYZABCTFS"
  else                                      => ""
}

test "each code puts just its own values out of force" {
  for code in all_codes() {
    expected = if counts_as_cycle(code) { "XYZABC" } else { expected_loss(code) }
    expect "{code} {lost_after(code)}" == "{code} {expected}"
    expect "/{code} {lost_after("/{code}")}" == "/{code} {expected}"
  }
}

// The first code of each group that can't be left out after this line.
fn modes_lost_after(line: Str) -> Text {
  mode_groups
    .map(group => copy group.cut(' ').0)
    .filter(mode => judge_without("{mode}|{line}|G80|<{mode} >X1") != :cosmetic)
    .join(" ")
}

fn expected_mode_loss(code: Str) -> Text {
  if expected_loss(code) == "XYZABCTFS" { return "G0 G17 G20 G40 G54 G90 G93 G96 G98" }
  if code == "G54.1" { return "G54" }
  if listed(threading_codes).has(code) { return "G0" }
  if counts_as_cycle(code) { "G0 G17 G20 G40 G54 G93 G96 G98" } else { "" }
}

test "a code that we don't know may replace any mode but G90, and one that we know only its own" {
  for code in all_codes() {
    if "{mode_groups.join(" ")} {drilling_cycles}".words().has(code) { continue }
    for line in [code, "/{code}"] {
      expect "{line}: {modes_lost_after(line)}" == "{line}: {expected_mode_loss(code)}"
    }
  }
}

test "adding or removing any code is a shape change, and respelling it isn't" {
  for code in all_codes() {
    expect judge_without("X1|<{code} >X2") == :shape
    note = if code is "G47" | "M98" { "" } else { "(note)" }
    expect judge("X1|{code} X2", "X1|{code[..1].lower_ascii()}0{code[1..]} {note} X2") == :cosmetic
  }
}

test "only a mode that's in force can be left out when it's repeated" {
  found = all_codes().filter(code => judge_without("{code}|X1|<{code} >X2") == :cosmetic)
  expect found.sorted() == listed("{mode_groups.join(" ")} {drilling_cycles}").sorted()
}

test "a mode stays in force until another of its group replaces it" {
  groups = mode_groups + [drilling_cycles]
  for group in groups {
    for code in listed(group) {
      found = listed("{groups.join(" ")} G80")
        .filter(other => judge_without("{code}|{other}|<{code} >X1") == :shape)
      enders = match group {
        "G0 G1 G2 G3" => "{group} {drilling_cycles}"
        _ if group == drilling_cycles => "G0 G1 G2 G3 {group} G80"
        else => "{group}"
      }

      expect found == listed(enders).filter(other => other != code)
    }
  }
}

test "a repeated position is a cut after just G91, G66 and the cycles" {
  expect all_codes().filter(code => judge_without("{code}|X1<|X1>") == :shape)
    == all_codes().filter(code => counts_as_cycle(code) or code is "G66" | "G66.1" | "G91")
}

// The codes after which a repeated position is no longer a cut.
fn codes_that_end(mode: Str) -> Text {
  all_codes().filter(code => judge_without("{mode}|{code}|X1<|X1>") == :cosmetic).join(" ")
}

test codes_that_end {
  "G91"   => "G90"
  "G82"   => "G0 G1 G2 G3 G80"
  "G83"   => "G0 G1 G2 G3 G80"
  "G199"  => "G0 G1 G2 G3 G80"
  "G66"   => "G67"
  "G66.1" => "G67"
}

test "F and S set a pitch under just the threading and tapping codes" {
  program = each("? Z-1 F1", "F1|? Z-1", "S1|? Z-1", "? Z-1|X2 F1", "/? Z-1|X2 S1")
  is_on_its_line = program.ends_with("Z-1 F1")
  found = all_codes().filter(code => {
    changed = program.replace("F1", "F2").replace("S1", "S2")
    judge(program.replace("?", code), changed.replace("?", code)) != :speed
  })

  // On the lines of the others, an F is an argument.
  expected = threading_codes + if is_on_its_line { " G10 G65 G66 G66.1" } else { "" }
  expect found.sorted() == listed(expected).sorted()
}

test "tapping ends at just a plain move, G80 or a cycle that we know cuts no thread" {
  found = all_codes().filter(code => judge("G84|{code}|X1 F1", "G84|{code}|X1 F2") == :speed)
  expect found.join(" ") == "G0 G1 G2 G3 G73 G80 G81 G82 G83 G85 G86 G89"
}

test "nothing ends tapping on its own line, a skippable one or one that can't be followed" {
  program = each("G84 ?", "? G84", "G84 ? X#1", "G84|/?", "G84|? X#1")
  for code in all_codes() {
    start = program.replace("?", code)
    expect "{start} {judge("{start}|X1 F1", "{start}|X1 F2")}" == "{start} shape"
  }
}

test "a position is left in force unless a code on its line gives it another meaning" {
  found = all_codes()
    .filter(code => not counts_as_cycle(code) and judge_without("{code} A1<|A1>") == :shape)
  expect found.join(" ")
    == "G4 G10 G28 G30 G50 G52 G53 G65 G66 G67 G69 G91 G66.1 M0 M1 M2 M6 M30 M97 M98 M99 M198 O1"
}

test "a later G91 may be on after just a call, or a program's end or start" {
  found = all_codes().filter(code => judge_without("G90|{code}|G67 G80|X1|<X1|>G91") == :shape)
  expect found.join(" ") == "G65 G66 G91 G66.1 M2 M30 M97 M98 M99 M198 O1"
}

// The codes that make a line number count, when one of these words is on their line.
fn codes_that_jump_by(words: Str) -> Text {
  all_codes().filter(code => judge_without("{code} {words}|<N5 >X1") == :shape).join(" ")
}

test codes_that_jump_by {
  "P5"    => "G70 G71 G72 G73 M97 M99"
  "P4 Q5" => "G70 G71 G72 G73 M97 M98 M99"
  "Q5"    => "M98"
  "H5"    => "M98"
}

test "parentheses are a comment beside every code but G47 and M98" {
  found = all_codes().filter(code => judge("{code} (A)", "{code} (B)") != :cosmetic)
  expect found.join(" ") == "G47 M98"
}
