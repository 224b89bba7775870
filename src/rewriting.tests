fn edit_of(line: Int, word: Str) -> Edit {
  Edit { line, letter: word[0], number: Frozen.of(copy word[1..]) }
}

fn with_speeds(line: Str) -> Text {
  made = applied(line, [edit_of(0, "F7."), edit_of(0, "S09")], 999) else panic("it's short")
  made.utf8_lossy()
}

test with_speeds {
  "X1"                     => "X1 F7. S09"
  "N5 X1  (F1) ; S2"       => "N5 X1 F7. S09  (F1) ; S2"
  "(a;b) X1(c)Y2.(d)"      => "(a;b) X1(c)Y2. F7. S09(d)"
  "s1x1f+02.0"             => "s09x1f7."
  "X1 S1"                  => "X1 S09 F7."
  "F (slow) 80 X1 (F80)\t" => "F (slow) 7. X1 S09 (F80)\t"
  "F1 F+ 2 S1"             => "F1 F7. S09"
}

test "each line keeps its own ending" {
  edits = [edit_of(4, "F3"), edit_of(0, "F1"), edit_of(3, "F2")]
  expect applied("X1\r\n\n\rX2\rX3", edits, 99)?.utf8_lossy() == "X1 F1\r\n\n\rX2 F2\rX3 F3"
}

test "a file may grow up to the limit, and no further" {
  expect applied("X1\nX2", [edit_of(0, "F1")], 8) is not none
  expect applied("X1\nX2", [edit_of(0, "F1")], each(4, 7)) is none
}

test "a number is found as it's spelled" {
  expect spelling("X1 f 0150. (F150)", "F150") == "0150."
  expect spelling("X#1 F150.0", "F150") == "150.0"
  expect spelling(`F150 "F2"`, "F150") is none
}

const scraps: [Str] = ["X1", "f", "F2", "S", "3.", "-", " ", "\t", "\u{c}", "(F4;)", "(", ")", ";"]

type Scrap = Int where 0 <= it < scraps.size

test "any line of plain words keeps its other words, and gets the new ones" (picks: List<Scrap>) {
  for size in 0..=min(picks.size, 12) {
    line = "G1{picks[..size].map(at => scraps[at]).join("")}"
    before = words.read_line(line)
    if not before.is_readable() { continue }

    var expected = copy before
    for word in ["F7", "S9"] {
      match expected.words.find_last_where(it => it[0] == word[0]) {
        some(at) => expected.words[at] = word
        none => expected.words.push(word)
      }
    }

    expect words.read_line(with_speeds(line)) == expected
  }
}
