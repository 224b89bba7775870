fn words_of(line: Str) -> Text { read_line(line).words.join(" ") }

test words_of {
  "N10 G01 X1.2500 Y-.5 (face) ; rough" => "G1 X1.25 Y-0.5"
  "n10g1x+01.y -0.000"                  => "G1 X1 Y0"
  "X100 Y100.00 Z0.001"                 => "X100 Y100 Z0.001"
  "X1(a;b)Y2;(c"                        => "X1 Y2"
  "X0.100000000000000000000000000001"   => "X0.100000000000000000000000000001"
  "(only a comment)"                    => ""
  "N1 X1 N2"                            => "X1 N2"
  "g#1 dprnt[s1*#1[53]*m6] m8"          => "G #1 D P R N T [ ] M8"
  "THENBPRNT (A) [S1"                   => "T H E N B P R N T ("
  "/N5 X1.0"                            => "/ X1"
}

test "a line that has anything but words isn't readable" {
  line =
    each("%", "#1=5", "X", "X.", "X1 0", "X1(a)0", "X1.0.5", "X--1", "X-+1", "X1 (open", "X1 é")
  expect not read_line(line).is_readable()
}

test "a macro line is compared and shown in its written case, with what it prints" {
  line = read_line("N5 g#01 dprnt[s1] (note)")
  expect line.whole() == "g#1dprnt[S1]" and line.shown() == "N5 g #1 d p r n t [ S1 ]"
}

test "in an unreadable line, parentheses are a comment unless they follow an operator or a name" {
  expect read_line("#1=5 (old)") == read_line("#1=5 (new)")
  expect read_line("X=COS(30)") != read_line("X=COS(45)")
}

test "a comment may be in any encoding, and other bytes are told apart" {
  expect read_line(concat(["X1 (", [u8(0xe9)], ")"])) == read_line("X1")
  expect read_line([0xe9]) != read_line([0xe8])
  expect read_line([0xe9]) != read_line(`\xe9`)
}

fn lines_of(file: Str) -> Text {
  split_lines(file).map(line => "[{line.utf8_lossy()}]").join("")
}

test lines_of {
  ""               => ""
  "a\nb\r\nc\rd"   => "[a][b][c][d]"
  "a\r\n\r\n\n\rb" => "[a][][][][b]"
  "a\r\n"          => "[a]"
}

test "any bytes can be read" (file: List<u8>) {
  for line in split_lines(file) {
    expect read_line(line).words.all(word => not word.is_empty())
  }
}
