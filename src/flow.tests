import ./samples

// Each T and each X begins a stretch.
fn flow_of(lines: [Line]) -> Flow {
  var breaks = Set<Int>()
  for at, line in lines {
    if line.words.size == 1 and line.words[0][0] is 'T' | 'X' { breaks.add(at) }
  }

  Flow.of(lines, Outline.of(lines), breaks, Set())
}

// Each T that may be the last to run before the X1.
fn tools_at_x1(program: Str) -> Text {
  lines = samples.lines_of(program)
  flow = flow_of(lines)
  var named = Map<Int, List<Text>>(), arriving = List.filled(flow.size(), Set<Text>())
  for at, line in lines {
    if line.whole().starts_with("T") { named[flow.stretches[at]] = line.words }
  }

  flow.carry_forward((from, to) => {
    before = arriving[to].size
    arriving[to].extend(named.get(from) else arriving[from].keys())
    arriving[to].size > before
  })

  wanted = lines.find_where(line => line.whole() == "X1") else panic("there's no X1")
  arriving[flow.stretches[wanted]].keys().sorted().join(" ")
}

test tools_at_x1 {
  "T1|T2|X1|T3"                                    => "T2"
  "T1|GOTO 5|T2|N5 X1"                             => "T1 T2"
  "T1|GOTO 5|X1|N5 T2"                             => ""
  "T1|IF [#1 GT 0] GOTO 5|X1|N5 T2"                => "T1"
  "T1|N7 X1|T2|GOTO #1"                            => "T1 T2"
  "T1|WHILE [#1 LT 3] DO 1|X1|T2|END 1|T3"         => "T1 T2"
  "T1|WHILE [#1 LT 3] DO 1|T2|END 1|X1"            => "T1 T2"
  "T1|DO 1|X1|END 1|T2|DO 1|END 1"                 => "T1"
  "T1|M98 P2|T2|M98 P3|M30|O2|X1|M99|O3|M99"       => "T1"
  "T1|M98 P2|T2|M98 P2|M30|O2|X1|M99"              => "T1 T2"
  "T1|M98 P2|X1|T2|M98 P2|M30|O2|M99"              => "T1"
  "T1|M97 P5|X1|M30|N5 T2|M99"                     => "T1 T2"
  "T1|M98 P2|M30|O2|X1|T2|M99"                     => "T1"
  "T1|M98 P2 L3|M30|O2|X1|T2|M99"                  => "T1 T2"
  "T1|M98 P30002|M30|O2|X1|T2|M99"                 => "T1 T2"
  "X1|T1|M99"                                      => "T1"
  "T1|M98 P9|X1|T2|M99"                            => "T1"
  "M98 P2|X1|M30|O2|T1|M98 P3|T2|N5|M99|O3|M99 P5" => "T1 T2"
  "T1|G71 P5 Q6|N5 X1|N6 X2|T2|G70 P5 Q6"          => "T1 T2"
  "T1|G71 P5 Q6|N5 T2|N6 X2|X1"                    => "T1 T2"
  "T1|G70 P5 Q5|X1|M30|N5 T2"                      => "T1 T2"
}

test "two files' flows match if they have the same calls and jumps" {
  approved = flow_of(samples.lines_of("%|G1 Z1|M98 P2|G65 P9 Z1|M30|(SUB)|O2|M99|%"))
  expect approved.matches(flow_of(samples.lines_of("M8|Z#1|M98 P2|G65 P9 Z2|M30|O2|Z3|M99")))
  expect not approved.matches(flow_of(samples.lines_of("M98 P2|G65 P8 Z1|M30|O2|M99")))
  expect not approved.matches(flow_of(samples.lines_of("G65 P9 Z1|M30|O2|M99")))
}
