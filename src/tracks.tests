import ./arrivals { Outline }
import ./samples

// Follows F through a program of plain and skippable lines, and finds its X1.
fn feed_of(program: Str) -> (Track, Int) {
  lines = samples.lines_of(program)
  var mentions = List<Mention>(), breaks = Set<Int>()
  for at, line in lines {
    word = line.words.last_where(it => it[0] == 'F' and it.size > 1) else continue
    certainty = if line.is_skippable() { Certainty.unless_skipped } else { :sure }
    mentions.push(Mention { line: at, value: Value.of(word), certainty })
    if line.is_skippable() { breaks.add(at) }
  }

  track =
    Track.of(Frozen.of(Flow.of(lines, Outline.of(lines), breaks, Set())), mentions, is_speed: true)
  (track, lines.find_where(line => line.words.has("X1")) else panic("there's no X1"))
}

fn feed_at_x1(program: Str) -> Value {
  (track, line) = feed_of(program)
  track.at(line)
}

test feed_at_x1 {
  "M98 P3|M30|O2|X1|M98 P3|M98 P2|M99|O3|M99" => :unset
  "M30|X1 (A (B) AT 50%)"                     => :unset
  "X1|F1"                                     => :unset
  "F1|X#1|X1|F2"                              => Value.of("F1")
  "F1|/F2|X1"                                 => :mixed
  "F1|/F1|X1"                                 => Value.of("F1")
  "F1|/X1 F2"                                 => Value.of("F2")
  "F1|M98 P2|M30|O2|X1|M99"                   => Value.of("F1")
  "F1|M98 P2|X1|M30|O2|M99"                   => Value.of("F1")
  "F1|M98 P9|X1"                              => :mixed
  "F1|M30|O2|X1|M99"                          => :unset
  "M30|O2|/F1|X1|M99"                         => :mixed
}

fn agree(one: Str, other: Str) -> Bool {
  ((track, line), (other_track, other_line)) = (feed_of(one), feed_of(other))
  Comparison.of(track, other_track, Shared { variables: true, choices: true })
    .agrees_at(line, other_line)
}

test "two files agree on a mixed value if all that may lead to it is the same" {
  expect agree("F1|/F2|X1", "F3|X2|F1|/F2|X1")
  expect agree("F1|M98 P9|X1|F2", "F1|M98 P9|X1|F3")
  expect agree("F1|N5 X1|F2|GOTO 5", "F1|N5 X1|F3|F2|GOTO 5")
  calls = "F1|M98 P2|X1|M98 P3|M30|O2|?|M99|O3|F2|M99"
  expect not agree(calls.replace("?", "M8"), calls.replace("?", "F2"))
  expect not agree("F1|N5 X1|F2|GOTO 5", "F1|N5 X1|F3|GOTO 5")
  expect not agree("F1|M98 P9|X1", each("F2|M98 P9|X1", "F1|M98 P8|X1", "F1|X1|M98 P9"))
  expect not agree("F1|/F2|X1", each("F3|/F2|X1", "F1|/F3|X1", "F1|F2|X1", "F1|/F2|X1 F2"))
}
