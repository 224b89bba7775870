import ./judging { judge }
import ./samples
import ./slots { speeds }

// The letters that may be a pitch on each line.
fn pitch_letters(program: Str) -> Text {
  lines = samples.lines_of(program)
  threads = Threads.of(lines, Layout.of(lines))
  letters = List.filled_by(lines.size, at => {
    speeds.filter(speed => threads.may_be_pitch(at, speed)).map(pitches.letter_of).utf8_lossy()
  })

  letters.join("|")
}

test pitch_letters {
  "S9000|G1 X1 F80|S500|G84 Z-1 F125|X2|G80|X3"       => "||S|FS|FS||"
  "G1 X1 F80|G84 Z-1 F125"                            => "S|FS"
  "S1|F1|X#1|/F2|G4 F3|G32 Z1 S2|G0 X1"               => "|F|F|F|F|FS|"
  "S1 F1|G32 Z1 S#1 F#2"                              => "|FS"
  "G32 Z1 F1 S1|G1 X1 F2|G32 Z2 F1"                   => "FS|S|FS"
  "S1|S2|M98 P2|S3|M30|O2|G84 Z1 F1|G80|M99"          => "|S|S|||S|FS|S|S"
  "G84 Z1 F1 S1|M98 P2|G80|G1 X1 F2 S2|M30|O2|X2|M99" => "FS|FS||||FS|FS|FS"
  "S1 F1|N5 G1 X1 F2|G84 Z1 F3|G80|S2|GOTO 5"         => "S|S|FS||S|S"
}

const around_threads: [Str] = [
  "G84 Z1", "G84 Z1 S1", "/G84 Z1", "G80", "G1 X1", "S1", "/S2", "X#1", "N5", "N5 S1", "GOTO 5",
  "M98 P2", "/M98 P2", "G66 P2", "G67", "M30", "O2", "M99",
]

type Sample = Int where 0 <= it < around_threads.size

test "an S that the verdict takes for a pitch is on a line where it may be one" (
  picks: [Sample; 8],
) {
  others = picks.map(at => around_threads[at])
  for at in 0..=others.size {
    sample = (others[..at] + ["S500"] + others[at..]).join("|")
    lines = samples.lines_of(sample)
    expect judge(sample, sample.replace("S500", "S600")) is not :shape
      or Threads.of(lines, Layout.of(lines)).may_be_pitch(at, :spindle)
  }
}
