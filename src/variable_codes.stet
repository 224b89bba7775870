// Finds a code such as G#1, whose number is settled only as the program runs. Its first piece is
// usually a G with no number. The three tests here agree on G#1 and G[#1], but not on odder lines,
// so merging them would change some verdicts. variable_codes.tests shows where they differ.
import ./pieces
import ./words { Line }

// Stands for such a code as a mode's value.
pub const any_code = "G"

// Whether the line may turn G91 on or off. This misses G98+#1, which counts only as a code that we
// don't know.
pub fn may_set_distance(line: Line) -> Bool {
  for at, piece in line.words {
    if piece == any_code and not line.is_in_name(at) { return true }
  }

  false
}

// Whether the line may have G4, G50 or another code that gives F or S another meaning. This counts
// the G of a name such as GT too, which only puts a speed in needless doubt.
pub fn may_reuse_speed(line: Line) -> Bool { line.words.has(any_code) }

// Whether such a code begins at this piece. Taking speeds compares the code's formula between two
// files, so this needs there to be one, and finds that of G98+#1 too.
pub fn begins_at(line: Line, at: Int) -> Bool {
  not line.is_readable()
    and line.words[at][0] == 'G'
    and line.is_word(at)
    and pieces.read_word(line.words[at]) is none
}
