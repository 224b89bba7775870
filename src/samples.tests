// Reads the short programs that tests write on one line, with a bar between each line and the next.
import ./cuts { Survey }
import ./moves
import ./pairing { Pairing }
import ./words { Line }

pub fn file_of(sample: Str) -> Text { sample.replace("|", "\n") }
pub fn of_file(file: [u8]) -> Text { file.utf8_lossy().replace("\n", "|") }
pub fn lines_of(sample: Str) -> List<Line> { moves.lines_of(file_of(sample)) }

pub fn survey_of(sample: Str) -> Survey {
  file = file_of(sample)
  Survey.of(file, lines_of(sample), moves.read(file))
}

pub fn pairing_of(approved: Str, returned: Str) -> Pairing {
  (ours, theirs) = (moves.read(file_of(approved)), moves.read(file_of(returned)))
  Pairing.of(ours, survey_of(approved), theirs, survey_of(returned))
}
